import ./helpers

fn fills_of(text: Str) -> List<Text> {
  read(query.numbered_lines(text)).fills.map(fill => letters.spell(fill))
}

fn grid_queries(text: Str) -> List<Text> {
  helpers.queries_from(() => { _ = fills_of(text) })
}

test "entries are read across and down" {
  expect fills_of("CAT\nO#O\nWIN") == ["CAT", "COW", "TON", "WIN"]
  expect fills_of("c a t\no . o\nw i n") == ["CAT", "COW", "TON", "WIN"]
}

test "a square may hold several letters, an accented letter or a digit" {
  expect fills_of("[HEART]Y\nH#") == ["HEARTY", "HEARTH"]
  expect fills_of("an\u{303}o") == ["AÑO"]
  expect fills_of("R2D2") == ["R2D2"]
}

test "each row that can't be read is queried" {
  expect grid_queries("A?\n[AB\n[]A\n[A#]B") == [
    `1: a square can't hold "?"; write a letter, a digit, or # for black`,
    "2: a [ in this row has no ]",
    "3: [ ] has to hold the letters of one square, as in [HEART]",
    "4: [ ] has to hold the letters of one square, as in [HEART]",
  ]
}

test "the row with the odd width is queried" {
  expect grid_queries("CA\nO#O\nWIN") == ["1: this row has 2 squares, but another has 3"]
}

test "a white square has to be in an entry" {
  expect grid_queries("AB#\n##C") == ["2: the C at row 2, column 3 is in no entry"]
  expect grid_queries("##\n##") == ["1: the grid has no entry of two or more squares"]
}

test "a letter whose capital is two letters still takes one square" {
  expect fills_of("maß\n##e") == ["MASS", "SSE"]
}

test "a bar follows its square, with or without spaces, and takes no room in the row" {
  expect fills_of(each("AB|CD", "A B | C D", "A[B]|CD")) == ["AB", "CD"]
  expect fills_of(each("AB\nC|_D\nEF\nGH", "AB\nC _ | D\nEF\nGH"))
    == ["AB", "AC", "BDFH", "EF", "EG", "GH"]
  expect grid_queries("A|B\nCDE\nFGH") == ["1: this row has 2 squares, but another has 3"]
}

test "a mark needs a white square before it that doesn't have that mark yet" {
  expect grid_queries("|AB\n_ _\nA||B\nAB_|_\n#|A\nA._") == [
    "1: the bar | in this row has no square before it",
    "2: the bar _ in this row has no square before it",
    "3: the bar | is given twice for the square at row 3, column 1",
    "4: the bar _ is given twice for the square at row 4, column 2",
    "5: the bar | can't go on the black square at row 5, column 1",
    "6: the bar _ can't go on the black square at row 6, column 2",
  ]
}

test "each bar at the grid's edge or against a black square is queried" {
  expect grid_queries("ABC|_\nDE|#\nF_GH") == [
    "1: the bar on the right of row 1, column 3 is at the grid's edge",
    "1: the bar beneath row 1, column 3 is against a black square",
    "2: the bar on the right of row 2, column 2 is against a black square",
    "3: the bar beneath row 3, column 1 is at the grid's edge",
  ]
}

test "a square that bars leave in no entry is queried" {
  expect grid_queries("A|_BC\nDEF") == ["1: the A at row 1, column 1 is in no entry"]
  expect grid_queries("A|B") == ["1: the grid has no entry of two or more squares"]
}

test "a full-width mark isn't read as a plain one" {
  mark = each("｜", "＿", "＊", "（", "）")
  expect grid_queries("AB{mark}CD")
    == ["1: a square can't hold \"{mark}\"; write a letter, a digit, or # for black"]
}

fn first_square(text: Str) -> Square { read(query.numbered_lines(text)).squares[0][0] }

test "round brackets circle a square, and a star shades it" {
  expect first_square("(a)B") == Square { letters: ['A'], marks: Marks { is_circled: true } }
  expect first_square("A*B") == Square { letters: ['A'], marks: Marks { is_shaded: true } }
  expect first_square("( [OUR] ) * B")
    == Square { letters: "OUR".char_list(), marks: Marks { is_circled: true, is_shaded: true } }
}

test "the marks after a square come in any order" {
  marks = each("*_|", "*|_", "_*|", "_|*", "|*_", "| _ *")
  grid = read(query.numbered_lines("ABC\nD(E){marks}F\nGHI"))
  expect grid.squares[1][1].marks
    == Marks { has_bar_right: true, has_bar_below: true, is_circled: true, is_shaded: true }
}

test "shading is queried where a bar would be" {
  expect grid_queries("*AB\n(A)*|*B\nA#*") == [
    "1: the shading * in this row has no square before it",
    "2: the shading * is given twice for the square at row 2, column 1",
    "3: the shading * can't go on the black square at row 3, column 2",
  ]
}

test "round brackets have to hold one white square and nothing else" {
  inside = each("", " ", "AB", "A#", "##", "A*", "A|", "*", "(A)", "[AB]C", "[]", "[AB", "?")
  expect grid_queries("A({inside})B")
    == ["1: ( ) has to hold one white square, as in (A) or ([OUR]); other marks go after it"]
}

test "a circled black square, and a bracket with no partner, are queried" {
  expect grid_queries("A(#)\n(.)A\n(AB\nA)B\n(A))B\n[(A)]B") == [
    "1: ( ) can't circle the black square at row 1, column 2",
    "2: ( ) can't circle the black square at row 2, column 1",
    "3: a ( in this row has no )",
    "4: a ) in this row has no (",
    "5: a ) in this row has no (",
    "6: [ ] has to hold the letters of one square, as in [HEART]",
  ]
}
