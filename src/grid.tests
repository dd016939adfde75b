import server/scenarios { CommandResult, run_command, write_file }
import ./helpers
import ./main { expect_query, expect_sheet, with_tool }

fn fills_of(text: Str) -> List<Text> {
  read(query.numbered_lines(text)).fills.map(fill => letters.spell(fill))
}

fn grid_queries(text: Str) -> List<Text> {
  helpers.queries_from(() => { _ = fills_of(text) })
}

// --- Squares and entries ---

test "entries are read across and down" {
  expect fills_of("CAT\nO#O\nWIN") == ["CAT", "COW", "TON", "WIN"]
  expect fills_of("c a t\no . o\nw i n") == ["CAT", "COW", "TON", "WIN"]
}

test "a square may hold several letters, an accented letter or a digit" {
  expect fills_of("[HEART]Y\nH#") == ["HEARTY", "HEARTH"]
  expect fills_of("an\u{303}o") == ["AÑO"]
  expect fills_of("R2D2") == ["R2D2"]
}

test "each row that can't be read is queried" {
  expect grid_queries("A?\n[AB\n[]A\n[A#]B") == [
    `1: a square can't hold "?"; write a letter, a digit, or # for black`,
    "2: a [ in this row has no ]",
    "3: [ ] has to hold the letters of one square, as in [HEART]",
    "4: [ ] has to hold the letters of one square, as in [HEART]",
  ]
}

test "the row with the odd width is queried" {
  expect grid_queries("CA\nO#O\nWIN") == ["1: this row has 2 squares, but another has 3"]
}

test "a white square has to be in an entry" {
  expect grid_queries("AB#\n##C") == ["2: the C at row 2, column 3 is in no entry"]
  expect grid_queries("##\n##") == ["1: the grid has no entry of two or more squares"]
}

test "a letter whose capital is two letters still takes one square" {
  expect fills_of("maß\n##e") == ["MASS", "SSE"]
}

// --- Bars ---

test "a bar follows its square, with or without spaces, and takes no room in the row" {
  expect fills_of(each("AB|CD", "A B | C D", "A[B]|CD")) == ["AB", "CD"]
  expect fills_of(each("AB\nC|_D\nEF\nGH", "AB\nC _ | D\nEF\nGH"))
    == ["AB", "AC", "BDFH", "EF", "EG", "GH"]
  expect grid_queries("A|B\nCDE\nFGH") == ["1: this row has 2 squares, but another has 3"]
}

test "a mark needs a white square before it that doesn't have that mark yet" {
  expect grid_queries("|AB\n_ _\nA||B\nAB_|_\n#|A\nA._") == [
    "1: the bar | in this row has no square before it",
    "2: the bar _ in this row has no square before it",
    "3: the bar | is given twice for the square at row 3, column 1",
    "4: the bar _ is given twice for the square at row 4, column 2",
    "5: the bar | can't go on the black square at row 5, column 1",
    "6: the bar _ can't go on the black square at row 6, column 2",
  ]
}

test "each bar at the grid's edge or against a black square is queried" {
  expect grid_queries("ABC|_\nDE|#\nF_GH") == [
    "1: the bar on the right of row 1, column 3 is at the grid's edge",
    "1: the bar beneath row 1, column 3 is against a black square",
    "2: the bar on the right of row 2, column 2 is against a black square",
    "3: the bar beneath row 3, column 1 is at the grid's edge",
  ]
}

test "a square that bars leave in no entry is queried" {
  expect grid_queries("A|_BC\nDEF") == ["1: the A at row 1, column 1 is in no entry"]
  expect grid_queries("A|B") == ["1: the grid has no entry of two or more squares"]
}

test "a bar that strands a square, or that divides nothing, is queried" with scenarios {
  with_tool(() => {
    expect_query(
      "Grid:\nCAT|S\nClues:\nCAT: Pet\n",
      "line 2: the S at row 1, column 4 is in no entry",
    )
    expect_query(
      "Grid:\nC A T_\nO # #\nW # #\nClues:\nCAT: Pet\nCOW: Milker\n",
      "line 2: the bar beneath row 1, column 3 is against a black square",
    )
  })
}

test "a barred grid is numbered by its bars" with scenarios {
  text = """
    Title: Farmyard
    Grid:
    C  A  R  T
    O| G  O  O
    W  E_ D| E
    S| Y  E  S
    Clues:
    CART: Wagon that \{COWS} may pull
    GOO: Slime
    WED: Say \{YES} at the altar
    YES: Aye
    COWS: Cattle
    AGE: Era
    RODE: Went by \{CART}
    TOES: Digits
    """
  sheet = """
    Farmyard

    Across
    1. Wagon that 1 Down may pull (4) = CART
    5. Slime (3) = GOO
    6. Say 7 at the altar (3) = WED
    7. Aye (3) = YES

    Down
    1. Cattle (4) = COWS
    2. Era (3) = AGE
    3. Went by 1 Across (4) = RODE
    4. Digits (4) = TOES

    """
  with_tool(() => expect_sheet(text, sheet))
}

test "an answer that runs on past a bar is a linked answer" with scenarios {
  text = """
    Note: Start with \{CAR}.
    Grid:
    CAR|PET
    ###I##
    ###N_##
    ###O##
    ###U##
    ###T##
    Clues:
    CARPET: Floor covering
    PIN: Tack that may hurt a \{PET}
    OUT: Not in
    """
  sheet = """
    Crossword
    Start with 1 Across.

    Across
    1, 2 Across. Floor covering (6) = CARPET
    2. See 1

    Down
    2. Tack that may hurt a 2 Across (3) = PIN
    3. Not in (3) = OUT

    """
  with_tool(() => expect_sheet(text, sheet))
}

// --- Circles and shading ---

fn first_square(text: Str) -> Square { read(query.numbered_lines(text)).squares[0][0] }

test "round brackets circle a square, and a star shades it" {
  expect first_square("(a)B") == Square { letters: ['A'], marks: Marks { is_circled: true } }
  expect first_square("A*B") == Square { letters: ['A'], marks: Marks { is_shaded: true } }
  expect first_square("( [OUR] ) * B")
    == Square { letters: "OUR".char_list(), marks: Marks { is_circled: true, is_shaded: true } }
}

test "shading is queried where a bar would be" {
  expect grid_queries("*AB\n(A)*|*B\nA#*") == [
    "1: the shading * in this row has no square before it",
    "2: the shading * is given twice for the square at row 2, column 1",
    "3: the shading * can't go on the black square at row 3, column 2",
  ]
}

test "round brackets have to hold one white square and nothing else" {
  inside = each("", " ", "AB", "A#", "##", "A*", "A|", "*", "(A)", "[AB]C", "[]", "[AB", "?")
  expect grid_queries("A({inside})B")
    == ["1: ( ) has to hold one white square, as in (A) or ([OUR]); other marks go after it"]
}

test "a circled black square, and a bracket with no partner, are queried" {
  expect grid_queries("A(#)\n(.)A\n(AB\nA)B\n(A))B\n[(A)]B") == [
    "1: ( ) can't circle the black square at row 1, column 2",
    "2: ( ) can't circle the black square at row 2, column 1",
    "3: a ( in this row has no )",
    "4: a ) in this row has no (",
    "5: a ) in this row has no (",
    "6: [ ] has to hold the letters of one square, as in [HEART]",
  ]
}

test "round brackets around two squares are queried" with scenarios {
  with_tool(
    () => expect_query(
      "Grid:\n(CA)T\nClues:\nCAT: Pet\n",
      "line 2: ( ) has to hold one white square, as in (A) or ([OUR]); other marks go after it",
    )
  )
}

test "a circle doesn't settle where an answer goes" with scenarios {
  places =
    "1 Across (row 1, column 1) or 2 Across (row 1, column 4); say which, as in CAT @ 1 Across"
  problem = "CAT fits more than one place: {places}"
  with_tool(() => {
    write_file("p.txt", "Grid:\n(C)AT|CAT\nClues:\nCAT: Pet\nCAT: Jazz fan\n")
    expect run_command("publish p.txt --out editions") == CommandResult {
      exit_code: 1,
      stderr: "line 4: {problem}\nline 5: {problem}\n2 queries to settle\n",
    }
  })
}

test "check ends with the letters of the circled squares and the shaded ones" with scenarios {
  text = """
    Title: Fairground
    Grid:
    (S) T E A M
    C # A # ([OUR])
    O R G* A N
    U # L # E
    T R E N (D)*
    Clues:
    STEAM ORGAN: Calliope
    EAGLE: Bird
    SCOUT: Spy
    MOURNED: Grieved
    TREND: Fad
    """
  sheet = """
    Fairground

    Across
    1, 4 Across. Calliope (5,5) = STEAM ORGAN
    4. See 1 Across
    5. Fad (5) = TREND

    Down
    1. Spy (5) = SCOUT
    2. Bird (5) = EAGLE
    3. Grieved (7) = MOURNED

    Circled: S OUR D
    Shaded: G D

    """
  with_tool(() => expect_sheet(text, sheet))
}

// --- Marks of every kind ---

test "the marks after a square come in any order" {
  marks = each("*_|", "*|_", "_*|", "_|*", "|*_", "| _ *")
  grid = read(query.numbered_lines("ABC\nD(E){marks}F\nGHI"))
  expect grid.squares[1][1].marks
    == Marks { has_bar_right: true, has_bar_below: true, is_circled: true, is_shaded: true }
}

test "a full-width mark isn't read as a plain one" {
  mark = each("｜", "＿", "＊", "（", "）")
  expect grid_queries("AB{mark}CD")
    == ["1: a square can't hold \"{mark}\"; write a letter, a digit, or # for black"]
}

test "bars and shading mix with black squares and squares of several letters" with scenarios {
  text = """
    Grid:
    S [TAR] |*_ O N *
    U P | F O
    N # # R
    Clues:
    STAR: Lead
    ON: Working
    UP: Awake
    FO: Folio, briefly
    SUN: Nearest \{STAR}
    OF: From
    NOR: And not
    """
  sheet = """
    Crossword

    Across
    1. Lead (4) = STAR
    2. Working (2) = ON
    4. Awake (2) = UP
    5. Folio, briefly (2) = FO

    Down
    1. Nearest 1 Across (3) = SUN
    2. From (2) = OF
    3. And not (3) = NOR

    Shaded: TAR N

    """
  with_tool(() => expect_sheet(text, sheet))
}
