import ./helpers

fn fills_of(text: Str) -> List<Text> {
  read(query.numbered_lines(text)).fills.map(fill => letters.spell(fill))
}

fn queries_of(text: Str) -> List<Text> {
  helpers.queries_from(() => { _ = fills_of(text) })
}

test "entries are read across and down" {
  expect fills_of("CAT\nO#O\nWIN") == ["CAT", "COW", "TON", "WIN"]
  expect fills_of("c a t\no . o\nw i n") == ["CAT", "COW", "TON", "WIN"]
}

test "a square may hold several letters, an accented letter or a digit" {
  expect fills_of("[HEART]Y\nH#") == ["HEARTY", "HEARTH"]
  expect fills_of("an\u{303}o") == ["AÑO"]
  expect fills_of("R2D2") == ["R2D2"]
}

test "each row that can't be read is queried" {
  expect queries_of("A?\n[AB\n[]A\n[A#]B") == [
    `1: a square can't hold "?"; write a letter, a digit, or # for black`,
    "2: a [ in this row has no ]",
    "3: [ ] has to hold the letters of one square, as in [HEART]",
    "4: [ ] has to hold the letters of one square, as in [HEART]",
  ]
}

test "the row with the odd width is queried" {
  expect queries_of("CA\nO#O\nWIN") == ["1: this row has 2 squares, but another has 3"]
}

test "a white square has to be in an entry" {
  expect queries_of("AB#\n##C") == ["2: the C at row 2, column 3 is in no entry"]
  expect queries_of("##\n##") == ["1: the grid has no entry of two or more squares"]
}

test "a letter whose capital is two letters still takes one square" {
  expect fills_of("maß\n##e") == ["MASS", "SSE"]
}
