import ./helpers

// Its entries are 1 Across, 1 Down, 2 Down, 3 Down, 4 Across and 5 Across.
fn sample() -> Layout {
  helpers.layout_of([".....", ".#.#.", ".....", ".#.#.", "....."])
}

test "a reference has its direction if its number starts both" {
  expect reference(sample(), [0], :clue) == "1 Across"
  expect reference(sample(), [1], :clue) == "1 Down"
  expect reference(sample(), [2], :clue) == "2"
  expect reference(sample(), [4], :clue) == "4"
}

test "a reference to a linked answer names each entry" {
  expect reference(sample(), [3, 2], :clue) == "3, 2"
  expect reference(sample(), [4, 2], :clue) == "4 Across, 2 Down"
  expect reference(sample(), [4, 0], :clue) == "4 Across, 1 Across"
}

test "a reference in the note always has its direction" {
  expect reference(sample(), [2], :note) == "2 Down"
  expect reference(sample(), [4, 5], :note) == "4 Across, 5 Across"
}

test "a heading starts with a bare number" {
  expect heading(sample(), [0]) == "1"
  expect heading(sample(), [4, 5]) == "4, 5"
  expect heading(sample(), [4, 2]) == "4, 2 Down"
  expect heading(sample(), [2, 1]) == "2, 1 Down"
}
