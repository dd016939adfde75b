import ./helpers

// Its entries are 1 Across, 1 Down, 2 Down, 3 Down, 4 Across and 5 Across.
fn sample() -> Layout {
  helpers.layout_of([".....", ".#.#.", ".....", ".#.#.", "....."])
}

test "a reference has its direction if its number starts both" {
  expect reference(sample(), [0], :if_needed) == "1 Across"
  expect reference(sample(), [1], :if_needed) == "1 Down"
  expect reference(sample(), [2], :if_needed) == "2"
  expect reference(sample(), [4], :if_needed) == "4"
}

test "a reference to a linked answer names each entry" {
  expect reference(sample(), [3, 2], :if_needed) == "3, 2"
  expect reference(sample(), [4, 2], :if_needed) == "4 Across, 2 Down"
  expect reference(sample(), [4, 0], :if_needed) == "4 Across, 1 Across"
}

test "a reference has its direction if the text around it calls for one" {
  expect reference(sample(), [2], :always) == "2 Down"
  expect reference(sample(), [4, 5], :always) == "4 Across, 5 Across"
}

test "a heading starts with a bare number" {
  expect heading(sample(), [0]) == "1"
  expect heading(sample(), [4, 5]) == "4, 5"
  expect heading(sample(), [4, 2]) == "4, 2 Down"
  expect heading(sample(), [2, 1]) == "2, 1 Down"
}
