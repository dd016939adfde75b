import ./helpers

// Its entries are 1 Across, 1 Down, 2 Down, 3 Down, 4 Across and 5 Across.
fn sample() -> Layout {
  helpers.layout_of([".....", ".#.#.", ".....", ".#.#.", "....."])
}

// A reference that has directions only if its own entries need them.
fn lone_reference(ids: [EntryId]) -> Text {
  reference(sample(), ids, needs_directions(sample(), ids))
}

test "a reference has its direction if its number starts both" {
  expect lone_reference([0]) == "1 Across"
  expect lone_reference([1]) == "1 Down"
  expect lone_reference([2]) == "2"
  expect lone_reference([4]) == "4"
}

test "a reference to a linked answer names each entry" {
  expect lone_reference([3, 2]) == "3, 2"
  expect lone_reference([4, 2]) == "4 Across, 2 Down"
  expect lone_reference([4, 0]) == "4 Across, 1 Across"
}

test "a reference has its direction if the text around it calls for one" {
  expect reference(sample(), [2], has_directions: true) == "2 Down"
  expect reference(sample(), [4, 5], has_directions: true) == "4 Across, 5 Across"
}

test "a heading starts with a bare number" {
  expect heading(sample(), [0]) == "1"
  expect heading(sample(), [4, 5]) == "4, 5"
  expect heading(sample(), [4, 2]) == "4, 2 Down"
  expect heading(sample(), [2, 1]) == "2, 1 Down"
}
