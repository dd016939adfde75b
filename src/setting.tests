import ./helpers { printed_clues }

// Its entries are CAT at 1 Across, COW at 1 Down, TON at 2 Down and WIN at 3 Across.
const ring = "CAT/O#O/WIN"

test "clues are numbered and put in order" {
  expect printed_clues(ring, "WIN: Triumph/TON: Weight/COW: Daunt/CAT: Pet")
    == ["1. Pet (3)", "3. Triumph (3)", "1. Daunt (3)", "2. Weight (3)"]
}

test "the later entries of a linked answer point to its clue" {
  expect printed_clues(ring, "COW-CAT WIN: Odd victory/TON: Weight") == [
    "1. See 1 Down",
    "3. See 1 Down",
    "1, 1 Across, 3 Across. Odd victory (3-3,3)",
    "2. Weight (3)",
  ]
}

test "a word may run from one entry into the next" {
  expect printed_clues(ring, "WINTON: Author/COW: Daunt/CAT: Pet")
    == ["1. Pet (3)", "3, 2 Down. Author (6)", "1. Daunt (3)", "2. See 3"]
}

test "lengths count letters and not squares" {
  expect printed_clues("[HEART]Y/H#", "HEARTY: Warm/HEARTH: Fireside")
    == ["1. Warm (6)", "1. Fireside (6)"]
  expect printed_clues("A[TE]AM", "A-TEAM: Elite") == ["1. Elite (1-4)"]
}
