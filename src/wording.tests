import ./helpers { printed_clues }

fn printed(clue: Str) -> Text { printed_clues("CAT", "CAT: {clue}")[0] }

test "a backslash in a folder's name is printed" {
  expect printed(`File in C:\Downloads`) == `1. File in C:\Downloads (3)`
}
