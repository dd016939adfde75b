import ./helpers { printed_clues }

fn printed(clue: Str) -> Text { printed_clues("CAT", "CAT: {clue}")[0] }

test "a backslash in a folder's name is printed" {
  expect printed(`File in C:\Downloads`) == `1. File in C:\Downloads (3)`
}

test "a backslash before a word that would pass anyway is printed" {
  before = each("", "Up", "Up ", "Up-", "2 up, ")
  word = each("Across", "Down", "Downton", "down", "ac", "d", "A", "See", "é")
  clue = before + `\` + word + each("", " now")
  expect printed(clue) == "1. {clue} (3)"
}

test "after a number, a backslash is dropped just before a direction" {
  (typed, number) = each(("14", "14"), (`\14`, "14"), (`{CAT}`, "1"))
  gap = each("", " ", "-")
  (word, kept) = each(("Across", ""), ("Down", ""), ("Downton", `\`), ("up", `\`))
  expect printed(typed + gap + `\` + word) == "1. {number}{gap}{kept}{word} (3)"
}
