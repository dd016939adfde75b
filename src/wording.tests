import ./helpers { printed }

test "a backslash in a folder's name is printed" {
  expect printed(`File in C:\Downloads`) == `1, 2. File in C:\Downloads (3,5)`
}

test "a backslash before a word that would pass anyway is printed" {
  before = each("", "Up", "Up ", "Up-", "2 up, ")
  word = each("Across", "Down", "Downton", "down", "ac", "d", "A", "See", "é")
  clue = before + `\` + word + each("", " now")
  expect printed(clue) == "1, 2. {clue} (3,5)"
}

test "after a number, a backslash is dropped just before a direction" {
  (typed, number) = each(("14", "14"), (`\14`, "14"), (`{ICE}`, "1"))
  gap = each("", " ", "-")
  (word, kept) = each(("Across", ""), ("Down", ""), ("Downton", `\`), ("up", `\`))
  expect printed(typed + gap + `\` + word) == "1, 2. {number}{gap}{kept}{word} (3,5)"
}
