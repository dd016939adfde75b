import ./helpers { printed_clues, queries_of }

test "a mention becomes a number, with its direction if the number starts both" {
  clues: List<Text> = [
    `CAT: Pet for {cow}?`,
    `COW: {CAT}'s friend`,
    "TON: Weight",
    `WIN: Get a {TON} or {TON}`,
  ]
  expect printed_clues(["CAT", "O#O", "WIN"], clues) == [
    "1. Pet for 1 Down? (3)",
    "3. Get a 2 or 2 (3)",
    "1. 1 Across's friend (3)",
    "2. Weight (3)",
  ]
}

test "a linked answer can be mentioned whole or in part" {
  clues: List<Text> = ["ICE CREAM: Dessert", `CONE: Holds {ICE CREAM}, not {CREAM}`]
  expect printed_clues(["CREAM#ICE#CONE"], clues).last() == "3. Holds 2, 1, not 1 (4)"
}

test "a mention of something that isn't there is queried" {
  expect queries_of(["CAT#DOG"], [`CAT: {COW} or {CAT DOG}`, `DOG: {CAT @ 2A} or {CAT @ 9D}`]) == [
    "4: the clue mentions COW, which isn't an answer or an entry",
    "4: the clue mentions CAT DOG, which isn't an answer or an entry",
    "5: the clue mentions CAT, which isn't at 2 Across (row 1, column 5), where the grid has DOG",
    "5: the grid has no 9 Down",
  ]
}

test "a mention that fits two places is queried, until it's pinned" {
  places = "1 Across (row 1, column 1) or 2 Across (row 1, column 5)"
  expect queries_of(["ERA#ERA"], ["ERA @ 1A: Age", `ERA: Another {ERA}`])
    == ["5: the clue mentions ERA, which could be {places}; say which, as in \{ERA @ 1 Across}"]
  expect printed_clues(["ERA#ERA"], ["ERA @ 1A: Age", `ERA: Another {ERA @ 1 Across}`])
    == ["1. Age (3)", "2. Another 1 (3)"]
}

test "braces have to pair up, unless they're escaped" {
  expect queries_of(["SET"], [`SET: {SET`]) == [`4: a { on this line has no }`]
  expect queries_of(["SET"], [`SET: SET}`]) == [`4: a } on this line has no {`]
  expect printed_clues(["SET"], [`SET: \{a,  b\} \ \\{SET}`]) == [`1. {a, b} \ \1 (3)`]
}

// Good and bad mentions, and what may stand beside one.
const fragments: List<Text> = [
  `{ICE}`,
  `{ICE CREAM}`,
  `{CREAM ERA @ 2A + 4A}`,
  `{ERA @ 3A}`,
  `{ERA}`,
  `{COW}`,
  `{CREAM ICE}`,
  `{ICE @ 2A}`,
  `{ICE @ 9D}`,
  `{ICE @ top}`,
  `{R&B}`,
  `{}`,
  `{`,
  `}`,
  " ",
  "-",
  "\u{200b}",
  "1",
  `\1`,
  "a",
  " down",
  ` \down`,
  "see ",
]

test "the note is queried just as a clue with its wording is, and in the same round" {
  text = "Try {each(fragments)}{each(fragments)}{each("", `{ICE}`)}"
  clues = ["ICE CREAM: {text}", "ERA @ 3A: Age", "ERA @ 4A: Period"]
  queries = queries_of(["ICE#CREAM#ERA#ERA"], clues, details: ["", "Note: {text}"])

  at_clue = queries.filter_map(query => query.strip_prefix("6: "))
  expect queries
    == at_clue.map(query => "2: {query.replace("the clue", "the note")}")
      + at_clue.map(query => "6: {query}")
}
