import server/scenarios
import ./helpers { fairground_grid, printed_clues, queries_of }
import ./main { expect_query, expect_sheet, with_tool }

// --- In a clue ---

test "a mention becomes a number, with its direction if the number starts both" {
  clues: List<Text> = [
    `CAT: Pet for {cow}?`,
    `COW: {CAT}'s friend`,
    "TON: Weight",
    `WIN: Get a {TON} or {TON}`,
  ]
  expect printed_clues(["CAT", "O#O", "WIN"], clues) == [
    "1. Pet for 1 Down? (3)",
    "3. Get a 2 or 2 (3)",
    "1. 1 Across's friend (3)",
    "2. Weight (3)",
  ]
}

test "if one reference in a clue says Across or Down, all do" with scenarios {
  text = """
    {fairground_grid}Clues:
    STEAM: \{ORGAN} and \{SCOUT}
    ORGAN: \{TREND} or \{EAGLE}
    TREND: What \{SCOUT} follows, unlike \{MOURNED}
    SCOUT: \\17, \\23 and \{EAGLE}
    EAGLE: In 1969, \{MOURNED} no more
    MOURNED: Missed the Apollo 11 \{EAGLE}
    """
  sheet = """
    Crossword

    Across
    1. 4 Across and 1 Down (5) = STEAM
    4. 5 or 2 (5) = ORGAN
    5. What 1 Down follows, unlike 3 Down (5) = TREND

    Down
    1. 17, 23 and 2 (5) = SCOUT
    2. In 1969, 3 no more (5) = EAGLE
    3. Missed the Apollo 11 2 (7) = MOURNED

    """
  with_tool(() => expect_sheet(text, sheet))
}

test "a linked answer can be mentioned whole or in part" {
  clues: List<Text> = ["ICE CREAM: Dessert", `CONE: Holds {ICE CREAM}, not {CREAM}`]
  expect printed_clues(["CREAM#ICE#CONE"], clues).last() == "3. Holds 2, 1, not 1 (4)"
}

test "a mention of something that isn't there is queried" {
  expect queries_of(["CAT#DOG"], [`CAT: {COW} or {CAT DOG}`, `DOG: {CAT @ 2A} or {CAT @ 9D}`]) == [
    "4: the clue mentions COW, which isn't an answer or an entry",
    "4: the clue mentions CAT DOG, which isn't an answer or an entry",
    "5: the clue mentions CAT, which isn't at 2 Across (row 1, column 5), where the grid has DOG",
    "5: the grid has no 9 Down",
  ]
}

test "a mention that fits two places is queried, until it's pinned" {
  places = "1 Across (row 1, column 1) or 2 Across (row 1, column 5)"
  expect queries_of(["ERA#ERA"], ["ERA @ 1A: Age", `ERA: Another {ERA}`])
    == ["5: the clue mentions ERA, which could be {places}; say which, as in \{ERA @ 1 Across}"]
  expect printed_clues(["ERA#ERA"], ["ERA @ 1A: Age", `ERA: Another {ERA @ 1 Across}`])
    == ["1. Age (3)", "2. Another 1 (3)"]
}

test "braces have to pair up, unless they're escaped" {
  expect queries_of(["SET"], [`SET: {SET`]) == [`4: a { on this line has no }`]
  expect queries_of(["SET"], [`SET: SET}`]) == [`4: a } on this line has no {`]
  expect printed_clues(["SET"], [`SET: \{a,  b\} \ \\{SET}`]) == [`1. {a, b} \ \1 (3)`]
}

// --- In the note ---

test "check prints the note, with a number and a direction for each mention" with scenarios {
  text = """
    Title: Fairground
    Note: Start with \{STEAM ORGAN}; end with \{TREND} or \{EAGLE}.
    {fairground_grid}Clues:
    STEAM ORGAN: Calliope
    EAGLE: Bird
    SCOUT: Spy
    MOURNED: Grieved
    TREND: Fad, unlike \{EAGLE}
    """
  sheet = """
    Fairground
    Start with 1 Across, 4 Across; end with 5 Across or 2 Down.

    Across
    1, 4 Across. Calliope (5,5) = STEAM ORGAN
    4. See 1 Across
    5. Fad, unlike 2 (5) = TREND

    Down
    1. Spy (5) = SCOUT
    2. Bird (5) = EAGLE
    3. Grieved (7) = MOURNED

    """
  with_tool(() => expect_sheet(text, sheet))
}

test "a mention in the note that fits two places is queried, until it's pinned" with scenarios {
  cats = "Grid:\nCAT#CAT\nClues:\nCAT @ 1A: Pet\nCAT @ 2A: Jazz fan\n"
  places = "1 Across (row 1, column 1) or 2 Across (row 1, column 5)"
  with_tool(() => {
    expect_query(
      "Note: Start with \{CAT}\n{cats}",
      "line 1: the note mentions CAT, which could be {places}; say which, as in \{CAT @ 1 Across}",
    )
    expect_sheet(
      "Note: Start with \{CAT @ 2A}\n{cats}",
      "Crossword\nStart with 2 Across\n\nAcross\n1. Pet (3) = CAT\n2. Jazz fan (3) = CAT\n",
    )
  })
}

// Good and bad mentions, and what may stand beside one.
const fragments: List<Text> = [
  `{ICE}`,
  `{ICE CREAM}`,
  `{CREAM ERA @ 2A + 4A}`,
  `{ERA @ 3A}`,
  `{ERA}`,
  `{COW}`,
  `{CREAM ICE}`,
  `{ICE @ 2A}`,
  `{ICE @ 9D}`,
  `{ICE @ top}`,
  `{R&B}`,
  `{}`,
  `{`,
  `}`,
  " ",
  "-",
  "\u{200b}",
  "1",
  `\1`,
  "a",
  " down",
  ` \down`,
  "see ",
]

test "the note is queried just as a clue with its wording is, and in the same round" {
  text = "Try {each(fragments)}{each(fragments)}{each("", `{ICE}`)}"
  clues = ["ICE CREAM: {text}", "ERA @ 3A: Age", "ERA @ 4A: Period"]
  queries = queries_of(["ICE#CREAM#ERA#ERA"], clues, details: ["", "Note: {text}"])

  at_clue = queries.filter_map(query => query.strip_prefix("6: "))
  expect queries
    == at_clue.map(query => "2: {query.replace("the clue", "the note")}")
      + at_clue.map(query => "6: {query}")
}
