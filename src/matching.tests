import server/scenarios
import ./helpers { printed_clues, queries_of }
import ./main { expect_sheet, with_tool }

test "a clue for every entry raises no query" {
  expect queries_of(["ICE#CREAM#CAFE"], ["ice cream: x", "café: x"]).is_empty()
}

test "a misspelled answer and the entry that it leaves are both queried" {
  expect queries_of(["CAT#DOG"], ["CAT: x", "DIG: x"])
    == ["2: DOG at 2 Across (row 1, column 5) has no clue", "5: DIG isn't in the grid"]
}

test "a second clue for an entry is queried" {
  expect queries_of(["CAT"], ["CAT: x", "CAT: y"])
    == ["5: CAT needs 1 Across, which CAT on line 4 has"]
  expect queries_of(["ICE#CREAM"], ["ICE CREAM: x", "CREAM: y"])
    == ["5: CREAM needs 2 Across, which ICE CREAM on line 4 has"]
}

test "an answer that's in the grid twice is queried" {
  places = "1 Across (row 1, column 1) or 1 Down (row 1, column 1); say which, as in ERA @ 1 Across"
  expect queries_of(["ERA", "R##", "A##"], ["ERA: x", "ERA: y"])
    == ["6: ERA fits more than one place: {places}", "7: ERA fits more than one place: {places}"]
}

test "an answer that fits one entry or two linked ones is queried" {
  linked = "1 Across (row 1, column 1) + 2 Across (row 1, column 5)"
  advice = "say which, as in CARPET @ 1 Across + 2 Across"
  expect queries_of(["CAR#PET#CARPET"], ["CARPET: x"])
    == ["4: CARPET fits more than one place: {linked} or 3 Across (row 1, column 9); {advice}"]
}

test "an answer is queried if the search for it gives up" {
  answer = "X".repeat(40) + "Y"
  expect queries_of(["XX#".repeat(30)], ["{answer}: x"]).last()
    == "4: {answer} could be split in too many ways to try; name its entries after @"
}

test "a pin settles the query" {
  expect printed_clues(["ERA", "R##", "A##"], ["ERA: Age", "ERA @ 1 Across: Period"])
    == ["1. Period (3)", "1. Age (3)"]
  expect printed_clues(["BYE#BYE"], ["BYE-BYE @ 2A + 1A: So long"])
    == ["1. See 2", "2, 1. So long (3-3)"]
}

test "the other answers settle one place, and a pin settles another" with scenarios {
  text = """
    Grid:
    CAR#PET#CARPET#BYE#BYE
    Clues:
    CARPET: Floor covering
    CAR: Sedan
    PET: Darling
    BYE-BYE @ 5A + 4A: So long, \{PET}
    """
  sheet = """
    Crossword

    Across
    1. Sedan (3) = CAR
    2. Darling (3) = PET
    3. Floor covering (6) = CARPET
    4. See 5
    5, 4. So long, 2 (3-3) = BYE-BYE

    """
  with_tool(() => expect_sheet(text, sheet))
}

test "a wrong pin is queried" {
  expect queries_of(["CAT"], ["CAT @ 1D: x"]) == ["4: the grid has no 1 Down"]
  expect queries_of(["CAT#DOG"], ["DOG: x", "CAT @ 2A: x"]).last()
    == "5: CAT isn't at 2 Across (row 1, column 5), where the grid has DOG"
  expect queries_of(["BYE"], ["BYE-BYE @ 1A + 1A: x"]).last()
    == "4: BYE-BYE can't use an entry twice"
}

test "an answer isn't called missing if the search of the whole grid gave up" {
  pin = List.filled_by(30, index => "{index + 1}A").join(" + ")
  (first, second) = ("X".repeat(60), "X".repeat(40) + "Y")
  expect queries_of(["XX#".repeat(30)], ["{first} @ {pin}: x", "{second}: y"])
    == ["5: {second} doesn't fit the entries that the other answers leave"]
}

test "an entry isn't said to have no clue because the search stopped before it" {
  queries = queries_of(["ERA#".repeat(6)], List.filled(6, "ERA: x"))
  expect queries.filter(each => each.ends_with("has no clue")) == []
  expect queries.size == 6
}

// So few words that the search for an answer usually stops early.
table Syllable | text: Str {
  ha           | "HA"
  ho           | "HO"
  haha         | "HAHA"
}

// Each item is an entry, and whether it continues the answer before it.
test "however many places the answers fit, just the entry that was left out has no clue" (
  entries: [(Syllable, Bool); 12],
) {
  var answers = List<Text>()
  for index, (syllable, continues) in entries {
    if index == 0 or not continues { answers.push("") }
    answers[answers.size - 1] += syllable.text
  }

  row = "ODD#" + entries.map(((syllable, _)) => syllable.text).join("#")
  expect queries_of([row], answers.map(answer => "{answer}: x"))
      .filter(each => each.ends_with("has no clue"))
    == ["2: ODD at 1 Across (row 1, column 1) has no clue"]
}
