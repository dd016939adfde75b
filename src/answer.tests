import server/scenarios
import ./main { expect_sheet, with_tool }
import ./query { Query }

fn answer_of(text: Str) -> Answer { read(text, Line { number: 7, text }) }

fn lengths_of(text: Str) -> Text { enumeration(answer_of(text).words) }

expect lengths_of("CAT") == "3"
expect lengths_of("ice  cream") == "3,5"
expect lengths_of("JACK-IN-THE-BOX") == "4-2-3-3"
expect lengths_of("FIVE O'CLOCK") == "4,6"
expect lengths_of("ST. LOUIS") == "2,5"
expect lengths_of("U.S.A.") == "3"
expect lengths_of("ST.LOUIS") == "7"
expect lengths_of("WAIT...WHAT") == "4,4"
expect lengths_of("1,000 CUTS") == "4,4"
expect lengths_of("READY, STEADY - GO!") == "5,6,2"
expect lengths_of("-ISM-") == "3"
expect lengths_of("cafe\u{301}") == "4"

test "an answer with no letters, or with a symbol, is queried" {
  expect answer_of("?") fails Query { line: 7, message: "an answer has to have letters" }
  expect answer_of("R&B") fails Query {
    line: 7,
    message: `the answer R&B has "&", which no square can hold`,
  }
}

test "an accent is kept only if the grid uses it" {
  alphabet = Set.of("AÑOCFE".char_list())
  expect letters.spell(answer_of("café año").letters_for(alphabet)) == "CAFEAÑO"
}

test "a letter that the grid lacks loses its accent, and nothing else" {
  expect letters.spell(answer_of("zø7 한 ǖ").letters_for(Set())) == "ZØ7한U"
}

type WordLength = Int where 1 <= it <= 12

test "each word is counted" (first: WordLength, rest: List<(Bool, WordLength)>) {
  var text = "é".repeat(first), expected = "{first}"
  for (has_hyphen, length) in rest {
    text += if has_hyphen { "-'" } else { " '" }
    text += "x".repeat(length)
    expected += if has_hyphen { "-{length}" } else { ",{length}" }
  }

  expect lengths_of(text) == expected
}

// What may stand between two letters, and what it puts between their words' lengths, if it ends a
// word.
const punctuation: List<(Text, Text?)> = [
  ("", none),
  (".", none),
  ("'", none),
  ("?!", none),
  (".'.", none),
  (".)", none),
  ("-", "-"),
  (".-", "-"),
  (".-.", "-"),
  (" ", ","),
  (", ", ","),
  (" ,", ","),
  (",,", ","),
  (".,", ","),
  (",.", ","),
  ("/", ","),
  ("—", ","),
  (". ", ","),
  (". . .", ","),
  ("…", ","),
  ("..", ","),
  ("...", ","),
  ("....", ","),
  ("….", ","),
  (" … ", ","),
  ("...?", ","),
  ("-...", ","),
  ("…-", ","),
]

test "punctuation ends a word or is skipped, wherever it stands" {
  (typed, mark) = each(punctuation)
  (first, second) = (each("AB", "12"), each("CDÉ", "345"))
  (start, end) = each(("", ""), (copy typed, copy typed))
  expect lengths_of(start + first + typed + second + end)
    == if mark is some(between) { "2{between}3" } else { "5" }
}

test "accents, an apostrophe, hyphens and a slash are printed as they're written" with scenarios {
  text = """
    Grid:
    CAFE#AÑO#OCLOCK#JACKINTHEBOX#ANDOR
    Clues:
    café: Bistro
    año: Year in Madrid
    O'CLOCK: On the hour
    JACK-IN-THE-BOX: Toy that pops up (4-2-3-3)
    AND/OR: Either or both
    """
  sheet = """
    Crossword

    Across
    1. Bistro (4) = CAFÉ
    2. Year in Madrid (3) = AÑO
    3. On the hour (6) = O'CLOCK
    4. Toy that pops up (4-2-3-3) = JACK-IN-THE-BOX
    5. Either or both (3,2) = AND/OR

    """
  with_tool(() => expect_sheet(text, sheet))
}

test "an ellipsis ends a word, and the comma in a thousand doesn't" with scenarios {
  text = """
    Grid:
    WAITWHAT
    ########
    ANDSO#US
    ########
    1000CUTS
    ########
    123GO###
    ########
    STLOUIS#
    Clues:
    WAIT...WHAT: Eh? (4,4)
    …AND…SO…: Therefore
    U.S.: America
    1,000 CUTS: Slow way to go
    1,2,3 GO: Starter's call
    ST.LOUIS: Arch city
    """
  sheet = """
    Crossword

    Across
    1. Eh? (4,4) = WAIT...WHAT
    2. Therefore (3,2) = …AND…SO…
    3. America (2) = U.S.
    4. Slow way to go (4,4) = 1,000 CUTS
    5. Starter's call (1,1,1,2) = 1,2,3 GO
    6. Arch city (7) = ST.LOUIS

    """
  with_tool(() => expect_sheet(text, sheet))
}

test "a comma is skipped just between a digit and exactly three digits" {
  (before, digit_count) = (each("A", "1", "A1", "1A", "1234"), each(0..6))
  (ending, ending_letters, later_words) = each(
    ("", 0, ""),
    ("TH", 2, ""),
    (".5", 1, ""),
    (" CUTS", 0, ",4"),
    (",GO", 0, ",2"),
    ("-1", 0, "-1"),
  )
  after = digit_count + ending_letters
  if after == 0 { return }

  is_skipped = before is "1" | "A1" | "1234" and digit_count == 3
  expect lengths_of("{before},{"0".repeat(digit_count)}{ending}")
    == if is_skipped {
      "{before.size + after}{later_words}"
    } else {
      "{before.size},{after}{later_words}"
    }
}

test "each comma in a number is judged by its own neighbors" {
  expect lengths_of("1,000,000") == "7"
  expect lengths_of("1,00,000") == "1,5"
  expect lengths_of("1,000,00") == "4,2"
  expect lengths_of("1,0'00") == "1,3"
  expect lengths_of(",000,") == "3"
}
