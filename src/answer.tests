import ./query { Query }

fn answer_of(text: Str) -> Answer { read(text, Line { number: 7, text }) }

fn lengths_of(text: Str) -> Text { enumeration(answer_of(text).words) }

expect lengths_of("CAT") == "3"
expect lengths_of("ice  cream") == "3,5"
expect lengths_of("JACK-IN-THE-BOX") == "4-2-3-3"
expect lengths_of("FIVE O'CLOCK") == "4,6"
expect lengths_of("ST. LOUIS") == "2,5"
expect lengths_of("U.S.A.") == "3"
expect lengths_of("ST.LOUIS") == "7"
expect lengths_of("WAIT...WHAT") == "4,4"
expect lengths_of("1,000 CUTS") == "4,4"
expect lengths_of("READY, STEADY - GO!") == "5,6,2"
expect lengths_of("-ISM-") == "3"
expect lengths_of("cafe\u{301}") == "4"

test "an answer with no letters, or with a symbol, is queried" {
  expect answer_of("?") fails Query { line: 7, message: "an answer has to have letters" }
  expect answer_of("R&B") fails Query {
    line: 7,
    message: `the answer R&B has "&", which no square can hold`,
  }
}

test "an accent is kept only if the grid uses it" {
  alphabet = Set.of("AÑOCFE".char_list())
  expect letters.spell(answer_of("café año").letters_for(alphabet)) == "CAFEAÑO"
}

test "a letter that the grid lacks loses its accent, and nothing else" {
  expect letters.spell(answer_of("zø7 한 ǖ").letters_for(Set())) == "ZØ7한U"
}

type WordLength = Int where 1 <= it <= 12

test "each word is counted" (first: WordLength, rest: List<(Bool, WordLength)>) {
  var text = "é".repeat(first), expected = "{first}"
  for (has_hyphen, length) in rest {
    text += if has_hyphen { "-'" } else { " '" }
    text += "x".repeat(length)
    expected += if has_hyphen { "-{length}" } else { ",{length}" }
  }

  expect lengths_of(text) == expected
}
