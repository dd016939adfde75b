// Finds references that a setter typed by hand. They don't come from the grid, so they could be
// wrong.
import unicode
import ./answer
import ./notation
import ./query { Line, Query }
import ./wording { Seen }

// Fails if a clue or a detail could mislead a solver about the entry that it means. `remedy` is
// what the editor can do in place of typing a number.
pub fn refuse(pieces: [Seen], line: Line, remedy: Str = `write the {ANSWER}`) {
  refuse_spelled_out(pieces, line, remedy)

  // A bare number is only in doubt beside a mention.
  if not pieces.any(piece => piece is :mention) { return }
  refuse_joined_numbers(pieces, line)
  if listed_reference(pieces) is some(typed) { fail reference_query(typed, remedy, line) }
}

// Fails if the text has "14 Across" or "See 14", or adds its own direction to a mention.
fn refuse_spelled_out(pieces: [Seen], line: Line, remedy: Str) {
  for index, piece in pieces {
    :words(words) = piece else continue
    if typed_reference(words) is some(typed) { fail reference_query(typed, remedy, line) }

    word = notation.leading_direction(words) else continue
    if index > 0 and pieces[index - 1] is :mention {
      fail line.query("a mention gets its own direction; drop {word}, or write \\{word} to keep it")
    }
  }
}

fn reference_query(typed: Str, remedy: Str, line: Line) -> Query {
  line.query("{typed} won't follow the grid; {remedy}, or put \\ before the number to keep it")
}

fn typed_reference(words: Str) -> Text? {
  var rest = words
  while notation.cut_at_number(rest) is some((before, number, after)) {
    if notation.leading_direction(after) is some(word) { return "{number} {word}" }
    (_, previous) = unicode.split_suffix_where(before.trim_end(), unicode.is_letter)
    if previous.equals_no_case_ascii("see") { return "{previous} {number}" }
    rest = after
  }

  none
}

// Fails if a mention touches a digit or another mention, since 1 and 2 would be printed as 12.
fn refuse_joined_numbers(pieces: [Seen], line: Line) {
  printed = pieces.filter(piece => piece != :words(""))
  for index in 1..printed.size {
    if would_join(printed[index - 1], printed[index]) {
      fail line.query("a mention would run into the number beside it; put a space between them")
    }
  }
}

fn would_join(first: Seen, second: Seen) -> Bool {
  match (first, second) {
    (:mention, :mention) => true
    (:mention, :words(after)) => after.bytes.first() is some('0'..='9')
    (:words(before), :mention) => before.bytes.last() is some('0'..='9')
    else => false
  }
}

// A text as a series of mentions, numbers and what's between them. A number that a backslash keeps
// isn't queried, but it still holds a list together.
type Token = mention | typed_number(Text) | kept_number | between(Text)

// Returns the first number of one to three digits that's in a list with a mention.
fn listed_reference(pieces: [Seen]) -> Text? {
  tokens = pieces.flat_map(tokens_in)
  for list in tokens.split_where(token => token is :between(text) and not makes_list(text)) {
    if not list.has(:mention) { continue }
    for token in list {
      :typed_number(whole) = token else continue
      if notation.numbers_in(whole).any(number => notation.is_short(number)) { return whole }
    }
  }

  none
}

fn tokens_in(piece: Seen) -> List<Token> {
  match piece {
    :mention => [:mention]
    :escaped(kept) => if notation.leading_number(kept) is none {
      [:between(kept)]
    } else {
      [:kept_number]
    }
    :words(words) => {
      var tokens = List<Token>(), rest = words[..]
      while notation.cut_at_number(rest) is some((before, number, after)) {
        tokens.push(:between(before))
        tokens.push(:typed_number(number))
        rest = after
      }

      tokens.push(:between(rest))
      tokens
    }
  }
}

// Whether the text has commas, slashes, &, "and" or "or", and besides those only spaces and
// hyphens.
fn makes_list(text: Str) -> Bool {
  spelled = text.lower_ascii().replace(",", " and ").replace("&", " and ").replace("/", " or ")
  words = unicode
    .split_where(spelled, char => char == ' ' or answer.is_hyphen(char))
    .filter(word => not word.is_empty())
  not words.is_empty() and words.all(word => word is "and" | "or")
}
