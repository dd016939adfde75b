// Finds references and lengths that a setter typed by hand. They don't come from the grid, so they
// could be wrong.
import unicode
import ./answer { Answer }
import ./letters
import ./notation
import ./query { Line, Query }
import ./wording { Piece }

// Fails if a text that may have mentions, which is a clue or the note, could mislead a solver about
// the entry that it means.
pub fn refuse_doubtful_references(pieces: [Piece], line: Line) {
  remedy = `write the {ANSWER}`
  refuse_references(pieces, line, remedy)
  refuse_joined_numbers(pieces, line)
  if listed_reference(pieces) is some(typed) { fail reference_query(typed, remedy, line) }
}

// Fails if the text has "14 Across" or "See 14", or adds its own direction to a mention. `remedy`
// is what the editor can do in place of typing a number.
pub fn refuse_references(pieces: [Piece], line: Line, remedy: Str) {
  for index, piece in pieces {
    :words(words) = piece else continue
    if typed_reference(words) is some(typed) { fail reference_query(typed, remedy, line) }

    word = notation.leading_direction(words) else continue
    if index > 0 and pieces[index - 1] is :mention(_) {
      fail line.query("a mention gets its own direction; drop {word}, or write \\{word} to keep it")
    }
  }
}

fn reference_query(typed: Str, remedy: Str, line: Line) -> Query {
  line.query("{typed} won't follow the grid; {remedy}, or put \\ before the number to keep it")
}

// Fails if a mention touches a digit or another mention, since 1 and 2 would be printed as 12.
fn refuse_joined_numbers(pieces: [Piece], line: Line) {
  printed = pieces.filter(piece => piece != :words(""))
  for index in 1..printed.size {
    if would_join(printed[index - 1], printed[index]) {
      fail line.query("a mention would run into the number beside it; put a space between them")
    }
  }
}

fn would_join(first: Piece, second: Piece) -> Bool {
  match (first, second) {
    (:mention(_), :mention(_)) => true
    (:mention(_), :words(after)) => after.bytes.first() is some('0'..='9')
    (:words(before), :mention(_)) => before.bytes.last() is some('0'..='9')
    else => false
  }
}

fn typed_reference(words: Str) -> Text? {
  var rest = words
  while notation.cut_at_number(rest) is some((before, number, after)) {
    if notation.leading_direction(after) is some(word) { return "{number} {word}" }
    (_, previous) = unicode.split_suffix_where(before.trim_end(), unicode.is_letter)
    if previous.equals_no_case_ascii("see") { return "{previous} {number}" }
    rest = after
  }

  none
}

// A text as a series of mentions, numbers and what's between them. A number that a backslash keeps
// isn't queried, but it still holds a list together.
type Token = mention | typed_number(Text) | kept_number | between(Text)

// Returns the first number of one to three digits that's in a list with a mention.
fn listed_reference(pieces: [Piece]) -> Text? {
  tokens = pieces.flat_map(tokens_in)
  for list in tokens.split_where(token => token is :between(text) and not makes_list(text)) {
    if not list.has(:mention) { continue }
    for token in list {
      :typed_number(whole) = token else continue
      if notation.numbers_in(whole).any(number => notation.is_short(number)) { return whole }
    }
  }

  none
}

fn tokens_in(piece: Piece) -> List<Token> {
  match piece {
    :mention(_) => [:mention]
    :tag(_) => []
    :escaped(kept) => if notation.leading_number(kept) is none {
      [:between(kept)]
    } else {
      [:kept_number]
    }
    :words(words) => {
      var tokens = List<Token>(), rest = words[..]
      while notation.cut_at_number(rest) is some((before, number, after)) {
        tokens.push(:between(before))
        tokens.push(:typed_number(number))
        rest = after
      }

      tokens.push(:between(rest))
      tokens
    }
  }
}

// Whether the text has commas, slashes, &, "and" or "or", and besides those only spaces and
// hyphens.
fn makes_list(text: Str) -> Bool {
  spelled = text.lower_ascii().replace(",", " and ").replace("&", " and ").replace("/", " or ")
  words = unicode
    .split_where(spelled, char => char == ' ' or answer.is_hyphen(char))
    .filter(word => not word.is_empty())
  not words.is_empty() and words.all(word => word is "and" | "or")
}

// Removes the right lengths from the very end of a clue, since they're added later. Anywhere else
// they could be part of the wording, so they're left for refuse_lengths.
pub fn remove_lengths(edit pieces: List<Piece>, clued: Answer) {
  words = wording.last_words(pieces)
  last = bracketed_parts(words).last() else return
  before = words.strip_suffix(last.typed) else return
  if last.is_round and are_lengths_of(last.inside, clued) {
    wording.shorten(edit pieces, words.size - before.trim_end().size)
  }
}

// Fails if the clue has anything in brackets that a solver could take for its lengths.
pub fn refuse_lengths(pieces: [Piece], clued: Answer, line: Line) {
  for piece in pieces {
    :words(words) = piece else continue
    for Bracketed { typed, inside, .. } in bracketed_parts(words) {
      if are_lengths_of(inside, clued) {
        fail line.query("a clue gets its own lengths; drop {typed}, or write \\{typed} to keep it")
      }

      if looks_like_lengths(inside) { fail lengths_query(typed, clued, line) }
    }
  }

  if numbered_brackets(outline(pieces)) is some(typed) { fail lengths_query(typed, clued, line) }
}

fn lengths_query(typed: Str, clued: Answer, line: Line) -> Query {
  actual = answer.enumeration(clued.words)
  line.query("the clue says {typed}, but {clued.written} is ({actual}); write \\{typed} to keep it")
}

// Returns the words, with … for each mention and each number or sign that a backslash keeps. A kept
// direction stays, since it's the letter after the number in (3\D).
fn outline(pieces: [Piece]) -> Text {
  pieces
    .map(piece => match piece {
      :words(words) => copy words
      :escaped(kept) if starts_with_letter(kept) => copy kept
      else => "…"
    })
    .join("")
}

// Returns the first bracket that opens with a short number, as far as the next one that closes.
fn numbered_brackets(text: Str) -> Text? {
  for (at, char) in unicode.char_indices(text) {
    if notation.is_opening_bracket(char) and starts_as_lengths(text[at + char.utf8_size()..]) {
      (open, rest) =
        unicode.split_prefix_where(text[at..], next => not notation.is_closing_bracket(next))
      (closing, _) = try rest.decode_char(0)
      return "{open}{closing}"
    }
  }

  none
}

// Whether the text starts with a number of one to three digits that no letter follows. Only the
// digits before a point count, since lengths may be typed as 4.2.3.3.
fn starts_as_lengths(text: Str) -> Bool {
  trimmed = text.trim_start()
  whole = notation.leading_number(trimmed) else return false
  first = notation.numbers_in(whole)[0]
  notation.is_short(first.cut('.').0) and not starts_with_letter(trimmed[first.size..])
}

fn starts_with_letter(text: Str) -> Bool {
  text.decode_char(0) is some((char, _)) and unicode.is_letter(char)
}

// `typed` has the brackets, and `inside` has just what's between them.
data Bracketed { typed: Str, inside: Str, is_round: Bool }

// Returns each innermost pair of round or square brackets. A round one may be full-width.
fn bracketed_parts(words: Str) -> List<Bracketed> {
  var parts = List<Bracketed>(), opened: (Int, Char)? = none
  for (at, char) in unicode.char_indices(words) {
    if notation.is_opening_bracket(char) {
      opened = (at, char)
    } else if notation.is_closing_bracket(char) and opened.take() is some((start, opening)) {
      parts.push(Bracketed {
        typed: words[start..at + char.utf8_size()],
        inside: words[start + opening.utf8_size()..at],
        is_round: opening != '[' and char != ']',
      })
    }
  }

  parts
}

fn are_lengths_of(typed: Str, clued: Answer) -> Bool {
  marks = typed.char_list().map(char => if answer.is_hyphen(char) { '-' } else { char })
  letters.spell(marks).replace(" ", "") == answer.enumeration(clued.words)
}

// Accepts "3,5", "8 letters" and "8, two words". A year, such as 1949 or '49, isn't a length.
fn looks_like_lengths(text: Str) -> Bool {
  (figures, remark) = unicode.split_prefix_where(text, char => char.is_digit() or separates(char))
  numbers = unicode.split_where(figures, separates).filter(part => not part.is_empty())
  has_year = numbers.any(number => not notation.is_short(number))
    or text.starts_with("'")
    or text.starts_with("’")
  said = remark.lower_ascii()
  is_about_lengths = said.is_empty()
    or said.starts_with("letter")
    or (figures.has(',') and ["word", "wd", "hyph"].any(word => said.contains(word)))
  not numbers.is_empty() and not has_year and is_about_lengths
}

fn separates(char: Char) -> Bool {
  char is ' ' | ',' | ';' | '.' | '/' | '\'' | '’' or letters.is_dash(char)
}
