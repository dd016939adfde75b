// Finds lengths that a setter typed by hand. They don't come from the answer, so they could be
// wrong.
import unicode
import ./answer { Answer }
import ./letters
import ./notation
import ./query { Line, Query }
import ./wording { Piece }

// Removes the right lengths from the very end of a clue, since they're added later. Anywhere else
// they could be part of the wording, so they're left for `refuse`.
pub fn remove_from_end(edit pieces: List<Piece>, clued: Answer) {
  words = wording.last_words(pieces)
  last = bracketed_parts(words).last() else return
  before = words.strip_suffix(last.typed) else return
  if last.is_round and are_lengths_of(last.inside, clued) {
    wording.shorten(edit pieces, words.size - before.trim_end().size)
  }
}

// Fails if the clue has anything in brackets that a solver could take for its lengths.
pub fn refuse(pieces: [Piece], clued: Answer, line: Line) {
  for piece in pieces {
    :words(words) = piece else continue
    for Bracketed { typed, inside, .. } in bracketed_parts(words) {
      if are_lengths_of(inside, clued) {
        fail line.query("a clue gets its own lengths; drop {typed}, or write \\{typed} to keep it")
      }

      if looks_like_lengths(inside) { fail lengths_query(typed, clued, line) }
    }
  }

  if numbered_brackets(outline(pieces)) is some(typed) { fail lengths_query(typed, clued, line) }
}

fn lengths_query(typed: Str, clued: Answer, line: Line) -> Query {
  actual = answer.enumeration(clued.words)
  line.query("the clue says {typed}, but {clued.written} is ({actual}); write \\{typed} to keep it")
}

// Returns the words, with … for each mention and each number or sign that a backslash keeps. A kept
// direction stays, since it's the letter after the number in (3\D).
fn outline(pieces: [Piece]) -> Text {
  pieces
    .map(piece => match piece {
      :words(words) => copy words
      :escaped(kept) if starts_with_letter(kept) => copy kept
      else => "…"
    })
    .join("")
}

// Returns the first bracket that opens with a short number, as far as the next one that closes.
fn numbered_brackets(text: Str) -> Text? {
  for (at, char) in unicode.char_indices(text) {
    if notation.is_opening_bracket(char) and starts_as_lengths(text[at + char.utf8_size()..]) {
      (open, rest) =
        unicode.split_prefix_where(text[at..], next => not notation.is_closing_bracket(next))
      (closing, _) = try rest.decode_char(0)
      return "{open}{closing}"
    }
  }

  none
}

// Whether the text starts with a number of one to three digits that no letter follows. Only the
// digits before a point count, since lengths may be typed as 4.2.3.3.
fn starts_as_lengths(text: Str) -> Bool {
  trimmed = text.trim_start()
  whole = notation.leading_number(trimmed) else return false
  first = notation.numbers_in(whole)[0]
  notation.is_short(first.cut('.').0) and not starts_with_letter(trimmed[first.size..])
}

fn starts_with_letter(text: Str) -> Bool {
  text.decode_char(0) is some((char, _)) and unicode.is_letter(char)
}

// `typed` has the brackets, and `inside` has just what's between them.
data Bracketed { typed: Str, inside: Str, is_round: Bool }

// Returns each innermost pair of round or square brackets. A round one may be full-width.
fn bracketed_parts(words: Str) -> List<Bracketed> {
  var parts = List<Bracketed>(), opened: (Int, Char)? = none
  for (at, char) in unicode.char_indices(words) {
    if notation.is_opening_bracket(char) {
      opened = (at, char)
    } else if notation.is_closing_bracket(char) and opened.take() is some((start, opening)) {
      parts.push(Bracketed {
        typed: words[start..at + char.utf8_size()],
        inside: words[start + opening.utf8_size()..at],
        is_round: opening != '[' and char != ']',
      })
    }
  }

  parts
}

fn are_lengths_of(typed: Str, clued: Answer) -> Bool {
  marks = typed.char_list().map(char => if answer.is_hyphen(char) { '-' } else { char })
  letters.spell(marks).replace(" ", "") == answer.enumeration(clued.words)
}

// Accepts "3,5", "8 letters" and "8, two words". A year, such as 1949 or '49, isn't a length.
fn looks_like_lengths(text: Str) -> Bool {
  (figures, remark) = unicode.split_prefix_where(text, char => char.is_digit() or separates(char))
  numbers = unicode.split_where(figures, separates).filter(part => not part.is_empty())
  has_year = numbers.any(number => not notation.is_short(number))
    or text.starts_with("'")
    or text.starts_with("’")
  said = remark.lower_ascii()
  is_about_lengths = said.is_empty()
    or said.starts_with("letter")
    or (figures.has(',') and ["word", "wd", "hyph"].any(word => said.contains(word)))
  not numbers.is_empty() and not has_year and is_about_lengths
}

fn separates(char: Char) -> Bool {
  char is ' ' | ',' | ';' | '.' | '/' | '\'' | '’' or letters.is_dash(char)
}
