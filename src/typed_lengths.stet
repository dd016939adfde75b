// Finds lengths that a setter typed by hand. They don't come from the answer, so they could be
// wrong.
import unicode
import ./answer { Answer }
import ./letters
import ./notation
import ./query { Line }
import ./wording { Piece, Seen }

// Removes the right lengths from the very end of a clue, since they're added later. Anywhere else
// they could be part of the wording, so they're left for `refuse`.
pub fn remove_from_end(edit pieces: List<Piece>, clued: Answer) {
  words = wording.last_words(pieces)
  last = brackets_in(words).last() else return
  before = words.strip_suffix(last.typed) else return
  if last.is_round and are_lengths_of(last.inside, clued) {
    wording.shorten(edit pieces, words.size - before.trim_end().size)
  }
}

// Fails if the clue has anything in brackets that a solver could take for its lengths. There are
// two rules, and each catches something that the other doesn't:
// - Brackets that hold only lengths may be written in any way, as in (1,000), (8letters) or (-8).
// - With a remark in them, they have to open with a short number. So (3, abbr.) is queried, while
//   (1,000 lbs) and (3rd ed.) are taken for wording.
// The first rule is the surer, so its brackets are queried first.
pub fn refuse(pieces: [Seen], clued: Answer, line: Line) {
  text = outline(pieces)
  all = brackets_in(text)
  doubtful = all.first_where(each => holds_only_lengths(each.inside, clued))
    else all.first_where(each => opens_with_short_number(each.inside))
    else return

  typed = doubtful.typed.replace("\{", "").replace("}", "")
  problem = if are_lengths_of(doubtful.inside, clued) {
    "a clue gets its own lengths; drop {typed}, or"
  } else {
    "the clue says {typed}, but {clued.written} is ({answer.enumeration(clued.words)});"
  }

  fail line.query("{problem} write \\{typed} to keep it")
}

// Returns the clue as one text, with {…} for each mention and each number or sign that a backslash
// keeps. A kept direction stays inside its braces, since it's the letter after the number in (3\D).
// The words never have braces of their own.
fn outline(pieces: [Seen]) -> Text {
  var text = ""
  for piece in pieces {
    match piece {
      :words(words) => text += words
      :escaped(kept) if starts_with_letter(kept) => text += "\{{kept}}"
      else => text += `{…}`
    }
  }

  text
}

// `typed` has the brackets, and `inside` has just what's between them.
data Brackets { typed: Str, inside: Str, is_round: Bool }

// Pairs each opening bracket with the next one that closes, whatever its shape. One that's never
// closed is left out.
fn brackets_in(text: Str) -> List<Brackets> {
  var all = List<Brackets>(), opened = List<(Int, Char)>()
  for (at, char) in unicode.char_indices(text) {
    if notation.is_opening_bracket(char) {
      opened.push((at, char))
    } else if notation.is_closing_bracket(char) {
      for (start, opening) in opened {
        all.push(Brackets {
          typed: text[start..at + char.utf8_size()],
          inside: text[start + opening.utf8_size()..at],
          is_round: opening != '[' and char != ']',
        })
      }

      opened.clear()
    }
  }

  all
}

// Lengths are plain words, with no mention, backslash or other bracket among them.
fn holds_only_lengths(inside: Str, clued: Answer) -> Bool {
  is_plain = not inside.chars.any(char => char == '{' or notation.is_opening_bracket(char))
  is_plain and (are_lengths_of(inside, clued) or looks_like_lengths(inside))
}

fn are_lengths_of(typed: Str, clued: Answer) -> Bool {
  marks = typed.char_list().map(char => if answer.is_hyphen(char) { '-' } else { char })
  letters.spell(marks).replace(" ", "") == answer.enumeration(clued.words)
}

// Accepts "3,5", "8 letters" and "8, two words". A year, such as 1949 or '49, isn't a length.
fn looks_like_lengths(text: Str) -> Bool {
  (figures, remark) = unicode.split_prefix_where(text, char => char.is_digit() or separates(char))
  numbers = unicode.split_where(figures, separates).filter(part => not part.is_empty())
  has_year = numbers.any(number => not notation.is_short(number))
    or text.starts_with("'")
    or text.starts_with("’")
  said = remark.lower_ascii()
  is_about_lengths = said.is_empty()
    or said.starts_with("letter")
    or (figures.has(',') and ["word", "wd", "hyph"].any(word => said.contains(word)))
  not numbers.is_empty() and not has_year and is_about_lengths
}

fn separates(char: Char) -> Bool {
  char is ' ' | ',' | ';' | '.' | '/' | '\'' | '’' or letters.is_dash(char)
}

// Whether the text starts with a short number that no letter follows. Only the digits before a
// point count, since lengths may be typed as 4.2.3.3.
fn opens_with_short_number(inside: Str) -> Bool {
  trimmed = inside.trim_start()
  whole = notation.leading_number(trimmed) else return false
  first = notation.numbers_in(whole)[0]
  after = trimmed[first.size..].trim_prefix("\{")
  notation.is_short(first.cut('.').0) and not starts_with_letter(after)
}

fn starts_with_letter(text: Str) -> Bool {
  text.decode_char(0) is some((char, _)) and unicode.is_letter(char)
}
