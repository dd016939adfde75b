// Finds references and lengths that a setter typed by hand. They don't come from the grid, so they
// could be wrong.
import unicode
import ./answer { Answer }
import ./letters
import ./query { Line }
import ./wording { Piece }

const digits = ascii_set("0123456789")
const separators = ascii_set(", -")

// Fails if the text has "14 Across" or "See 14", or adds its own direction to a mention. `remedy`
// is what the editor can do in place of typing a number.
pub fn refuse_references(pieces: [Piece], line: Line, remedy: Str) {
  for index, piece in pieces {
    :words(words) = piece else continue
    if typed_reference(words) is some(typed) {
      fail line.query(
        "{typed} won't follow the grid; {remedy}, or put \\ before the number to keep it"
      )
    }

    word = wording.leading_direction(words) else continue
    if index > 0 and pieces[index - 1] is :mention(_) {
      fail line.query("a mention gets its own direction; drop {word}, or write \\{word} to keep it")
    }
  }
}

// Fails if a mention touches a digit or another mention, since 1 and 2 would be printed as 12.
pub fn refuse_joined_numbers(pieces: [Piece], line: Line) {
  printed = pieces.filter(piece => piece != :words(""))
  for index in 1..printed.size {
    if would_join(printed[index - 1], printed[index]) {
      fail line.query("a mention would run into the number beside it; put a space between them")
    }
  }
}

fn would_join(first: Piece, second: Piece) -> Bool {
  match (first, second) {
    (:mention(_), :mention(_)) => true
    (:mention(_), :words(after)) => after.bytes.first() is some('0'..='9')
    (:words(before), :mention(_)) => before.bytes.last() is some('0'..='9')
    else => false
  }
}

fn typed_reference(words: Str) -> Text? {
  var start = 0
  while words[start..].find_in(digits) is some(offset) {
    start += offset
    end = words.skip(start, digits)
    if wording.leading_direction(words[end..]) is some(word) { return "{words[start..end]} {word}" }
    (_, previous) = unicode.split_suffix_where(words[..start].trim_end(), unicode.is_letter)
    if previous.equals_no_case_ascii("see") { return "{previous} {words[start..end]}" }
    start = end
  }

  none
}

// Removes lengths from the end of a clue, since they're added later, or fails if they're wrong.
pub fn remove_lengths(edit pieces: List<Piece>, clued: Answer, line: Line) {
  some(:words(words)) = pieces.last() else return
  (before, some(ending)) = words.cut_last('(') else return
  typed = ending.strip_suffix(")") else return
  lengths =
    letters.spell(typed.char_list().map(char => if answer.is_hyphen(char) { '-' } else { char }))
  if not looks_like_lengths(lengths) { return }

  actual = answer.enumeration(clued.words)
  if lengths.replace(" ", "") != actual {
    fail line.query(
      "the clue says ({typed}), but {clued.written} is ({actual}); write \\({typed}) to keep it"
    )
  }

  pieces[pieces.size - 1] = :words(before.trim_end())
}

// A number of four digits is a year, as in "Orwell novel (1949)".
fn looks_like_lengths(text: Str) -> Bool {
  numbers = text.split_in(separators).filter(part => not part.is_empty())
  not numbers.is_empty() and numbers.all(part => part.size < 4 and part.to_u64() is not none)
}
