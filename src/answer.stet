// An answer as the setter wrote it, and the word lengths that follow its clue.
import unicode
import ./letters { Letters }
import ./query { Line }

// What comes between a word and the one before it.
pub table Joint | mark: Str {
  start         | ""
  space         | ","
  hyphen        | "-"
}

pub data Word { joint: Joint, length: Int }

pub type Answer {
  pub readonly written: Text,
  pub readonly letters: Letters,
  pub readonly words: List<Word>,
}
  claim @letters.size > 0 and @words.sum(word => word.length) == @letters.size
  claim are_words(@words)

// No word is empty, and no two lengths are printed with nothing between them.
spec fn are_words(words: [Word]) -> Bool {
  every index, word in words { word.length > 0 and (word.joint is :start) == (index == 0) }
}

// Reads an answer that's written on `line`, such as JACK-IN-THE-BOX.
pub fn read(text: Str, line: Line) -> Answer {
  written = letters.capitals(text)
  chars = written.char_list()
  var found = Letters(), words = List<Word>(), pending: Joint? = :start
  for at, char in chars {
    invariant (pending == :start) == words.is_empty() and are_words(words)

    if letters.is_letter(char) {
      found.push(char)
      if pending.take() is some(joint) {
        words.push(Word { joint, length: 1 })
      } else {
        words[words.size - 1].length += 1
      }
    } else if joint_at(chars, at) is some(joint) {
      // A dash with spaces around it separates words, and doesn't join them.
      if pending is none | some(:hyphen) { pending = joint }
    } else if not is_silent(char) {
      fail line.query("the answer {written} has \"{char}\", which no square can hold")
    }
  }

  if found.is_empty() { fail line.query("an answer has to have letters") }
  Answer { written, letters: found, words }
}

// A word processor may turn a hyphen into any of these.
pub fn is_hyphen(char: Char) -> Bool { char is '-' | '‐' | '‑' | '–' }

// Returns none unless the character at `at` ends a word.
fn joint_at(chars: [Char], at: Size) -> Joint? {
  char = chars[at]
  if is_hyphen(char) { return :hyphen }
  ends_word = match char {
    '/' | '—' | '…' => true
    '.' => chars.get(at + 1) == '.'  // Two or more are an ellipsis.
    ',' => not marks_thousands(chars[..at], chars[at + 1..])
    else => char.is_space()
  }

  if ends_word { :space } else { none }
}

// Whether a comma between these is part of a number, as in 1,000.
fn marks_thousands(before: [Char], after: [Char]) -> Bool {
  digit_count = after.find_where(char => not char.is_digit()) else after.size
  before.last() is some('0'..='9') and digit_count == 3
}

// Punctuation that takes no square, and is skipped where it ends no word, as in O'CLOCK.
fn is_silent(char: Char) -> Bool {
  char is '\'' | '‘' | '’' | '"' | '“' | '”' | '.' | ',' | '!' | '?' | '(' | ')'
}

// Returns the letters to look for in a grid whose letters are `alphabet`. An accent that the grid
// never uses is dropped, so CAFÉ fits CAFE, while a Spanish grid keeps Ñ apart from N.
pub fn Answer.letters_for(self, alphabet: Set<Char>) -> Letters {
  claim result.size == @letters.size
  claim every index, letter in @letters {
    if alphabet.has(letter) { result[index] == letter }
  }

  @letters.map(letter => if alphabet.has(letter) { letter } else { without_accent(letter) })
}

fn without_accent(letter: Char) -> Char {
  [base] = unicode.nfd("{letter}").char_list().filter(letters.is_letter) else return letter
  base
}

// Whether a solver would be told the same about both answers.
pub spec fn look_alike(a: [Word], b: [Word]) -> Bool {
  a.size == b.size and every index, word in a {
    word.joint == b[index].joint and word.length == b[index].length
  }
}

pub spec fn printed_lengths(words: [Word]) -> [u8] {
  words.flat_map(word => match word.joint {
    :start => signed_decimal(word.length)
    :space => ",".bytes + signed_decimal(word.length)
    :hyphen => "-".bytes + signed_decimal(word.length)
  })
}

// Returns the lengths as they're printed, such as 3,5 or 4-2-3-3.
pub fn enumeration(words: [Word]) -> Text {
  claim result.bytes == printed_lengths(words)

  words.map(word => "{word.joint.mark}{word.length}").join("")
}
