// What a solver would take for a number, a direction or a bracket. The queries about typed numbers
// and the backslash that settles them both go by these.
import unicode
import ./answer
import ./letters

const digits = ascii_set("0123456789")

// Returns the whole number that the text starts with, with any commas or points between its digits.
// It's both what a query quotes and what a backslash keeps.
pub fn leading_number(text: Str) -> Str? {
  var end = text.skip(0, digits)
  if end == 0 { return none }
  while text.bytes[end..] is [',' | '.', '0'..='9', ..] { end = text.skip(end + 1, digits) }
  text[..end]
}

// Returns what's before the first whole number, that number, and what's after it.
pub fn cut_at_number(words: Str) -> (Str, Str, Str)? {
  start = try words.find_in(digits)
  number = try leading_number(words[start..])
  (words[..start], number, words[start + number.size..])
}

// Splits a whole number such as 3,4 at its commas, but drops one that marks thousands, as in 1,000.
pub fn numbers_in(whole: Str) -> List<Text> {
  var numbers = List<Text>()
  for part in whole.split(',') {
    if part.cut('.').0.size == 3 and edit numbers.last() is some(number) {
      number += part
    } else {
      numbers.push(part)
    }
  }

  numbers
}

// Whether a number has at most three digits, as an entry's number or a word's length does. A longer
// one is taken for a year or an amount.
pub fn is_short(number: Str) -> Bool { number.bytes.count(byte => byte.is_digit()) <= 3 }

// Returns the word that a solver would take for the direction of a number just before this text.
pub fn leading_direction(text: Str) -> Text? {
  (gap, rest) = unicode.split_prefix_where(text, is_gap)
  (word, _) = unicode.split_prefix_where(rest, letters.is_letter)
  is_direction = match word.lower_ascii() {
    "across" | "acr" | "ac" | "down" | "dn" => true
    // As in 14a or 14-A, but not in "3 a day" or "5-a-side".
    "a" | "d" => gap.is_empty() or (word is "A" | "D" and gap.chars.all(answer.is_hyphen))
    else => false
  }

  if is_direction { word } else { none }
}

// What may come between a number and its direction.
pub fn is_gap(char: Char) -> Bool { char is ' ' | '(' or letters.is_dash(char) }

// Lengths may be typed in round or square brackets, and a round one may be full-width.
pub fn is_opening_bracket(char: Char) -> Bool { char is '(' | '（' | '[' }

pub fn is_closing_bracket(char: Char) -> Bool { char is ')' | '）' | ']' }
