// The letters that squares and answers are made of.
import unicode

// Capital letters and digits, in order.
pub type Letters = List<Char>

// A digit counts as a letter, so that R2D2 can be an answer.
pub fn is_letter(char: Char) -> Bool { unicode.is_letter(char) or char.is_digit() }

// Any hyphen or dash, or a minus sign.
pub fn is_dash(char: Char) -> Bool { unicode.category(char) is :dash_punctuation or char == '−' }

// Returns one spelling of a text, whatever its case and however its accents were typed.
pub fn capitals(text: Str) -> Text { unicode.nfc(unicode.upper(text)) }

pub fn spell(letters: [Char]) -> Text {
  var text = ""
  for letter in letters { text.push_char(letter) }
  text
}

expect capitals("cafe\u{301}") == "CAFÉ"
expect capitals("Straße") == "STRASSE"
expect spell("R2D2".char_list().filter(is_letter)) == "R2D2"
