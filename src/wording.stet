// The text of a clue or a detail, in which an answer in braces stands for that answer's number.
import unicode
import ./query { Line }
import ./target { Target }

// `escaped` has what came after a backslash, which is printed with no questions asked.
pub type Piece = words(Text) | escaped(Text) | mention(Target)

// Reads a text such as "Topping for {ICE CREAM}". Runs of spaces become one.
pub fn read(text: Str, line: Line) -> List<Piece> {
  tidy = unicode.words(text).join(" ")
  var pieces = List<Piece>(), words = "", rest = tidy[..]
  while rest.next_char() is some(char) {
    if char == '\\' and escapable_start(rest) is some(escaped) {
      pieces.push(:words(replace(edit words, "")))
      pieces.push(:escaped(escaped))
      rest = rest[escaped.size..]
    } else if char == '{' {
      (inside, some(after)) = rest.cut('}') else fail line.query("a \{ on this line has no }")
      pieces.push(:words(replace(edit words, "")))
      pieces.push(:mention(target.read(inside, line)))
      rest = after
    } else if char == '}' {
      fail line.query("a } on this line has no \{")
    } else {
      words.push_char(char)
    }
  }

  pieces.push(:words(words))
  pieces
}

// Before anything else, a backslash is just a backslash.
fn escapable_start(text: Str) -> Str? {
  (number, _) = unicode.split_prefix_where(text, char => char.is_digit())
  if not number.is_empty() { return number }
  start = ["\{", "}", "(", "\\", "Across", "Down"].first_where(each => text.starts_with(each))
  text[..(try start).size]
}
