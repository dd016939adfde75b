// The text of a clue, in which an answer in braces stands for that answer's number.
import unicode
import ./query { Line }
import ./target { Target }

pub type Piece = words(Text) | mention(Target)

// Reads a text such as "Topping for {ICE CREAM}". Runs of spaces become one.
pub fn read(text: Str, line: Line) -> List<Piece> {
  tidy = unicode.words(text).join(" ")
  var pieces = List<Piece>(), words = "", rest = tidy[..]
  while rest.next_char() is some(char) {
    if char == '\\' and rest.get(0) is some(next) and can_be_escaped(next) {
      words.add(rest[..1])
      rest = rest[1..]
    } else if char == '{' {
      (inside, some(after)) = rest.cut('}') else fail line.query("a \{ in this clue has no }")
      pieces.push(:words(replace(edit words, "")))
      pieces.push(:mention(target.read(inside, line)))
      rest = after
    } else if char == '}' {
      fail line.query("a } in this clue has no \{")
    } else {
      words.push_char(char)
    }
  }

  pieces.push(:words(words))
  pieces
}

// Before anything else, a backslash is just a backslash.
fn can_be_escaped(byte: u8) -> Bool { byte is '{' | '}' | '\\' }
