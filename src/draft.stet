// A clue as the setter sent it, labeled by its answer and not by a number.
import unicode
import ./query { Line }
import ./target { Target }
import ./wording { Piece }

pub data Draft { line: Int, target: Target, pieces: List<Piece> }

// Reads a line such as "ICE CREAM: Cold dessert".
pub fn read(line: Line) -> Draft {
  (label, some(text)) =
    line.text.cut(':') else fail line.query("write each clue on one line, as ANSWER: clue")
  found = target.read(label, line)
  if unicode.trim(text).is_empty() {
    fail line.query("the clue for {found.answer.written} is blank")
  }

  Draft { line: line.number, target: found, pieces: wording.read(text, line) }
}
