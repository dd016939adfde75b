// A clue as the setter sent it, labeled by its answer and not by a number.
import unicode
import ./answer { Answer }
import ./query { Line }

pub data Draft { line: Int, answer: Answer, text: Text }

// Reads a line such as "ICE CREAM: Cold dessert".
pub fn read(line: Line) -> Draft {
  (label, some(text)) =
    line.text.cut(':') else fail line.query("write each clue on one line, as ANSWER: clue")
  found = answer.read(unicode.trim(label), line)
  if unicode.trim(text).is_empty() { fail line.query("the clue for {found.written} is blank") }
  Draft { line: line.number, answer: found, text: unicode.trim(text) }
}
