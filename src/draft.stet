// A clue as the setter sent it, labeled by its answer and not by a number.
import ./italics
import ./query { Line }
import ./target { Target }
import ./typed_lengths
import ./typed_references
import ./wording { Piece }

pub data Draft { line: Int, target: Target, pieces: List<Piece> }

// Reads a line such as "ICE CREAM: Cold dessert".
pub fn read(line: Line) -> Draft {
  (label, some(text)) =
    line.text.cut(':') else fail line.query("write each clue on one line, as ANSWER: clue")
  found = target.read(label, line)
  var pieces = wording.read(text, line)
  italics.refuse_unpaired(wording.tags_in(pieces), line)
  typed_lengths.remove_from_end(edit pieces, found.answer)

  seen = wording.as_seen(pieces)
  typed_references.refuse(seen, line)
  typed_lengths.refuse(seen, found.answer, line)
  if seen is [:words(words)] and words.is_blank() {
    fail line.query("the clue for {found.answer.written} is blank")
  }

  Draft { line: line.number, target: found, pieces }
}
