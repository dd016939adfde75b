import ./layout { Direction, Layout, Marks }
import ./manuscript
import ./query { Queries }
import ./samples { Sample }
import ./setting { Crossword }

// Returns each query that the work raises, after its line's number.
pub fn queries_from(work: fn() fails Queries) -> List<Text> {
  work() catch failure {
    return failure.all.map(each => "{each.line}: {each.message}")
  }

  []
}

// A # is a black square, and the rest are white. A | has a bar on its right, and a _ one beneath
// it.
pub fn layout_of(rows: [Str]) -> Layout {
  Layout(rows.map(row => row.bytes.map(byte => {
    if byte == '#' {
      none
    } else {
      some(Marks { has_bar_right: byte == '|', has_bar_below: byte == '_' })
    }
  })))
}

// In these tests, a / ends a line. The grid starts on line 2.
pub fn crossword_of(rows: Str, clues: Str) -> Crossword {
  setting.set(manuscript.read("Grid:/{rows}/Clues:/{clues}".replace("/", "\n")))
}

pub fn crossword_for(sample: Sample) -> Crossword {
  setting.set(manuscript.read(sample.manuscript()))
}

pub fn queries_of(rows: Str, clues: Str) -> List<Text> {
  queries_from(() => { _ = crossword_of(rows, clues) })
}

// Returns the Across clues and then the Down clues, as they're printed.
pub fn printed_clues(rows: Str, clues: Str) -> List<Text> {
  items = Direction.all.flat_map(direction => crossword_of(rows, clues).puzzle.items(direction))
  items.map(item => "{item.heading}. {item.text_with_lengths()}")
}
