import ./layout { Direction, Layout, Marks }
import ./manuscript
import ./query { Queries }
import ./samples { Sample }
import ./setting { Crossword }

// Returns each query that the work raises, after its line's number.
pub fn queries_from(work: fn() fails Queries) -> List<Text> {
  work() catch failure {
    return failure.all.map(each => "{each.line}: {each.message}")
  }

  []
}

// A # is a black square, and the rest are white. A | has a bar on its right, and a _ one beneath
// it.
pub fn layout_of(rows: [Str]) -> Layout {
  Layout(rows.map(row => row.bytes.map(byte => {
    if byte == '#' {
      none
    } else {
      some(Marks { has_bar_right: byte == '|', has_bar_below: byte == '_' })
    }
  })))
}

// The details come first, so with none the grid's first row is on line 2.
pub fn manuscript_of(rows: [Text], clues: [Text], details: [Text] = []) -> Text {
  (details + ["Grid:"] + rows + ["Clues:"] + clues).join("\n")
}

// A manuscript for the tests that are only about details. Its one answer is AB.
pub fn with_details(details: [Text]) -> Text { manuscript_of(["AB"], ["AB: Sailor"], details) }

pub fn crossword_from(text: Str) -> Crossword { setting.set(manuscript.read(text)) }

pub fn crossword_of(rows: [Text], clues: [Text], details: [Text] = []) -> Crossword {
  crossword_from(manuscript_of(rows, clues, details))
}

pub fn crossword_for(sample: Sample) -> Crossword { crossword_from(sample.manuscript()) }

pub fn queries_of(rows: [Text], clues: [Text], details: [Text] = []) -> List<Text> {
  queries_from(() => { _ = crossword_of(rows, clues, details) })
}

// Returns the Across clues and then the Down clues, as they're printed.
pub fn printed_clues(rows: [Text], clues: [Text]) -> List<Text> {
  shown = crossword_of(rows, clues).puzzle
  items = Direction.all.flat_map(direction => shown.items(direction))
  items.map(item => "{item.heading}. {item.text_with_lengths()}")
}

// These two are for the tests that are only about one clue's wording. It's on line 4, and is the
// clue for ICE CREAM, which is at 1 and 2 Across.
pub fn printed(clue: Str) -> Text { printed_clues(["ICE#CREAM"], ["ICE CREAM: {clue}"])[0] }

pub fn queried(clue: Str) -> List<Text> { queries_of(["ICE#CREAM"], ["ICE CREAM: {clue}"]) }

pub const fairground_grid = "Grid:\nS T E A M\nC # A # [OUR]\nO R G A N\nU # L # E\nT R E N D\n"

pub const fairground = fairground_grid + """
  Clues:
  STEAM: Vapor
  ORGAN: Heart, for one
  EAGLE: Bird
  SCOUT: Spy
  MOURNED: Grieved
  TREND: Fad
  """

pub fn each_invisible() -> Text {
  each("\u{ad}", "\u{200b}", "\u{200e}", "\u{2060}", "\u{feff}")
}

pub fn each_hyphen() -> Text { each("-", "\u{2010}", "\u{2011}", "\u{2013}") }
