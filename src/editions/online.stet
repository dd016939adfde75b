// The file for online play, in version 2 of the ipuz format. Its field names are that format's.
import json { Json, RawJson }
import markup
import ./rich_text
import /src/layout { Cell, Direction, EntryId, Layout, Marks }
import /src/letters
import /src/puzzle { Item, Puzzle }
import /src/setting { Crossword }

data Ipuz {
  version: Text = "http://ipuz.org/v2",
  kind: List<Text> = ["http://ipuz.org/crossword#1"],
  title: Text,
  author: Text?,
  copyright: Text?,
  intro: Text?,
  block: Text = "#",
  empty: RawJson,
  showenumerations: Bool = true,
  dimensions: Dimensions,
  puzzle: List<List<RawJson>>,
  solution: List<List<Text>>,
  clues: Map<Text, List<IpuzClue>>,
}

data Dimensions { width: Int, height: Int }

data StyledCell { cell: RawJson, style: Style }

data Style { barred: Text?, shapebg: Text?, highlight: Bool? }

data IpuzClue {
  number: Int,
  label: Text? = none,
  clue: Text,
  enumeration: Text? = none,
  continued: List<ClueNumber>? = none,
  references: List<ClueNumber>?,
}

data ClueNumber { direction: Text, number: Int }

Ipuz is Json
StyledCell is Json

pub fn render(crossword: Crossword) -> Text {
  (shown, details) = (crossword.puzzle, crossword.puzzle.details)

  // The usual mark for a square with no number is 0, but a player would take a 0 in the solution
  // for it.
  empty = if crossword.filled.alphabet.has('0') { json.encode_raw(":") } else { json.encode_raw(0) }
  file = Ipuz {
    title: source_of("{details.title}"),
    author: details.author.map(text => source_of("{text}")),
    copyright: details.copyright,
    intro: shown.note_stretches().map(stretches => source_of(rich_text.as_html(stretches))),
    empty,
    dimensions: Dimensions { width: shown.layout.width(), height: shown.layout.height() },
    puzzle: shown.layout.rows.map(row => row.map(cell => cell_mark(cell, empty))),
    solution: crossword.filled.squares.map(row => row.map(square => solution_mark(square.letters))),
    clues: Map.of(Direction.all, direction => (copy direction.title, clue_list(shown, direction))),
  }

  json.encode(file) + "\n"
}

fn cell_mark(cell: Cell, empty: RawJson) -> RawJson {
  :white(number, marks) = cell else return json.encode_raw("#")
  plain = if number is some(shown) { json.encode_raw(shown) } else { empty }
  if marks == Marks {} { return plain }
  json.encode_raw(StyledCell { cell: plain, style: style_of(marks) })
}

// A mark that the square doesn't have is none, so that its field is left out.
fn style_of(marks: Marks) -> Style {
  Style {
    barred: barred_sides(marks.has_bar_right, marks.has_bar_below),
    shapebg: if marks.is_circled { "circle" } else { none },
    highlight: if marks.is_shaded { true } else { none },
  }
}

table barred_sides(has_bar_right: Bool, has_bar_below: Bool) -> Text? {
  true  | true  => "RB"
  true  | false => "R"
  false | true  => "B"
  false | false => none
}

fn solution_mark(held: [Char]) -> Text {
  if held.is_empty() { "#" } else { letters.spell(held) }
}

fn clue_list(shown: Puzzle, direction: Direction) -> List<IpuzClue> {
  shown.items(direction).map(item => ipuz_clue(shown, item))
}

fn ipuz_clue(shown: Puzzle, item: Item) -> IpuzClue {
  number = shown.layout.entries[item.id].number
  text = source_of(rich_text.as_html(item.stretches))
  match shown.listings[item.id] {
    :pointer(to) => IpuzClue { number, clue: text, references: clue_numbers(shown.layout, [to]) }
    :clue(clue) => IpuzClue {
      number,
      label: if clue.place.size > 1 { item.heading } else { none },
      clue: text,
      enumeration: item.lengths,
      continued: clue_numbers(shown.layout, clue.place[1..]),
      references: clue_numbers(shown.layout, clue.mentioned()),
    }
  }
}

// Returns none for no entries, so that the field is left out.
fn clue_numbers(blank: Layout, ids: [EntryId]) -> List<ClueNumber>? {
  if ids.is_empty() { return none }
  entries = ids.map(id => blank.entries[id])
  entries.map(entry => ClueNumber { direction: entry.direction.title, number: entry.number })
}

// The title, the author, the note and the clues are HTML, while the copyright is plain text. Html
// escapes apostrophes and quotation marks too, which a player that prints the text as it comes
// would show in many clues, so they're put back.
fn source_of(html: Html) -> Text { html.text().replace("&#39;", "'").replace("&quot;", `"`) }
