// The text for screen readers. It says in words what the page shows by its layout and its marks.
import /src/answer { Word }
import /src/layout { Direction, Emphasis, Entry, EntryId, Layout, Position }
import /src/letters
import /src/puzzle { Item, Puzzle }

pub fn render(shown: Puzzle) -> Text {
  var sections = [introduction(shown)].list()
  for direction in Direction.all {
    lines = shown.items(direction).map(item => clue_line(shown, item))
    if not lines.is_empty() { sections.push(["{direction.title} clues"] + lines) }
  }

  passages = passages_of(shown.layout)
  sections.push(["Where the entries are"] + entry_lines(shown.layout, passages))
  for emphasis in Emphasis.all {
    lines = shown.layout.squares_with(emphasis).map(at => square_line(shown.layout, at, passages))
    if not lines.is_empty() { sections.push(["{emphasis.title} squares"] + lines) }
  }

  if shown.details.copyright is some(copyright) { sections.push([copyright]) }
  sections.map(lines => lines.join("\n") + "\n").join("\n")
}

fn introduction(shown: Puzzle) -> List<Text> {
  var lines: List<Text> = [spoken_blanks(shown.details.title)]
  if shown.details.author is some(author) { lines.push("By {author}") }
  if shown.note_text() is some(note) { lines.push(spoken_blanks(note)) }
  (rows, columns) =
    (shown.layout.height().with_noun("row"), shown.layout.width().with_noun("column"))
  lines.push("The grid has {rows} and {columns}, counted from the top left.")
  if shown.layout.has_bars() { lines.push("Bars divide some entries.") }
  for emphasis in Emphasis.all {
    if not shown.layout.squares_with(emphasis).is_empty() {
      lines.push("Some squares are {emphasis.name}.")
    }
  }

  lines.push("The clues come first, and then where each entry is and what it crosses.")
  lines
}

// A listener can't glance at the list's heading, so each line starts with its entry's full name.
fn clue_line(shown: Puzzle, item: Item) -> Text {
  name = shown.layout.entries[item.id].name()
  :clue(clue) = shown.listings[item.id] else return "{name}. {item.text()}."
  later = clue.place[1..].map(id => shown.layout.entries[id].name())
  heading = if later.is_empty() { name } else { "{name}, continuing at {later.join(", then ")}" }
  "{heading}. {as_sentence(spoken_blanks(item.text()))} {spoken_lengths(clue.words)}."
}

// A screen reader passes over a row of underscores, or reads out every one. A single one is a blank
// only if it stands alone, since otherwise it may be part of an address.
fn spoken_blanks(text: Str) -> Text {
  chars = text.char_list()
  runs = chars.chunks_by(char => char == '_')
  var spoken = ""
  for index, run in runs {
    before = runs.get(index - 1)?.last() else ' '
    after = runs.get(index + 1)?.first() else ' '
    if run[0] == '_' and (run.size > 1 or (before == ' ' and after == ' ')) {
      if letters.is_letter(before) { spoken += " " }
      spoken += "blank"
      if letters.is_letter(after) { spoken += " " }
    } else {
      spoken += letters.spell(run)
    }
  }

  spoken
}

// The pause keeps a clue's last word apart from its lengths.
fn as_sentence(text: Str) -> Text {
  has_stop = [".", "?", "!", "…"].any(stop => text.ends_with(stop))
  if has_stop { text } else { "{text}." }
}

// Printed as 3,5 or 3-5, the lengths could be read out as a decimal or a range.
fn spoken_lengths(words: [Word]) -> Text {
  total = words.sum(word => word.length).with_noun("letter")
  if words.size == 1 { return total }
  parts = words.map(word => match word.joint {
    :start => "{word.length}"
    :space => ", then {word.length}"
    :hyphen => " hyphen {word.length}"
  })

  "{total}: {parts.join("")}"
}

// An entry that passes through a square, and which of its squares that is, counted from 1.
data Passage { id: EntryId, step: Int }

type Passages = Map<Position, List<Passage>>

fn passages_of(blank: Layout) -> Passages {
  var passages = Passages()
  for id, entry in blank.entries {
    for index, at in entry.squares {
      passages.get_or_insert(at, []).push(Passage { id, step: index + 1 })
    }
  }

  passages
}

fn entry_lines(blank: Layout, passages: Passages) -> List<Text> {
  in_clue_order = blank.entries.sorted_by(entry => Int(entry.direction))
  in_clue_order.map(entry => entry_line(blank, entry, passages))
}

fn entry_line(blank: Layout, entry: Entry, passages: Passages) -> Text {
  var line =
    "{entry.name()} starts at {entry.squares[0].text()}, and has {entry.squares.size} squares."
  for index, at in entry.squares {
    for passage in passages.get(at) else panic("an entry passes through each of its squares") {
      other = blank.entries[passage.id]
      if other.direction != entry.direction {
        line += " Square {index + 1} is square {passage.step} of {other.name()}."
      }
    }
  }

  for index, at in entry.squares {
    emphases = Emphasis.all.filter(emphasis => blank.rows[at.row][at.column].has(emphasis))
    if not emphases.is_empty() {
      line += " Square {index + 1} is {emphases.map(emphasis => emphasis.name).join(" and ")}."
    }
  }

  line
}

// Names the square's Across entry if it has one, and else its Down entry.
fn square_line(blank: Layout, at: Position, passages: Passages) -> Text {
  passage = passages.get(at)?.min_by(each => Int(blank.entries[each.id].direction))
    else panic("a white square that's in no entry is queried")
  name = blank.entries[passage.id].name()
  "Row {at.row + 1}, column {at.column + 1} is square {passage.step} of {name}."
}
