// The numbered clues beside their answers, and any theme's letters, for the editor to read through.
import /src/grid { Grid }
import /src/layout { Direction, Emphasis }
import /src/letters
import /src/setting { Crossword }

pub fn render(crossword: Crossword) -> Text {
  var sheet = "{crossword.puzzle.details.title}\n"
  if crossword.puzzle.note_text() is some(note) { sheet += "{note}\n" }
  for direction in Direction.all {
    items = crossword.puzzle.items(direction)
    if not items.is_empty() { sheet += "\n{direction.title}\n" }
    for item in items {
      answer = if crossword.answer_at(item.id) is some(written) { " = {written}" } else { "" }
      sheet += "{item.heading}. {item.text_with_lengths()}{answer}\n"
    }
  }

  theme = Emphasis.all.filter_map(emphasis => theme_line(crossword.filled, emphasis))
  if not theme.is_empty() { sheet += "\n{theme.join("")}" }
  sheet
}

fn theme_line(filled: Grid, emphasis: Emphasis) -> Text? {
  positions = filled.layout.squares_with(emphasis)
  if positions.is_empty() { return none }
  held = positions.map(at => letters.spell(filled.squares[at.row][at.column].letters))
  "{emphasis.title}: {held.join(" ")}\n"
}
