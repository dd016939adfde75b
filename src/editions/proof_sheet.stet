// The numbered clues beside their answers, for the editor to read through.
import /src/layout { Direction }
import /src/setting { Crossword }

pub fn render(crossword: Crossword) -> Text {
  var sheet = "{crossword.puzzle.details.title}\n"
  if crossword.puzzle.note_text() is some(note) { sheet += "{note}\n" }
  for direction in Direction.all {
    items = crossword.puzzle.items(direction)
    if not items.is_empty() { sheet += "\n{direction.title}\n" }
    for item in items {
      answer = if item.lengths is none { "" } else { " = {crossword.answers[item.id]}" }
      sheet += "{item.heading}. {item.text_with_lengths()}{answer}\n"
    }
  }

  sheet
}
