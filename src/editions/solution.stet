// The solution page: the filled grid, and the numbered answers.
import markup
import ./drawing
import ./page
import /src/puzzle { Item }
import /src/setting { Crossword }

pub fn render(crossword: Crossword) -> Text {
  title = "{crossword.puzzle.details.title}: Solution"
  picture = drawing.filled_grid(crossword.filled)
  page.render(crossword.puzzle, title, picture, item => answer_text(crossword, item)).into_text()
}

fn answer_text(crossword: Crossword, item: Item) -> Html {
  if crossword.answer_at(item.id) is some(written) { "{written}" } else { "{item.text()}" }
}
