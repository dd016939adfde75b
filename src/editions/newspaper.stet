// The newspaper page: the blank grid and the numbered clues.
import markup
import ./drawing
import ./page
import /src/puzzle { Item, Puzzle }

pub fn render(shown: Puzzle) -> Text {
  page.render(shown, shown.details.title, drawing.blank_grid(shown.layout), clue_text).into_text()
}

fn clue_text(item: Item) -> Html {
  texts: List<Html> = item.stretches.map(stretch => {
    if stretch.is_italic { "<i>{stretch.text}</i>" } else { "{stretch.text}" }
  })

  "{texts}{item.ending()}"
}
