// The newspaper page: the blank grid and the numbered clues.
import markup
import ./drawing
import ./page
import ./rich_text
import /src/puzzle { Item, Puzzle }

pub fn render(shown: Puzzle) -> Text {
  page.render(shown, shown.details.title, drawing.blank_grid(shown.layout), clue_text).into_text()
}

fn clue_text(item: Item) -> Html { "{rich_text.as_html(item.stretches)}{item.ending()}" }
