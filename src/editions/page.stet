// What the pages for print have in common.
import markup
import ./rich_text
import /src/italics { Stretch }
import /src/layout { Direction }
import /src/puzzle { Item, Puzzle }

const style: Html = embed "style.html"

// `describe` gives what follows an item's heading.
pub fn render(shown: Puzzle, title: Str, picture: Html, describe: fn(Item) -> Html) -> Html {
  details = shown.details
  byline: Html = if details.author is some(author) { "<p>By {author}</p>" } else { "" }
  note: Html = if shown.note_stretches() is some(stretches) { note_of(stretches) } else { "" }
  footer: Html = if details.copyright is some(text) { "<footer>{text}</footer>" } else { "" }
  lists = Direction.all.map(direction => clue_list(shown, direction, describe))
  """
    <!doctype html>
    <html lang="en">
    <head>
    <meta charset="utf-8">
    <meta name="viewport" content="width=device-width, initial-scale=1">
    <title>{title}</title>
    {style}</head>
    <body>
    <header><h1>{title}</h1>{byline}</header>
    {note}{picture}
    <div class="clues">
    {lists}</div>
    {footer}</body>
    </html>

    """
}

// The style sheet sets the note in italics.
fn note_of(stretches: [Stretch]) -> Html {
  "<p class='note'>{rich_text.as_html(stretches, surroundings: :italic)}</p>"
}

fn clue_list(shown: Puzzle, direction: Direction, describe: fn(Item) -> Html) -> Html {
  var rows = List<Html>()
  for item in shown.items(direction) {
    rows.push("<li><b class='number'>{item.heading}</b> {describe(item)}</li>\n")
  }

  if rows.is_empty() { return "" }
  "<h2>{direction.title}</h2>\n<ul>\n{rows}</ul>\n"
}
