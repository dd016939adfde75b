// Reads a page for print as a browser would, for the tests of the newspaper and the solution.
import html

// Returns the heading of the list that each item is in, and the item's text.
pub fn items(page: Str) -> List<(Text, Text)> {
  var found = List<(Text, Text)>(), list = "", text = ""
  for token in html.tokens(page) {
    match token {
      :start(tag) if tag.name is "h2" | "li" => text = ""
      :text(more) => text += more
      :end("h2") => list = text
      :end("li") => found.push((list, text))
      else => {}
    }
  }

  found
}
