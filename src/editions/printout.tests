// Reads a page for print as a browser would, for the tests of the newspaper and the solution.
import html

// Returns the heading of the list that each item is in, and the item's text.
pub fn items(page: Str) -> List<(Text, Text)> {
  var found = List<(Text, Text)>(), list = "", text = ""
  for token in html.tokens(page) {
    match token {
      :start(tag) if tag.name is "h2" | "li" => text = ""
      :text(more) => text += more
      :end("h2") => list = text
      :end("li") => found.push((list, text))
      else => {}
    }
  }

  found
}

// A square of the drawn grid. A black one has no text.
pub data Square { is_black: Bool, number: Int? = none, letters: Text = "" }

// Returns the rows of the drawn grid. A text counts as being in the square that it's drawn over.
pub fn grid(page: Str) -> List<List<Square>> {
  tokens = html.tokens(page)
  tags = tokens.filter_map(token => if token is :start(tag) { tag } else { none })
  boxes = tags.filter(tag => tag.name == "rect" and tag.get("fill") != "none")
  side = measure(boxes[0], "width")
  var rows = blank_rows(tags.first_where(tag => tag.name == "svg") else panic("no grid"), side)
  expect boxes.size == rows.sum(row => row.size)

  var drawn = Set<(Int, Int)>()
  for box in boxes {
    (x, y) = (measure(box, "x"), measure(box, "y"))
    expect (x % side, y % side, measure(box, "width"), measure(box, "height")) == (0, 0, side, side)
    expect box.get("fill") is some("black" | "white")
    rows[y / side][x / side].is_black = box.get("fill") == "black"
    drawn.add((x, y))
  }

  expect drawn.size == boxes.size

  for index, token in tokens {
    if token is :start(tag) and tag.name == "text" and tokens[index + 1] is :text(text) {
      edit square = rows[measure(tag, "y") / side][measure(tag, "x") / side]
      if tag.get("text-anchor") == "middle" {
        square.letters += text
      } else {
        expect square.number is none
        square.number = text.to_int() else panic("{text} is where a number should be")
      }
    }
  }

  rows
}

// As many squares as can be seen in the picture.
fn blank_rows(svg: html.Tag, side: Int) -> List<List<Square>> {
  view = (svg.get("viewbox") else panic("no viewBox")).words().filter_map(word => word.to_int())
  [left, top, width, height] = view else panic("a viewBox has four numbers")
  expect left <= 0 and top <= 0
  List.filled((top + height) / side, List.filled((left + width) / side, Square { is_black: false }))
}

fn measure(tag: html.Tag, name: Str) -> Int {
  tag.get(name)?.to_int() else panic("{tag.name} has no {name}")
}
