// Reads a page for print as a browser would, for the tests of the newspaper and the solution.
import html
import /src/samples { Mark }

// Returns the heading of the list that each item is in, and the item's text.
pub fn items(page: Str) -> List<(Text, Text)> {
  var found = List<(Text, Text)>(), list = "", text = ""
  for token in html.tokens(page) {
    match token {
      :start(tag) if tag.name is "h2" | "li" => text = ""
      :end("h2") => list = text
      :end("li") => found.push((list, text))
      else => text += shown(token)
    }
  }

  found
}

// The text of some HTML that has no tags but those for italics.
pub fn text_of(source: Str) -> Text {
  expect tags_in(source).all(tag => tag.name == "i")
  html.tokens(source).map(token => shown(token)).join("")
}

// Italics are marked as they are in the model.
fn shown(token: html.Token) -> Text {
  match token {
    :text(text) => text
    :start(tag) if tag.name == "i" => "⟦"
    :end("i") => "⟧"
    else => ""
  }
}

// A square of the drawn grid. A black one has no text. The marks are in the order of `Mark.all`.
pub data Square { is_black: Bool, number: Int? = none, letters: Text = "", marks: List<Mark> = [] }

// Returns the rows of the drawn grid. A text counts as being in the square that it's drawn over.
pub fn grid(page: Str) -> List<List<Square>> {
  tokens = html.tokens(page)
  tags = tags_in(page)
  boxes = tags.filter(tag => tag.name == "rect" and tag.get("fill") != "none")
  side = measure(boxes[0], "width")
  var rows = blank_rows(tags.first_where(tag => tag.name == "svg") else panic("no grid"), side)
  expect boxes.size == rows.sum(row => row.size)

  var drawn = Set<(Int, Int)>()
  for box in boxes {
    (x, y) = (measure(box, "x"), measure(box, "y"))
    expect (x % side, y % side, measure(box, "width"), measure(box, "height")) == (0, 0, side, side)
    expect box.get("fill") is some("black" | "white" | "#d9d9d9")
    rows[y / side][x / side].is_black = box.get("fill") == "black"
    drawn.add((x, y))
  }

  expect drawn.size == boxes.size

  for bar in tags.filter(tag => tag.name == "line") {
    // It runs along one side of one square, and ends at that square's bottom right corner.
    (x, y) = (measure(bar, "x2"), measure(bar, "y2"))
    extent = (x - measure(bar, "x1"), y - measure(bar, "y1"))
    expect (x % side, y % side) == (0, 0) and (extent == (0, side) or extent == (side, 0))
    expect bar.get("stroke") == "black" and boxes.all(box => thickness(bar) >= 3.0 * thickness(box))
    rows[y / side - 1][x / side - 1].marks.push(if extent.0 == 0 { :bar_right } else { :bar_below })
  }

  for ring in tags.filter(tag => tag.name == "circle") {
    // It's thin and hollow, and just touches its square's outline.
    (x, y) = (measure(ring, "cx"), measure(ring, "cy"))
    expect (x % side, y % side, measure(ring, "r")) == (side / 2, side / 2, side / 2 - 1)
    expect ring.get("fill") == "none" and ring.get("stroke") == "black" and thickness(ring) == 1.0
    rows[y / side][x / side].marks.push(:circle)
  }

  for box in boxes.filter(tag => tag.get("fill") == "#d9d9d9") {
    rows[measure(box, "y") / side][measure(box, "x") / side].marks.push(:shading)
  }

  for index, token in tokens {
    if token is :start(tag) and tag.name == "text" and tokens[index + 1] is :text(text) {
      edit square = rows[measure(tag, "y") / side][measure(tag, "x") / side]
      if tag.get("text-anchor") == "middle" {
        square.letters += text
      } else {
        expect square.number is none
        square.number = text.to_int() else panic("{text} is where a number should be")
      }
    }
  }

  rows
}

fn tags_in(page: Str) -> List<html.Tag> {
  html.tokens(page).filter_map(token => if token is :start(tag) { tag } else { none })
}

// The part of the picture that something is painted on.
data Area { left: F64, top: F64, right: F64, bottom: F64 }

fn Area.touches(self, other: Area) -> Bool {
  @left < other.right and other.left < @right and @top < other.bottom and other.top < @bottom
}

// Expects that nothing is painted over a bar, and that no number or letter touches a mark or
// another text.
pub fn expect_legible(page: Str) {
  tags = tags_in(page.cut_text("</svg>").0)
  if tags.find_where(tag => tag.name == "line") is some(first) {
    expect tags[first..].all(tag => tag.name == "line")
  }

  marks = tags.filter(tag => tag.name == "line").map(bar => bar_area(bar))
    + tags.filter(tag => tag.name == "circle").flat_map(ring => ring_areas(ring))
  texts = text_areas(page)
  for text in texts {
    expect not marks.any(mark => mark.touches(text))
    expect texts.count(other => other.touches(text)) == 1
  }
}

fn bar_area(bar: html.Tag) -> Area {
  half = thickness(bar) / 2.0
  Area {
    left: decimal(bar, "x1") - half,
    top: decimal(bar, "y1") - half,
    right: decimal(bar, "x2") + half,
    bottom: decimal(bar, "y2") + half,
  }
}

// A dot for each unit of the ring's length that's drawn.
fn ring_areas(ring: html.Tag) -> List<Area> {
  dashes = (ring.get("stroke-dasharray") else "none").words().filter_map(word => word.to_int())
  (radius, half) = (decimal(ring, "r"), thickness(ring) / 2.0)
  var dots = List<Area>()
  for length in 0..=measure(ring, "r") * 44 / 7 {
    if dashes is [dash, gap] and length % (dash + gap) > dash { continue }
    angle = F64(length) / radius
    (x, y) =
      (decimal(ring, "cx") + radius * angle.cos(), decimal(ring, "cy") + radius * angle.sin())
    dots.push(Area { left: x - half, top: y - half, right: x + half, bottom: y + half })
  }

  dots
}

// Each letter is taken to be as wide as Helvetica's W. Its digits all have one width.
fn text_areas(page: Str) -> List<Area> {
  tokens = html.tokens(page)
  var areas = List<Area>()
  for index, token in tokens {
    if token is :start(tag) and tag.name == "text" and tokens[index + 1] is :text(text) {
      (x, y, size) = (decimal(tag, "x"), decimal(tag, "y"), decimal(tag, "font-size"))
      is_letters = tag.get("text-anchor") == "middle"
      width = size * F64(text.char_count()) * if is_letters { 0.944 } else { 0.556 }
      left = if is_letters { x - width / 2.0 } else { x }
      areas.push(Area { left, top: y - 0.72 * size, right: left + width, bottom: y })
    }
  }

  areas
}

fn thickness(tag: html.Tag) -> F64 {
  if tag.get("stroke-width") is none { 1.0 } else { decimal(tag, "stroke-width") }
}

fn decimal(tag: html.Tag, name: Str) -> F64 {
  tag.get(name)?.to_float() else panic("{tag.name} has no {name}")
}

// As many squares as can be seen in the picture.
fn blank_rows(svg: html.Tag, side: Int) -> List<List<Square>> {
  view = (svg.get("viewbox") else panic("no viewBox")).words().filter_map(word => word.to_int())
  [left, top, width, height] = view else panic("a viewBox has four numbers")
  expect left <= 0 and top <= 0
  List.filled((top + height) / side, List.filled((left + width) / side, Square { is_black: false }))
}

fn measure(tag: html.Tag, name: Str) -> Int {
  tag.get(name)?.to_int() else panic("{tag.name} has no {name}")
}
