// Draws the grid as SVG.
import markup
import /src/grid { Grid, Square }
import /src/layout { Cell, Layout }
import /src/letters

// A square is 36 units wide, and is printed 7 mm wide if the page has room.
const side = 36
const side_mm = 7

// A square's outline is 1 unit thick. Half of a bar lies in each of its two squares.
const bar_thickness = 4

const light_gray = "#d9d9d9"

pub fn blank_grid(blank: Layout) -> Html { draw(blank, "Blank crossword grid", []) }

pub fn filled_grid(filled: Grid) -> Html {
  var contents = List<Html>()
  margin = margin_in(filled.layout)
  for row, squares in filled.squares {
    for column, held in squares {
      if not held.is_black() {
        contents.push(lettering(held, column * side, row * side, margin))
      }
    }
  }

  draw(filled.layout, "Filled crossword grid", contents)
}

// How far numbers and letters move in from a square's sides, to keep clear of bars. It's the same
// for every square, so that the numbers line up.
fn margin_in(blank: Layout) -> Int {
  if blank.has_bars() { bar_thickness / 2 } else { 0 }
}

// `contents` is drawn over the squares. The bars come last, so that nothing is painted over them.
fn draw(blank: Layout, description: Str, contents: [Html]) -> Html {
  var squares = List<Html>(), bars = List<Html>()
  margin = margin_in(blank)
  for row, cells in blank.rows {
    for column, cell in cells {
      (x, y) = (column * side, row * side)
      squares.push(square(cell, x, y, margin))
      :white(_, marks) = cell else continue
      if marks.has_bar_right { bars.push(bar(x + side, y, x + side, y + side)) }
      if marks.has_bar_below { bars.push(bar(x, y + side, x + side, y + side)) }
    }
  }

  (width, height) = (blank.width() * side, blank.height() * side)
  """
    <svg role="img" aria-label="{description}" width="{blank.width() * side_mm}mm" viewBox="-1 -1 {width + 2} {height + 2}" font-family="Helvetica, Arial, sans-serif">
    {squares}{contents}<rect width="{width}" height="{height}" fill="none" stroke="black" stroke-width="2"/>
    {bars}</svg>
    """
}

// Square ends leave no notch where two bars meet at a corner.
fn bar(x1: Int, y1: Int, x2: Int, y2: Int) -> Html {
  "<line x1='{x1}' y1='{y1}' x2='{x2}' y2='{y2}' stroke='black' stroke-width='{bar_thickness}' stroke-linecap='square'/>\n"
}

// Shading is the square's own fill, since a browser prints that and may leave out a background.
fn square(cell: Cell, x: Int, y: Int, margin: Int) -> Html {
  fill = if cell is :black { "black" } else if cell.has(:shaded) { light_gray } else { "white" }
  outline: Html =
    "<rect x='{x}' y='{y}' width='{side}' height='{side}' fill='{fill}' stroke='black'/>"
  circle: Html = if cell.has(:circled) {
    ring(x, y, has_gap: cell is :white(some(_), _))
  } else {
    ""
  }

  :white(some(number), _) = cell else return "{outline}{circle}\n"
  "{outline}{circle}<text x='{x + 2 + margin}' y='{y + 11 + margin / 2}' font-size='11'>{number}</text>\n"
}

// A whole ring would strike through its square's number. The stroke runs clockwise from 3 o'clock,
// so these dashes leave one gap, at the top left.
fn ring(left: Int, top: Int, has_gap: Bool) -> Html {
  (x, y, dashes) = (left + side / 2, top + side / 2, if has_gap { "58 18" } else { "none" })
  "<circle cx='{x}' cy='{y}' r='{side / 2 - 1}' fill='none' stroke='black' stroke-dasharray='{dashes}'/>"
}

// The letters sit low in the square, clear of its number. Several are fitted in by a smaller font,
// since some SVG renderers ignore textLength. In a ring they're also raised, to where it's wider.
fn lettering(held: Square, left: Int, top: Int, margin: Int) -> Html {
  count = held.letters.size
  (room, rise) = if held.marks.is_circled and count > 1 {
    (side - 6, 11)
  } else {
    (side - 2 * margin, 6)
  }

  (x, y, text) = (left + side / 2, top + side - rise, letters.spell(held.letters))
  size = if count == 1 { "22" } else { (F64(room) / F64(count)).to_fixed(1) }
  "<text x='{x}' y='{y}' text-anchor='middle' font-size='{size}'>{text}</text>\n"
}
