// Draws the grid as SVG.
import markup
import /src/grid { Grid }
import /src/layout { Cell, Layout }
import /src/letters

// A square is 36 units wide, and is printed 7 mm wide if the page has room.
const side = 36
const side_mm = 7

pub fn blank_grid(blank: Layout) -> Html { draw(blank, "Blank crossword grid", []) }

pub fn filled_grid(filled: Grid) -> Html {
  var contents = List<Html>()
  for row, squares in filled.squares {
    for column, each in squares {
      if not each.is_black() {
        contents.push(lettering(each.letters, column * side, row * side))
      }
    }
  }

  draw(filled.layout, "Filled crossword grid", contents)
}

// `contents` is drawn over the squares.
fn draw(blank: Layout, description: Str, contents: [Html]) -> Html {
  var squares = List<Html>()
  for row, cells in blank.rows {
    for column, cell in cells { squares.push(square(cell, column * side, row * side)) }
  }

  (width, height) = (blank.width() * side, blank.height() * side)
  """
    <svg role="img" aria-label="{description}" width="{blank.width() * side_mm}mm" viewBox="-1 -1 {width + 2} {height + 2}" font-family="Helvetica, Arial, sans-serif">
    {squares}{contents}<rect width="{width}" height="{height}" fill="none" stroke="black" stroke-width="2"/>
    </svg>
    """
}

fn square(cell: Cell, x: Int, y: Int) -> Html {
  fill = if cell is :black { "black" } else { "white" }
  outline: Html =
    "<rect x='{x}' y='{y}' width='{side}' height='{side}' fill='{fill}' stroke='black'/>"
  :white(some(number), _) = cell else return "{outline}\n"
  "{outline}<text x='{x + 2}' y='{y + 11}' font-size='11'>{number}</text>\n"
}

// The letters sit low in the square, clear of its number. Several are fitted in by a smaller font,
// since some SVG renderers ignore textLength.
fn lettering(held: [Char], left: Int, top: Int) -> Html {
  (x, y, text) = (left + side / 2, top + side - 6, letters.spell(held))
  size = if held.size == 1 { "22" } else { (F64(side) / F64(held.size)).to_fixed(1) }
  "<text x='{x}' y='{y}' text-anchor='middle' font-size='{size}'>{text}</text>\n"
}
