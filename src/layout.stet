// The blank grid: its black squares, its numbers and its entries. It holds no letters.

pub table Direction | title: Str {
  across            | "Across"
  down              | "Down"
}

// Rows and columns are counted from 0.
pub data Position { row: Int, column: Int }

// People count rows and columns from 1.
pub fn Position.text(self) -> Text { "row {@row + 1}, column {@column + 1}" }

fn Position.moved(self, direction: Direction, steps: Int) -> Position {
  match direction {
    :across => Position { row: @row, column: @column + steps }
    :down => Position { row: @row + steps, column: @column }
  }
}

// A run of two or more white squares, which goes as far as it can at both ends.
pub data Entry { number: Int, direction: Direction, squares: List<Position> }

// An entry's index in its layout's `entries`.
pub type EntryId = Size

pub fn Entry.name(self) -> Text { "{@number} {@direction.title}" }

pub type Cell = black | white(number: Int?)

// The entries are in the order of their numbers, with Across before Down.
pub type Layout { pub readonly rows: List<List<Cell>>, pub readonly entries: List<Entry> }
  // A number and a direction name at most one entry.
  claim in_order(@entries)

pub spec fn in_order(entries: [Entry]) -> Bool {
  every later in 0..entries.size {
    every earlier in 0..later { comes_before(entries[earlier], entries[later]) }
  }
}

spec fn comes_before(a: Entry, b: Entry) -> Bool {
  a.number < b.number or (a.number == b.number and a.direction is :across and b.direction is :down)
}

// Numbers the squares that start an entry, in reading order. `whites` is true for a white square.
pub fn Layout.new(whites: [List<Bool>]) -> Layout {
  var rows = List<List<Cell>>(), entries = List<Entry>(), number = 1
  for row, squares in whites {
    var cells = List<Cell>()
    for column, is_white in squares {
      starting = entries_from(whites, Position { row, column }, number)
      if starting.is_empty() {
        cells.push(if is_white { :white(none) } else { :black })
      } else {
        cells.push(:white(number))
        entries.append(starting)
        number += 1
      }
    }

    rows.push(cells)
  }

  Layout { rows, entries }
}

pub fn Layout.height(self) -> Int { @rows.size }

pub fn Layout.width(self) -> Int { @rows.first()?.size else 0 }

pub fn Layout.find(self, number: Int, direction: Direction) -> EntryId? {
  @entries.find_where(entry => entry.number == number and entry.direction == direction)
}

fn entries_from(whites: [List<Bool>], start: Position, number: Int) -> List<Entry> {
  var entries = List<Entry>()
  for direction in Direction.all {
    if is_white_at(whites, start.moved(direction, -1)) { continue }
    squares = white_run(whites, start, direction)
    if squares.size >= 2 { entries.push(Entry { number, direction, squares }) }
  }

  entries
}

fn white_run(whites: [List<Bool>], start: Position, direction: Direction) -> List<Position> {
  var squares = List<Position>(), at = start
  while is_white_at(whites, at) {
    squares.push(at)
    at = at.moved(direction, 1)
  }

  squares
}

// Beyond the edge of the grid, nothing is white.
fn is_white_at(whites: [List<Bool>], at: Position) -> Bool {
  whites.get(at.row) is some(row) and row.get(at.column) == true
}
