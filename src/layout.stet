// The blank grid: its black squares, its numbers and its entries. It holds no letters.

pub table Direction | title: Str {
  across            | "Across"
  down              | "Down"
}

// Rows and columns are counted from 0.
pub data Position { row: Int, column: Int }

// People count rows and columns from 1.
pub fn Position.text(self) -> Text { "row {@row + 1}, column {@column + 1}" }

fn Position.moved(self, direction: Direction, steps: Int) -> Position {
  match direction {
    :across => Position { row: @row, column: @column + steps }
    :down => Position { row: @row + steps, column: @column }
  }
}

// A run of two or more white squares, which goes as far as it can at both ends.
pub data Entry { number: Int, direction: Direction, squares: List<Position> }

// An entry's index in its layout's `entries`.
pub type EntryId = Size

pub fn Entry.name(self) -> Text { "{@number} {@direction.title}" }

pub type Cell = black | white(number: Int?)

// The entries are in the order of their numbers, with Across before Down.
pub type Layout { pub readonly rows: List<List<Cell>>, pub readonly entries: List<Entry> }
  // A number and a direction name at most one entry.
  claim in_order(@entries)
  // A solver who looks for an entry's number in the grid finds it at that entry's first square.
  claim show_numbers(@rows, @entries)

spec fn show_numbers(rows: [List<Cell>], entries: [Entry]) -> Bool {
  every entry in entries {
    entry.squares.first() is some(at)
      and rows.get(at.row) is some(cells)
      and cells.get(at.column) == :white(entry.number)
  }
}

pub spec fn in_order(entries: [Entry]) -> Bool {
  every later in 0..entries.size {
    every earlier in 0..later { comes_before(entries[earlier], entries[later]) }
  }
}

spec fn comes_before(a: Entry, b: Entry) -> Bool {
  a.number < b.number or (a.number == b.number and a.direction is :across and b.direction is :down)
}

// Numbers the squares that start an entry, in reading order. `whites` is true for a white square.
pub fn Layout.new(whites: [List<Bool>]) -> Layout {
  claim result.is_of(whites)

  var rows = List<List<Cell>>(), entries = List<Entry>(), number = 1
  for row, squares in whites {
    invariant have_colors(rows, whites[..row]) and show_numbers(rows, entries)
    invariant are_entries_before(whites, entries, row, 0)

    var cells = List<Cell>()
    for column, is_white in squares {
      invariant has_colors(cells, squares[..column]) and show_numbers(rows + [cells], entries)
      invariant are_entries_before(whites, entries, row, column)

      starting = entries_from(whites, Position { row, column }, number)
      if starting.is_empty() {
        cells.push(if is_white { :white(none) } else { :black })
      } else {
        cells.push(:white(number))
        entries.append(starting)
        number += 1
      }
    }

    rows.push(cells)
  }

  Layout { rows, entries }
}

pub fn Layout.height(self) -> Int { @rows.size }

pub fn Layout.width(self) -> Int { @rows.first()?.size else 0 }

pub fn Layout.find(self, number: Int, direction: Direction) -> EntryId? {
  @entries.find_where(entry => entry.number == number and entry.direction == direction)
}

fn entries_from(whites: [List<Bool>], start: Position, number: Int) -> List<Entry> {
  claim all_start_at(whites, result, start, number)
  claim every direction: Direction {
    if starts_entry(whites, start, direction) { has_entry(result, start, direction) }
  }

  var entries = List<Entry>()
  for index, direction in Direction.all {
    invariant all_start_at(whites, entries, start, number)
    invariant every done in Direction.all[..index] {
      if starts_entry(whites, start, done) { has_entry(entries, start, done) }
    }

    if is_white_at(whites, start.moved(direction, -1)) { continue }
    squares = white_run(whites, start, direction)
    if squares.size >= 2 { entries.push(Entry { number, direction, squares }) }
  }

  entries
}

fn white_run(whites: [List<Bool>], start: Position, direction: Direction) -> List<Position> {
  claim is_run(whites, start, direction, result)

  var squares = List<Position>(), at = start
  while is_white_at(whites, at) {
    squares.push(at)
    at = at.moved(direction, 1)
  }

  squares
}

// Beyond the edge of the grid, nothing is white.
fn is_white_at(whites: [List<Bool>], at: Position) -> Bool {
  whites.get(at.row) is some(row) and row.get(at.column) == true
}

// Whether the layout has these black and white squares, and its entries are the runs of two or more
// white ones, with none missed.
pub spec fn Layout.is_of(self, whites: [List<Bool>]) -> Bool {
  have_colors(@rows, whites) and are_entries_before(whites, @entries, whites.size, 0)
}

spec fn have_colors(rows: [List<Cell>], whites: [List<Bool>]) -> Bool {
  rows.size == whites.size and every row, cells in rows { has_colors(cells, whites[row]) }
}

spec fn has_colors(cells: [Cell], whites: [Bool]) -> Bool {
  cells.size == whites.size
    and every column, cell in cells { (cell is :white(_)) == whites[column] }
}

// Whether these are all entries, and include each one that starts before this row and column.
spec fn are_entries_before(whites: [List<Bool>], entries: [Entry], row: Int, column: Int) -> Bool {
  (every entry in entries { is_entry(whites, entry) })
    and every start: Position, direction: Direction {
      is_before = start.row < row or (start.row == row and start.column < column)
      if is_before and starts_entry(whites, start, direction) {
        has_entry(entries, start, direction)
      }
    }
}

spec fn all_start_at(whites: [List<Bool>], entries: [Entry], start: Position, number: Int) -> Bool {
  every entry in entries {
    is_entry(whites, entry) and entry.squares.first() == start and entry.number == number
  }
}

spec fn has_entry(entries: [Entry], start: Position, direction: Direction) -> Bool {
  any entry in entries {
    entry.direction == direction and entry.squares.first() == start
  }
}

spec fn is_entry(whites: [List<Bool>], entry: Entry) -> Bool {
  entry.squares.first() is some(start)
    and starts_entry(whites, start, entry.direction)
    and is_run(whites, start, entry.direction, entry.squares)
}

spec fn starts_entry(whites: [List<Bool>], start: Position, direction: Direction) -> Bool {
  not is_white_after(whites, start, direction, -1)
    and is_white_after(whites, start, direction, 0)
    and is_white_after(whites, start, direction, 1)
}

// Whether these are the squares from `start` up to the first one that isn't white.
spec fn is_run(whites: [List<Bool>], start: Position, way: Direction, squares: [Position]) -> Bool {
  not is_white_after(whites, start, way, squares.size) and every steps, at in squares {
    is_white_after(whites, start, way, steps) and match way {
      :across => at.row == start.row and at.column == start.column + steps
      :down => at.row == start.row + steps and at.column == start.column
    }
  }
}

spec fn is_white_after(whites: [List<Bool>], start: Position, way: Direction, steps: Int) -> Bool {
  row = start.row + if way is :down { steps } else { 0 }
  column = start.column + if way is :across { steps } else { 0 }
  0 <= row < whites.size and 0 <= column < whites[row].size and whites[row][column]
}
