// The blank grid: its black squares, its marks, its numbers and its entries. It holds no letters.

pub table Direction | title: Str {
  across            | "Across"
  down              | "Down"
}

// Rows and columns are counted from 0.
pub data Position { row: Int, column: Int }

// People count rows and columns from 1.
pub fn Position.text(self) -> Text { "row {@row + 1}, column {@column + 1}" }

pub fn Position.moved(self, direction: Direction, steps: Int) -> Position {
  match direction {
    :across => Position { row: @row, column: @column + steps }
    :down => Position { row: @row + steps, column: @column }
  }
}

// What a setter may add to a white square.
pub data Marks {
  has_bar_right: Bool = false,
  has_bar_below: Bool = false,
  is_circled: Bool = false,
  is_shaded: Bool = false,
}

// Whether a bar stops an entry that runs this way from going on past the square.
pub fn Marks.has_bar(self, direction: Direction) -> Bool {
  match direction {
    :across => @has_bar_right
    :down => @has_bar_below
  }
}

// The ways to pick out a square for a theme.
pub table Emphasis | title: Str {
  circled          | "Circled"
  shaded           | "Shaded"
}

// One row of a grid before it's numbered. It has each white square's marks, and none for a black
// square.
pub type Row = List<Marks?>

// A run of two or more white squares, which goes on at both ends until it meets a bar, a black
// square or the edge.
pub data Entry { number: Int, direction: Direction, squares: List<Position> }

// An entry's index in its layout's `entries`.
pub type EntryId = Size

pub fn Entry.name(self) -> Text { "{@number} {@direction.title}" }

pub type Cell = black | white(number: Int?, marks: Marks)

pub fn Cell.has(self, emphasis: Emphasis) -> Bool {
  self is :white(_, marks) and match emphasis {
    :circled => marks.is_circled
    :shaded => marks.is_shaded
  }
}

// The entries are in the order of their numbers, with Across before Down.
pub type Layout { pub readonly rows: List<List<Cell>>, pub readonly entries: List<Entry> }
  // A number and a direction name at most one entry.
  claim in_order(@entries)
  // A solver who looks for an entry's number in the grid finds it at that entry's first square.
  claim show_numbers(@rows, @entries)
  // A solver who writes in an entry never has to cross a bar.
  claim every entry in @entries { not crosses_bar(@rows, entry) }

// Whether the entry has the squares on both sides of a bar.
spec fn crosses_bar(rows: [List<Cell>], entry: Entry) -> Bool {
  any a in entry.squares {
    rows.get(a.row)?.get(a.column) is some(:white(_, marks)) and any b in entry.squares {
      (marks.has_bar_right and b.row == a.row and b.column == a.column + 1)
        or (marks.has_bar_below and b.column == a.column and b.row == a.row + 1)
    }
  }
}

spec fn show_numbers(rows: [List<Cell>], entries: [Entry]) -> Bool {
  every entry in entries {
    entry.squares.first() is some(at)
      and rows.get(at.row) is some(cells)
      and cells.get(at.column) is some(:white(number, _))
      and number == entry.number
  }
}

pub spec fn in_order(entries: [Entry]) -> Bool {
  every later in 0..entries.size {
    every earlier in 0..later { comes_before(entries[earlier], entries[later]) }
  }
}

spec fn comes_before(a: Entry, b: Entry) -> Bool {
  a.number < b.number or (a.number == b.number and a.direction is :across and b.direction is :down)
}

// Numbers the squares that start an entry, in reading order.
pub fn Layout.new(pattern: [Row]) -> Layout {
  claim result.is_of(pattern)

  var rows = List<List<Cell>>(), entries = List<Entry>(), number = 1
  for row, squares in pattern {
    invariant have_squares(rows, pattern[..row]) and show_numbers(rows, entries)
    invariant are_entries_before(pattern, entries, row, 0)

    var cells = List<Cell>()
    for column, square in squares {
      invariant has_squares(cells, squares[..column]) and show_numbers(rows + [cells], entries)
      invariant are_entries_before(pattern, entries, row, column)

      marks = square else {
        cells.push(:black)
        continue
      }

      starting = entries_from(pattern, Position { row, column }, number)
      if starting.is_empty() {
        cells.push(:white(none, marks))
      } else {
        cells.push(:white(number, marks))
        entries.append(starting)
        number += 1
      }
    }

    rows.push(cells)
  }

  Layout { rows, entries }
}

pub fn Layout.height(self) -> Int { @rows.size }

pub fn Layout.width(self) -> Int { @rows.first()?.size else 0 }

pub fn Layout.find(self, number: Int, direction: Direction) -> EntryId? {
  @entries.find_where(entry => entry.number == number and entry.direction == direction)
}

pub fn Layout.has_bars(self) -> Bool {
  @rows.any(cells => cells.any(cell => {
    cell is :white(_, marks) and (marks.has_bar_right or marks.has_bar_below)
  }))
}

// Returns the circled squares or the shaded ones, in reading order.
pub fn Layout.squares_with(self, emphasis: Emphasis) -> List<Position> {
  claim every at: Position {
    result.has(at)
      == (@rows.get(at.row)?.get(at.column) is some(:white(_, marks))
        and if emphasis is :circled { marks.is_circled } else { marks.is_shaded })
  }

  claim every index in 1..result.size {
    (earlier, later) = (result[index - 1], result[index])
    earlier.row < later.row or (earlier.row == later.row and earlier.column < later.column)
  }

  var found = List<Position>()
  for row, cells in @rows {
    for column, cell in cells {
      if cell.has(emphasis) { found.push(Position { row, column }) }
    }
  }

  found
}

fn entries_from(pattern: [Row], start: Position, number: Int) -> List<Entry> {
  claim all_start_at(pattern, result, start, number)
  claim every direction: Direction {
    if starts_entry(pattern, start, direction) { has_entry(result, start, direction) }
  }

  var entries = List<Entry>()
  for index, direction in Direction.all {
    invariant all_start_at(pattern, entries, start, number)
    invariant every done in Direction.all[..index] {
      if starts_entry(pattern, start, done) { has_entry(entries, start, done) }
    }

    previous = marks_at(pattern, start.moved(direction, -1))
    if previous is some(marks) and not marks.has_bar(direction) { continue }
    squares = white_run(pattern, start, direction)
    if squares.size >= 2 { entries.push(Entry { number, direction, squares }) }
  }

  entries
}

fn white_run(pattern: [Row], start: Position, direction: Direction) -> List<Position> {
  claim is_run(pattern, start, direction, result)

  var squares = List<Position>(), at = start
  while marks_at(pattern, at) is some(marks) {
    squares.push(at)
    if marks.has_bar(direction) { break }
    at = at.moved(direction, 1)
  }

  squares
}

// Beyond the edge of the grid, nothing is white.
fn marks_at(pattern: [Row], at: Position) -> Marks? {
  row = try pattern.get(at.row)
  try row.get(at.column)
}

// Whether the layout has these squares and marks, and its entries are the runs of two or more white
// squares between bars, black squares and edges, with none missed.
pub spec fn Layout.is_of(self, pattern: [Row]) -> Bool {
  have_squares(@rows, pattern) and are_entries_before(pattern, @entries, pattern.size, 0)
}

spec fn have_squares(rows: [List<Cell>], pattern: [Row]) -> Bool {
  rows.size == pattern.size and every row, cells in rows { has_squares(cells, pattern[row]) }
}

spec fn has_squares(cells: [Cell], squares: [Marks?]) -> Bool {
  cells.size == squares.size and every column, cell in cells {
    match cell {
      :black => squares[column] is none
      :white(_, marks) => squares[column] == marks
    }
  }
}

// Whether these are all entries, and include each one that starts before this row and column.
spec fn are_entries_before(pattern: [Row], entries: [Entry], row: Int, column: Int) -> Bool {
  (every entry in entries { is_entry(pattern, entry) })
    and every start: Position, direction: Direction {
      is_before = start.row < row or (start.row == row and start.column < column)
      if is_before and starts_entry(pattern, start, direction) {
        has_entry(entries, start, direction)
      }
    }
}

spec fn all_start_at(pattern: [Row], entries: [Entry], start: Position, number: Int) -> Bool {
  every entry in entries {
    is_entry(pattern, entry) and entry.squares.first() == start and entry.number == number
  }
}

spec fn has_entry(entries: [Entry], start: Position, direction: Direction) -> Bool {
  any entry in entries {
    entry.direction == direction and entry.squares.first() == start
  }
}

spec fn is_entry(pattern: [Row], entry: Entry) -> Bool {
  entry.squares.first() is some(start)
    and starts_entry(pattern, start, entry.direction)
    and is_run(pattern, start, entry.direction, entry.squares)
}

spec fn starts_entry(pattern: [Row], start: Position, direction: Direction) -> Bool {
  not is_open_after(pattern, start, direction, -1)
    and is_open_after(pattern, start, direction, 0)
    and is_white_after(pattern, start, direction, 1)
}

// Whether these are the squares from `start` up to the first bar, black square or edge.
spec fn is_run(pattern: [Row], start: Position, way: Direction, squares: [Position]) -> Bool {
  is_cut_off = squares.size > 0 and not is_open_after(pattern, start, way, squares.size - 1)
  (is_cut_off or not is_white_after(pattern, start, way, squares.size))
    and every steps, at in squares {
      is_white_after(pattern, start, way, steps)
        and (steps == squares.size - 1 or is_open_after(pattern, start, way, steps))
        and match way {
          :across => at.row == start.row and at.column == start.column + steps
          :down => at.row == start.row + steps and at.column == start.column
        }
    }
}

// Whether the square that's this many steps from `start` is white, with no bar on its far side.
spec fn is_open_after(pattern: [Row], start: Position, way: Direction, steps: Int) -> Bool {
  marks_after(pattern, start, way, steps) is some(marks)
    and not (if way is :across { marks.has_bar_right } else { marks.has_bar_below })
}

spec fn is_white_after(pattern: [Row], start: Position, way: Direction, steps: Int) -> Bool {
  marks_after(pattern, start, way, steps) is not none
}

spec fn marks_after(pattern: [Row], start: Position, way: Direction, steps: Int) -> Marks? {
  row = start.row + if way is :down { steps } else { 0 }
  column = start.column + if way is :across { steps } else { 0 }
  if 0 <= row < pattern.size and 0 <= column < pattern[row].size {
    pattern[row][column]
  } else {
    none
  }
}
