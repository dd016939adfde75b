fn layout_of(rows: [Str]) -> Layout { Layout(rows.map(row => row.bytes.map(byte => byte != '#'))) }

test "a square that starts both directions gets one number" {
  layout = layout_of(["...", ".#.", "..."])
  expect layout.entries.map(entry => entry.name()) == ["1 Across", "1 Down", "2 Down", "3 Across"]
  expect layout.rows[0] == [:white(1), :white(none), :white(2)]
  expect layout.rows[1] == [:white(none), :black, :white(none)]
}

test "a single square isn't an entry" {
  expect layout_of([".#.", "#.#"]).entries.is_empty()
  expect layout_of([".#.."]).entries.map(entry => entry.name()) == ["1 Across"]
}

// Finds the entries in another way: by cutting each row and each column at its black squares.
fn runs_of(whites: [List<Bool>]) -> List<(Direction, List<Position>)> {
  var runs = List<(Direction, List<Position>)>()
  for direction in Direction.all {
    for line in 0..5 {
      positions = List.filled_by(5, step => match direction {
        :across => Position { row: line, column: step }
        :down => Position { row: step, column: line }
      })

      for run in positions.split_where(at => not whites[at.row][at.column]) {
        if run.size > 1 { runs.push((direction, copy run)) }
      }
    }
  }

  runs.sorted_by(((_, run)) => (run[0].row, run[0].column))
}

test "entries and numbers match a plain model" (blacks: [[Bool; 5]; 5]) {
  whites = blacks.map(row => row.map(is_black => not is_black))
  layout = Layout(whites)
  runs = runs_of(whites)
  expect layout.entries.map(entry => (entry.direction, entry.squares)) == runs

  var starts = runs.map(((_, run)) => run[0])
  starts.dedup()
  for entry in layout.entries { expect starts[entry.number - 1] == entry.squares[0] }
  for row, cells in layout.rows {
    for column, cell in cells {
      number = starts.find(Position { row, column }).map(index => index + 1)
      expect cell == if whites[row][column] { :white(number) } else { :black }
    }
  }
}
