import ./helpers { layout_of }

test "a square that starts both directions gets one number" {
  layout = layout_of(["...", ".#.", "..."])
  expect layout.entries.map(entry => entry.name()) == ["1 Across", "1 Down", "2 Down", "3 Across"]
  plain = Marks {}
  expect layout.rows[0] == [:white(1, plain), :white(none, plain), :white(2, plain)]
  expect layout.rows[1] == [:white(none, plain), :black, :white(none, plain)]
}

test "a single square isn't an entry" {
  expect layout_of([".#.", "#.#"]).entries.is_empty()
  expect layout_of([".#.."]).entries.map(entry => entry.name()) == ["1 Across"]
}

fn sizes_in(rows: [Str]) -> List<Text> {
  layout_of(rows).entries.map(entry => "{entry.name()}: {entry.squares.size}")
}

test "a bar ends an entry that runs into it, and the next square may start one" {
  expect sizes_in([".|..."]) == ["1 Across: 2", "2 Across: 3"]
  expect sizes_in([".", "_", ".", "."]) == ["1 Down: 2", "2 Down: 2"]
  expect sizes_in(["|.", "_.", ".."]) == ["1 Down: 2", "2 Down: 3", "3 Across: 2", "4 Across: 2"]
}

// Finds the entries in another way: by cutting each row and each column at its black squares, and
// then at its bars.
fn runs_of(pattern: [Row]) -> List<(Direction, List<Position>)> {
  var runs = List<(Direction, List<Position>)>()
  for direction in Direction.all {
    for line in 0..5 {
      positions = List.filled_by(5, step => match direction {
        :across => Position { row: line, column: step }
        :down => Position { row: step, column: line }
      })

      for whites in positions.split_where(at => pattern[at.row][at.column] is none) {
        var run = List<Position>()
        for at in whites {
          run.push(at)
          marks = pattern[at.row][at.column] else panic("it's white")
          is_barred = if direction is :across { marks.has_bar_right } else { marks.has_bar_below }
          if is_barred or at == whites.last() {
            if run.size > 1 { runs.push((direction, run)) }
            run = []
          }
        }
      }
    }
  }

  runs.sorted_by(((_, run)) => (run[0].row, run[0].column))
}

test "entries and numbers match a plain model" (squares: [[(Bool, Marks); 5]; 5], has_marks: Bool) {
  pattern = squares.map(row => row.map(((is_black, marks)) => {
    if is_black {
      none
    } else {
      some(if has_marks { marks } else { Marks {} })
    }
  }))

  layout = Layout(pattern)
  runs = runs_of(pattern)
  expect layout.entries.map(entry => (entry.direction, entry.squares)) == runs

  var starts = runs.map(((_, run)) => run[0])
  starts.dedup()
  for entry in layout.entries { expect starts[entry.number - 1] == entry.squares[0] }
  for row, cells in layout.rows {
    for column, cell in cells {
      number = starts.find(Position { row, column }).map(index => index + 1)
      expect cell
        == if pattern[row][column] is some(marks) { :white(number, marks) } else { :black }
    }
  }
}
