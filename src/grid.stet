// The filled grid, and how it's read from a manuscript.
import unicode
import ./layout { Direction, EntryId, Layout, Marks, Position, Row }
import ./letters { Letters }
import ./query { Line, Query }

// A black square holds no letters and has no marks. A white one holds one or more letters.
pub data Square { letters: Letters, marks: Marks = Marks {} }

pub fn Square.is_black(self) -> Bool { @letters.is_empty() }

// The letters of an entry.
pub type Fill = Letters where it.size > 0

pub type Grid {
  pub readonly layout: Layout,
  pub readonly squares: List<List<Square>>,
  // One for each of the layout's entries.
  pub readonly fills: List<Fill>,
  pub readonly alphabet: Set<Char>,
  // The manuscript's line for each row.
  lines: List<Int>,
}
  claim @fills.size == @layout.entries.size
  claim every id, entry in @layout.entries { @fills[id] == held_at(@squares, entry.squares) }
  claim every fill in @fills {
    every letter in fill { @alphabet.has(letter) }
  }
  claim @layout.is_of(pattern_of(@squares))

spec fn held_at(squares: [List<Square>], positions: [Position]) -> [Char] {
  positions.flat_map(at => squares.get(at.row)?.get(at.column)?.letters else [])
}

pub spec fn pattern_of(squares: [List<Square>]) -> [Row] {
  squares.map(row => row.map(square => if square.letters.size > 0 {
    some(square.marks)
  } else {
    none
  }))
}

// Reads one row from each line. There has to be at least one.
pub fn read(lines: [Line]) -> Grid {
  require not lines.is_empty()

  squares = read_rows(lines)
  layout = Layout(squares.map(row => row.map(square => if square.is_black() {
    none
  } else {
    some(square.marks)
  })))

  fills = layout.entries.map(entry => letters_in(squares, entry.squares))
  alphabet = Set.of(fills.flatten())
  grid = Grid { layout, squares, fills, alphabet, lines: lines.map(line => line.number) }
  query.fail_if_any(grid.bar_queries() + grid.shape_queries())
  grid
}

pub fn Grid.query_at(self, at: Position, message: Str) -> Query {
  Query { line: @lines[at.row], message }
}

pub fn Grid.spell(self, ids: [EntryId]) -> Text { letters.spell(ids.flat_map(id => @fills[id])) }

// Tells the editor, who has no numbers yet, where some entries are.
pub fn Grid.describe(self, ids: [EntryId]) -> Text {
  entries = ids.map(id => @layout.entries[id])
  entries.map(entry => "{entry.name()} ({entry.squares[0].text()})").join(" + ")
}

pub fn Grid.describe_choice(self, places: [List<EntryId>]) -> Text {
  places.map(place => @describe(place)).join(" or ")
}

// Tells the editor why a pin's entries don't spell its answer.
pub fn Grid.why_not_at(self, pin: [EntryId]) -> Text {
  if Set.of(pin).size < pin.size { return "can't use an entry twice" }
  "isn't at {@describe(pin)}, where the grid has {@spell(pin)}"
}

fn letters_in(squares: [List<Square>], positions: [Position]) -> Fill {
  claim result == held_at(squares, positions)

  positions.flat_map(at => squares[at.row][at.column].letters)
}

fn read_rows(lines: [Line]) -> List<List<Square>> {
  var rows = List<List<Square>>(), queries = List<Query>()
  for index, line in lines {
    rows.push(read_row(line, index) catch problem {
      queries.push(problem)
      continue
    })
  }

  query.fail_if_any(queries)

  width = usual_width(rows)
  for index, row in rows {
    if row.size != width {
      message = "this row has {row.size.with_noun("square")}, but another has {width}"
      queries.push(lines[index].query(message))
    }
  }

  query.fail_if_any(queries)
  rows
}

// The width that most rows have is taken as right, so that a slip in the first row is blamed on it.
fn usual_width(rows: [List<Square>]) -> Int {
  groups = rows.map(row => row.size).group_by(width => width).values()
  largest = groups.max_by(group => group.size) else panic("a grid has a row")
  largest[0]
}

// A mark that's typed after its square.
table Suffix | typed: Char | title: Str {
  bar_right  | '|'         | "the bar |"
  bar_below  | '_'         | "the bar _"
  shading    | '*'         | "the shading *"
}

fn read_row(line: Line, index: Int) -> List<Square> {
  chars = unicode.nfc(line.text).char_list().filter(char => not char.is_space())
  var row = List<Square>(), rest = chars[..]
  while rest.first() is some(char) {
    if Suffix.all.first_where(each => each.typed == char) is some(suffix) {
      if row.is_empty() {
        fail line.query("{suffix.title} in this row has no square before it")
      }

      at = Position { row: index, column: row.size - 1 }
      row[at.column].add_mark(suffix, at, line)
      rest = rest[1..]
    } else if char == '(' {
      end = rest.find(')') else fail line.query("a ( in this row has no )")
      row.push(read_circled(rest[1..end], Position { row: index, column: row.size }, line))
      rest = rest[end + 1..]
    } else if char == ')' {
      fail line.query("a ) in this row has no (")
    } else {
      (square, size) = read_square(rest, line)
      row.push(square)
      rest = rest[size..]
    }
  }

  row
}

// Returns the unmarked square that `typed` starts with, and how many characters it takes.
fn read_square(typed: [Char], line: Line) -> (Square, Int) {
  require not typed.is_empty()

  char = typed[0]
  if char is '#' | '.' { return (Square { letters: [] }, 1) }
  if letters.is_letter(char) { return (square_of([char]), 1) }
  if char != '[' {
    fail line.query("a square can't hold \"{char}\"; write a letter, a digit, or # for black")
  }

  end = typed.find(']') else fail line.query("a [ in this row has no ]")
  if end == 1 or not typed[1..end].all(letters.is_letter) {
    fail line.query("[ ] has to hold the letters of one square, as in [HEART]")
  }

  (square_of(typed[1..end]), end + 1)
}

// `inside` is what stands between the round brackets.
fn read_circled(inside: [Char], at: Position, line: Line) -> Square {
  not_one_square =
    line.query("( ) has to hold one white square, as in (A) or ([OUR]); other marks go after it")
  if inside.is_empty() { fail not_one_square }
  (square, size) = read_square(inside, line) catch _ { fail not_one_square }
  if size < inside.size { fail not_one_square }
  if square.is_black() {
    fail line.query("( ) can't circle the black square at {at.text()}")
  }

  Square { letters: square.letters, marks: Marks { is_circled: true } }
}

// Each square is capitalized by itself, since a capital may be two letters, as ß is SS.
fn square_of(typed: [Char]) -> Square {
  Square { letters: letters.capitals(letters.spell(typed)).char_list() }
}

fn Square.add_mark(edit self, suffix: Suffix, at: Position, line: Line) {
  if @is_black() {
    fail line.query("{suffix.title} can't go on the black square at {at.text()}")
  }

  edit is_marked = match suffix {
    :bar_right => @marks.has_bar_right
    :bar_below => @marks.has_bar_below
    :shading => @marks.is_shaded
  }

  if is_marked {
    fail line.query("{suffix.title} is given twice for the square at {at.text()}")
  }

  is_marked = true
}

// A bar that isn't between two white squares divides nothing, so it's probably a slip.
fn Grid.bar_queries(self) -> List<Query> {
  var queries = List<Query>()
  for row, squares in @squares {
    for column, square in squares {
      at = Position { row, column }
      for direction in Direction.all {
        if not square.marks.has_bar(direction) { continue }
        next = at.moved(direction, 1)
        problem = match @squares.get(next.row)?.get(next.column) {
          none => "at the grid's edge"
          some(beyond) if beyond.is_black() => "against a black square"
          some(_) => continue
        }

        side = if direction is :across { "on the right of" } else { "beneath" }
        queries.push(@query_at(at, "the bar {side} {at.text()} is {problem}"))
      }
    }
  }

  queries
}

// Nobody could solve a white square that's in no entry, since no clue leads to it.
fn Grid.shape_queries(self) -> List<Query> {
  if @layout.entries.is_empty() {
    return [Query { line: @lines[0], message: "the grid has no entry of two or more squares" }]
  }

  covered = Set.of(@layout.entries.flat_map(entry => entry.squares))
  var queries = List<Query>()
  for row, squares in @squares {
    for column, square in squares {
      at = Position { row, column }
      if not square.is_black() and not covered.has(at) {
        queries.push(
          @query_at(at, "the {letters.spell(square.letters)} at {at.text()} is in no entry")
        )
      }
    }
  }

  queries
}
