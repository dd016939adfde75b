// Questions for the editor. While there's one, nothing is published.

// A line of the manuscript, which is counted from 1.
pub data Line { number: Int, text: Str }

pub data Query { line: Int, message: Text }

pub fn Line.query(self, message: Str) -> Query { Query { line: @number, message } }

// A failure that holds at least one query.
pub data Queries { all: List<Query> }

pub fn sorted(queries: [Query]) -> Queries {
  Queries { all: queries.sorted_by(query => query.line) }
}

pub fn only(line: Int, message: Str) -> Queries { Queries { all: [Query { line, message }] } }

pub fn fail_if_any(queries: [Query]) {
  claim succeeds == queries.is_empty()

  if not queries.is_empty() { fail sorted(queries) }
}

pub fn numbered_lines(text: Str) -> List<Line> {
  var lines = List<Line>()
  for index, line in text.lines() { lines.push(Line { number: index + 1, text: line }) }
  lines
}
