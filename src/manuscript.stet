// The file that the editor receives: some details, the filled grid, and then the clues.
import unicode
import ./draft { Draft }
import ./grid { Grid }
import ./italics
import ./query { Line, Queries, Query }
import ./typed_references
import ./wording { Piece }

// What's printed around the puzzle, and doesn't depend on the grid.
pub data Details { title: Text, author: Text?, copyright: Text? }

// The note as the setter sent it. It may mention answers and have italics, as a clue may.
pub data Note { line: Int, pieces: List<Piece> }

pub data Manuscript { details: Details, note: Note?, grid: Grid, drafts: List<Draft> }

pub type DetailName = title | author | copyright | note

// Fails with a query for each line that can't be read.
pub fn read(text: Str) -> Manuscript {
  lines = query.numbered_lines(text).filter(line => not unicode.trim(line.text).is_empty())
  query.fail_if_any(lines.filter_map(control_query))
  (detail_lines, grid_lines, clue_lines) = sections(lines)

  var queries = List<Query>()
  (details, note) = read_details(detail_lines, edit queries)
  drafts = clue_lines.filter_map(line => some(draft.read(line)) catch problem {
    queries.push(problem)
    none
  })

  filled = grid.read(grid_lines) catch Queries(failure) { fail query.sorted(queries + failure.all) }

  query.fail_if_any(queries)
  Manuscript { details, note, grid: filled, drafts }
}

fn control_query(line: Line) -> Query? {
  if not line.text.replace("\t", " ").has_controls() { return none }
  line.query("this line has a control character, which can't be printed")
}

// Only the first of each heading counts, so GRID and CLUES can be answers too.
fn sections(lines: [Line]) -> ([Line], [Line], [Line]) {
  grid_at = lines.find_where(line => is_heading(line, "grid:"))
    else fail query.only(1, "there's no line that says Grid:")
  heading_line = lines[grid_at].number
  rest = lines[grid_at + 1..]
  clues_at = rest.find_where(line => is_heading(line, "clues:"))
    else fail query.only(heading_line, "there's no line after the grid that says Clues:")
  if clues_at == 0 { fail query.only(heading_line, "the grid has no rows") }
  (lines[..grid_at], rest[..clues_at], rest[clues_at + 1..])
}

fn is_heading(line: Line, heading: Str) -> Bool {
  unicode.trim(line.text).equals_no_case_ascii(heading)
}

fn read_details(lines: [Line], edit queries: List<Query>) -> (Details, Note?) {
  var named = Set<DetailName>(), given = Map<DetailName, Text>(), note: Note? = none
  for line in lines {
    (label, value) = line.text.cut(':')
    if DetailName.from_name(unicode.trim(label).lower_ascii()) is some(name)
        and value is some(text) {
      if not named.add(name) { queries.push(line.query("the {name.name} is given twice")) }
      {
        if name is :note {
          note = read_note(text, line)
        } else {
          given[name] = read_detail(text, line)
        }
      } catch problem {
        queries.push(problem)
      }
    } else {
      queries.push(line.query("expected Title:, Author:, Copyright:, Note: or Grid:"))
    }
  }

  given.retain((_, text) => not text.is_empty())
  details = Details {
    title: given.get(:title) else "Crossword",
    author: given.get(:author),
    copyright: given.get(:copyright),
  }

  (details, note)
}

// Returns none for an empty note.
fn read_note(text: Str, line: Line) -> Note? {
  pieces = wording.read(text, line)
  italics.refuse_unpaired(wording.tags_in(pieces), line)
  typed_references.refuse(wording.as_seen(pieces), line)
  if wording.is_empty(pieces) { return none }
  Note { line: line.number, pieces }
}

// The title, the author and the copyright are read as the note is, but have no mentions or italics.
fn read_detail(text: Str, line: Line) -> Text {
  pieces = wording.read(text, line)
  var printed = ""
  for piece in pieces {
    match piece {
      :words(words) | :escaped(words) => printed += words
      :mention(mention) => {
        advice = `reword this, or write \ and its number`
        fail line.query("only a clue or the note can mention \{{mention.answer.written}}; {advice}")
      }
      :tag(tag) => {
        advice = "drop {tag.typed}, or write \\{tag.typed} to keep it"
        fail line.query("only a clue or the note can have italics; {advice}")
      }
    }
  }

  typed_references.refuse(wording.as_seen(pieces), line, remedy: "reword this")
  printed
}
