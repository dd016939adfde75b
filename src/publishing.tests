// These tests make up a crossword, work out its clues from the spec's words alone, and look for
// them in every edition.
import json
import sim
import ./helpers
import ./letters
import ./manuscript
import ./setting

const side = 5

type Shape = black | letter | other_letter | two_letters

// An entry. The model doesn't use the program's own layout.
data Run { number: Int, way: Text, letters: Text }

// Every square gets its own letter, so that no answer fits two places.
fn square_at(shapes: [[Shape; 5]], row: Int, column: Int) -> Text {
  neighbors = [(0, 1), (1, 0), (0, -1), (-1, 0)]
  is_alone = neighbors.all(((down, right)) => is_black(shapes, row + down, column + right))
  if is_black(shapes, row, column) or is_alone { return "" }
  letter = Char(u8(65 + row * side + column))
  if shapes[row][column] is :two_letters { "{letter}Z" } else { "{letter}" }
}

fn is_black(shapes: [[Shape; 5]], row: Int, column: Int) -> Bool {
  not (0 <= row < side and 0 <= column < side) or shapes[row][column] is :black
}

fn runs_in(shapes: [[Shape; 5]]) -> List<Run> {
  var runs = List<Run>(), number = 1
  for square in 0..side * side {
    (row, column, before) = (square / side, square % side, runs.size)
    for (way, down, right) in [("Across", 0, 1), ("Down", 1, 0)] {
      var spelled = "", length = 0
      while not is_black(shapes, row + down * length, column + right * length) {
        spelled += square_at(shapes, row + down * length, column + right * length)
        length += 1
      }

      if length > 1 and is_black(shapes, row - down, column - right) {
        runs.push(Run { number, way, letters: spelled })
      }
    }

    if runs.size > before { number += 1 }
  }

  runs
}

fn grid_text(shapes: [[Shape; 5]]) -> Text {
  rows = List.filled_by(side, row => List.filled_by(side, column => square_at(shapes, row, column)))
  rows
    .map(row => row.map(held => if held.is_empty() { "#" } else { "[{held}]" }).join(""))
    .join("\n")
}

fn reference_to(run: Run, runs: [Run]) -> Text {
  starts_both = runs.count(other => other.number == run.number) == 2
  if starts_both { "{run.number} {run.way}" } else { "{run.number}" }
}

// Shuffles the entries, and cuts them into answers of one to three entries each.
fn answers_from(runs: [Run]) -> List<List<Run>> {
  var left = copy runs, answers = List<List<Run>>()
  while not left.is_empty() {
    count = min(1 + Sim.below(3), left.size)
    answers.push(List.filled_by(count, _ => left.remove(Sim.below(left.size))))
  }

  answers
}

test "every edition has the clues that a plain model expects" (shapes: [[Shape; 5]; 5]) {
  runs = runs_in(shapes)
  if runs.is_empty() { return }

  // For each entry, the text that's expected there, and its lengths unless it's a pointer.
  var expected = List<(Run, Text, List<Int>)>(), source = "Grid:\n{grid_text(shapes)}\nClues:\n"
  for index, parts in answers_from(runs) {
    mentioned = runs[Sim.below(runs.size)]
    source += "{parts.map(part => part.letters).join(" ")}: hint{index} \{{mentioned.letters}} here\n"
    text = "hint{index} {reference_to(mentioned, runs)} here"
    expected.push((parts[0], text, parts.map(part => part.letters.size)))
    for part in parts[1..] {
      expected.push((part, "See {reference_to(parts[0], runs)}", []))
    }
  }

  crossword = setting.set(manuscript.read(source))
  (page, spoken) = (Edition.newspaper.render(crossword), Edition.screen_reader.render(crossword))
  (solved, ipuz) =
    (Edition.solution.render(crossword), json.parse(Edition.online.render(crossword)))
  expect page.count("<li>") == runs.size and solved.count("<li>") == runs.size

  for (run, text, lengths) in expected {
    enumeration = lengths.map(length => "{length}").join(",")
    expect page_item(page, run) == if lengths.is_empty() { text } else { "{text} ({enumeration})" }
    expect page_item(solved, run).starts_with(if lengths.is_empty() { text } else { run.letters })

    [line] = spoken.lines().filter(
      each => each.starts_with("{run.number} {run.way}") and not each.contains("starts at")
    ) else panic("one line for each entry")
    expect line.contains(
      if lengths.is_empty() { ". {text}." } else { ". {text}. {lengths.sum()} letters" }
    )

    [clue] = ipuz
        .at("clues")
        .at(run.way)
        .items()
        .list()
        .filter(each => each.at("number").int() == run.number)
      else panic("one clue for each entry")
    expect clue.at("clue").text() == text
    expect (clue.at("enumeration").opt_text() else "") == enumeration
  }
}

// Returns what follows this entry's heading in a page's list of clues.
fn page_item(page: Str, run: Run) -> Text {
  list = page.split_text("<h2>{run.way}</h2>")[1].cut_text("</ul>").0
  starts = ["<li><b class='number'>{run.number}<", "<li><b class='number'>{run.number},"]
  [line] = list.lines().filter(each => starts.any(start => each.starts_with(start)))
    else panic("one line for each entry")
  line.split_text("</b> ")[1].trim_suffix("</li>")
}

test "the solver's editions are the same whatever the answers are" {
  first = helpers.crossword_of("C[AR]T/O#O/WIN", `CART: a/COW: b {CART}/WINTON: c`)
  second = helpers.crossword_of("B[EA]D/I#O/GET", `BEAD: a/BIG: b {BEAD}/GETDOT: c`)
  edition = each(Edition.newspaper, Edition.screen_reader)
  expect edition.render(first) == edition.render(second)
}

const every_feature = `
  Title: T
  Grid:
  É[RA]#ICE
  [RA].####
  Clues:
  ÉRA-ICE @ 1A + 2A: \3 down \{ {ICE} (3-3)
  éra: Like {ÉRA @ 1 Across} ___
  `

// The characters that mean something in a manuscript, and a few that take several bytes.
const marks = "\n []\{}()@+,:-#.\\1ADé\u{301}ßﬁ"

test "a damaged manuscript is queried or published, and never crashes" (edits: [(u8, u8?); 2]) {
  var chars = every_feature.char_list()
  for (position, mark) in edits {
    at = Int(position) % chars.size
    if mark is some(choice) {
      chars.insert(at, marks.char_list()[Int(choice) % marks.char_count()])
    } else {
      _ = chars.remove(at)
    }
  }

  crossword = setting.set(manuscript.read(letters.spell(chars))) catch failure {
    expect not failure.all.is_empty()
    return
  }

  for edition in Edition.all { expect not edition.render(crossword).is_empty() }
}

test "the manuscript that gets damaged starts out whole" {
  expect setting.set(manuscript.read(every_feature)).answers.size == 3
}
