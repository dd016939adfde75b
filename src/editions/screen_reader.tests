import /src/helpers { crossword_from, with_details }
import /src/model { Listed }
import /src/samples { Mark, Phrase, Run, Sample }

test "the text has the clues, and then the grid in words" {
  crossword =
    helpers.crossword_of(["CAT", "O#O", "WIN"], ["CAT: Pet?", `COW: Not {CAT}`, "WIN-TON: Author"])
  expect render(crossword.puzzle) == """
    Crossword
    The grid has 3 rows and 3 columns, counted from the top left.
    The clues come first, and then where each entry is and what it crosses.

    Across clues
    1 Across. Pet? 3 letters.
    3 Across, continuing at 2 Down. Author. 6 letters: 3 hyphen 3.

    Down clues
    1 Down. Not 1 Across. 3 letters.
    2 Down. See 3.

    Where the entries are
    1 Across starts at row 1, column 1, and has 3 squares. Square 1 is square 1 of 1 Down. Square 3 is square 1 of 2 Down.
    3 Across starts at row 3, column 1, and has 3 squares. Square 1 is square 3 of 1 Down. Square 3 is square 3 of 2 Down.
    1 Down starts at row 1, column 1, and has 3 squares. Square 1 is square 1 of 1 Across. Square 3 is square 1 of 3 Across.
    2 Down starts at row 1, column 3, and has 3 squares. Square 1 is square 3 of 1 Across. Square 3 is square 3 of 3 Across.

    """
}

test "the text says which marks there are, and where the circled and shaded squares are" {
  text = "Copyright: Ada\nGrid:\nA(B)*|C*D\n(E)#F#\nClues:\nAB: a\nCD: b\nAE: c\nCF: d"
  expect render(crossword_from(text).puzzle) == """
    Crossword
    The grid has 2 rows and 4 columns, counted from the top left.
    Bars divide some entries.
    Some squares are circled.
    Some squares are shaded.
    The clues come first, and then where each entry is and what it crosses.

    Across clues
    1 Across. a. 2 letters.
    2 Across. b. 2 letters.

    Down clues
    1 Down. c. 2 letters.
    2 Down. d. 2 letters.

    Where the entries are
    1 Across starts at row 1, column 1, and has 2 squares. Square 1 is square 1 of 1 Down. Square 2 is circled and shaded.
    2 Across starts at row 1, column 3, and has 2 squares. Square 1 is square 1 of 2 Down. Square 1 is shaded.
    1 Down starts at row 1, column 1, and has 2 squares. Square 1 is square 1 of 1 Across. Square 2 is circled.
    2 Down starts at row 1, column 3, and has 2 squares. Square 1 is square 1 of 2 Across. Square 1 is shaded.

    Circled squares
    Row 1, column 2 is square 2 of 1 Across.
    Row 2, column 1 is square 2 of 1 Down.

    Shaded squares
    Row 1, column 2 is square 2 of 1 Across.
    Row 1, column 3 is square 1 of 2 Across.

    Ada

    """
}

test "lengths count letters, and the grid's description counts squares" {
  text = render(helpers.crossword_of(["[HEART]OFOAK"], ["HEART OF OAK: March"]).puzzle)
  expect text.contains("1 Across. March. 10 letters: 5, then 2, then 3.")
  expect text.contains("and has 6 squares.")
}

expect spoken_blanks("___ and mouse, or tom__, _nip") == "blank and mouse, or tom blank, _nip"

table Key    | typed: Str {
  underscore | "_"
  space      | " "
  letter     | "é"
  digit      | "1"
  sign       | "?"
}

test "only a row of underscores, or one that stands alone, is changed" (keys: List<Key>) {
  typed = keys.map(key => key.typed).join("")
  expected = typed.split(' ').map(word => {
    if word == "_" { return "blank" }
    var marked = word.replace("__", "■")
    while marked.contains("■_") or marked.contains("■■") {
      marked = marked.replace("■_", "■").replace("■■", "■")
    }

    for letter in ["é", "1"] {
      marked = marked.replace("{letter}■", "{letter} ■").replace("■{letter}", "■ {letter}")
    }

    marked.replace("■", "blank")
  })

  expect spoken_blanks(typed) == expected.join(" ")
}

test "a blank in the note is read out" {
  crossword = crossword_from(with_details(["Note: Three answers fit ___ BALL"]))
  expect render(crossword.puzzle).lines()[1] == "Three answers fit blank BALL"
}

test "an underscore in an address, or around a word, isn't a blank" {
  note = "Send entries to prize_puzzle@example.com"
  expect render(crossword_from(with_details(["Note: {note}"])).puzzle).lines()[1] == note
  expect render(helpers.crossword_of(["SHAW"], ["SHAW: _Jaws_ star"]).puzzle)
    .contains("1 Across. _Jaws_ star. 4 letters.")
}

test "the title and the note are read out as a clue is, and names as they're printed" {
  phrase = each(Phrase.all)
  details = ["Title", "Author", "Note", "Copyright"].map(name => "{name}: {phrase.typed}")
  lines = render(crossword_from(with_details(details)).puzzle).lines().map(line => copy line)
  expect lines[..3] == [copy phrase.spoken, "By {phrase.printed}", copy phrase.spoken]
  expect lines.last() == phrase.printed
}

fn expected_clue(sample: Sample, item: Listed) -> Text {
  if item.is_pointer() { return "{item.run.name()}. {model.text(sample, item)}." }
  var line = item.run.name()
  for index, run in item.clue.runs[1..] {
    line += if index == 0 { ", continuing at {run.name()}" } else { ", then {run.name()}" }
  }

  text = model.wording(sample, item.clue, phrase => phrase.spoken)
  total = "{sample.letters_of(item.clue.runs).char_count()}"
  lengths = model.lengths(item.clue, space: ", then ", hyphen: " hyphen ")
  line += if text.ends_with("?") { ". {text}" } else { ". {text}." }
  line + if lengths == total { " {total} letters." } else { " {total} letters: {lengths}." }
}

// Returns the lines under a title, or none of them if there's no such title.
fn section(text: Str, title: Str) -> List<Text> {
  body = text.cut_text("\n\n{title}\n").1 else return []
  body.cut_text("\n\n").0.lines().map(line => copy line)
}

test "the text has the model's clues" (seed: u64) {
  sample = samples.make(seed)
  text = render(helpers.crossword_for(sample).puzzle)
  for way in ["Across", "Down"] {
    items = model.listed(sample).filter(item => item.run.way == way)
    expect section(text, "{way} clues") == items.map(item => expected_clue(sample, item))
  }
}

fn expected_whereabouts(sample: Sample, run: Run) -> Text {
  (row, column) = run.squares[0]
  var line =
    "{run.name()} starts at row {row + 1}, column {column + 1}, and has {run.squares.size} squares."
  for index, square in run.squares {
    for other in sample.runs {
      if other != run and other.squares.find(square) is some(step) {
        line += " Square {index + 1} is square {step + 1} of {other.name()}."
      }
    }
  }

  for index, square in run.squares {
    line += match (sample.marked(:circle).has(square), sample.marked(:shading).has(square)) {
      (true, true) => " Square {index + 1} is circled and shaded."
      (true, false) => " Square {index + 1} is circled."
      (false, true) => " Square {index + 1} is shaded."
      (false, false) => ""
    }
  }

  line
}

test "the text has the model's grid and crossings" (seed: u64) {
  sample = samples.make(seed)
  text = render(helpers.crossword_for(sample).puzzle)
  (height, width) = (sample.squares.size, sample.squares[0].size)
  expect text.contains("has {height.with_noun("row")} and {width.with_noun("column")},")
  expect section(text, "Where the entries are")
    == model.listed(sample).map(item => expected_whereabouts(sample, item.run))
}

fn expected_square(sample: Sample, square: (Int, Int)) -> Text {
  through = sample.runs.filter(run => run.squares.has(square))
  run = through.first_where(each => each.way == "Across") else through[0]
  step = run.squares.find(square) else panic("the run has this square")
  "Row {square.0 + 1}, column {square.1 + 1} is square {step + 1} of {run.name()}."
}

test "the text has the model's marks" (seed: u64) {
  sample = samples.make(seed)
  text = render(helpers.crossword_for(sample).puzzle)
  var announced = List<Text>()
  if not (sample.marked(:bar_right) + sample.marked(:bar_below)).is_empty() {
    announced.push("Bars divide some entries.")
  }

  for (mark, word, title) in [
    (Mark.circle, "circled", "Circled squares"),
    (Mark.shading, "shaded", "Shaded squares"),
  ] {
    squares = sample.marked(mark)
    if not squares.is_empty() { announced.push("Some squares are {word}.") }
    expect text.contains(title) == not squares.is_empty()
    expect section(text, title) == squares.map(square => expected_square(sample, square))
  }

  introduction_lines = text.cut_text("\nThe clues come first").0.lines().map(line => copy line)
  expect introduction_lines[2..] == announced
}
