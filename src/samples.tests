// Makes up crosswords, and writes their manuscripts. It uses none of the program's code, so that a
// slip there can't be here too.
import random { Rng }
import unicode

// An entry. Each square is a row and a column, counted from 0.
pub data Run { number: Int, way: Text, squares: List<(Int, Int)> }

// What's typed before a letter of an answer.
pub table Gap | typed: Str {
  nothing     | ""
  apostrophe  | "'"
  full_stop   | "."
  space       | " "
  ellipsis    | "…"
  full_stops  | "..."
  hyphen      | "-"
}

// Some words of a clue: as they're typed, as they're printed, and as they're read out.
pub table Phrase | typed: Str   | printed: Str | spoken: Str {
  plain          | "or café"    | "or café"    | "or café"
  question       | "why?"       | "why?"       | "why?"
  markup         | `<b>&"it's"` | `<b>&"it's"` | `<b>&"it's"`
  blank          | "___"        | "___"        | "blank"
  lone_blank     | "_"          | "_"          | "blank"
  underscores    | "_a_b@c _?"  | "_a_b@c _?"  | "_a_b@c _?"
  escaped        | `\9 down \{` | `9 down {`   | `9 down {`
  escaped_tags   | `\<i>*\</I>` | "<i>*</I>"   | "<i>*</I>"
}

pub type Part = phrase(Phrase) | mention(List<Run>) | tag(Text)

// `gaps` has an item for each letter of the answer. The clue is `first_word` and then `parts`.
pub data SampleClue { runs: List<Run>, gaps: List<Gap>, first_word: Text, parts: List<Part> }

// What's typed after a square for each mark. A circle is typed around it.
pub table Mark | typed: Str {
  bar_right    | "|"
  bar_below    | "_"
  circle       | ""
  shading      | "*"
}

// A black square is "". Each square's marks are in the order that they're typed in. The runs are in
// the order of their numbers, and the clues are in any order.
pub data Sample {
  squares: List<List<Text>>,
  marks: List<List<List<Mark>>>,
  runs: List<Run>,
  clues: List<SampleClue>,
}

// With two letters, entries often repeat, and an answer often fits several places.
const alphabets: List<Text> = ["AB", "ABCDEFGHIJKLMNOPQRSTUVWXYZ", "ANÑ07"]

pub fn make(seed: u64) -> Sample {
  var rng = random.new(seed)
  loop {
    squares = make_squares(edit rng)
    marks = make_marks(edit rng, squares)
    runs = runs_in(squares, marks)
    if runs.is_empty() { continue }
    var sample = Sample { squares, marks, runs, clues: [] }
    sample.blacken_lone_squares()
    sample.drop_misplaced_marks()
    sample.add_answers(edit rng)
    sample.add_wording(edit rng)
    return sample
  }
}

// The same puzzle with other answers. Each square holds as many letters as before.
pub fn Sample.refilled(self, seed: u64) -> Sample {
  var rng = random.new(seed), other = self
  alphabet = pick(edit rng, alphabets)
  for edit row in other.squares {
    for edit held in row { held = make_letters(edit rng, alphabet, held.char_count()) }
  }

  // Punctuation would be a hint too.
  for edit clue in other.clues {
    clue.gaps = clue.gaps.map(gap => match gap {
      :nothing | :apostrophe | :full_stop => :nothing
      :space | :ellipsis | :full_stops => :space
      :hyphen => :hyphen
    })
  }

  // The clues may have come in the order of their answers.
  rng.shuffle(edit other.clues)
  other
}

pub fn pick<T: Copy>(edit rng: Rng, choices: [T]) -> T { copy choices[rng.below(choices.size)] }

fn make_squares(edit rng: Rng) -> List<List<Text>> {
  (height, width) = (rng.between(1, 7), rng.between(1, 7))
  alphabet = pick(edit rng, alphabets)
  List.filled_by(height, _ => List.filled_by(width, _ => {
    count = pick(edit rng, [0, 0, 0, 1, 1, 1, 1, 1, 1, 1, 2, 3])
    make_letters(edit rng, alphabet, count)
  }))
}

fn make_letters(edit rng: Rng, alphabet: Str, count: Int) -> Text {
  List.filled_by(count, _ => "{pick(edit rng, alphabet.char_list())}").join("")
}

// A grid has only some kinds of mark, and often none.
fn make_marks(edit rng: Rng, squares: [List<Text>]) -> List<List<List<Mark>>> {
  has_marks = rng.chance(0.7)
  kinds = Mark.all.filter(_ => has_marks and rng.chance(0.7))
  density = pick(edit rng, [0.15, 0.5])
  squares.map(row => row.map(_ => {
    var marks = kinds.filter(_ => rng.chance(density))
    rng.shuffle(edit marks)
    marks
  }))
}

fn runs_in(squares: [List<Text>], marks: [List<List<Mark>>]) -> List<Run> {
  var runs = List<Run>(), number = 1
  for row in 0..squares.size {
    for column in 0..squares[0].size {
      before = runs.size
      for (way, down, right, bar) in [
        ("Across", 0, 1, Mark.bar_right),
        ("Down", 1, 0, Mark.bar_below),
      ] {
        var length = 0
        while is_white(squares, row + down * length, column + right * length) {
          length += 1
          if marks[row + down * (length - 1)][column + right * (length - 1)].has(bar) { break }
        }

        is_first = not is_white(squares, row - down, column - right)
          or marks[row - down][column - right].has(bar)
        if length > 1 and is_first {
          covered = List.filled_by(length, step => (row + down * step, column + right * step))
          runs.push(Run { number, way, squares: covered })
        }
      }

      if runs.size > before { number += 1 }
    }
  }

  runs
}

fn is_white(squares: [List<Text>], row: Int, column: Int) -> Bool {
  0 <= row < squares.size and 0 <= column < squares[0].size and squares[row][column] != ""
}

fn Sample.blacken_lone_squares(edit self) {
  for row in 0..@squares.size {
    for column in 0..@squares[0].size {
      if not @runs.any(run => run.squares.has((row, column))) { @squares[row][column] = "" }
    }
  }
}

// Marks go on white squares, and a bar goes between two of them.
fn Sample.drop_misplaced_marks(edit self) {
  for (row, column) in @positions() {
    @marks[row][column] = @marks[row][column].filter(
      mark => is_white(@squares, row, column) and match mark {
        :bar_right => is_white(@squares, row, column + 1)
        :bar_below => is_white(@squares, row + 1, column)
        :circle | :shading => true
      }
    )
  }
}

// The row and the column of every square, in reading order.
pub fn Sample.positions(self) -> List<(Int, Int)> {
  List
    .filled_by(@squares.size, row => List.filled_by(@squares[row].size, column => (row, column)))
    .flatten()
}

// The squares that have this mark, in reading order.
pub fn Sample.marked(self, mark: Mark) -> List<(Int, Int)> {
  @positions().filter(((row, column)) => @marks[row][column].has(mark))
}

// Shuffles the entries, and cuts them into answers of one to three entries each. A word may end
// anywhere, whether or not an entry ends there.
fn Sample.add_answers(edit self, edit rng: Rng) {
  var left = copy @runs
  while not left.is_empty() {
    count = min(pick(edit rng, [1, 1, 2, 3]), left.size)
    runs = List.filled_by(count, _ => left.remove(rng.below(left.size)))
    gaps: List<Gap> = List.filled_by(@letters_of(runs).char_count(), index => {
      if index > 0 and rng.chance(0.3) { pick(edit rng, Gap.all) } else { :nothing }
    })

    @clues.push(SampleClue { runs, gaps, first_word: "Hint{@clues.size}x", parts: [] })
  }
}

fn Sample.add_wording(edit self, edit rng: Rng) {
  answers = @clues.map(clue => copy clue.runs)
  for edit clue in @clues { clue.parts = make_parts(edit rng, @runs, answers) }
}

fn make_parts(edit rng: Rng, runs: [Run], answers: [List<Run>]) -> List<Part> {
  parts = List.filled_by(rng.below(4), _ => match rng.below(3) {
    0 => Part.phrase(pick(edit rng, Phrase.all))
    1 => Part.mention([pick(edit rng, runs)])
    else => Part.mention(pick(edit rng, answers))
  })

  with_italics(edit rng, parts)
}

// Cuts the parts into groups, and puts tags around some of those.
fn with_italics(edit rng: Rng, parts: [Part]) -> List<Part> {
  var tagged = List<Part>(), left = parts
  while not left.is_empty() {
    (count, is_italic) = (rng.between(1, left.size), rng.chance(0.3))
    if is_italic { tagged.push(:tag(pick(edit rng, ["<i>", "<I>"]))) }
    tagged.extend(left[..count])
    if is_italic { tagged.push(:tag(pick(edit rng, ["</i>", "</I>"]))) }
    left = left[count..]
  }

  tagged
}

// Makes up a note. It's worded as a clue is, and then mentions any one to three entries.
pub fn Sample.make_note(self, seed: u64) -> List<Part> {
  var rng = random.new(seed), runs = copy @runs
  rng.shuffle(edit runs)
  runs.truncate(rng.between(1, 3))
  make_parts(edit rng, @runs, @clues.map(clue => copy clue.runs)) + [Part.mention(runs)]
}

pub fn Run.name(self) -> Text { "{@number} {@way}" }

pub fn Sample.letters_of(self, runs: [Run]) -> Text {
  runs.flat_map(run => run.squares).map(((row, column)) => @squares[row][column]).join("")
}

// The answer as its setter wrote it, in capitals.
pub fn Sample.written(self, clue: SampleClue) -> Text {
  letters = @letters_of(clue.runs).char_list()
  List.filled_by(letters.size, index => "{clue.gaps[index].typed}{letters[index]}").join("")
}

// Returns every series of different runs, from among `free`, that spells these letters.
pub fn Sample.places_for(self, letters: Str, free: [Run]) -> List<List<Run>> {
  if letters.is_empty() { return [[]] }
  var places = List<List<Run>>()
  for run in free {
    rest = letters.strip_prefix(@letters_of([run])) else continue
    for ending in @places_for(rest, free.filter(other => other != run)) {
      places.push([run] + ending)
    }
  }

  places
}

// Whether these runs' letters aren't enough to lead to them, among the entries and linked answers.
pub fn Sample.is_unclear(self, mentioned: [Run]) -> Bool {
  linked = @clues.map(clue => copy clue.runs).filter(runs => runs.size > 1)
  candidates = @runs.map(run => List.filled(1, run)) + linked
  candidates.filter(runs => @letters_of(runs) == @letters_of(mentioned)) != [copy mentioned]
}

// A manuscript that raises no query. It says where an answer goes only if there's a choice.
pub fn Sample.manuscript(self) -> Text { @manuscript_with(@clues.map(clue => @clue_line(clue))) }

pub fn Sample.manuscript_with(self, clue_lines: [Text]) -> Text {
  var rows: List<Text> = List.filled(@squares.size, "")
  for (row, column) in @positions() {
    rows[row] += typed_square(@squares[row][column], @marks[row][column])
  }

  "Grid:\n{rows.join("\n")}\nClues:\n{clue_lines.join("\n")}\n"
}

fn typed_square(held: Str, marks: [Mark]) -> Text {
  square: Text = match held.char_count() {
    0 => "#"
    1 => held
    else => "[{held}]"
  }

  after = marks.map(mark => mark.typed).join("")
  if marks.has(:circle) { "({square}){after}" } else { "{square}{after}" }
}

// The line of the manuscript that has the clue at this index.
pub fn Sample.line_of(self, index: Int) -> Int { @squares.size + 3 + index }

pub fn Sample.has_choice(self, clue: SampleClue) -> Bool {
  @places_for(@letters_of(clue.runs), @runs).size > 1
}

// `pins_answer` and `pins_mentions` say whether to settle the choices that there are.
pub fn Sample.clue_line(
  self,
  clue: SampleClue,
  pins_answer: Bool = true,
  pins_mentions: Bool = true,
) -> Text {
  var line = unicode.lower(@written(clue))
  if pins_answer and @has_choice(clue) { line += pin_for(clue.runs) }
  "{line}: {clue.first_word}{@typed(clue.parts, pins_mentions)}"
}

// The parts as a setter types them. Each but a tag comes after a space.
pub fn Sample.typed(self, parts: [Part], pins_mentions: Bool = true) -> Text {
  var line = ""
  for part in parts {
    line += match part {
      :phrase(phrase) => " {phrase.typed}"
      :tag(tag) => tag
      :mention(runs) => {
        pin = if pins_mentions and @is_unclear(runs) { pin_for(runs) } else { "" }
        " \{{@letters_of(runs)}{pin}}"
      }
    }
  }

  line
}

fn pin_for(runs: [Run]) -> Text { " @ {runs.map(run => run.name()).join(" + ")}" }

// If the samples lost one of these, the tests that use them would still pass.
test "the samples have every hard case" {
  samples = List.filled_by(40, seed => make(u64(seed)))
  expect samples.any(sample => sample.squares.size < sample.squares[0].size)
  expect samples.any(sample => sample.squares.size > sample.squares[0].size)
  expect samples.any(sample => sample.runs.any(run => run.number >= 10))
  expect samples.any(
    sample => Set.of(sample.runs.map(run => sample.letters_of([run]))).size < sample.runs.size
  )
  expect samples.any(sample => sample.clues.any(clue => has_split_word(sample, clue)))

  clues = samples.flat_map(sample => sample.clues)
  expect clues.any(clue => clue.parts.any(part => part is :mention([_, _, ..])))
  expect clues.any(clue => clue.runs.size == 3 and clue.gaps.has(:hyphen) and clue.gaps.has(:space))

  text = samples.map(sample => sample.manuscript()).join("")
  for pinned in ["Across: ", "Down: ", "Across}", "Down}", "Across + ", "Down + "] {
    expect text.contains(pinned)
  }

  expect ["[", "Ñ", "…", "..."].all(mark => text.contains(mark))
  expect ["<I>", `<i> {`, "}</i>", "</i><i>", "</I> ", "</i>\n"].all(tags => text.contains(tags))
}

test "the samples have each mark, both alone and with others" {
  samples = List.filled_by(40, seed => make(u64(seed)))
  expect samples.any(sample => Mark.all.all(mark => sample.marked(mark).is_empty()))
  marks = samples.flat_map(sample => sample.marks.flatten())
  for mark in Mark.all {
    expect marks.has([mark])
    for other in Mark.all { expect marks.any(each => each.has(mark) and each.has(other)) }
  }

  text = samples.map(sample => sample.manuscript()).join("")
  expect ["([", "]|", ")*", "|_", "_|"].all(typed => text.contains(typed))
}

fn has_split_word(sample: Sample, clue: SampleClue) -> Bool {
  clue.gaps.get(sample.letters_of(clue.runs[..1]).char_count()) == :nothing
}
