import random
import ./helpers { printed_clues }
import ./model
import ./samples { Sample }

// Its entries are CAT at 1 Across, COW at 1 Down, TON at 2 Down and WIN at 3 Across.
const ring: List<Text> = ["CAT", "O#O", "WIN"]

test "clues are numbered and put in order" {
  expect printed_clues(ring, ["WIN: Triumph", "TON: Weight", "COW: Daunt", "CAT: Pet"])
    == ["1. Pet (3)", "3. Triumph (3)", "1. Daunt (3)", "2. Weight (3)"]
}

test "the later entries of a linked answer point to its clue" {
  expect printed_clues(ring, ["COW-CAT WIN: Odd victory", "TON: Weight"]) == [
    "1. See 1 Down",
    "3. See 1 Down",
    "1, 1 Across, 3 Across. Odd victory (3-3,3)",
    "2. Weight (3)",
  ]
}

test "a word may run from one entry into the next" {
  expect printed_clues(ring, ["WINTON: Author", "COW: Daunt", "CAT: Pet"])
    == ["1. Pet (3)", "3, 2 Down. Author (6)", "1. Daunt (3)", "2. See 3"]
}

test "lengths count letters and not squares" {
  expect printed_clues(["[HEART]Y", "H#"], ["HEARTY: Warm", "HEARTH: Fireside"])
    == ["1. Warm (6)", "1. Fireside (6)"]
  expect printed_clues(["A[TE]AM"], ["A-TEAM: Elite"]) == ["1. Elite (1-4)"]
}

fn set_with(sample: Sample, clue_lines: [Text]) -> Crossword {
  helpers.crossword_from(sample.manuscript_with(clue_lines))
}

// Returns the lines of the queries that say these words.
fn lines_saying(queries: [Query], words: Str) -> List<Int> {
  queries.filter(each => each.message.contains(words)).map(each => each.line)
}

fn queries_with(sample: Sample, clue_lines: [Text]) -> List<Query> {
  _ = set_with(sample, clue_lines) catch failure { return failure.all }
  []
}

test "without its pin, an answer is queried just if it has a choice" (seed: u64, pin_seed: u64) {
  sample = samples.make(seed)
  var rng = random.new(pin_seed)
  is_pinned = sample.clues.map(_ => rng.chance(0.3))
  lines = List.filled_by(
    is_pinned.size,
    index => sample.clue_line(sample.clues[index], pins_answer: is_pinned[index]),
  )

  undecided = model.undecided(sample, is_pinned).map(index => sample.line_of(index))
  if undecided.is_empty() {
    expect set_with(sample, lines).puzzle == helpers.crossword_for(sample).puzzle
  } else {
    queries = queries_with(sample, lines)
    expect queries.size == undecided.size
    expect lines_saying(queries, "fits more than one place") == undecided
  }
}

test "without its pin, a mention is queried just if it has a choice" (seed: u64) {
  sample = samples.make(seed)
  var unclear = List<Int>()
  for index, clue in sample.clues {
    for part in clue.parts {
      if part is :mention(runs) and sample.is_unclear(runs) { unclear.push(sample.line_of(index)) }
    }
  }

  queries =
    queries_with(sample, sample.clues.map(clue => sample.clue_line(clue, pins_mentions: false)))
  expect queries.size == unclear.size
  expect lines_saying(queries, "could be") == unclear
}

test "a clue that's left out, given twice or given wrong lengths is queried" (seed: u64) {
  sample = samples.make(seed)
  lines = sample.clues.map(clue => sample.clue_line(clue))
  (clue, line, others) = (sample.clues[0], lines[0], copy lines[1..])

  missing = queries_with(sample, others)
  expect missing.size == clue.runs.size
  for run in clue.runs {
    expect missing.any(
      each => each.message.contains(" at {run.name()} (") and each.message.ends_with("has no clue")
    )
  }

  repeated = queries_with(sample, lines + [line])
  expect repeated.map(each => each.line) == [sample.line_of(lines.size)]
  expect repeated[0].message.contains("needs {clue.runs[0].name()}")

  expect queries_with(sample, others + ["{line} ({model.lengths(clue)})"]).is_empty()
  wrong = queries_with(sample, others + ["{line} (1{model.lengths(clue)})"])
  expect lines_saying(wrong, "the clue says") == [sample.line_of(others.size)]
}

test "circles and shading change no number, clue or query" (seed: u64, pins: Bool) {
  marked = samples.make(seed)
  var plain = copy marked
  for (row, column) in plain.positions() {
    plain.marks[row][column].retain(mark => mark is :bar_right | :bar_below)
  }

  lines = marked.clues.map(clue => marked.clue_line(clue, pins_answer: pins, pins_mentions: pins))
  expect queries_with(marked, lines[1..]) == queries_with(plain, lines[1..])
  queries = queries_with(marked, lines)
  expect queries == queries_with(plain, lines)
  if queries.is_empty() {
    (first, second) = (set_with(marked, lines).puzzle, set_with(plain, lines).puzzle)
    expect first.layout.entries == second.layout.entries and first.listings == second.listings
  }
}
