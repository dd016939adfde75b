// What's printed for a sample crossword, worked out from the words of SPEC.md and NOTES.md alone.
import ./samples { Mark, Part, Phrase, Run, Sample, SampleClue }

// What stands at one entry in a list of clues. `clue` is the one that covers the entry.
pub data Listed { run: Run, clue: SampleClue }

pub fn Listed.is_pointer(self) -> Bool { @clue.runs[0] != @run }

// The Across entries, and then the Down entries.
pub fn listed(sample: Sample) -> List<Listed> {
  sample.runs.sorted_by(run => run.way[..]).map(run => {
    [clue] = sample.clues.filter(each => each.runs.has(run)) else panic("one clue has each run")
    Listed { run, clue }
  })
}

fn needs_ways(sample: Sample, runs: [Run]) -> Bool {
  starts_both = runs.any(run => sample.runs.count(other => other.number == run.number) == 2)
  turns = Set.of(runs.map(run => copy run.way)).size == 2
  starts_both or turns
}

fn labels(sample: Sample, runs: [Run], has_ways: Bool = false) -> List<Text> {
  runs.map(run => if has_ways or needs_ways(sample, runs) { run.name() } else { "{run.number}" })
}

pub fn heading(sample: Sample, item: Listed) -> Text {
  if item.is_pointer() { return "{item.run.number}" }
  "{item.run.number}" + labels(sample, item.clue.runs)[1..].map(label => ", {label}").join("")
}

// If an edition shows italics, they're between ⟦ and ⟧ here.
fn italics_mark(tag: Str, shows_italics: Bool) -> Text {
  if not shows_italics { "" } else if tag.has('/') { "⟧" } else { "⟦" }
}

// The pointer, or the clue without its lengths.
pub fn text(sample: Sample, item: Listed, shows_italics: Bool = false) -> Text {
  if item.is_pointer() { return "See {labels(sample, item.clue.runs[..1])[0]}" }
  wording(sample, item.clue, phrase => phrase.printed, shows_italics)
}

pub fn wording(
  sample: Sample,
  clue: SampleClue,
  say: fn(Phrase) -> Text,
  shows_italics: Bool = false,
) -> Text {
  has_ways = clue.parts.any(part => part is :mention(runs) and needs_ways(sample, runs))
  parts = clue.parts.map(part => match part {
    :phrase(phrase) => " {say(phrase)}"
    :tag(tag) => italics_mark(tag, shows_italics)
    :mention(runs) => " {labels(sample, runs, has_ways).join(", ")}"
  })

  clue.first_word + parts.join("")
}

// Each phrase or mention in the note comes after a space, and each of its numbers has a direction.
pub fn note(parts: [Part], say: fn(Phrase) -> Text, shows_italics: Bool = false) -> Text {
  said = parts.map(part => match part {
    :phrase(phrase) => " {say(phrase)}"
    :tag(tag) => italics_mark(tag, shows_italics)
    :mention(runs) => " {runs.map(run => run.name()).join(", ")}"
  })

  said.join("")
}

// Counts the letters of each word, and puts `space` or `hyphen` between the counts.
pub fn lengths(clue: SampleClue, space: Str = ",", hyphen: Str = "-") -> Text {
  var counted = "", length = 0
  for gap in clue.gaps {
    if gap is :space | :ellipsis | :full_stops | :hyphen {
      counted += "{length}{if gap is :hyphen { hyphen } else { space }}"
      length = 0
    }

    length += 1
  }

  "{counted}{length}"
}

pub fn text_with_lengths(sample: Sample, item: Listed, shows_italics: Bool = false) -> Text {
  text(sample, item, shows_italics) + if item.is_pointer() { "" } else { " ({lengths(item.clue)})" }
}

// Returns `show` of each square's letters, its number and its marks, by rows.
pub fn grid<T: Owned>(sample: Sample, show: fn(Str, Int?, List<Mark>) -> T) -> List<List<T>> {
  List.filled_by(sample.squares.size, row => List.filled_by(sample.squares[row].size, column => {
    starting = sample.runs.first_where(run => run.squares[0] == (row, column))
    show(
      sample.squares[row][column],
      starting?.number,
      Mark.all.filter(mark => sample.marks[row][column].has(mark)),
    )
  }))
}

// The entries that a pointer or a clue's text leads to, each once.
pub fn referred_to(item: Listed) -> List<Run> {
  if item.is_pointer() { return copy item.clue.runs[..1] }
  var found = List<Run>()
  for part in item.clue.parts {
    :mention(runs) = part else continue
    found.extend(runs.filter(run => not found.has(run)))
  }

  found
}

// Returns the indexes of the clues whose answers still have a choice, once each answer that has
// only one place has taken it. `is_pinned` has an item for each clue.
pub fn undecided(sample: Sample, is_pinned: [Bool]) -> List<Int> {
  var left = List.filled_by(sample.clues.size, index => index)
  loop {
    free = left.flat_map(index => sample.clues[index].runs)
    still_left = left.filter(index => {
      not is_pinned[index]
        and sample.places_for(sample.letters_of(sample.clues[index].runs), free).size > 1
    })

    if still_left == left { return left }
    left = still_left
  }
}
