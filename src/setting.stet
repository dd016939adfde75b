// Turns a manuscript into a finished puzzle and its solution.
part proofs/hidden_answers

import ./draft { Draft }
import ./grid { Grid }
import ./layout { EntryId }
import ./manuscript { Manuscript }
import ./matching
import ./mentions { Context }
import ./puzzle { Clue, Listing, Part, Puzzle }
import ./query { Query }
import ./search { Place }
import ./wording { Piece }

// `answers` has, for each entry, the whole answer that it's part of, as the setter wrote it.
pub data Crossword { puzzle: Puzzle, filled: Grid, answers: List<Text> }

// Returns the answer to the clue that stands at this entry, or none if it has a pointer.
pub fn Crossword.answer_at(self, id: EntryId) -> Str? {
  match @puzzle.listings[id] {
    :clue(_) => @answers[id]
    :pointer(_) => none
  }
}

// Fails with the queries for the editor, if there are any.
pub fn set(source: Manuscript) -> Crossword {
  claim if succeeds {
    result.puzzle.layout == source.grid.layout
      and result.filled == source.grid
      and result.puzzle.details == source.details
  }

  // The lengths after each clue add up to the number of letters in its entries.
  claim if succeeds {
    every listing in result.puzzle.listings {
      if listing is :clue(clue) {
        clue.words.sum(word => word.length) == search.letter_count(source.grid.fills, clue.place)
      }
    }
  }

  // Each clue is at entries that spell its answer.
  claim if succeeds {
    every listing in result.puzzle.listings {
      if listing is :clue(clue) {
        any each in source.drafts {
          each.target.is_at(source.grid, clue.place) and clue.words == each.target.answer.words
        }
      }
    }
  }

  // However the answers could be placed, each is clued just there. So none of them had a choice.
  claim if succeeds {
    every places: List<Place> {
      if matching.is_reading(source.grid, source.drafts, places) {
        every place in places {
          if place.first() is some(first) {
            result.puzzle.listings.get(first) is some(:clue(clue)) and clue.place == place
          }
        }
      }
    }
  }

  // The answers can be placed, so the claims about every reading do say something.
  claim if succeeds {
    any places: List<Place> { matching.is_reading(source.grid, source.drafts, places) }
  }

  // Each setter's clue is at its own answer, with its own wording. The solution has that answer.
  claim if succeeds {
    every places: List<Place> {
      if matching.is_reading(source.grid, source.drafts, places) {
        every index, each in source.drafts {
          places[index].first() is some(first)
            and result.puzzle.listings.get(first) is some(:clue(clue))
            and is_set_from(clue, each, source.grid, places)
            and every id in places[index] { result.answers.get(id) == each.target.answer.written }
        }
      }
    }
  }

  // The note has the setter's own wording, and its references are to the entries that were meant.
  claim if succeeds {
    every places: List<Place> {
      if matching.is_reading(source.grid, source.drafts, places) {
        is_note_of(result.puzzle.note, source, places)
      }
    }
  }

  // There are no other clues, since those answers take every entry.
  claim if succeeds {
    every places: List<Place> {
      if matching.is_reading(source.grid, source.drafts, places) {
        every id in 0..result.puzzle.listings.size {
          any place in places { place.has(id) }
        }
      }
    }
  }

  plan = matching.match_up(source.grid, source.drafts)
  placed = List.filled_by(source.drafts.size, index => plan.place_of(index))

  // This is the one and only reading.
  prove matching.is_reading(source.grid, source.drafts, placed)
  prove every places: List<Place> {
    if matching.is_reading(source.grid, source.drafts, places) { places == placed }
  }

  prove every place in placed { place.size > 0 }

  var queries = List<Query>()
  note = write_note(source, placed, edit queries)
  clues = write_clues(source, placed, edit queries)
  query.fail_if_any(queries)

  listings = List.filled_by(plan.owners.size, id => listing_for(id, clues[plan.owner_of(id)]))
  Crossword {
    puzzle: Puzzle(source.details, note, source.grid.layout, listings),
    filled: source.grid,
    answers: List.filled_by(
      plan.owners.size,
      id => source.drafts[plan.owner_of(id)].target.answer.written,
    ),
  }
}

// Whether the clue has the draft's lengths and its wording, piece for piece, with each mention
// replaced by the only place that it could mean. `places` has the place of each answer.
spec fn is_set_from(clue: Clue, source: Draft, filled: Grid, places: [Place]) -> Bool {
  clue.words == source.target.answer.words and stand_for(clue.parts, source.pieces, filled, places)
}

// The same for the note, which the puzzle has just if the manuscript does.
spec fn is_note_of(note: List<Part>?, source: Manuscript, places: [Place]) -> Bool {
  typed = source.note else return note is none
  note is some(parts) and stand_for(parts, typed.pieces, source.grid, places)
}

spec fn stand_for(parts: [Part], pieces: [Piece], filled: Grid, places: [Place]) -> Bool {
  parts.size == pieces.size and every index, piece in pieces {
    match piece {
      :words(typed) | :escaped(typed) => parts[index] is :words(words) and words == typed
      :mention(mention) =>
        parts[index] is :reference(place) and mentions.means(mention, filled, places, place)
      :tag(tag) => parts[index] == :tag(tag)
    }
  }
}

fn write_note(source: Manuscript, places: [Place], edit queries: List<Query>) -> List<Part>? {
  claim if queries.is_empty() { is_note_of(result, source, places) }

  note = try source.note
  write_parts(note.pieces, note.line, :note, source.grid, places, edit queries)
}

// Returns a clue for each draft. `places` has each draft's place.
fn write_clues(source: Manuscript, places: [Place], edit queries: List<Query>) -> List<Clue> {
  claim result.size == source.drafts.size
  claim if queries.is_empty() {
    (old queries).is_empty() and every index, clue in result {
      clue.place == places[index] and is_set_from(clue, source.drafts[index], source.grid, places)
    }
  }

  var clues = List<Clue>()
  for index, each in source.drafts {
    invariant clues.size == index

    parts = write_parts(each.pieces, each.line, :clue, source.grid, places, edit queries)
    clues.push(Clue { place: places[index], parts, words: each.target.answer.words })
  }

  clues
}

// Adds a query for each mention that doesn't mean just one place.
fn write_parts(
  pieces: [Piece],
  line: Int,
  context: Context,
  filled: Grid,
  places: [Place],
  edit queries: List<Query>,
) -> List<Part> {
  claim if queries.is_empty() {
    (old queries).is_empty() and stand_for(result, pieces, filled, places)
  }

  var parts = List<Part>()
  for piece in pieces {
    match piece {
      :words(words) | :escaped(words) => parts.push(:words(words))
      :mention(mention) => {
        place = mentions.locate(mention, filled, places, line, context) catch problem {
          queries.push(problem)
          continue
        }

        parts.push(:reference(place))
      }
      :tag(tag) => parts.push(:tag(tag))
    }
  }

  parts
}

// `clue` is the one that covers this entry.
fn listing_for(id: EntryId, clue: Clue) -> Listing {
  if clue.place[0] == id { :clue(clue) } else { :pointer(clue.place[0]) }
}
