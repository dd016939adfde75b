// Turns a manuscript into a finished puzzle and its solution.
import ./draft { Draft }
import ./grid { Grid }
import ./label
import ./layout { EntryId }
import ./manuscript { Manuscript }
import ./matching
import ./mentions
import ./placing { Plan }
import ./puzzle { Clue, Listing, Puzzle }
import ./query { Query }
import ./search { Place }

// `answers` has, for each entry, the whole answer that it's part of, as the setter wrote it.
pub data Crossword { puzzle: Puzzle, filled: Grid, answers: List<Text> }

// Fails with the queries for the editor, if there are any.
pub fn set(source: Manuscript) -> Crossword {
  claim if succeeds {
    result.puzzle.layout == source.grid.layout and result.filled == source.grid
  }

  // The lengths after each clue add up to the number of letters in its entries.
  claim if succeeds {
    every listing in result.puzzle.listings {
      if listing is :clue(clue) {
        clue.words.sum(word => word.length) == search.letter_count(source.grid.fills, clue.place)
      }
    }
  }

  // Each clue is at entries that spell its answer.
  claim if succeeds {
    every listing in result.puzzle.listings {
      if listing is :clue(clue) {
        any each in source.drafts {
          each.target.is_at(source.grid, clue.place) and clue.words == each.target.answer.words
        }
      }
    }
  }

  // However the answers could be placed, each is clued just there. So none of them had a choice.
  claim if succeeds {
    every places: List<Place> {
      if matching.is_reading(source.grid, source.drafts, places) {
        every place in places {
          if place.first() is some(first) {
            result.puzzle.listings.get(first) is some(:clue(clue)) and clue.place == place
          }
        }
      }
    }
  }

  plan = matching.match_up(source.grid, source.drafts)
  clues = write_clues(source, plan)
  listings = List.filled_by(plan.owners.size, id => listing_for(id, clues[plan.owner_of(id)]))
  Crossword {
    puzzle: Puzzle(source.details, source.grid.layout, listings),
    filled: source.grid,
    answers: List.filled_by(
      plan.owners.size,
      id => source.drafts[plan.owner_of(id)].target.answer.written,
    ),
  }
}

// Returns a clue for each draft.
fn write_clues(source: Manuscript, plan: Plan) -> List<Clue> {
  claim if succeeds { result.size == source.drafts.size }
  claim if succeeds {
    every index, clue in result {
      plan.places[index] == clue.place and clue.words == source.drafts[index].target.answer.words
    }
  }

  mentionable = mentions.mentionable_places(plan)
  var clues = List<Clue>(), queries = List<Query>()
  for index, each in source.drafts {
    (text, mentioned) = write_text(each, source.grid, mentionable, edit queries)
    clues.push(Clue {
      place: plan.place_of(index),
      text,
      words: each.target.answer.words,
      mentioned,
    })
  }

  query.fail_if_any(queries)
  clues
}

// Returns the clue's text with a number for each mention, and the entries that it mentions.
fn write_text(
  source: Draft,
  filled: Grid,
  mentionable: [Place],
  edit queries: List<Query>,
) -> (Text, List<EntryId>) {
  var text = "", mentioned = List<EntryId>()
  for piece in source.pieces {
    match piece {
      :words(words) | :escaped(words) => text += words
      :mention(mention) => {
        place = mentions.locate(mention, filled, mentionable, source.line) catch problem {
          queries.push(problem)
          continue
        }

        text += label.reference(filled.layout, place)
        for id in place { mentioned.push_unique(id) }
      }
    }
  }

  (text, mentioned)
}

// `clue` is the one that covers this entry.
fn listing_for(id: EntryId, clue: Clue) -> Listing {
  if clue.place[0] == id { :clue(clue) } else { :pointer(clue.place[0]) }
}
