// Turns a manuscript into a finished puzzle and its solution.
import ./draft { Draft }
import ./grid { Grid }
import ./layout { EntryId }
import ./manuscript { Manuscript }
import ./matching
import ./placing { Plan }
import ./puzzle { Clue, Listing, Puzzle }

// `answers` has, for each entry, the whole answer that it's part of, as the setter wrote it.
pub data Crossword { puzzle: Puzzle, filled: Grid, answers: List<Text> }

// Fails with the queries for the editor, if there are any.
pub fn set(source: Manuscript) -> Crossword {
  plan = matching.match_up(source.grid, source.drafts)
  listings = List.filled_by(plan.owners.size, id => listing_for(id, plan, source.drafts))
  Crossword {
    puzzle: Puzzle(source.details, source.grid.layout, listings),
    filled: source.grid,
    answers: List.filled_by(
      plan.owners.size,
      id => source.drafts[plan.owner_of(id)].target.answer.written,
    ),
  }
}

fn listing_for(id: EntryId, plan: Plan, drafts: [Draft]) -> Listing {
  owner = plan.owner_of(id)
  place = plan.place_of(owner)
  if place[0] != id { return :pointer(place[0]) }
  :clue(Clue { place, text: drafts[owner].text, words: drafts[owner].target.answer.words })
}
