// Matches the setter's clues with the grid's entries, and queries whatever is left over.
import ./draft { Draft }
import ./grid { Grid }
import ./layout { EntryId }
import ./letters
import ./placing { Plan, Wanted }
import ./query { Query }
import ./search { Found, Place }

// Returns a plan in which every answer has a place and every entry has an owner.
pub fn match_up(filled: Grid, drafts: [Draft]) -> Plan {
  alphabet = Set.of(filled.fills.flatten())
  answers = drafts.map(each => Wanted { letters: each.answer.letters_for(alphabet) })
  plan = placing.settle(filled.fills, answers)
  if not plan.is_complete() {
    fail query.sorted(leftover_queries(filled, drafts, answers, plan))
  }

  plan
}

fn leftover_queries(filled: Grid, drafts: [Draft], answers: [Wanted], plan: Plan) -> List<Query> {
  var queries = List<Query>(), candidates = Set<EntryId>()
  is_free = plan.free_entries()
  for index, unplaced in drafts {
    if plan.places[index] is not none { continue }
    found = placing.options(filled.fills, answers[index], is_free)
    candidates.extend(found.places.flatten())
    reason = if found.is_complete and found.places.is_empty() {
      why_no_place(filled, drafts, answers[index], plan)
    } else {
      why_undecided(filled, found)
    }

    queries.push(Query { line: unplaced.line, message: "{unplaced.answer.written} {reason}" })
  }

  // An entry that a queried answer may take isn't queried as well.
  for id, entry in filled.layout.entries {
    if is_free[id] and not candidates.has(id) {
      message = "{letters.spell(filled.fills[id])} at {filled.describe([id])} has no clue"
      queries.push(filled.query_at(entry.squares[0], message))
    }
  }

  queries
}

fn why_undecided(filled: Grid, found: Found) -> Text {
  if found.places.size < 2 {
    return "could be split among the entries in too many ways to try"
  }

  more = if found.is_complete { "" } else { ", and perhaps others" }
  "fits more than one place: {found.places.map(place => filled.describe(place)).join(" or ")}{more}"
}

fn why_no_place(filled: Grid, drafts: [Draft], wanted: Wanted, plan: Plan) -> Text {
  anywhere = placing.options(filled.fills, wanted, List.filled(filled.fills.size, true))
  place = anywhere.places.first() else return "isn't in the grid"
  taken = place.first_where(id => plan.owners[id] is not none)
    else panic("the answer would have gone in a place that was free")
  owner = drafts[plan.owners[taken] else panic("the entry was chosen for having an owner")]
  "needs {filled.layout.entries[taken].name()}, which {owner.answer.written} on line {owner.line} has"
}
