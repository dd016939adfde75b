// Matches the setter's clues with the grid's entries, and queries whatever is left over.
import ./answer { Answer }
import ./draft { Draft }
import ./grid { Grid }
import ./layout { EntryId }
import ./letters
import ./placing { Plan, Wanted }
import ./query { Query }
import ./search { Found, Place }
import ./target

// Whether `places` has, for each draft, a place where its answer is, with no entry in two of them.
pub spec fn is_reading(filled: Grid, drafts: [Draft], places: [Place]) -> Bool {
  places.size == drafts.size
    and (every index, place in places { drafts[index].target.is_at(filled, place) })
    and placing.are_apart(places)
}

// Returns a plan in which every answer has a place and every entry has an owner.
pub fn match_up(filled: Grid, drafts: [Draft]) -> Plan {
  claim if succeeds {
    result.is_complete()
      and result.places.size == drafts.size
      and result.owners.size == filled.fills.size
  }

  claim if succeeds {
    every index, place in result.places {
      place is some(ids) and ids.size > 0 and drafts[index].target.is_at(filled, ids)
    }
  }

  // There's no other way to place the answers.
  claim if succeeds {
    every other: List<Place> {
      if is_reading(filled, drafts, other) { placing.agrees(result, other) }
    }
  }

  answers = wanted_answers(filled, drafts)
  plan = placing.settle(filled.fills, answers)
  if not plan.is_complete() {
    fail query.sorted(leftover_queries(filled, drafts, answers, plan))
  }

  plan
}

spec fn stand_for(filled: Grid, drafts: [Draft], answers: [Wanted]) -> Bool {
  answers.size == drafts.size and every index, wanted in answers {
    wanted.letters.size > 0 and every place: Place {
      placing.suits(filled.fills, wanted, place) == drafts[index].target.is_at(filled, place)
    }
  }
}

fn wanted_answers(filled: Grid, drafts: [Draft]) -> List<Wanted> {
  claim if succeeds { stand_for(filled, drafts, result) }

  var answers = List<Wanted>(), queries = List<Query>()
  for index, each in drafts {
    invariant if queries.is_empty() { stand_for(filled, drafts[..index], answers) }

    pin = each.target.pinned_place(filled.layout, each.line) catch problem {
      queries.push(problem)
      continue
    }

    answers.push(Wanted { letters: each.target.answer.letters_for(filled.alphabet), pin })
  }

  query.fail_if_any(queries)
  answers
}

fn leftover_queries(filled: Grid, drafts: [Draft], answers: [Wanted], plan: Plan) -> List<Query> {
  var queries = List<Query>(), candidates = Set<EntryId>(), half_searched = List<Text>()
  is_free = plan.free_entries()
  for index, unplaced in drafts {
    if plan.places[index] is not none { continue }
    found = placing.options(filled.fills, answers[index], is_free)
    candidates.extend(found.places.flatten())
    if not found.is_complete { half_searched.push(letters.spell(answers[index].letters)) }
    reason = if found.is_complete and found.places.is_empty() {
      why_no_place(filled, drafts, answers[index], plan)
    } else {
      why_undecided(filled, unplaced.target.answer, found)
    }

    queries.push(Query {
      line: unplaced.line,
      message: "{unplaced.target.answer.written} {reason}",
    })
  }

  // An entry that a queried answer may take isn't queried as well. If the search for an answer
  // stopped early, that's any entry that spells part of it.
  for id, entry in filled.layout.entries {
    if not is_free[id] or candidates.has(id) { continue }
    fill = filled.spell([id])
    if half_searched.any(whole => whole.contains(fill)) { continue }
    message = "{fill} at {filled.describe([id])} has no clue"
    queries.push(filled.query_at(entry.squares[0], message))
  }

  queries
}

fn why_undecided(filled: Grid, undecided: Answer, found: Found) -> Text {
  if found.places.size < 2 {
    return "could be split in too many ways to try; name its entries after @"
  }

  places = filled.describe_choice(found.places)
  more = if found.is_complete { "" } else { ", and perhaps others" }
  example = target.pin_example(undecided, filled.layout, found.places[0])
  "fits more than one place: {places}{more}; say which, as in {example}"
}

fn why_no_place(filled: Grid, drafts: [Draft], wanted: Wanted, plan: Plan) -> Text {
  anywhere = placing.options(filled.fills, wanted, List.filled(filled.fills.size, true))
  place = anywhere.places.first() else {
    if not anywhere.is_complete {
      return "doesn't fit the entries that the other answers leave"
    }

    pin = wanted.pin else return "isn't in the grid"
    return filled.why_not_at(pin)
  }

  taken = place.first_where(id => plan.owners[id] is not none)
    else panic("the answer would have gone in a place that was free")
  owner = drafts[plan.owners[taken] else panic("the entry was chosen for having an owner")]
  "needs {filled.layout.entries[taken].name()}, which {owner.target.answer.written} on line {owner.line} has"
}
