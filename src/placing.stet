// Decides where each answer goes, without ever guessing.
import ./grid { Fill }
import ./layout { EntryId }
import ./letters { Letters }
import ./search { Found, Place, fits }

// An answer's index in the list that's being placed.
pub type AnswerId = Size

// If the editor has said where the answer goes, `pin` has that place.
pub data Wanted { letters: Letters, pin: Place? = none }

// `places` has an item for each answer, and `owners` has one for each entry.
pub type Plan { pub readonly places: List<Place?>, pub readonly owners: List<AnswerId?> }
  // An entry's owner is the one answer whose place has that entry.
  claim every answer, place in @places {
    if place is some(ids) {
      every id in ids { id < @owners.size and @owners[id] == answer }
    }
  }
  claim every id, owner in @owners {
    if owner is some(answer) {
      answer < @places.size and @places[answer] is some(ids) and ids.has(id)
    }
  }

pub spec fn suits(fills: [Fill], wanted: Wanted, place: Place) -> Bool {
  fits(fills, wanted.letters, place) and (wanted.pin is none or wanted.pin == place)
}

// Whether `places` gives every answer a place that suits it, with no entry given out twice.
pub spec fn is_arrangement(fills: [Fill], answers: [Wanted], places: [Place]) -> Bool {
  places.size == answers.size
    and (every answer, place in places { suits(fills, answers[answer], place) })
    and are_apart(places)
}

pub spec fn are_apart(places: [Place]) -> Bool {
  every a, first in places {
    every b, second in places {
      a == b or every id in first { not second.has(id) }
    }
  }
}

// Whether `places` has each answer that the plan has placed in that same place.
pub spec fn agrees(plan: Plan, places: [Place]) -> Bool {
  every answer, place in plan.places { place is none or place == places.get(answer) }
}

// Whether each placed answer is in a place that suits it.
pub spec fn is_sound(plan: Plan, fills: [Fill], answers: [Wanted]) -> Bool {
  plan.places.size == answers.size
    and plan.owners.size == fills.size
    and every answer, place in plan.places {
      if place is some(ids) { suits(fills, answers[answer], ids) }
    }
}

// Whether nothing was guessed: however the answers could be arranged, the placed ones go just
// there.
pub spec fn is_forced(plan: Plan, fills: [Fill], answers: [Wanted]) -> Bool {
  every other: List<Place> {
    if is_arrangement(fills, answers, other) { agrees(plan, other) }
  }
}

// Places each answer that has exactly one place, leaving out the entries that other answers have
// taken. That can leave just one place for another answer, so it repeats until nothing changes.
pub fn settle(fills: [Fill], answers: [Wanted]) -> Plan {
  claim is_sound(result, fills, answers) and is_forced(result, fills, answers)

  var plan = Plan { places: List.filled(answers.size, none), owners: List.filled(fills.size, none) }

  loop {
    // An answer's last remaining place is forced, since the places that ruled out its others were.
    invariant is_sound(plan, fills, answers) and is_forced(plan, fills, answers)

    var has_placed = false
    for answer in 0..answers.size {
      if plan.places[answer] is none and plan.only_place(fills, answers, answer) is some(place) {
        plan.assign(answer, place)
        has_placed = true
      }
    }

    if not has_placed { return plan }
  }
}

fn Plan.only_place(self, fills: [Fill], answers: [Wanted], answer: AnswerId) -> Place? {
  proved require is_sound(self, fills, answers)
    and answer < answers.size
    and @places[answer] is none
  claim if result is some(place) { suits(fills, answers[answer], place) }
  claim every other: List<Place> {
    if result is some(place) and is_arrangement(fills, answers, other) and agrees(self, other) {
      other[answer] == place
    }
  }

  is_free = @free_entries()
  found = options(fills, answers[answer], is_free)
  prove every other: List<Place> {
    if is_arrangement(fills, answers, other) and agrees(self, other) {
      search.is_all_free(is_free, other[answer])
    }
  }

  if found.is_complete and found.places is [only] { only } else { none }
}

fn Plan.assign(edit self, answer: AnswerId, place: Place) {
  require answer < @places.size and @places[answer] is none
  require place.all(id => id < @owners.size and @owners[id] is none)
  claim @places == (old @places).with_item_at(answer, some(place))
  claim @owners.size == old @owners.size

  for id in place { @owners[id] = answer }
  @places[answer] = place
}

pub fn Plan.is_complete(self) -> Bool {
  @places.all(place => place is not none) and @owners.all(owner => owner is not none)
}

pub fn Plan.owner_of(self, id: EntryId) -> AnswerId {
  @owners[id] else panic("only an entry that's taken is asked for its owner")
}

pub fn Plan.place_of(self, answer: AnswerId) -> Place {
  @places[answer] else panic("only an answer that's placed is asked for its place")
}

pub fn Plan.free_entries(self) -> List<Bool> { @owners.map(owner => owner is none) }

// Finds the places that suit an answer among the entries that are free.
pub fn options(fills: [Fill], wanted: Wanted, is_free: [Bool]) -> Found {
  pin = wanted.pin else return search.places_for(fills, wanted.letters, is_free)
  is_open = search.spells(fills, wanted.letters, pin) and pin.all(id => is_free[id])
  Found { places: if is_open { [pin] } else { [] }, is_complete: true }
}
