// Finds the entries that a clue means when it mentions an answer.
import ./grid { Grid }
import ./placing { Plan }
import ./query { Query }
import ./search { Place, fits }
import ./target { Target }

// A clue may mention any one entry, or the whole of a linked answer.
pub fn mentionable_places(plan: Plan) -> List<Place> {
  linked = plan.places.filter_map(place => place).filter(place => place.size > 1)
  List.filled_by(plan.owners.size, id => Place.filled(1, id)) + linked
}

// `line` is the clue's, for a query.
pub fn locate(mention: Target, filled: Grid, mentionable: [Place], line: Int) -> Place {
  // The entries hold the answer that was mentioned, and with no pin, no others do.
  claim if succeeds {
    fits(filled.fills, mention.answer.letters_for(filled.alphabet), result)
  }

  claim if succeeds and mention.pin is none {
    every place in mentionable {
      if fits(filled.fills, mention.answer.letters_for(filled.alphabet), place) { place == result }
    }
  }

  letters = mention.answer.letters_for(filled.alphabet)
  subject = "the clue mentions {mention.answer.written}, which"
  if mention.pinned_place(filled.layout, line) is some(pin) {
    if search.spells(filled.fills, letters, pin) { return pin }
    fail Query { line, message: "{subject} {filled.why_not_at(pin)}" }
  }

  match mentionable.filter(place => search.spells(filled.fills, letters, place)) {
    [only] => only
    [] => fail Query { line, message: "{subject} isn't an answer or an entry" }
    several => {
      places = filled.describe_choice(several)
      example = target.pin_example(mention.answer, filled.layout, several[0])
      fail Query { line, message: "{subject} could be {places}; say which, as in \{{example}}" }
    }
  }
}
