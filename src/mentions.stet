// Finds the entries that a clue or the note means when it mentions an answer.
import ./grid { Grid }
import ./query { Query }
import ./search { Place, fits }
import ./target { Target }

// Which text a mention is in.
pub type Context = clue | note

// A mention may be of any one entry, or the whole of a linked answer. With a pin, it may be of any
// entries at all. `answers` has the place of each answer.
spec fn could_mean(mention: Target, filled: Grid, answers: [Place], place: Place) -> Bool {
  mention.is_at(filled, place)
    and (mention.pin is not none or place.size == 1 or answers.has(place))
}

// Whether the mention could mean this place, and no other.
pub spec fn means(mention: Target, filled: Grid, answers: [Place], place: Place) -> Bool {
  could_mean(mention, filled, answers, place) and every other: Place {
    if could_mean(mention, filled, answers, other) { other == place }
  }
}

// `line` and `context` say where the mention is, for a query.
pub fn locate(
  mention: Target,
  filled: Grid,
  answers: [Place],
  line: Int,
  context: Context,
) -> Place {
  claim if succeeds { means(mention, filled, answers, result) }

  letters = mention.answer.letters_for(filled.alphabet)
  subject = "the {context.name} mentions {mention.answer.written}, which"
  if mention.pinned_place(filled.layout, line) is some(pin) {
    if search.spells(filled.fills, letters, pin) { return pin }
    fail Query { line, message: "{subject} {filled.why_not_at(pin)}" }
  }

  match places_spelling(letters, filled, answers) {
    [only] => only
    [] => fail Query { line, message: "{subject} isn't an answer or an entry" }
    several => {
      places = filled.describe_choice(several)
      example = target.pin_example(mention.answer, filled.layout, several[0])
      fail Query { line, message: "{subject} could be {places}; say which, as in \{{example}}" }
    }
  }
}

// Returns the single entries that have these letters, and then the linked answers that do.
fn places_spelling(letters: [Char], filled: Grid, answers: [Place]) -> List<Place> {
  claim every place: Place {
    result.has(place)
      == (fits(filled.fills, letters, place) and (place.size == 1 or answers.has(place)))
  }

  var places = List<Place>()
  for id, fill in filled.fills {
    if fill == letters { places.push([id]) }
  }

  places + answers.filter(place => place.size != 1 and search.spells(filled.fills, letters, place))
}
