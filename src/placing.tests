fn fills_of(entries: [Str]) -> List<Fill> { entries.map(entry => entry.char_list()) }

fn unpinned(answer: Str) -> Wanted { Wanted { letters: answer.char_list() } }

fn pinned(answer: Str, pin: Place) -> Wanted { Wanted { letters: answer.char_list(), pin } }

fn places_of(entries: [Str], answers: [Str]) -> List<Place?> {
  settle(fills_of(entries), answers.map(unpinned)).places
}

test "each answer goes in its only place" {
  plan = settle(fills_of(["CREAM", "CAT", "ICE", "DOG"]), [unpinned("CAT"), unpinned("ICECREAM")])
  expect plan.places == [some([1]), some([2, 0])]
  expect plan.owners == [some(1), some(0), some(1), none]
}

test "an answer that fits two places isn't placed" {
  expect places_of(["ERA", "ERA"], ["ERA", "ERA"]) == [none, none]
  expect places_of(["CARPET", "CAR", "PET"], ["CARPET"]) == [none]
}

test "an entry that another answer needs isn't a place, whichever clue comes first" {
  entries: List<Str> = ["CARPET", "CAR", "PET"]
  expect places_of(entries, ["CARPET", "CAR", "PET"]) == [some([0]), some([1]), some([2])]
  expect places_of(entries, ["PET", "CAR", "CARPET"]) == [some([2]), some([1]), some([0])]
}

test "a pin is followed only if the letters are there" {
  fills = fills_of(["ERA", "ERA", "CAT"])
  expect settle(fills, [unpinned("ERA"), pinned("ERA", [0])]).places == [some([1]), some([0])]
  expect settle(fills, [pinned("ERA", [2])]).places == [none]
  expect settle(fills, [pinned("ERAERA", [0, 0])]).places == [none]
  expect settle(fills, [pinned("ERA", [1]), pinned("ERA", [1])]).places == [some([1]), none]
}

// So few words that answers often fit several places.
table Piece | text: Str {
  a         | "A"
  b         | "B"
  ab        | "AB"
  c         | "C"
  d         | "D"
}

// Each item is an entry, and whether it continues the answer before it.
test "answers are placed rightly, and left only if they have a choice" (
  pieces: [(Piece, Bool); 5],
) {
  fills = fills_of(pieces.map(((piece, _)) => piece.text))
  var answers = List<Wanted>(), intended = List<Place>()
  for id, (_, continues) in pieces {
    if id == 0 or not continues {
      answers.push(unpinned(""))
      intended.push([])
    }

    answers[answers.size - 1].letters.extend(fills[id])
    intended[intended.size - 1].push(id)
  }

  plan = settle(fills, answers)
  for answer, place in plan.places {
    if place is some(ids) {
      expect ids == intended[answer]
    } else {
      expect options(fills, answers[answer], plan.free_entries()).places.size >= 2
    }
  }
}
