// Finds the places where one answer fits.
import ./grid { Fill }
import ./layout { EntryId }

// The entries that an answer runs across, in order. Most answers have one.
pub type Place = List<EntryId>

// Whether `place` is a series of different entries that spell exactly these letters.
pub spec fn fits(fills: [Fill], letters: [Char], place: [EntryId]) -> Bool {
  claim if result {
    every id in place { id < fills.size }
  }

  claim if result { letter_count(fills, place) == letters.size }

  id = place.first() else return letters.size == 0
  id < fills.size
    and not place[1..].has(id)
    and fills[id].is_prefix_of(letters)
    and fits(fills, letters[fills[id].size..], place[1..])
}

pub spec fn letter_count(fills: [Fill], place: [EntryId]) -> Int {
  place.sum(id => fills.get(id)?.size else 0)
}

pub spec fn is_all_free(is_free: [Bool], place: [EntryId]) -> Bool {
  every id in place { id < is_free.size and is_free[id] }
}

spec fn is_ending(
  fills: [Fill],
  rest: [Char],
  is_free: [Bool],
  used: [EntryId],
  ending: [EntryId],
) -> Bool {
  fits(fills, rest, ending)
    and is_all_free(is_free, ending)
    and every id in ending { not used.has(id) }
}

pub fn spells(fills: [Fill], letters: [Char], place: [EntryId]) -> Bool {
  claim result == fits(fills, letters, place)

  var rest = letters
  for index, id in place {
    fill = fills.get(id) else return false
    if place[index + 1..].has(id) { return false }
    rest = rest.strip_prefix(fill) else return false
  }

  rest.is_empty()
}

// If `is_complete` is false, the search stopped early and there may be other places.
pub data Found { places: List<Place>, is_complete: Bool }

// A query lists a few places, so there's no use in finding more.
const enough_places = 5

// A real answer takes about one step for each of its entries. In a grid that's full of one letter,
// the ways to start an answer grow exponentially, so the search gives up and the answer is queried.
const max_steps = 10_000

// Finds the places for these letters among the entries that are free.
pub fn places_for(fills: [Fill], letters: [Char], is_free: [Bool]) -> Found {
  require is_free.size == fills.size
  claim every place in result.places { fits(fills, letters, place) and is_all_free(is_free, place) }
  claim every place: Place {
    if result.is_complete and fits(fills, letters, place) and is_all_free(is_free, place) {
      result.places.has(place)
    }
  }

  var steps_left = max_steps
  search(fills, letters, is_free, [], edit steps_left)
}

// `used` has the entries that spell the start of the answer, and `rest` has the letters after them.
fn search(
  fills: [Fill],
  rest: [Char],
  is_free: [Bool],
  used: [EntryId],
  edit steps_left: Int,
) -> Found {
  require is_free.size == fills.size
  claim every ending in result.places { is_ending(fills, rest, is_free, used, ending) }
  claim every ending: Place {
    if result.is_complete and is_ending(fills, rest, is_free, used, ending) {
      result.places.has(ending)
    }
  }

  if rest.is_empty() { return Found { places: [[]], is_complete: true } }
  var places = List<Place>()
  for id, fill in fills {
    invariant every ending in places { is_ending(fills, rest, is_free, used, ending) }
    invariant every ending: Place {
      if is_ending(fills, rest, is_free, used, ending) and ending.size > 0 and ending[0] < id {
        places.has(ending)
      }
    }

    if not (is_free[id] and rest.starts_with(fill)) or used.has(id) { continue }
    if steps_left <= 0 or places.size >= enough_places {
      return Found { places, is_complete: false }
    }

    steps_left -= 1
    endings = search(fills, rest[fill.size..], is_free, used + [id], edit steps_left)
    places.append(endings.places.map(ending => [id] + ending))
    if not endings.is_complete { return Found { places, is_complete: false } }
  }

  Found { places, is_complete: true }
}
