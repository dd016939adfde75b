// Proves that a puzzle doesn't give its answers away.
part of setting

import /src/answer

// Whether the drafts have the same word lengths, and clues that read the same. `wordings` has the
// parts of each clue.
spec fn read_alike(a: Manuscript, b: Manuscript, places: [Place], wordings: [List<Part>]) -> Bool {
  a.drafts.size == wordings.size
    and b.drafts.size == wordings.size
    and every index, parts in wordings {
      answer.look_alike(a.drafts[index].target.answer.words, b.drafts[index].target.answer.words)
        and stand_for(parts, a.drafts[index].pieces, a.grid, places)
        and stand_for(parts, b.drafts[index].pieces, b.grid, places)
    }
}

// Two manuscripts that differ only in their answers make the very same puzzle. So a puzzle can't
// come to hold a letter of an answer, even one that's mentioned in a clue or the note.
pub proof fn answers_are_hidden(
  a: Manuscript,
  b: Manuscript,
  places: List<Place>,
  wordings: [List<Part>],
  note: List<Part>?,
) {
  require a.details == b.details and a.grid.layout == b.grid.layout
  require matching.is_reading(a.grid, a.drafts, places)
    and matching.is_reading(b.grid, b.drafts, places)
  require read_alike(a, b, places, wordings)
  require is_note_of(note, a, places) and is_note_of(note, b, places)
  claim if set(a) returns first and set(b) returns second { identical(first.puzzle, second.puzzle) }

  if set(a) returns first and set(b) returns second {
    (x, y) = (first.puzzle.listings, second.puzzle.listings)

    // Each answer's clue is the same in both.
    prove every index, place in places { identical(x.get(place[0]), y.get(place[0])) } by {
      if x[place[0]] is :clue(one) and y[place[0]] is :clue(other) {
        same_parts(one.parts, wordings[index], a.drafts[index].pieces, a.grid, places)
        same_parts(other.parts, wordings[index], b.drafts[index].pieces, b.grid, places)
      }
    }

    // Every other entry has a pointer to one of those clues.
    prove x.size == y.size
    prove every id in 0..x.size { identical(x[id], y[id]) }

    // The note is the same in both.
    same_note(first.puzzle.note, note, a, places)
    same_note(second.puzzle.note, note, b, places)
  }
}

proof fn same_parts(a: [Part], b: [Part], pieces: [Piece], filled: Grid, places: [Place]) {
  require stand_for(a, pieces, filled, places) and stand_for(b, pieces, filled, places)
  claim identical(a, b)
}

proof fn same_note(a: List<Part>?, b: List<Part>?, source: Manuscript, places: [Place]) {
  require is_note_of(a, source, places) and is_note_of(b, source, places)
  claim identical(a, b)
}
