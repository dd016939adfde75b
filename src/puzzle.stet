// The puzzle as a solver gets it. It holds no answers, so an edition that's made from it alone
// can't give one away.
import ./answer { Word }
import ./italics { Stretch, Tag }
import ./label
import ./layout { Direction, EntryId, Layout }
import ./manuscript { Details }
import ./search { Place }

// Part of a clue's text or of the note: the setter's own words, the entries that a mention means,
// or the start or end of italics.
pub type Part = words(Text) | reference(Place) | tag(Tag)

// A clue is printed at the first entry of its place.
pub data Clue { place: Place, parts: List<Part>, words: List<Word> }

// Returns the entries that the clue's text refers to, each once.
pub fn Clue.mentioned(self) -> List<EntryId> {
  claim every id: EntryId {
    result.has(id) == any part in @parts { part is :reference(place) and place.has(id) }
  }

  var ids = List<EntryId>()
  for part in @parts {
    :reference(place) = part else continue
    for id in place { ids.push_unique(id) }
  }

  ids
}

pub type Listing = clue(Clue) | pointer(to: EntryId)

// `listings` has an item for each of the layout's entries.
pub type Puzzle {
  pub readonly details: Details,
  pub readonly note: List<Part>?,
  pub readonly layout: Layout,
  pub readonly listings: List<Listing>,
}
  claim @listings.size == @layout.entries.size and is_linked(@listings)

// Whether each pointer leads to a clue that covers its entry, and each entry that a clue covers
// after its own points back to it. So no entry is covered by two clues, or by none.
pub spec fn is_linked(listings: [Listing]) -> Bool {
  every id, listing in listings {
    match listing {
      :pointer(to) => listings.get(to) is some(:clue(clue)) and clue.place.has(id)
      :clue(clue) => clue.place.first() == id
        and every other in clue.place { other == id or listings.get(other) == :pointer(id) }
    }
  }
}

pub fn Puzzle.new(
  take details: Details,
  take note: List<Part>?,
  take layout: Layout,
  take listings: List<Listing>,
) -> Puzzle {
  proved require listings.size == layout.entries.size and is_linked(listings)

  Puzzle { details, note, layout, listings }
}

// The note as every edition prints it. It's outside the lists of clues, so each of its numbers has
// a direction.
pub fn Puzzle.note_stretches(self) -> List<Stretch>? {
  claim if @note is some(parts) {
    result is some(stretches) and are_set_from(stretches, @layout, parts, has_directions: true)
  } else {
    result is none
  }

  stretches_of(@layout, try @note, has_directions: true)
}

// The same without its italics.
pub fn Puzzle.note_text(self) -> Text? {
  claim if @note is some(parts) {
    result is some(text) and text.bytes == printed_text(@layout, parts, has_directions: true)
  } else {
    result is none
  }

  italics.plain(try @note_stretches())
}

// One line of a list of clues. A pointer has no lengths.
pub data Item { id: EntryId, heading: Text, stretches: List<Stretch>, lengths: Text? }

pub fn Item.text(self) -> Text { italics.plain(@stretches) }

// Whether the item has the heading, the text and the lengths that belong at its entry.
spec fn Puzzle.is_printed_in(self, item: Item) -> Bool {
  match @listings.get(item.id) {
    some(:clue(clue)) => item.heading.bytes == label.printed_heading(@layout, clue.place)
      and are_set_from(
        item.stretches,
        @layout,
        clue.parts,
        has_ambiguous_reference(@layout, clue.parts),
      )
      and item.lengths is some(lengths)
      and lengths.bytes == answer.printed_lengths(clue.words)
    some(:pointer(to)) => item.heading.bytes == label.printed_heading(@layout, [item.id])
      and italics.bytes_in(item.stretches)
        == "See ".bytes
          + label.printed_reference(@layout, [to], label.is_ambiguous_if_bare(@layout, [to]))
      and not item.stretches.any(stretch => stretch.is_italic)
      and item.lengths is none
    none => false
  }
}

pub fn Puzzle.items(self, direction: Direction) -> List<Item> {
  // The list has one line for each entry in this direction, and no others.
  claim every item in result { item.id < @layout.entries.size }
  claim every id, entry in @layout.entries {
    result.count(item => item.id == id) == if entry.direction == direction { 1 } else { 0 }
  }

  claim every index in 1..result.size { result[index - 1].id < result[index].id }
  claim every item in result { @is_printed_in(item) }

  var items = List<Item>()
  for id, entry in @layout.entries {
    if entry.direction == direction { items.push(@item(id)) }
  }

  items
}

fn Puzzle.item(self, id: EntryId) -> Item {
  claim result.id == id and @is_printed_in(result)

  match @listings[id] {
    :clue(clue) => Item {
      id,
      heading: label.heading(@layout, clue.place),
      stretches: stretches_of(@layout, clue.parts, any_needs_directions(@layout, clue.parts)),
      lengths: answer.enumeration(clue.words),
    }
    :pointer(to) => {
      reference = label.reference(@layout, [to], label.needs_directions(@layout, [to]))
      Item {
        id,
        heading: label.heading(@layout, [id]),
        stretches: [Stretch { text: "See {reference}" }],
        lengths: none,
      }
    }
  }
}

// If one reference in a clue has a direction, all do, since "4 and 1 Down" reads as two Down
// entries.
fn any_needs_directions(blank: Layout, parts: [Part]) -> Bool {
  claim result == has_ambiguous_reference(blank, parts)

  parts.any(part => part is :reference(place) and label.needs_directions(blank, place))
}

// Whether any one of the references in these parts has to say Across or Down.
spec fn has_ambiguous_reference(blank: Layout, parts: [Part]) -> Bool {
  any part in parts {
    part is :reference(place) and label.is_ambiguous_if_bare(blank, place)
  }
}

// One flag serves the whole text, so either all its references have directions or none has.
spec fn printed_text(blank: Layout, parts: [Part], has_directions: Bool) -> [u8] {
  parts.flat_map(part => match part {
    :words(words) => words.bytes
    :reference(place) => label.printed_reference(blank, place, has_directions)
    :tag(_) => []
  })
}

// Whether the last tag in these parts starts italics.
spec fn end_in_italics(parts: [Part]) -> Bool {
  last = parts.last() else return false
  if last is :tag(tag) { tag is :start } else { end_in_italics(parts[..parts.size - 1]) }
}

// Whether the setter put each byte of the printed text in italics.
spec fn typed_slants(blank: Layout, parts: [Part], has_directions: Bool) -> [Bool] {
  last = parts.last() else return []
  before = parts[..parts.size - 1]
  typed_slants(blank, before, has_directions)
    + printed_text(blank, [last], has_directions).map(_ => end_in_italics(before))
}

// Whether the stretches have the text of these parts, with just the setter's italics.
spec fn are_set_from(
  stretches: [Stretch],
  blank: Layout,
  parts: [Part],
  has_directions: Bool,
) -> Bool {
  italics.bytes_in(stretches) == printed_text(blank, parts, has_directions)
    and italics.slants_in(stretches) == typed_slants(blank, parts, has_directions)
}

// Cuts the text at each tag, and leaves out any stretch that's empty.
fn stretches_of(blank: Layout, parts: [Part], has_directions: Bool) -> List<Stretch> {
  proved require has_directions or not has_ambiguous_reference(blank, parts)
  claim are_set_from(result, blank, parts, has_directions)

  var stretches = List<Stretch>(), current = Stretch { text: "" }
  for index, part in parts {
    invariant current.is_italic == end_in_italics(parts[..index])
    invariant are_set_from(stretches + [current], blank, parts[..index], has_directions)

    match part {
      :words(words) => current.text += words
      :reference(place) => current.text += label.reference(blank, place, has_directions)
      :tag(tag) => {
        if not current.text.is_empty() { stretches.push(current) }
        current = Stretch { text: "", is_italic: tag is :start }
      }
    }
  }

  if not current.text.is_empty() { stretches.push(current) }
  stretches
}

pub fn Item.text_with_lengths(self) -> Text {
  claim if @lengths is some(lengths) {
    result == @text() + " (" + lengths + ")"
  } else {
    result == @text()
  }

  @text() + @ending()
}

// What follows the text: a clue's lengths in brackets, or nothing for a pointer.
pub fn Item.ending(self) -> Text {
  if @lengths is some(lengths) { " ({lengths})" } else { "" }
}
