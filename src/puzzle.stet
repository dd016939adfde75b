// The puzzle as a solver gets it. It holds no answers, so an edition that's made from it alone
// can't give one away.
import ./answer { Word }
import ./label
import ./layout { Direction, EntryId, Layout }
import ./manuscript { Details }
import ./search { Place }

// A clue is printed at the first entry of its place. `mentioned` has the entries that its text
// refers to.
pub data Clue { place: Place, text: Text, words: List<Word>, mentioned: List<EntryId> }

pub type Listing = clue(Clue) | pointer(to: EntryId)

// `listings` has an item for each of the layout's entries.
pub type Puzzle {
  pub readonly details: Details,
  pub readonly layout: Layout,
  pub readonly listings: List<Listing>,
}
  claim @listings.size == @layout.entries.size and is_linked(@listings)

// Whether each pointer leads to a clue that covers its entry, and each entry that a clue covers
// after its own points back to it. So no entry is covered by two clues, or by none.
pub spec fn is_linked(listings: [Listing]) -> Bool {
  every id, listing in listings {
    match listing {
      :pointer(to) => listings.get(to) is some(:clue(clue)) and clue.place.has(id)
      :clue(clue) => clue.place.first() == id
        and every other in clue.place { other == id or listings.get(other) == :pointer(id) }
    }
  }
}

pub fn Puzzle.new(
  take details: Details,
  take layout: Layout,
  take listings: List<Listing>,
) -> Puzzle {
  proved require listings.size == layout.entries.size and is_linked(listings)

  Puzzle { details, layout, listings }
}

// One line of a list of clues. A pointer has no lengths.
pub data Item { id: EntryId, heading: Text, text: Text, lengths: Text? }

// Whether the item has the heading, the text and the lengths that belong at its entry.
spec fn Puzzle.is_printed_in(self, item: Item) -> Bool {
  match @listings.get(item.id) {
    some(:clue(clue)) => item.heading.bytes == label.printed_heading(@layout, clue.place)
      and item.text == clue.text
      and item.lengths is some(lengths)
      and lengths.bytes == answer.printed_lengths(clue.words)
    some(:pointer(to)) => item.heading.bytes == label.printed_heading(@layout, [item.id])
      and item.text.bytes == "See ".bytes + label.printed_reference(@layout, [to])
      and item.lengths is none
    none => false
  }
}

pub fn Puzzle.items(self, direction: Direction) -> List<Item> {
  // The list has one line for each entry in this direction, and no others.
  claim every item in result { item.id < @layout.entries.size }
  claim every id, entry in @layout.entries {
    result.count(item => item.id == id) == if entry.direction == direction { 1 } else { 0 }
  }

  claim every index in 1..result.size { result[index - 1].id < result[index].id }
  claim every item in result { @is_printed_in(item) }

  var items = List<Item>()
  for id, entry in @layout.entries {
    if entry.direction == direction { items.push(@item(id)) }
  }

  items
}

fn Puzzle.item(self, id: EntryId) -> Item {
  claim result.id == id and @is_printed_in(result)

  match @listings[id] {
    :clue(clue) => Item {
      id,
      heading: label.heading(@layout, clue.place),
      text: clue.text,
      lengths: answer.enumeration(clue.words),
    }
    :pointer(to) => Item {
      id,
      heading: label.heading(@layout, [id]),
      text: "See {label.reference(@layout, [to])}",
      lengths: none,
    }
  }
}

pub fn Item.text_with_lengths(self) -> Text {
  claim if @lengths is some(lengths) {
    result == @text + " (" + lengths + ")"
  } else {
    result == @text
  }

  if @lengths is some(lengths) { "{@text} ({lengths})" } else { @text }
}
