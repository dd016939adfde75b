// How a clue, a pointer or the note names other entries. Every edition prints these same words.
import ./layout { Direction, Entry, EntryId, Layout }

// "14 Across", or just "14".
pub data Label { number: Int, direction: Direction? }

pub fn Label.text(self) -> Text {
  claim if @direction == :across { result == "{@number} Across" }
  claim if @direction == :down { result == "{@number} Down" }
  claim if @direction is none { result == "{@number}" }

  if @direction is some(direction) { "{@number} {direction.title}" } else { "{@number}" }
}

// Whether a solver who reads the label could take it for this entry.
spec fn could_mean(label: Label, entry: Entry) -> Bool {
  label.number == entry.number and (label.direction is none or label.direction == entry.direction)
}

spec fn starts_both(layout: Layout, number: Int) -> Bool {
  (any entry in layout.entries { entry.number == number and entry.direction is :across })
    and any entry in layout.entries { entry.number == number and entry.direction is :down }
}

// Whether bare numbers could mislead: one of these entries has a number that starts both
// directions, or they run different ways.
pub spec fn is_ambiguous_if_bare(layout: Layout, ids: [EntryId]) -> Bool {
  any id in ids {
    layout.entries.get(id) is some(entry)
      and (starts_both(layout, entry.number)
        or any other in ids { layout.entries.get(other)?.direction != entry.direction })
  }
}

// What's printed for an entry, with its direction or without.
spec fn printed(layout: Layout, id: EntryId, has_direction: Bool) -> [u8] {
  entry = layout.entries.get(id) else return []
  if not has_direction { return signed_decimal(entry.number) }
  signed_decimal(entry.number)
    + if entry.direction is :across { " Across".bytes } else { " Down".bytes }
}

spec fn printed_labels(layout: Layout, ids: [EntryId], has_directions: Bool) -> [[u8]] {
  ids.map(id => printed(layout, id, has_directions))
}

pub spec fn printed_reference(layout: Layout, ids: [EntryId], has_directions: Bool) -> [u8] {
  printed_labels(layout, ids, has_directions).join(", ".bytes)
}

pub spec fn printed_heading(layout: Layout, ids: [EntryId]) -> [u8] {
  first = ids.first() else return []
  all = printed_labels(layout, ids, is_ambiguous_if_bare(layout, ids))
  ([printed(layout, first, false)] + all[1..]).join(", ".bytes)
}

// Labels the entries of one answer. Either all have a direction or none has, since "1, 14 Down"
// could be read as two Down entries. The text around them may call for directions even if they
// don't need any themselves.
pub fn labels(layout: Layout, ids: [EntryId], has_directions: Bool) -> List<Label> {
  require ids.all(id => id < layout.entries.size)
  proved require has_directions or not is_ambiguous_if_bare(layout, ids)
  claim result.size == ids.size
  claim every label in result {
    if has_directions or starts_both(layout, label.number) { label.direction is not none }
  }

  // Each label leads a solver to its own entry, and to no other.
  claim every index, label in result {
    every id, entry in layout.entries { could_mean(label, entry) == (id == ids[index]) }
  }

  // The claims above are about the same labels that are printed.
  claim every index, label in result {
    label.text().bytes == printed(layout, ids[index], has_directions)
  }

  ids.map(id => {
    entry = layout.entries[id]
    Label { number: entry.number, direction: if has_directions { entry.direction } else { none } }
  })
}

pub fn needs_directions(layout: Layout, ids: [EntryId]) -> Bool {
  require ids.all(id => id < layout.entries.size)
  claim result == is_ambiguous_if_bare(layout, ids)

  ids.any(id => {
    entry = layout.entries[id]
    shares_number(layout, entry) or entry.direction != layout.entries[ids[0]].direction
  })
}

fn shares_number(layout: Layout, entry: Entry) -> Bool {
  layout.entries.any(other => other.number == entry.number and other.direction != entry.direction)
}

// How a text or a pointer refers to these entries, as in "14" or "1 Across, 14 Down".
pub fn reference(layout: Layout, ids: [EntryId], has_directions: Bool) -> Text {
  proved require has_directions or not is_ambiguous_if_bare(layout, ids)
  claim result.bytes == printed_reference(layout, ids, has_directions)

  labels(layout, ids, has_directions).map(label => label.text()).join(", ")
}

// What stands before a clue, as in "1" or "1, 14 Down". The clue is in the list for its first
// entry's direction, so that one needs only its number.
pub fn heading(layout: Layout, ids: [EntryId]) -> Text {
  require not ids.is_empty()
  claim result.bytes == printed_heading(layout, ids)

  all = labels(layout, ids, needs_directions(layout, ids))
  (["{all[0].number}"] + all[1..].map(label => label.text())).join(", ")
}
