// An answer, and where it goes if the editor has said so, as in "ICE CREAM @ 1 Across + 14 Down".
import unicode
import ./answer { Answer }
import ./grid { Grid }
import ./layout { Direction, Layout }
import ./query { Line, Query }
import ./search { Place, fits }

pub data EntryName { number: Int, direction: Direction }

pub data Target { answer: Answer, pin: List<EntryName>? }

const pin_separators = ascii_set("+,")

pub fn read(text: Str, line: Line) -> Target {
  (written, pin) = text.cut('@')
  found = answer.read(unicode.trim(written), line)
  names = pin else return Target { answer: found, pin: none }
  Target {
    answer: found,
    pin: names.split_in(pin_separators).map(
      name => read_entry_name(name)
        else fail line.query("after @, name the entries, as in 1 Across or 1A + 14D")
    ),
  }
}

// Reads "14 Across", "14-Across" or "14A", in either case.
fn read_entry_name(text: Str) -> EntryName? {
  (digits, rest) = unicode.split_prefix_where(unicode.trim(text), char => char.is_digit())
  direction: Direction = match unicode.trim(rest).trim_prefix("-").lower_ascii() {
    "a" | "across" => :across
    "d" | "down" => :down
    else => return none
  }

  EntryName { number: try digits.to_int(), direction }
}

// Whether the place has the answer's letters, and is the one that the pin names, if there is one.
pub spec fn Target.is_at(self, filled: Grid, place: Place) -> Bool {
  fits(filled.fills, @answer.letters_for(filled.alphabet), place) and @allows(filled.layout, place)
}

pub spec fn Target.allows(self, blank: Layout, place: Place) -> Bool {
  names = @pin else return true
  names.size == place.size and every index, name in names {
    blank.entries.get(place[index]) is some(entry)
      and entry.number == name.number
      and entry.direction == name.direction
  }
}

// Returns the entries that the pin names, or none if there's no pin. `line` is for the query.
pub fn Target.pinned_place(self, blank: Layout, line: Int) -> Place? {
  claim if succeeds {
    every place: Place { @allows(blank, place) == (result is none or result == place) }
  }

  names = try @pin
  names.map(name => blank.find(name.number, name.direction)
    else fail Query { line, message: "the grid has no {name.number} {name.direction.title}" })
}

// Shows the editor how to say that an answer goes in this place.
pub fn pin_example(wanted: Answer, blank: Layout, place: Place) -> Text {
  "{wanted.written} @ {place.map(id => blank.entries[id].name()).join(" + ")}"
}
