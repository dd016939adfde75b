// The tags that a setter types around words in italics, and the stretches that they cut a text
// into.
import ./query { Line }

pub table Tag | typed: Str {
  start       | "<i>"
  end         | "</i>"
}

// Returns the tag that the text starts with, in either case.
pub fn leading_tag(text: Str) -> Tag? {
  Tag.all.first_where(tag => text.first_bytes(tag.typed.size).equals_no_case_ascii(tag.typed))
}

// The same, but moves past the tag.
pub fn next_tag(edit text: Str) -> Tag? {
  tag = try leading_tag(text)
  text = text[tag.typed.size..]
  tag
}

// Fails unless each of a line's stretches of italics is closed, and before the next one starts.
pub fn refuse_unpaired(tags: [Tag], line: Line) {
  claim succeeds
    == (tags.size % 2 == 0 and every index, tag in tags { (tag is :start) == (index % 2 == 0) })

  var is_open = false
  for tag in tags {
    match (tag, is_open) {
      (:start, true) => fail line.query("an <i> on this line comes while italics are already open")
      (:end, false) => fail line.query("an </i> on this line has no italics to end")
      else => is_open = not is_open
    }
  }

  if is_open {
    fail line.query("an <i> on this line has no </i> to end its italics")
  }
}

// Some printed text. An edition sets each stretch by itself, so italics can't be left open.
pub data Stretch { text: Text, is_italic: Bool = false }

pub spec fn bytes_in(stretches: [Stretch]) -> [u8] {
  stretches.flat_map(stretch => stretch.text.bytes)
}

// Whether each of those bytes is in italics.
pub spec fn slants_in(stretches: [Stretch]) -> [Bool] {
  stretches.flat_map(stretch => stretch.text.bytes.map(_ => stretch.is_italic))
}

// The words alone, for where italics can't be shown.
pub fn plain(stretches: [Stretch]) -> Text {
  claim result.bytes == bytes_in(stretches)

  var text = ""
  for stretch in stretches { text += stretch.text }
  text
}
