// The text of a clue or a detail, in which an answer in braces stands for that answer's number.
//
// A text has two views. `read` gives the Pieces that are printed, with their tags and invisible
// characters. `as_seen` leaves those out for the checks, so that neither can hide a typed number.
import unicode
import ./italics { Tag }
import ./letters
import ./notation
import ./query { Line }
import ./target { Target }

// `escaped` has what came after a backslash, which is printed with no questions asked.
pub type Piece = words(Text) | escaped(Text) | mention(Target) | tag(Tag)

// Reads a text such as "Topping for {ICE CREAM}". Runs of spaces become one.
pub fn read(text: Str, line: Line) -> List<Piece> {
  tidy = unicode.words(text).join(" ")
  var pieces = List<Piece>(), words = "", rest = tidy[..]
  loop {
    while italics.next_tag(edit rest) is some(tag) {
      pieces.push(:words(replace(edit words, "")))
      pieces.push(:tag(tag))
    }

    char = rest.next_char() else break
    if char == '\\' and escapable_start(pieces, words, rest) is some(escaped) {
      pieces.push(:words(replace(edit words, "")))
      pieces += read_escaped(escaped, edit rest)
    } else if char == '{' {
      (inside, some(after)) = rest.cut('}') else fail line.query("a \{ on this line has no }")
      pieces.push(:words(replace(edit words, "")))
      pieces.push(:mention(target.read(inside, line)))
      rest = after
    } else if char == '}' {
      fail line.query("a } on this line has no \{")
    } else {
      words.push_char(char)
    }
  }

  pieces.push(:words(words))
  tidy_spaces_at_tags(edit pieces)
  pieces
}

// Returns what a backslash keeps, if it comes after `pieces` and `words`, and before `rest`. Before
// anything else, a backslash is just a backslash.
fn escapable_start(pieces: [Piece], words: Str, rest: Str) -> Text? {
  if italics.leading_tag(rest) is some(tag) { return rest[..tag.typed.size] }
  figures = leading_run(rest, char => char is '0'..='9' | ',' | '.')
  if notation.leading_number(figures) is some(number) { return number }
  (next, _) = try rest.decode_char(0)
  if next is '{' | '}' | '\\' or notation.is_opening_bracket(next) { return "{next}" }

  (before, gap) = unicode.split_suffix_where(visible(last_words(pieces) + words), notation.is_gap)
  previous: Piece = if before.is_empty() {
    try pieces.last_where(piece => piece is :escaped(_) | :mention(_))
  } else {
    :words(before)
  }

  if not previous.ends_in_number() { return none }
  notation.leading_direction(gap + leading_run(rest, letters.is_letter))
}

// Returns the characters of one kind that the text starts with, as a solver sees them.
fn leading_run(text: Str, is_wanted: fn(Char) -> Bool) -> Text {
  var run = "", rest = text
  while rest.next_char() is some(char) and is_wanted(char) {
    run.push_char(char)
    while skip_unseen(edit rest) {}
  }

  run
}

// Moves past a tag or an invisible character. Returns false if the text starts with neither.
fn skip_unseen(edit text: Str) -> Bool {
  if italics.next_tag(edit text) is not none { return true }
  (char, _) = text.decode_char(0) else return false
  if not unicode.is_default_ignorable(char) { return false }
  text = text[char.utf8_size()..]
  true
}

fn Piece.ends_in_number(self) -> Bool {
  match self {
    :words(text) | :escaped(text) => text.bytes.last() is some('0'..='9')
    :mention(_) => true
    :tag(_) => false
  }
}

// Moves past what a backslash keeps. That's one piece, with any invisible characters inside it,
// unless a tag cuts it, as in \1<i>0.
fn read_escaped(escaped: Str, edit rest: Str) -> List<Piece> {
  var pieces = List<Piece>(), kept = ""
  for char in escaped.chars {
    while not rest.starts_with("{char}") {
      if italics.next_tag(edit rest) is some(tag) {
        pieces.push(:escaped(replace(edit kept, "")))
        pieces.push(:tag(tag))
      } else {
        kept.push_char(rest.next_char() else panic("the text has all that its backslash keeps"))
      }
    }

    kept.push_char(char)
    rest = rest[char.utf8_size()..]
  }

  pieces.push(:escaped(kept))
  pieces
}

// A tag doesn't keep two spaces apart, or keep a space at either end of the text.
fn tidy_spaces_at_tags(edit pieces: List<Piece>) {
  var is_between_words = true
  for edit piece in pieces {
    if piece is :words(words) and is_between_words { piece = :words(words.trim_start()) }
    match piece {
      :tag(_) | :words("") => {}
      :words(words) => is_between_words = words.ends_with(" ")
      :escaped(_) | :mention(_) => is_between_words = false
    }
  }

  if last_words(pieces).ends_with(" ") { shorten(edit pieces, 1) }
}

// Returns the words after the last mention or escape, without their tags.
pub fn last_words(pieces: [Piece]) -> Text {
  start = pieces.find_last_where(piece => piece is :escaped(_) | :mention(_)) else 0
  pieces[start..].filter_map(piece => if piece is :words(words) { words } else { none }).join("")
}

// Removes this many bytes from the end of the last words, and leaves their tags.
pub fn shorten(edit pieces: List<Piece>, byte_count: Int) {
  var left = byte_count
  for index in reverse 0..pieces.size {
    :words(words) = pieces[index] else continue
    removed = min(left, words.size)
    pieces[index] = :words(words[..words.size - removed])
    left -= removed
  }
}

pub fn tags_in(pieces: [Piece]) -> List<Tag> {
  pieces.filter_map(piece => if piece is :tag(tag) { tag } else { none })
}

// Whether there's nothing to print.
pub fn is_empty(pieces: [Piece]) -> Bool { pieces.all(piece => piece is :tag(_) | :words("")) }

// A piece as a solver sees it. Each `escaped` is all that one backslash keeps.
pub type Seen = words(Text) | escaped(Text) | mention

// Drops the tags, and joins up what they cut. The words lose their invisible characters too. Pasted
// text often has those, and they're still printed, since emoji and some scripts need them.
pub fn as_seen(pieces: [Piece]) -> List<Seen> {
  var seen = List<Seen>()
  for piece in pieces {
    match piece {
      :words(more) => if edit seen.last() is some(:words(words)) {
        words += visible(more)
      } else {
        seen.push(:words(visible(more)))
      }
      :escaped(more) => if edit seen.last() is some(:escaped(kept)) {
        kept += more
      } else {
        seen.push(:escaped(more))
      }
      :mention(_) => seen.push(:mention)
      :tag(_) => {}
    }
  }

  seen
}

fn visible(text: Str) -> Text {
  unicode.split_where(text, unicode.is_default_ignorable).join("")
}
