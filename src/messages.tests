// The queries that several tests expect. They're written out here, and not taken from the program.

pub fn typed_reference(typed: Str, remedy: Str = `write the {ANSWER}`) -> Text {
  "{typed} won't follow the grid; {remedy}, or put \\ before the number to keep it"
}

pub fn typed_direction(word: Str) -> Text {
  "a mention gets its own direction; drop {word}, or write \\{word} to keep it"
}

pub const joined_numbers = "a mention would run into the number beside it; put a space between them"

pub fn wrong_lengths(typed: Str, answer: Str = "ICE CREAM", lengths: Str = "(3,5)") -> Text {
  "the clue says {typed}, but {answer} is {lengths}; write \\{typed} to keep it"
}

pub fn repeated_lengths(typed: Str) -> Text {
  "a clue gets its own lengths; drop {typed}, or write \\{typed} to keep it"
}

pub fn mention_in_detail(mention: Str) -> Text {
  "only a clue or the note can mention {mention}; reword this, or write \\ and its number"
}

pub fn tag_in_detail(tag: Str) -> Text {
  "only a clue or the note can have italics; drop {tag}, or write \\{tag} to keep it"
}
