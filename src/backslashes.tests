// What a backslash keeps, and where it's just printed. A test that raises a query about a
// reference, lengths or a tag may also try the backslash that's advised, and is in that subject's
// file.
import server/scenarios
import ./helpers { each_invisible, printed, queried }
import ./main { expect_query, expect_sheet, with_tool }
import ./messages

// --- Where it settles a query ---

test "a backslash keeps what would be queried" {
  expect printed(`\10 down, {ICE} \Down \(2)`) == "1, 2. 10 down, 1 Down (2) (3,5)"
}

test "a backslash keeps a number that has a comma or a point in it" with scenarios {
  text = """
    Grid:
    DEPOSIT#PLATFORMER
    Clues:
    DEPOSIT: Put $\\1,000 down
    PLATFORMER: \\2.5D game, often
    """
  sheet = """
    Crossword

    Across
    1. Put $1,000 down (7) = DEPOSIT
    2. 2.5D game, often (10) = PLATFORMER

    """
  with_tool(() => {
    expect_sheet(text, sheet)
    expect_query(
      "Grid:\nDEPOSIT\nClues:\nDEPOSIT: Put $1,000 down\n",
      "line 4: {messages.typed_reference("1,000 down")}",
    )
  })
}

test "a backslash settles a query even if what it keeps has an invisible character" {
  mark = each_invisible()
  expect printed("Like \\1{mark}4 down") == "1, 2. Like 1{mark}4 down (3,5)"
  expect printed("Like \{ICE} \\do{mark}wn") == "1, 2. Like 1 do{mark}wn (3,5)"
}

// Numbers of every shape, and what may stand before and after one.
table Figure | typed: Str           | seen: Str {
  short      | "7"                  | "7"
  longer     | "144"                | "144"
  year       | "1984"               | "1984"
  thousand   | "1,000"              | "1,000"
  decimal    | "2.5"                | "2.5"
  several    | "3,4,10"             | "3,4,10"
  price      | "1,234.50"           | "1,234.50"
  tagged     | "8<i>,</i>50"        | "8,50"
  pasted     | "6\u{ad}2.\u{200b}5" | "62.5"
}

table Lead   | typed: Str {
  nothing    | ""
  dollar     | "$"
  see        | "see "
  round      | "("
  full_width | "（"
  square     | "["
}

table Tail  | typed: Str {
  space     | " "
  comma     | ", "
  full_stop | ". "
  slash     | "/"
  joined    | "- and "
  mention   | `, {ICE} or `
  down      | " down "
  initial   | "D "
  round     | ") "
  square    | "] "
  remark    | " oz.) "
}

data Term { lead: Lead, figure: Figure, tail: Tail }

// Plays an editor who does as each query says, until there are none.
test "a backslash before what a query quotes settles it, and changes no word" (terms: List<Term>) {
  var parts = terms.map(term => ["{term.lead.typed}", "{term.figure.typed}", "{term.tail.typed}"])
  words = text_of(parts).replace(`{ICE}`, "1").replace("<i>", "").replace("</i>", "")
  while queried(text_of(parts)) is [query] {
    unsettled = copy parts
    for index, Term { lead, figure, .. } in terms {
      if ["", "see "].any(before => query.starts_with("4: {before}{figure.seen} ")) {
        parts[index][1] = "\\{figure.typed}"
      } else if lead is not :nothing and query.contains("write \\{lead.typed}{figure.seen}") {
        parts[index][0] = "\\{lead.typed}"
      }
    }

    // The query quoted a bracket or a whole number, and one that had no backslash yet.
    expect parts != unsettled
  }

  expect printed(text_of(parts)) == "1, 2. {words} (3,5)"
}

fn text_of(parts: [[Text; 3]]) -> Text { "Try {parts.map(part => part.join("")).join("")}now" }

// --- Where there is no query to settle ---

test "a backslash in a folder's name is printed" {
  expect printed(`File in C:\Downloads`) == `1, 2. File in C:\Downloads (3,5)`
}

test "a backslash before a word that would pass anyway is printed" {
  before = each("", "Up", "Up ", "Up-", "2 up, ")
  word = each("Across", "Down", "Downton", "down", "ac", "d", "A", "See", "é")
  clue = before + `\` + word + each("", " now")
  expect printed(clue) == "1, 2. {clue} (3,5)"
}

test "after a number, a backslash is dropped just before a direction" {
  (typed, number) = each(("14", "14"), (`\14`, "14"), (`{ICE}`, "1"))
  gap = each("", " ", "-")
  (word, kept) = each(("Across", ""), ("Down", ""), ("Downton", `\`), ("up", `\`))
  expect printed(typed + gap + `\` + word) == "1, 2. {number}{gap}{kept}{word} (3,5)"
}
