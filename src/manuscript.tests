import server/scenarios
import ./helpers { fairground, with_details }
import ./main { expect_query, with_tool }
import ./messages

fn reading_queries(text: Str) -> List<Text> {
  helpers.queries_from(() => { _ = read(text) })
}

test "details, the grid and the clues are read" {
  found = read("""
    Title: No. 1: Pets
    author:  Ada

    Grid:
    GRID

    Clues:
    grid: Network, as in: national ___
    """)

  expect found.details == Details { title: "No. 1: Pets", author: "Ada", copyright: none }
  expect found.note is none
  expect found.grid.layout.width() == 4
  expect found.drafts.map(each => (each.line, each.target.answer.written, each.pieces))
    == [(8, "GRID", [:words("Network, as in: national ___")])]
}

test "a file from Windows is read, and a puzzle needs no title" {
  found = read("\u{feff}Grid:\r\nAB\r\nClues:\r\nAB: Sailor\r\n")
  expect found.details.title == "Crossword" and found.drafts.size == 1
}

test "a missing section is queried" {
  expect reading_queries("") == ["1: there's no line that says Grid:"]
  expect reading_queries("\nGrid:\nAB") == ["2: there's no line after the grid that says Clues:"]
  expect reading_queries("Grid:\nClues:") == ["1: the grid has no rows"]
}

test "every line that can't be read is queried at once" {
  expect reading_queries("Title: A\nTitle: B\nBy: C\nGrid:\nA?\nClues:\nSailor\nAB:\n: Sailor") == [
    "2: the title is given twice",
    "3: expected Title:, Author:, Copyright:, Note: or Grid:",
    `5: a square can't hold "?"; write a letter, a digit, or # for black`,
    "7: write each clue on one line, as ANSWER: clue",
    "8: the clue for AB is blank",
    "9: an answer has to have letters",
  ]
}

test "a control character is queried" {
  expect reading_queries("Grid:\nA\tB\nClues:\nAB: \u{1b}[2J")
    == ["4: this line has a control character, which can't be printed"]
}

test "a mention or a typed reference in the title, the author or the copyright is queried" {
  name = each("Title", "Author", "Copyright")
  expect reading_queries(with_details(["{name}: Start with \{AB}"]))
    == ["1: {messages.mention_in_detail(`{AB}`)}"]
  expect reading_queries(with_details(["{name}: Start with 14 Across"]))
    == ["1: {messages.typed_reference("14 Across", remedy: "reword this")}"]
}

test "a mention in the title is queried" with scenarios {
  with_tool(
    () => expect_query(
      "Title: All about \{TREND}\n{fairground}",
      "line 1: {messages.mention_in_detail(`{TREND}`)}",
    )
  )
}

test "a typed reference in the note is queried, and a mention is advised" {
  expect reading_queries(with_details(["Note: Start with 14 Across"]))
    == ["1: {messages.typed_reference("14 Across")}"]
}

test "a note of tags alone is left out, but not one with an invisible character" {
  expect read(with_details(["Note: {each("<i></i>", "<i> </i> <i></i>")}"])).note is none
  expect read(with_details(["Note: <i>\u{200b}</i>"])).note is not none
}

test "an empty note is left out, and a second one is queried" {
  expect read(with_details(["Note:  "])).note is none
  expect reading_queries(with_details(["Note:{each("", " A", " }")}", "Note: B"])).last()
    == "2: the note is given twice"
}
