// References that a setter typed, and what may stand beside a mention.
import server/scenarios
import ./helpers { each_hyphen, fairground, printed, queried }
import ./main { expect_query, with_tool }
import ./messages

// --- A number with a direction, or after See ---

test "a reference that's typed as a number is queried" {
  expect queried(each("Like 14 Across", "2 for 14-Across?"))
    == ["4: {messages.typed_reference("14 Across")}"]
  expect queried("Like 3dn") == ["4: {messages.typed_reference("3 dn")}"]
  expect queried("See 14") == ["4: {messages.typed_reference("See 14")}"]
  expect queried(`Like {ICE} Down`) == ["4: {messages.typed_direction("Down")}"]
}

test "a reference is queried in a setter's shorthand too" {
  expect queried("Like 14a") == ["4: {messages.typed_reference("14 a")}"]
  expect queried("Dessert, see 14") == ["4: {messages.typed_reference("see 14")}"]
  expect queried(`Like {ICE} down`) == ["4: {messages.typed_direction("down")}"]
}

test "any kind of hyphen is noticed in a typed reference" {
  hyphen = each_hyphen()
  expect queried("Like 14{hyphen}Across") is [number] and number.starts_with("4: 14 Across won't")
  expect queried("Like \{ICE}{hyphen}Down") is [way]
    and way.starts_with("4: a mention gets its own")
}

// Chooses a way to write a direction after a number: what comes between them, and the word.
fn each_direction() -> (Text, Text) {
  match each(0..3) {
    0 => ("", each("a", "d", "A", "D"))
    1 => (each("-", "\u{2011}"), each("A", "D"))
    else => (
      each("", " ", "-", " – ", "—", "\u{2212}", " ("),
      each("Across", "across", "ACROSS", "acr", "Ac", "Down", "down", "DOWN", "dn"),
    )
  }
}

test "a direction is queried however it's written, until it has the backslash that's advised" {
  (gap, word) = each_direction()
  after = each("", ".", "'s twin", "-like")
  expect queried("Like 14{gap}{word}{after}") is [typed] and typed.starts_with("4: 14 {word} won't")
  expect printed("Like \\14{gap}{word}{after}") == "1, 2. Like 14{gap}{word}{after} (3,5)"

  expect queried("Like \{ICE}{gap}{word}{after}") == ["4: {messages.typed_direction(word)}"]
  expect printed("Like \{ICE}{gap}\\{word}{after}") == "1, 2. Like 1{gap}{word}{after} (3,5)"
}

test "a number after See is queried however it's written" {
  (before, see) = (each("", "Dessert, ", "Dessert ("), each("See", "see", "SEE"))
  expect queried("{before}{see}{each(" ", "")}14") is [typed]
    and typed.starts_with("4: {see} 14 won't")
  expect printed("{before}{see} \\14") == "1, 2. {before}{see} 14 (3,5)"
}

test "a direction after a mention in the note is queried" with scenarios {
  with_tool(
    () => expect_query(
      "Note: Write \{TREND} down first\n{fairground}",
      "line 1: {messages.typed_direction("down")}",
    )
  )
}

test "other numbers are left alone" {
  clue = each("At 10 Downing Street", "Film (1984)", "Dessert (2nd scoop)", "Dessert ()", "A 99")
  expect printed(clue) == "1, 2. {clue} (3,5)"
}

test "words that only resemble a reference are left alone" {
  clue = each("R2D2", "R2-D2", "5-a-side", "3 a day", "2 A levels", "4 acres", "Oversee 12", "3Ds")
  expect printed(clue) == "1, 2. {clue} (3,5)"
}

// --- A number that touches a mention ---

test "a mention can't run into another number" {
  expect queried(each(`{ICE}{CREAM}`, `Like 1{ICE}`, `{ICE}0s`)) == ["4: {messages.joined_numbers}"]
  expect printed(`{ICE} {CREAM}-{ICE}s, 2 {ICE} 3`) == "1, 2. 1 2-1s, 2 1 3 (3,5)"
  expect printed(`{ICE}\0`) == "1, 2. 10 (3,5)"
}

test "a tag doesn't keep two mentions apart" with scenarios {
  with_tool(
    () => expect_query(
      "Grid:\nICE#CREAM\nClues:\nICE: Rocks\nCREAM: Best of <i>\{ICE}</i>\{CREAM}\n",
      "line 5: {messages.joined_numbers}",
    )
  )
}

// --- A number in a list with a mention ---

test "a typed number in a list with a mention is queried, in a clue or the note" with scenarios {
  with_tool(() => {
    expect_query(
      fairground.replace("Fad", `What 17-, 23- and {EAGLE} are`),
      "line 13: {messages.typed_reference("17")}",
    )
    expect_query(
      "Note: Start with \{STEAM}, 4 or 5.\n{fairground}",
      "line 1: {messages.typed_reference("4")}",
    )
  })
}

test "a number in a list counts even if it touches a letter" with scenarios {
  with_tool(
    () => expect_query(
      "Grid:\nBONO#CAT\nClues:\nCAT: Stevens of song\nBONO: Friend of U2 and \{CAT}\n",
      "line 5: {messages.typed_reference("2")}",
    )
  )
}

// What a list may be made of, and what may come between two of those.
table Member   | typed: Str    | is_short: Bool {
  mention      | `{ICE}`       | false
  one_digit    | "7"           | true
  three_digits | "144"         | true
  decimal      | "2.5"         | true
  close_up     | "17,23"       | true
  tagged       | "4<i>5</i>"   | true
  year         | "1984"        | false
  thousand     | "1,000"       | false
  kept         | `\9.<i>7</i>` | false
}

table Link  | typed: Str              | makes_list: Bool {
  comma     | ", "                    | true
  slash     | "/"                     | true
  ampersand | " & "                   | true
  hanging   | "- and "                | true
  serial    | "\u{2011}, OR "         | true
  either    | " <i>and</i>/o\u{ad}r " | true
  space     | " "                     | false
  hyphen    | "-"                     | false
  dash      | " — and "               | false
  semicolon | "; "                    | false
  word      | ", order "              | false
  phrase    | " and then "            | false
  sign      | ` and \{ `              | false
}

// Whether a mention is reached by going from this member, either way, over links that make a list.
fn is_listed_with_mention(terms: [(Member, Link)], from: Int) -> Bool {
  List.filled_by(terms.size, to => to).any(to => {
    terms[to].0 is :mention and terms[min(from, to)..max(from, to)].all(term => term.1.makes_list)
  })
}

test "just the short numbers in a list with a mention need a backslash" (
  terms: List<(Member, Link)>,
) {
  // Generated lists often have no mention.
  listed = terms + [(Member.mention, each(Link.comma, Link.space))] + terms.first_items(2)
  var parts = listed.map(((member, link)) => "{member.typed}{link.typed}")
  for index, (member, _) in listed {
    if not member.is_short or not is_listed_with_mention(listed, index) { continue }
    number = member.typed.replace("<i>", "").replace("</i>", "")
    expect queried("Try {parts.join("")}") is [query] and query.starts_with("4: {number} won't")
    parts[index] = "\\{parts[index]}"
  }

  expect queried("Try {parts.join("")}").is_empty()
}
