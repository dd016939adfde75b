import random
import ./helpers { printed, printed_clues, queried }
import ./manuscript
import ./messages
import ./samples { pick }

// Chooses a pair of round brackets, each of which may be full-width, and puts them around the text.
fn each_round(inside: Str) -> Text { "{each("(", "（")}{inside}{each(")", "）")}" }

test "lengths that are right aren't printed twice" {
  lengths = each_round(each("3,5", "3, 5"))
  expect printed("Dessert{each(" ", "", "\u{3000}")}{lengths}") == "1, 2. Dessert (3,5)"
  expect queried(lengths) == ["4: the clue for ICE CREAM is blank"]
}

test "lengths that are wrong are queried" {
  expect queried("Dessert (3,4)") == ["4: {messages.wrong_lengths("(3,4)")}"]
  expect queried("Dessert (3–5)") == ["4: {messages.wrong_lengths("(3–5)")}"]
}

test "a reference that's typed as a number is queried" {
  expect queried(each("Like 14 Across", "2 for 14-Across?"))
    == ["4: {messages.typed_reference("14 Across")}"]
  expect queried("Like 3dn") == ["4: {messages.typed_reference("3 dn")}"]
  expect queried("See 14") == ["4: {messages.typed_reference("See 14")}"]
  expect queried(`Like {ICE} Down`) == ["4: {messages.typed_direction("Down")}"]
}

test "other numbers are left alone" {
  clue = each("At 10 Downing Street", "Film (1984)", "Dessert (2nd scoop)", "Dessert ()", "A 99")
  expect printed(clue) == "1, 2. {clue} (3,5)"
}

test "a backslash keeps what would be queried" {
  expect printed(`\10 down, {ICE} \Down \(2)`) == "1, 2. 10 down, 1 Down (2) (3,5)"
}

test "a mention can't run into another number" {
  expect queried(each(`{ICE}{CREAM}`, `Like 1{ICE}`, `{ICE}0s`))
    == ["4: a mention would run into the number beside it; put a space between them"]
  expect printed(`{ICE} {CREAM}-{ICE}s, 2 {ICE} 3`) == "1, 2. 1 2-1s, 2 1 3 (3,5)"
  expect printed(`{ICE}\0`) == "1, 2. 10 (3,5)"
}

test "any kind of hyphen is noticed in typed lengths and references" {
  hyphen = each("-", "\u{2010}", "\u{2011}", "\u{2013}")
  expect printed_clues(["ICE#CREAM"], ["ICE{hyphen}CREAM: Dessert (3{hyphen}5)"])[0]
    == "1, 2. Dessert (3-5)"
  expect queried("Dessert (3{hyphen}4)") is [lengths] and lengths.starts_with("4: the clue says")
  expect queried("Like 14{hyphen}Across") is [number] and number.starts_with("4: 14 Across won't")
  expect queried("Like \{ICE}{hyphen}Down") is [way]
    and way.starts_with("4: a mention gets its own")
}

test "a reference is queried in a setter's shorthand too" {
  expect queried("Like 14a") == ["4: {messages.typed_reference("14 a")}"]
  expect queried("Dessert, see 14") == ["4: {messages.typed_reference("see 14")}"]
  expect queried(`Like {ICE} down`) == ["4: {messages.typed_direction("down")}"]
}

// Chooses a way to write a direction after a number: what comes between them, and the word.
fn each_direction() -> (Text, Text) {
  match each(0..3) {
    0 => ("", each("a", "d", "A", "D"))
    1 => (each("-", "\u{2011}"), each("A", "D"))
    else => (
      each("", " ", "-", " – ", "—", "\u{2212}", " ("),
      each("Across", "across", "ACROSS", "acr", "Ac", "Down", "down", "DOWN", "dn"),
    )
  }
}

test "a direction is queried however it's written, until it has the backslash that's advised" {
  (gap, word) = each_direction()
  after = each("", ".", "'s twin", "-like")
  expect queried("Like 14{gap}{word}{after}") is [typed] and typed.starts_with("4: 14 {word} won't")
  expect printed("Like \\14{gap}{word}{after}") == "1, 2. Like 14{gap}{word}{after} (3,5)"

  expect queried("Like \{ICE}{gap}{word}{after}") == ["4: {messages.typed_direction(word)}"]
  expect printed("Like \{ICE}{gap}\\{word}{after}") == "1, 2. Like 1{gap}{word}{after} (3,5)"
}

test "a number after See is queried however it's written" {
  (before, see) = (each("", "Dessert, ", "Dessert ("), each("See", "see", "SEE"))
  expect queried("{before}{see}{each(" ", "")}14") is [typed]
    and typed.starts_with("4: {see} 14 won't")
  expect printed("{before}{see} \\14") == "1, 2. {before}{see} 14 (3,5)"
}

test "words that only resemble a reference are left alone" {
  clue = each("R2D2", "R2-D2", "5-a-side", "3 a day", "2 A levels", "4 acres", "Oversee 12", "3Ds")
  expect printed(clue) == "1, 2. {clue} (3,5)"
}

test "wrong lengths are queried even if a full stop follows them" {
  expect queried("Dessert (3,4).") == ["4: {messages.wrong_lengths("(3,4)")}"]
}

// Chooses what may come after the lengths in a clue: as it's typed, and as it's printed.
fn each_ending() -> (Text, Text) {
  ending = each(".", "?", "*", " (anag.)", " [Times]", ", perhaps", " (see \{ICE})", ` \(2)`)
  (copy ending, ending.replace(`{ICE}`, "1").replace(`\`, ""))
}

test "lengths are queried wherever and however they're typed, until they have a backslash" {
  inside = each(
    each("7", " 7 ", "7 letters", "7, two words", "7, 2 wds.", "7, hyphenated"),
    "3{each(",", ", ", " ", "-", "—", ".", "/", ";", "'", "’")}4",
  )
  lengths = each(each_round(inside), "[{inside}]")
  (typed, shown) = each(("", ""), each_ending())
  expect queried("Dessert {lengths}{typed}") == ["4: {messages.wrong_lengths(lengths)}"]
  expect printed("Dessert \\{lengths}{typed}") == "1, 2. Dessert {lengths}{shown} (3,5)"
}

test "the right lengths aren't printed twice, and don't hide wrong ones" {
  (typed, _) = each_ending()
  (right, wrong) = (each_round("3,5"), each_round("3,4"))
  expect queried("Dessert {right}{typed}") == ["4: {messages.repeated_lengths(right)}"]
  expect queried("Dessert {wrong} {right}") == ["4: {messages.wrong_lengths(wrong)}"]
}

test "the right lengths at the very end are dropped only from round brackets with no backslash" {
  square = each("[3,5]", "(3,5]", "（3,5]", "[3,5)", "[3,5）")
  expect queried("Dessert {square}") == ["4: {messages.repeated_lengths(square)}"]

  round = each_round("3,5")
  expect printed("Dessert \\{round}") == "1, 2. Dessert {round} (3,5)"
}

test "brackets that don't hold lengths are left alone" {
  inside = each("1914-18", "'84", "$5", "1,000 lbs", "anag.", "", "abbr., 3")
  clue = each("Dessert {each_round(inside)}", "[{inside}], perhaps", "({inside}", "（{inside}")
  expect printed(clue) == "1, 2. {clue} (3,5)"
}

test "brackets that open with a short number need a backslash, unless they're never closed" {
  inside = each("2 scoops", "50%", "2 wds.", "10:30", "8; two words", "3,4, anag.", "4 ltrs")
  typed = each(each_round(inside), "[{inside}]")
  expect queried("Dessert {typed}") == ["4: {messages.wrong_lengths(typed)}"]
  expect printed("Dessert \\{typed}") == "1, 2. Dessert {typed} (3,5)"

  unclosed = each("({inside}", "（{inside}")
  expect printed(unclosed) == "1, 2. {unclosed} (3,5)"
}

test "a full-width comma doesn't hide lengths, though a full-width digit isn't read" {
  expect queried("Dessert （3，4）") is [query] and query.starts_with("4: the clue says （3，4）")
  expect printed("Dessert （４）") == "1, 2. Dessert （４） (3,5)"
}

test "a query about brackets leaves out their mentions and what a backslash keeps" {
  expect queried(`Dessert (3, like {ICE} or \14 down)`) is [query]
    and query.starts_with("4: the clue says (3, like … or … down), but")
}

test "a character that can't be seen doesn't hide a typed reference or a blank clue" {
  expect queried("Like 14\u{2060}-\u{2060}Across") is [typed]
    and typed.starts_with("4: 14 Across won't")
  expect queried("\u{200b}") == ["4: the clue for ICE CREAM is blank"]
}

fn each_invisible() -> Text {
  each("\u{ad}", "\u{200b}", "\u{200e}", "\u{2060}", "\u{feff}")
}

test "a doubtful clue is queried wherever it has an invisible character" {
  clue = each(
    "",
    " (3,5)",
    "Like 14 Across",
    "14a",
    "See 14",
    "A (3,4)",
    "A [7 letters].",
    `{ICE} down`,
    `{ICE}{CREAM}`,
    `1{ICE}`,
    `{ICE}0`,
  )
  at = each(0..clue.size + 1)
  expect not queried(clue[..at] + each_invisible() + clue[at..]).is_empty()
}

test "an invisible character doesn't hide lengths in full-width brackets" {
  mark = each_invisible()
  expect queried(each("A （{mark}3,4）", "A （3,4{mark}）", "A （3,4）{mark}")) is [lengths]
    and lengths.starts_with("4: the clue says （3,4）")
}

test "a good clue keeps its invisible characters" {
  mark = each_invisible()
  expect printed("Des{mark}sert 👩\u{200d}🍳") == "1, 2. Des{mark}sert 👩\u{200d}🍳 (3,5)"
  expect printed("\{ICE}{mark} \\down") == "1, 2. 1{mark} down (3,5)"
}

test "an invisible character doesn't hide a typed reference in a detail" {
  text = helpers.with_details(["Note: Try 14{each_invisible()} Across"])
  expect helpers.queries_from(() => { _ = manuscript.read(text) }) is [typed]
    and typed.starts_with("1: 14 Across won't")
}

// Numbers of every shape, and what may stand before and after one.
table Figure | typed: Str           | seen: Str {
  short      | "7"                  | "7"
  longer     | "144"                | "144"
  year       | "1984"               | "1984"
  thousand   | "1,000"              | "1,000"
  decimal    | "2.5"                | "2.5"
  several    | "3,4,10"             | "3,4,10"
  price      | "1,234.50"           | "1,234.50"
  tagged     | "8<i>,</i>50"        | "8,50"
  pasted     | "6\u{ad}2.\u{200b}5" | "62.5"
}

table Lead   | typed: Str {
  nothing    | ""
  dollar     | "$"
  see        | "see "
  round      | "("
  full_width | "（"
  square     | "["
}

table Tail  | typed: Str {
  space     | " "
  comma     | ", "
  full_stop | ". "
  slash     | "/"
  joined    | "- and "
  mention   | `, {ICE} or `
  down      | " down "
  initial   | "D "
  round     | ") "
  square    | "] "
  remark    | " oz.) "
}

data Term { lead: Lead, figure: Figure, tail: Tail }

// Plays an editor who does as each query says, until there are none.
test "a backslash before what a query quotes settles it, and changes no word" (terms: List<Term>) {
  var parts = terms.map(term => ["{term.lead.typed}", "{term.figure.typed}", "{term.tail.typed}"])
  words = text_of(parts).replace(`{ICE}`, "1").replace("<i>", "").replace("</i>", "")
  while queried(text_of(parts)) is [query] {
    unsettled = copy parts
    for index, Term { lead, figure, .. } in terms {
      if ["", "see "].any(before => query.starts_with("4: {before}{figure.seen} ")) {
        parts[index][1] = "\\{figure.typed}"
      } else if lead is not :nothing and query.contains("write \\{lead.typed}{figure.seen}") {
        parts[index][0] = "\\{lead.typed}"
      }
    }

    // The query quoted a bracket or a whole number, and one that had no backslash yet.
    expect parts != unsettled
  }

  expect printed(text_of(parts)) == "1, 2. {words} (3,5)"
}

fn text_of(parts: [[Text; 3]]) -> Text { "Try {parts.map(part => part.join("")).join("")}now" }

test "a backslash settles a query even if what it keeps has an invisible character" {
  mark = each_invisible()
  expect printed("Like \\1{mark}4 down") == "1, 2. Like 1{mark}4 down (3,5)"
  expect printed("Like \{ICE} \\do{mark}wn") == "1, 2. Like 1 do{mark}wn (3,5)"
}

// Makes up a remark, which may have brackets, mentions and backslashes of its own.
fn make_remark(edit rng: random.Rng) -> Text {
  parts = ["abbr.", "ltrs", "é", "? ", "(Fr.)", "[", `({ICE})`, `\(2)`, `\{`, "<i>anag.</i>"]
  List.filled_by(rng.between(1, 4), _ => pick(edit rng, parts)).join("")
}

test "brackets are queried just if they open with a short number, whatever the remark" (seed: u64) {
  var rng = random.new(seed)
  (before, after) = each(("", " dessert"), ("Dessert ", ""), ("Dessert (iced ", ") (3,5)"))
  opening = pick(edit rng, ["(", "（", "[", "( "])
  rest =
    pick(edit rng, [" ", "; ", "-", "%"]) + make_remark(edit rng) + pick(edit rng, [")", "）", "]"])

  short = pick(edit rng, ["3", "12", "100", "1.5", "3,5", "4,2,3,3", "4.2.3.3", "<i>3</i>"])
  expect queried("{before}{opening}{short}{rest}{after}") is [query]
    and query.starts_with("4: the clue says {opening}")
  expect queried("{before}\\{opening}{short}{rest}{after}").is_empty()

  other =
    pick(edit rng, ["3rd", "3ème", "1.5kg", `3\D`, "1984", "1,000", "Psalm 23", `\3`, `{ICE}`])
  expect queried("{before}{opening}{other}{rest}{after}").is_empty()
}

// What a list may be made of, and what may come between two of those.
table Member   | typed: Str    | is_short: Bool {
  mention      | `{ICE}`       | false
  one_digit    | "7"           | true
  three_digits | "144"         | true
  decimal      | "2.5"         | true
  close_up     | "17,23"       | true
  tagged       | "4<i>5</i>"   | true
  year         | "1984"        | false
  thousand     | "1,000"       | false
  kept         | `\9.<i>7</i>` | false
}

table Link  | typed: Str              | makes_list: Bool {
  comma     | ", "                    | true
  slash     | "/"                     | true
  ampersand | " & "                   | true
  hanging   | "- and "                | true
  serial    | "\u{2011}, OR "         | true
  either    | " <i>and</i>/o\u{ad}r " | true
  space     | " "                     | false
  hyphen    | "-"                     | false
  dash      | " — and "               | false
  semicolon | "; "                    | false
  word      | ", order "              | false
  phrase    | " and then "            | false
  sign      | ` and \{ `              | false
}

// Whether a mention is reached by going from this member, either way, over links that make a list.
fn is_listed_with_mention(terms: [(Member, Link)], from: Int) -> Bool {
  List.filled_by(terms.size, to => to).any(to => {
    terms[to].0 is :mention and terms[min(from, to)..max(from, to)].all(term => term.1.makes_list)
  })
}

test "just the short numbers in a list with a mention need a backslash" (
  terms: List<(Member, Link)>,
) {
  // Generated lists often have no mention.
  listed = terms + [(Member.mention, each(Link.comma, Link.space))] + terms.first_items(2)
  var parts = listed.map(((member, link)) => "{member.typed}{link.typed}")
  for index, (member, _) in listed {
    if not member.is_short or not is_listed_with_mention(listed, index) { continue }
    number = member.typed.replace("<i>", "").replace("</i>", "")
    expect queried("Try {parts.join("")}") is [query] and query.starts_with("4: {number} won't")
    parts[index] = "\\{parts[index]}"
  }

  expect queried("Try {parts.join("")}").is_empty()
}
