// Lengths that a setter typed, and other things in brackets.
import random
import server/scenarios
import ./helpers {
  each_hyphen, each_invisible, fairground, fairground_grid, printed, printed_clues, queried,
}
import ./main { expect_query, expect_sheet, with_tool }
import ./messages
import ./samples { pick }

// Chooses a pair of round brackets, each of which may be full-width, and puts them around the text.
fn each_round(inside: Str) -> Text { "{each("(", "（")}{inside}{each(")", "）")}" }

// Chooses what may come after the lengths in a clue: as it's typed, and as it's printed.
fn each_ending() -> (Text, Text) {
  ending = each(".", "?", "*", " (anag.)", " [Times]", ", perhaps", " (see \{ICE})", ` \(2)`)
  (copy ending, ending.replace(`{ICE}`, "1").replace(`\`, ""))
}

// --- The right lengths ---

test "lengths that are right aren't printed twice" {
  lengths = each_round(each("3,5", "3, 5"))
  expect printed("Dessert{each(" ", "", "\u{3000}")}{lengths}") == "1, 2. Dessert (3,5)"
  expect queried(lengths) == ["4: the clue for ICE CREAM is blank"]
}

test "the right lengths aren't printed twice, and don't hide wrong ones" {
  (typed, _) = each_ending()
  (right, wrong) = (each_round("3,5"), each_round("3,4"))
  expect queried("Dessert {right}{typed}") == ["4: {messages.repeated_lengths(right)}"]
  expect queried("Dessert {wrong} {right}") == ["4: {messages.wrong_lengths(wrong)}"]
}

test "the right lengths at the very end are dropped only from round brackets with no backslash" {
  square = each("[3,5]", "(3,5]", "（3,5]", "[3,5)", "[3,5）")
  expect queried("Dessert {square}") == ["4: {messages.repeated_lengths(square)}"]

  round = each_round("3,5")
  expect printed("Dessert \\{round}") == "1, 2. Dessert {round} (3,5)"
}

// --- Wrong lengths ---

test "lengths that are wrong are queried" {
  expect queried("Dessert (3,4)") == ["4: {messages.wrong_lengths("(3,4)")}"]
  expect queried("Dessert (3–5)") == ["4: {messages.wrong_lengths("(3–5)")}"]
}

test "wrong lengths are queried even if a full stop follows them" {
  expect queried("Dessert (3,4).") == ["4: {messages.wrong_lengths("(3,4)")}"]
}

test "lengths are queried wherever and however they're typed, until they have a backslash" {
  inside = each(
    each("7", " 7 ", "7 letters", "7, two words", "7, 2 wds.", "7, hyphenated"),
    "3{each(",", ", ", " ", "-", "—", ".", "/", ";", "'", "’")}4",
  )
  lengths = each(each_round(inside), "[{inside}]")
  (typed, shown) = each(("", ""), each_ending())
  expect queried("Dessert {lengths}{typed}") == ["4: {messages.wrong_lengths(lengths)}"]
  expect printed("Dessert \\{lengths}{typed}") == "1, 2. Dessert {lengths}{shown} (3,5)"
}

test "any kind of hyphen is noticed in typed lengths" {
  hyphen = each_hyphen()
  expect printed_clues(["ICE#CREAM"], ["ICE{hyphen}CREAM: Dessert (3{hyphen}5)"])[0]
    == "1, 2. Dessert (3-5)"
  expect queried("Dessert (3{hyphen}4)") is [lengths] and lengths.starts_with("4: the clue says")
}

// --- Full-width brackets ---

test "lengths in full-width brackets are queried, printed once or kept" with scenarios {
  sheet = """
    Crossword

    Across
    1. Vapor (5) = STEAM
    4. Heart, for one (5) = ORGAN
    5. Fad (5) = TREND

    Down
    1. Spy in Form （4） (5) = SCOUT
    2. Bird (5) = EAGLE
    3. Grieved (7) = MOURNED

    """
  with_tool(() => {
    expect_query("{fairground} （4）", "line 13: {messages.wrong_lengths("（4）", "TREND", "(5)")}")
    expect_sheet(fairground.replace("Spy", `Spy in Form \（4）`) + " （5）", sheet)
  })
}

test "a full-width comma doesn't hide lengths, though a full-width digit isn't read" {
  expect queried("Dessert （3，4）") is [query] and query.starts_with("4: the clue says （3，4）")
  expect printed("Dessert （４）") == "1, 2. Dessert （４） (3,5)"
}

test "an invisible character doesn't hide lengths in full-width brackets" {
  mark = each_invisible()
  expect queried(each("A （{mark}3,4）", "A （3,4{mark}）", "A （3,4）{mark}")) is [lengths]
    and lengths.starts_with("4: the clue says （3,4）")
}

// --- Brackets that hold a remark ---

test "brackets that don't hold lengths are left alone" {
  inside = each("1914-18", "'84", "$5", "1,000 lbs", "anag.", "", "abbr., 3")
  clue = each("Dessert {each_round(inside)}", "[{inside}], perhaps", "({inside}", "（{inside}")
  expect printed(clue) == "1, 2. {clue} (3,5)"
}

test "brackets that open with a short number need a backslash, unless they're never closed" {
  inside = each("2 scoops", "50%", "2 wds.", "10:30", "8; two words", "3,4, anag.", "4 ltrs")
  typed = each(each_round(inside), "[{inside}]")
  expect queried("Dessert {typed}") == ["4: {messages.wrong_lengths(typed)}"]
  expect printed("Dessert \\{typed}") == "1, 2. Dessert {typed} (3,5)"

  unclosed = each("({inside}", "（{inside}")
  expect printed(unclosed) == "1, 2. {unclosed} (3,5)"
}

test "a query about brackets leaves out their mentions and what a backslash keeps" {
  expect queried(`Dessert (3, like {ICE} or \14 down)`) is [query]
    and query.starts_with("4: the clue says (3, like … or … down), but")
}

// Makes up a remark, which may have brackets, mentions and backslashes of its own.
fn make_remark(edit rng: random.Rng) -> Text {
  parts = ["abbr.", "ltrs", "é", "? ", "(Fr.)", "[", `({ICE})`, `\(2)`, `\{`, "<i>anag.</i>"]
  List.filled_by(rng.between(1, 4), _ => pick(edit rng, parts)).join("")
}

test "brackets are queried just if they open with a short number, whatever the remark" (seed: u64) {
  var rng = random.new(seed)
  (before, after) = each(("", " dessert"), ("Dessert ", ""), ("Dessert (iced ", ") (3,5)"))
  opening = pick(edit rng, ["(", "（", "[", "( "])
  rest =
    pick(edit rng, [" ", "; ", "-", "%"]) + make_remark(edit rng) + pick(edit rng, [")", "）", "]"])

  short = pick(edit rng, ["3", "12", "100", "1.5", "3,5", "4,2,3,3", "4.2.3.3", "<i>3</i>"])
  expect queried("{before}{opening}{short}{rest}{after}") is [query]
    and query.starts_with("4: the clue says {opening}")
  expect queried("{before}\\{opening}{short}{rest}{after}").is_empty()

  other =
    pick(edit rng, ["3rd", "3ème", "1.5kg", `3\D`, "1984", "1,000", "Psalm 23", `\3`, `{ICE}`])
  expect queried("{before}{opening}{other}{rest}{after}").is_empty()
}

test "lengths are queried even if a remark shares their brackets" with scenarios {
  with_tool(() => {
    expect_query(
      "Grid:\nNATO\nClues:\nNATO: Western alliance (3, abbr.)\n",
      "line 4: {messages.wrong_lengths("(3, abbr.)", "NATO", "(4)")}",
    )
    expect_query(
      "Grid:\nICECREAM\nClues:\nICE CREAM: Dessert [3 words] in a cone\n",
      "line 4: {messages.wrong_lengths("[3 words]")}",
    )
  })
}

test "a remark in brackets is printed, with a backslash if it opens as lengths do" with scenarios {
  text = """
    {fairground_grid}Clues:
    STEAM: What a full kettle \\(12 oz.) gives off
    ORGAN: Subject in an anatomy book (3rd ed.)
    TREND: Fad (5)
    SCOUT: Spy (1984 film)
    EAGLE: Bird (Psalm 103)
    MOURNED: Grieved (\{EAGLE} did)
    """
  sheet = """
    Crossword

    Across
    1. What a full kettle (12 oz.) gives off (5) = STEAM
    4. Subject in an anatomy book (3rd ed.) (5) = ORGAN
    5. Fad (5) = TREND

    Down
    1. Spy (1984 film) (5) = SCOUT
    2. Bird (Psalm 103) (5) = EAGLE
    3. Grieved (2 did) (7) = MOURNED

    """
  with_tool(() => expect_sheet(text, sheet))
}

test "a number outside the rules is printed unchecked" with scenarios {
  text = """
    {fairground_grid}Clues:
    STEAM: What lifts a hammer (1,000 lbs)
    ORGAN: Pipes, 1,000 or \{EAGLE} more
    TREND: Fad (abbr., 3)
    SCOUT: See also 14
    EAGLE: Bird (3, abbr.
    MOURNED: Missed U\\2 and \{TREND}
    """
  sheet = """
    Crossword

    Across
    1. What lifts a hammer (1,000 lbs) (5) = STEAM
    4. Pipes, 1,000 or 2 more (5) = ORGAN
    5. Fad (abbr., 3) (5) = TREND

    Down
    1. See also 14 (5) = SCOUT
    2. Bird (3, abbr. (5) = EAGLE
    3. Missed U2 and 5 (7) = MOURNED

    """
  with_tool(() => expect_sheet(text, sheet))
}

// --- Where the two rules for brackets differ ---

test "a thousand alone in brackets is queried" with scenarios {
  with_tool(
    () => expect_query(
      "Grid:\nGRAND\nClues:\nGRAND: Large sum (1,000)\n",
      "line 4: {messages.wrong_lengths("(1,000)", "GRAND", "(5)")}",
    )
  )
}

test "brackets that hold only lengths are queried even if they don't open with a short number" {
  typed = each("(8letters)", "(1,000 letters)", "(1,000, two words)", "(-8)", "(8letters …)")
  expect queried("Dessert {typed}") == ["4: {messages.wrong_lengths(typed)}"]
}

test "brackets with a mention, a backslash or other brackets in them don't hold only lengths" {
  inner = each(`{ICE}`, `\2`, `{ICE} \down`, "(Fr.)")
  expect queried("Dessert (8letters {inner})").is_empty()
}

test "brackets that hold only lengths are queried before any that just open with a number" {
  expect queried(each("Dessert (3, abbr.) or (3,4)", "Dessert (3, or (3,4))"))
    == ["4: {messages.wrong_lengths("(3,4)")}"]
}

test "digits after a point don't count in brackets, though they do in a list" {
  expect queried("Dessert (12.34 oz.)") == ["4: {messages.wrong_lengths("(12.34 oz.)")}"]
  expect queried(`12.34 or {ICE}`).is_empty()
}
