import server/scenarios { CommandResult, run_command }
import ./editions/proof_sheet
import ./helpers { fairground, fairground_grid }
import ./main { expect_query, expect_sheet, with_tool }
import ./messages

// What check prints. The detail is on line 1, and the clue is on line 5.
fn sheet(detail: Str, clue_line: Str) -> Text {
  proof_sheet.render(helpers.crossword_of(["ICE#CREAM"], [clue_line], [detail]))
}

fn sheet_queries(detail: Str, clue_line: Str = "ICE CREAM: Dessert") -> List<Text> {
  helpers.queries_from(() => { _ = sheet(detail, clue_line) })
}

fn expect_printed(typed: Str, printed: Str) {
  expect sheet("Note: {typed}", "ICE CREAM: {typed}")
    == "Crossword\n{printed}\n\nAcross\n1, 2. {printed} (3,5) = ICE CREAM\n2. See 1\n"
}

// --- Tags that pair up ---

test "tags in either case are left out of the words" {
  expect_printed("<I>Vogue</i> and <i>Elle</I>, <i>un</i>read", "Vogue and Elle, unread")
}

test "a manuscript with italics is checked without its tags, and published" with scenarios {
  text = """
    Title: Classics
    Note: With thanks to <i>The Listener</i>.
    {fairground_grid}Clues:
    STEAM: What drove the <i>Titanic</i>
    ORGAN: Instrument
    TREND: <I>Tom & Jerry</I> craze, say
    SCOUT: Narrator of <i>To Kill a Mockingbird</i>
    EAGLE: <i>Apollo 11</i> lander
    MOURNED: Grieved
    """
  sheet = """
    Classics
    With thanks to The Listener.

    Across
    1. What drove the Titanic (5) = STEAM
    4. Instrument (5) = ORGAN
    5. Tom & Jerry craze, say (5) = TREND

    Down
    1. Narrator of To Kill a Mockingbird (5) = SCOUT
    2. Apollo 11 lander (5) = EAGLE
    3. Grieved (7) = MOURNED

    """
  with_tool(() => {
    expect_sheet(text, sheet)
    expect run_command("publish p.txt --out editions") == CommandResult {}
  })
}

test "italics may hold a mention or part of a word, and a line may have several" with scenarios {
  text = """
    Note: <i>Start with \{MOURNED} today</i>, if you can.
    {fairground_grid}Clues:
    STEAM ORGAN: <i>Show Boat</i>'s music maker
    TREND: What <i>Vogue</i> and <i>Elle</i> follow
    SCOUT: Spy in <i>The \{EAGLE} Has Landed</i>
    EAGLE: Bird
    MOURNED: Was <i>un</i>happy
    """
  sheet = """
    Crossword
    Start with 3 Down today, if you can.

    Across
    1, 4 Across. Show Boat's music maker (5,5) = STEAM ORGAN
    4. See 1 Across
    5. What Vogue and Elle follow (5) = TREND

    Down
    1. Spy in The 2 Has Landed (5) = SCOUT
    2. Bird (5) = EAGLE
    3. Was unhappy (7) = MOURNED

    """
  with_tool(() => expect_sheet(text, sheet))
}

// --- What's printed as it's typed ---

test "anything else is printed as it's typed" {
  text = each("<b>x</b>", "*x* _y_", "< i>", "<i >", "<i/>", "<i", "<İ>", "<\u{200b}i>", `\<b>`)
  expect_printed(text, text)
}

test "a backslash prints a tag, unless it has a backslash itself" {
  expect_printed(`\<I> <i>or \</i></i> \\<i>x</i> \\\<i>`, `<I> or </i> \x \<i>`)
}

test "a tag with a backslash, and any other markup, is printed as it's typed" with scenarios {
  text = """
    Title: The \\<i> tag
    {fairground_grid}Clues:
    STEAM: *Vapor, <b>hot</b> and _wet_
    ORGAN: Between \\<i> and \\</i>, <i>a <b> stop</i>
    TREND: Fad
    SCOUT: Spy
    EAGLE: Bird
    MOURNED: Grieved
    """
  sheet = """
    The <i> tag

    Across
    1. *Vapor, <b>hot</b> and _wet_ (5) = STEAM
    4. Between <i> and </i>, a <b> stop (5) = ORGAN
    5. Fad (5) = TREND

    Down
    1. Spy (5) = SCOUT
    2. Bird (5) = EAGLE
    3. Grieved (7) = MOURNED

    """
  with_tool(() => expect_sheet(text, sheet))
}

// --- Tags that are queried ---

test "tags that don't pair up on their own line are queried" {
  (text, problem) = each(
    (
      each("<i>a", `<i>a\</i>`, "<i>a</i><I>"),
      "an <i> on this line has no </i> to end its italics",
    ),
    (each("a</i>", `\<i>a</i>`, "</I>a<i>"), "an </i> on this line has no italics to end"),
    ("<i>a <i>b</i></i>", "an <i> on this line comes while italics are already open"),
  )
  expect sheet_queries("Note: {text}", "ICE CREAM: {text}") == ["1: {problem}", "5: {problem}"]
}

test "a tag in the title, the author or the copyright is queried, unless it has a backslash" {
  (name, tag) = (each("Title", "Author", "Copyright"), each("<i>", "</i>", "<I>", "</I>"))
  expect sheet_queries("{name}: A {tag}b{each("", "</i>")}")
    == ["1: {messages.tag_in_detail(tag.lower_ascii())}"]
  expect sheet_queries("{name}: A \\{tag}b").is_empty()
}

test "italics that don't pair up, or that are in the title, are queried" with scenarios {
  with_tool(() => {
    expect_query(
      fairground.replace("Vapor", "What drove the <i>Titanic"),
      "line 8: an <i> on this line has no </i> to end its italics",
    )
    expect_query(
      "Note: With thanks to The Listener</i>.\n{fairground}",
      "line 1: an </i> on this line has no italics to end",
    )
    expect_query(
      fairground.replace("Bird", "<i>The <i>Apollo</i> story</i> lander"),
      "line 10: an <i> on this line comes while italics are already open",
    )
    expect_query(
      "Title: All about <i>Jaws</i>\n{fairground}",
      "line 1: {messages.tag_in_detail("<i>")}",
    )
  })
}

test "an answer can't hold a tag" {
  problem = `the answer <I>ICE</I> CREAM has "<", which no square can hold`
  expect sheet_queries(`Note: {<i>ICE</i> CREAM}`, "<i>ICE</i> CREAM: Dessert")
    == ["1: {problem}", "5: {problem}"]
  expect sheet_queries(`Note: <i>{ICE @ 1A</i>}`)
    == ["1: after @, name the entries, as in 1 Across or 1A + 14D"]
}

// --- Tags change nothing else ---

test "a tag hides no typed reference, wrong lengths or blank clue" {
  (clue, problem) = each(
    ("<i>14</i> Across", "14 Across won't follow"),
    ("<i>See</i> 14", "See 14 won't follow"),
    (`<i>{ICE}</i> down`, "a mention gets its own direction"),
    (`<i>{ICE}</i>{CREAM}`, "a mention would run into"),
    ("Dessert (<i>3,4</i>)", "the clue says (3,4)"),
    (each("<i></i>", "<i> </i>", "<i>(3,5)</i>"), "the clue for ICE CREAM is blank"),
  )
  expect sheet_queries("", "ICE CREAM: {clue}") is [only] and only.starts_with("5: {problem}")
}

// The queries about a note and a clue that have this text, or else what check prints.
fn outcome(text: Str) -> List<Text> {
  (note, clue) = ("Note: {text}", "ICE CREAM: {text}")
  queries = sheet_queries(note, clue)
  if queries.is_empty() { [sheet(note, clue)] } else { queries }
}

// A tag can go anywhere but in braces, or straight after a backslash.
fn places_for_tags(text: Str) -> List<Int> {
  List.filled_by(text.size + 1, at => at).filter(at => {
    not text[..at].ends_with(`\`) and text[..at].count("\{") == text[..at].count("}")
  })
}

test "wherever italics start and end, they change no word and no query" {
  text = each(
    each("", " ", " a  b ", ` {ICE}  \1 `, "<b>"),
    each("14 Across", "14a", "See 14", "3 acres", "Oversee 12", "5-a-side"),
    each(`{ICE} down`, `{ICE} downs`, `{ICE}{CREAM}`, `1{ICE}`, `{ICE}0`, `{ICE}\0`),
    each(`\14 Across`, `{ICE} \down`, `\14-\A`, `2 \Downton`, `Up \down`, `2 \a`),
    each(
      "A (3,5)",
      "A  (3,  5) ",
      `{ICE} (3,5)`,
      "(3,5)",
      "A (3,5).",
      "A (3,4)",
      `A \(2)`,
      "A (1984)",
    ),
  )
  (expected, places) = (outcome(text), places_for_tags(text))
  for index, start in places {
    for end in places[index..] {
      expect outcome("{text[..start]}<i>{text[start..end]}</i>{text[end..]}") == expected
      expect outcome("<i>{text[..start]}</i>{text[start..end]}<i>{text[end..]}</i>") == expected
    }
  }
}
