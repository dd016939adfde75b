import ./editions/proof_sheet
import ./helpers
import ./messages

// What check prints. The detail is on line 1, and the clue is on line 5.
fn sheet(detail: Str, clue_line: Str) -> Text {
  proof_sheet.render(helpers.crossword_of(["ICE#CREAM"], [clue_line], [detail]))
}

fn sheet_queries(detail: Str, clue_line: Str = "ICE CREAM: Dessert") -> List<Text> {
  helpers.queries_from(() => { _ = sheet(detail, clue_line) })
}

fn expect_printed(typed: Str, printed: Str) {
  expect sheet("Note: {typed}", "ICE CREAM: {typed}")
    == "Crossword\n{printed}\n\nAcross\n1, 2. {printed} (3,5) = ICE CREAM\n2. See 1\n"
}

test "tags in either case are left out of the words" {
  expect_printed("<I>Vogue</i> and <i>Elle</I>, <i>un</i>read", "Vogue and Elle, unread")
}

test "anything else is printed as it's typed" {
  text = each("<b>x</b>", "*x* _y_", "< i>", "<i >", "<i/>", "<i", "<İ>", "<\u{200b}i>", `\<b>`)
  expect_printed(text, text)
}

test "a backslash prints a tag, unless it has a backslash itself" {
  expect_printed(`\<I> <i>or \</i></i> \\<i>x</i> \\\<i>`, `<I> or </i> \x \<i>`)
}

test "tags that don't pair up on their own line are queried" {
  (text, problem) = each(
    (
      each("<i>a", `<i>a\</i>`, "<i>a</i><I>"),
      "an <i> on this line has no </i> to end its italics",
    ),
    (each("a</i>", `\<i>a</i>`, "</I>a<i>"), "an </i> on this line has no italics to end"),
    ("<i>a <i>b</i></i>", "an <i> on this line comes while italics are already open"),
  )
  expect sheet_queries("Note: {text}", "ICE CREAM: {text}") == ["1: {problem}", "5: {problem}"]
}

test "a tag in the title, the author or the copyright is queried, unless it has a backslash" {
  (name, tag) = (each("Title", "Author", "Copyright"), each("<i>", "</i>", "<I>", "</I>"))
  expect sheet_queries("{name}: A {tag}b{each("", "</i>")}")
    == ["1: {messages.tag_in_detail(tag.lower_ascii())}"]
  expect sheet_queries("{name}: A \\{tag}b").is_empty()
}

test "an answer can't hold a tag" {
  problem = `the answer <I>ICE</I> CREAM has "<", which no square can hold`
  expect sheet_queries(`Note: {<i>ICE</i> CREAM}`, "<i>ICE</i> CREAM: Dessert")
    == ["1: {problem}", "5: {problem}"]
  expect sheet_queries(`Note: <i>{ICE @ 1A</i>}`)
    == ["1: after @, name the entries, as in 1 Across or 1A + 14D"]
}

test "a tag hides no typed reference, wrong lengths or blank clue" {
  (clue, problem) = each(
    ("<i>14</i> Across", "14 Across won't follow"),
    ("<i>See</i> 14", "See 14 won't follow"),
    (`<i>{ICE}</i> down`, "a mention gets its own direction"),
    (`<i>{ICE}</i>{CREAM}`, "a mention would run into"),
    ("Dessert (<i>3,4</i>)", "the clue says (3,4)"),
    (each("<i></i>", "<i> </i>", "<i>(3,5)</i>"), "the clue for ICE CREAM is blank"),
  )
  expect sheet_queries("", "ICE CREAM: {clue}") is [only] and only.starts_with("5: {problem}")
}

// The queries about a note and a clue that have this text, or else what check prints.
fn outcome(text: Str) -> List<Text> {
  (note, clue) = ("Note: {text}", "ICE CREAM: {text}")
  queries = sheet_queries(note, clue)
  if queries.is_empty() { [sheet(note, clue)] } else { queries }
}

// A tag can go anywhere but in braces, or straight after a backslash.
fn places_for_tags(text: Str) -> List<Int> {
  List.filled_by(text.size + 1, at => at).filter(at => {
    not text[..at].ends_with(`\`) and text[..at].count("\{") == text[..at].count("}")
  })
}

test "wherever italics start and end, they change no word and no query" {
  text = each(
    each("", " ", " a  b ", ` {ICE}  \1 `, "<b>"),
    each("14 Across", "14a", "See 14", "3 acres", "Oversee 12", "5-a-side"),
    each(`{ICE} down`, `{ICE} downs`, `{ICE}{CREAM}`, `1{ICE}`, `{ICE}0`, `{ICE}\0`),
    each(`\14 Across`, `{ICE} \down`, `\14-\A`, `2 \Downton`, `Up \down`, `2 \a`),
    each(
      "A (3,5)",
      "A  (3,  5) ",
      `{ICE} (3,5)`,
      "(3,5)",
      "A (3,5).",
      "A (3,4)",
      `A \(2)`,
      "A (1984)",
    ),
  )
  (expected, places) = (outcome(text), places_for_tags(text))
  for index, start in places {
    for end in places[index..] {
      expect outcome("{text[..start]}<i>{text[start..end]}</i>{text[end..]}") == expected
      expect outcome("<i>{text[..start]}</i>{text[start..end]}<i>{text[end..]}</i>") == expected
    }
  }
}
