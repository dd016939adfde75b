import ./editions/proof_sheet
import ./helpers
import ./manuscript
import ./setting

// What check prints. The detail is on line 1, and the clue is on line 5.
fn sheet(detail: Str, clue_line: Str) -> Text {
  text = "{detail}\nGrid:\nICE#CREAM\nClues:\n{clue_line}"
  proof_sheet.render(setting.set(manuscript.read(text)))
}

fn queried(detail: Str, clue_line: Str = "ICE CREAM: Dessert") -> List<Text> {
  helpers.queries_from(() => { _ = sheet(detail, clue_line) })
}

fn expect_printed(typed: Str, printed: Str) {
  expect sheet("Note: {typed}", "ICE CREAM: {typed}")
    == "Crossword\n{printed}\n\nAcross\n1, 2. {printed} (3,5) = ICE CREAM\n2. See 1\n"
}

test "tags in either case are left out of the words" {
  expect_printed("<I>Vogue</i> and <i>Elle</I>, <i>un</i>read", "Vogue and Elle, unread")
}

test "anything else is printed as it's typed" {
  text = each("<b>x</b>", "*x* _y_", "< i>", "<i >", "<i/>", "<i", "<İ>", "<\u{200b}i>", `\<b>`)
  expect_printed(text, text)
}

test "a backslash prints a tag, unless it has a backslash itself" {
  expect_printed(`\<I> <i>or \</i></i> \\<i>x</i> \\\<i>`, `<I> or </i> \x \<i>`)
}

test "tags that don't pair up on their own line are queried" {
  (text, problem) = each(
    (
      each("<i>a", `<i>a\</i>`, "<i>a</i><I>"),
      "an <i> on this line has no </i> to end its italics",
    ),
    (each("a</i>", `\<i>a</i>`, "</I>a<i>"), "an </i> on this line has no italics to end"),
    ("<i>a <i>b</i></i>", "an <i> on this line comes while italics are already open"),
  )
  expect queried("Note: {text}", "ICE CREAM: {text}") == ["1: {problem}", "5: {problem}"]
}

test "a tag in the title, the author or the copyright is queried, unless it has a backslash" {
  (name, tag) = (each("Title", "Author", "Copyright"), each("<i>", "</i>", "<I>", "</I>"))
  advice = "drop {tag.lower_ascii()}, or write \\{tag.lower_ascii()} to keep it"
  expect queried("{name}: A {tag}b{each("", "</i>")}")
    == ["1: only a clue or the note can have italics; {advice}"]
  expect queried("{name}: A \\{tag}b").is_empty()
}

test "an answer can't hold a tag" {
  problem = `the answer <I>ICE</I> CREAM has "<", which no square can hold`
  expect queried(`Note: {<i>ICE</i> CREAM}`, "<i>ICE</i> CREAM: Dessert")
    == ["1: {problem}", "5: {problem}"]
  expect queried(`Note: <i>{ICE @ 1A</i>}`)
    == ["1: after @, name the entries, as in 1 Across or 1A + 14D"]
}
