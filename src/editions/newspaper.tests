import ./printout { Square }
import /src/helpers
import /src/model
import /src/samples

test "the page has the blank grid and the numbered clues" {
  crossword =
    helpers.crossword_of(["CAT", "O#O", "WIN"], ["CAT: Pet", `COW: Not {CAT}`, "WINTON: Author"])
  html = render(crossword.puzzle)
  expect html.contains("""
    <h2>Across</h2>
    <ul>
    <li><b class='number'>1</b> Pet (3)</li>
    <li><b class='number'>3, 2 Down</b> Author (6)</li>
    </ul>
    <h2>Down</h2>
    <ul>
    <li><b class='number'>1</b> Not 1 Across (3)</li>
    <li><b class='number'>2</b> See 3</li>
    </ul>
    """)

  expect html.count("fill='white'") == 8 and html.count("<text") == 3
  expect html.contains("<rect x='36' y='36' width='36' height='36' fill='black'")
  expect html.contains("<text x='74' y='11' font-size='11'>2</text>")
}

test "the setter's text can't add markup" {
  details = ["Title", "Author", "Copyright", "Note"].map(name => "{name}: <x>")
  html = render(helpers.crossword_of(["AB"], ["AB: <x>"], details).puzzle)
  expect html.count("&lt;x&gt;") == 6 and not html.contains("<x>")
}

test "a clue's italics leave out its heading and its lengths" {
  (typed, source) = each(
    ("<I>Tom & Jerry</I> cat", "<i>Tom &amp; Jerry</i> cat"),
    (`<i>The {CD}</i>, \<i> <b>un<i>read</i>`, "<i>The 2</i>, &lt;i&gt; &lt;b&gt;un<i>read</i>"),
    (each("<i>Jaws</i> (4)", "<i>Jaws (4)</i>", "<i>Jaws </i>(4)"), "<i>Jaws</i>"),
    (each("Jaws <i>(4)</i>", "Jaws (<i>4</i>)"), "Jaws"),
  )
  html = render(helpers.crossword_of(["AB#CD"], ["ABCD: {typed}"]).puzzle)
  expect html.contains("<li><b class='number'>1, 2</b> {source} (4)</li>")
}

test "the page has the model's clues" (seed: u64) {
  sample = samples.make(seed)
  expected = model.listed(sample).map(item => {
    text = model.text_with_lengths(sample, item, shows_italics: true)
    (copy item.run.way, "{model.heading(sample, item)} {text}")
  })

  expect printout.items(render(helpers.crossword_for(sample).puzzle)) == expected
}

test "the page has the model's grid, with numbers, marks and no letters" (seed: u64) {
  sample = samples.make(seed)
  printed = render(helpers.crossword_for(sample).puzzle)
  printout.expect_legible(printed)
  expect printout.grid(printed) == model.grid(sample, (letters, number, marks) => {
    Square { is_black: letters == "", number, marks }
  })
}
