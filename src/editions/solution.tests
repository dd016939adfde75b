import ./printout { Square }
import /src/helpers
import /src/model
import /src/samples

test "the solution lists each answer whole, under its clue's number" {
  html = render(
    helpers.crossword_of(["CAT", "O#O", "WIN"], ["CAT: Pet", "COW: Daunt", "win-ton: Author"])
  )
  expect html.contains("<h1>Crossword: Solution</h1>")
  expect html.contains("<li><b class='number'>3, 2 Down</b> WIN-TON</li>")
  expect html.contains("<li><b class='number'>2</b> See 3</li>")
  expect html.count("text-anchor") == 8
  expect html.contains("<text x='90' y='66' text-anchor='middle' font-size='22'>O</text>")
}

test "several letters are fitted into their one square" {
  html = render(helpers.crossword_of(["[HEART]Y", "H#"], ["HEARTY: Warm", "HEARTH: Fireside"]))
  expect html.count("text-anchor") == 3
  expect html.contains("<text x='18' y='30' text-anchor='middle' font-size='7.2'>HEART</text>")
}

test "a number of three digits and wide letters keep clear of a ring and of bars" {
  held = each("W", "WW", "WWW", "WWWWWWWW")
  square = each("[{held}]", "([{held}])")
  answers = List.filled_by(99, index => index.zero_pad(2))
  row = (answers + ["{square}Z"]).join(each("#", "|"))
  clues = (answers + ["{held}Z"]).map(answer => "{answer}: x")
  printed = render(helpers.crossword_of([row], clues))
  expect printed.contains(">100</text>")
  printout.expect_legible(printed)
}

test "the solution has the model's answers" (seed: u64) {
  sample = samples.make(seed)
  expected = model.listed(sample).map(item => {
    text = if item.is_pointer() { model.text(sample, item) } else { sample.written(item.clue) }
    (copy item.run.way, "{model.heading(sample, item)} {text}")
  })

  expect printout.items(render(helpers.crossword_for(sample))) == expected
}

test "the solution has the model's grid, with numbers, marks and letters" (seed: u64) {
  sample = samples.make(seed)
  printed = render(helpers.crossword_for(sample))
  printout.expect_legible(printed)
  expect printout.grid(printed) == model.grid(sample, (letters, number, marks) => {
    Square { is_black: letters == "", number, letters, marks }
  })
}
