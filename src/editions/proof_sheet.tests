import /src/helpers
import /src/model
import /src/samples { Mark }

test "the sheet has the model's clues, answers and theme" (seed: u64) {
  sample = samples.make(seed)
  var expected = "Crossword\n", way = ""
  for item in model.listed(sample) {
    if item.run.way != way { expected += "\n{item.run.way}\n" }
    way = item.run.way
    expected += "{model.heading(sample, item)}. {model.text_with_lengths(sample, item)}"
    expected += if item.is_pointer() { "\n" } else { " = {sample.written(item.clue)}\n" }
  }

  if not (sample.marked(:circle) + sample.marked(:shading)).is_empty() { expected += "\n" }
  for (label, mark) in [("Circled:", Mark.circle), ("Shaded:", Mark.shading)] {
    held = sample.marked(mark).map(((row, column)) => " {sample.squares[row][column]}")
    if not held.is_empty() { expected += "{label}{held.join("")}\n" }
  }

  expect render(helpers.crossword_for(sample)) == expected
}
