import /src/helpers
import /src/model
import /src/samples

test "the sheet has the model's clues and answers" (seed: u64) {
  sample = samples.make(seed)
  var expected = "Crossword\n", way = ""
  for item in model.listed(sample) {
    if item.run.way != way { expected += "\n{item.run.way}\n" }
    way = item.run.way
    expected += "{model.heading(sample, item)}. {model.text_with_lengths(sample, item)}"
    expected += if item.is_pointer() { "\n" } else { " = {sample.written(item.clue)}\n" }
  }

  expect render(helpers.crossword_for(sample)) == expected
}
