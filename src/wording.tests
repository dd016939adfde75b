// A text is checked as a solver sees it, and printed as it was typed.
import ./helpers { each_invisible, printed, queried }
import ./manuscript

test "a character that can't be seen doesn't hide a typed reference or a blank clue" {
  expect queried("Like 14\u{2060}-\u{2060}Across") is [typed]
    and typed.starts_with("4: 14 Across won't")
  expect queried("\u{200b}") == ["4: the clue for ICE CREAM is blank"]
}

test "a doubtful clue is queried wherever it has an invisible character" {
  clue = each(
    "",
    " (3,5)",
    "Like 14 Across",
    "14a",
    "See 14",
    "A (3,4)",
    "A [7 letters].",
    `{ICE} down`,
    `{ICE}{CREAM}`,
    `1{ICE}`,
    `{ICE}0`,
  )
  at = each(0..clue.size + 1)
  expect not queried(clue[..at] + each_invisible() + clue[at..]).is_empty()
}

test "an invisible character doesn't hide a typed reference in a detail" {
  text = helpers.with_details(["Note: Try 14{each_invisible()} Across"])
  expect helpers.queries_from(() => { _ = manuscript.read(text) }) is [typed]
    and typed.starts_with("1: 14 Across won't")
}

test "a good clue keeps its invisible characters" {
  mark = each_invisible()
  expect printed("Des{mark}sert 👩\u{200d}🍳") == "1, 2. Des{mark}sert 👩\u{200d}🍳 (3,5)"
  expect printed("\{ICE}{mark} \\down") == "1, 2. 1{mark} down (3,5)"
}
