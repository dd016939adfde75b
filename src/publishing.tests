import html
import json
import ./editions/printout
import ./editions/proof_sheet
import ./helpers { crossword_from, with_details }
import ./letters
import ./manuscript { DetailName }
import ./model
import ./samples { Phrase, Sample }

test "the solver's editions are the same whatever the answers are" {
  first = helpers.crossword_of(["C[AR]T", "O#O", "WIN"], ["CART: a", `COW: b {CART}`, "WINTON: c"])
  second = helpers.crossword_of(["B[EA]D", "I#O", "GET"], ["BEAD: a", `BIG: b {BEAD}`, "GETDOT: c"])
  edition = each(Edition.newspaper, Edition.screen_reader)
  expect edition.render(first) == edition.render(second)
}

test "the solver's editions are the same however the grid is filled" (seed: u64, fill_seed: u64) {
  sample = samples.make(seed)
  refilled = sample.refilled(fill_seed)
  (first, second) = (helpers.crossword_for(sample), helpers.crossword_for(refilled))
  for edition in [Edition.newspaper, :screen_reader] {
    expect edition.render(first) == edition.render(second)
  }

  // The other editions show that the letters did change.
  if sample.squares != refilled.squares {
    for edition in [Edition.solution, :online] {
      expect edition.render(first) != edition.render(second)
    }
  }
}

// Returns what the solver gets if this line is added to the manuscript, or none if it's queried.
fn solver_editions(sample: Sample, detail_line: Str) -> List<Text>? {
  crossword = crossword_from("{detail_line}\n{sample.manuscript()}") catch _ { return none }

  [Edition.newspaper, :screen_reader].map(edition => edition.render(crossword))
}

test "a mention in any detail gives nothing away" (seed: u64, fill_seed: u64, name: DetailName) {
  sample = samples.make(seed)
  parts = sample.make_note(seed) + [:mention(sample.clues[0].runs)]
  [first, second] = [sample, sample.refilled(fill_seed)].map(
    filled => solver_editions(filled, "{name.name}: Try{filled.typed(parts)} first")
  ) else panic("there are two fills")
  expect first == second
  expect (first is none) == (name != :note)
}

test "every edition, and check, has the model's note" (seed: u64, note_seed: u64) {
  sample = samples.make(seed)
  parts = sample.make_note(note_seed)
  crossword = crossword_from("Note: Try{sample.typed(parts)}\n{sample.manuscript()}")
  printed = "Try" + model.note(parts, phrase => phrase.printed)
  marked = "Try" + model.note(parts, phrase => phrase.printed, shows_italics: true)

  expect proof_sheet.render(crossword).lines()[1] == printed
  expect note_on(Edition.newspaper.render(crossword)) == marked
  expect note_on(Edition.solution.render(crossword)) == marked
  expect printout.text_of(json.parse(Edition.online.render(crossword)).at("intro").text()) == marked
  expect Edition.screen_reader.render(crossword).lines()[1]
    == "Try" + model.note(parts, phrase => phrase.spoken)
}

fn note_on(page: Str) -> Text? {
  rest = try page.cut_text("<p class='note'>").1
  printout.text_of(rest.cut_text("</p>").0)
}

test "the note's italics stand upright on both pages, and change nothing else there" {
  edition = each(Edition.newspaper, Edition.solution)
  plain = edition.render(crossword_from(with_details([`Note: See Q & {AB} now`])))
  expect plain.contains("<p class='note'>See Q &amp; 1 Across now</p>")
  expect edition.render(crossword_from(with_details([`Note: See <i>Q & {AB}</i> now`])))
    == plain.replace("Q &amp; 1 Across", "<i style='font-style: normal'>Q &amp; 1 Across</i>")
}

test "a tag with a backslash is text in every detail of every edition" {
  name = each(DetailName.all)
  crossword = crossword_from(with_details(["{name.name}: \\<i>A\\</I>"]))
  for edition in Edition.all {
    is_plain_text = edition is :screen_reader or (edition is :online and name is :copyright)
    contents = edition.render(crossword)
    expect contents.contains(if is_plain_text { "<i>A</I>" } else { "&lt;i&gt;A&lt;/I&gt;" })
    expect contents.contains("<i>") == is_plain_text
  }
}

test "every detail is printed as a clue would be" (seed: u64, name: DetailName, phrase: Phrase) {
  sample = samples.make(seed)
  editions = solver_editions(sample, "{name.name}: <{phrase.typed}>") else panic("it was queried")
  expect html.unescape(editions[0]).contains("<{phrase.printed}>")
  expect solver_editions(sample, "{name.name}: Try {sample.runs[0].name()} first") is none
}

const every_feature = `
  Title: T
  Note: Try <i>{ICE}</i>
  Grid:
  (É)*([RA])#I*CE|ON
  [RA].######
  Clues:
  ÉRA-ICE @ 1A + 2A: \3 down \{ {ICE} (3-3)
  ON: <i>Lit \1</i>0 \<i>
  éra: Like {ÉRA @ 1 Across} ___
  `

// The characters that mean something in a manuscript, and a few that take several bytes.
const marks = "\n []\{}()<>|_*@+,:-#.\\1ADé\u{301}ßﬁ（）…"

test "a damaged manuscript is queried or published, and never crashes" (edits: [(u8, u8?); 2]) {
  var chars = every_feature.char_list()
  for (position, mark) in edits {
    at = Int(position) % chars.size
    if mark is some(choice) {
      chars.insert(at, marks.char_list()[Int(choice) % marks.char_count()])
    } else {
      _ = chars.remove(at)
    }
  }

  crossword = crossword_from(letters.spell(chars)) catch failure {
    expect not failure.all.is_empty()
    return
  }

  for edition in Edition.all { expect not edition.render(crossword).is_empty() }
}

test "the manuscript that gets damaged starts out whole" {
  expect crossword_from(every_feature).answers.size == 4
}

test "every edition has the title, the author, the note and the copyright" {
  text = with_details(["Title: Pets", "Author: Ada", "Copyright: 2027 Daily", "Note: Go on"])
  edition = each(Edition.all).render(crossword_from(text))
  expect edition.contains(each("Pets", "Ada", "2027 Daily", "Go on"))
}
