import html
import ./printout
import /src/helpers { crossword_from, with_details }
import /src/model
import /src/samples { Mark, Phrase }

test "the file has the grid, the solution, and the links between clues" {
  crossword = helpers.crossword_of(
    ["C[AR]T", "O#O", "WIN"],
    [`CART: Tom's <"wagon"> & co`, `COW: Not {CART}`, "WINTON: Author"],
  )
  expected = `
    {
      "version": "http://ipuz.org/v2",
      "kind": ["http://ipuz.org/crossword#1"],
      "title": "Crossword",
      "block": "#",
      "empty": 0,
      "showenumerations": true,
      "dimensions": {"width": 3, "height": 3},
      "puzzle": [[1, 0, 2], [0, "#", 0], [3, 0, 0]],
      "solution": [["C", "AR", "T"], ["O", "#", "O"], ["W", "I", "N"]],
      "clues": {
        "Across": [
          {"number": 1, "clue": "Tom's &lt;\"wagon\"&gt; &amp; co", "enumeration": "4"},
          {"number": 3, "label": "3, 2 Down", "clue": "Author", "enumeration": "6",
           "continued": [{"direction": "Down", "number": 2}]}
        ],
        "Down": [
          {"number": 1, "clue": "Not 1 Across", "enumeration": "3",
           "references": [{"direction": "Across", "number": 1}]},
          {"number": 2, "clue": "See 3", "references": [{"direction": "Across", "number": 3}]}
        ]
      }
    }
    `
  expect json.sort_keys(render(crossword)) == json.sort_keys(expected)
}

test "a 0 in the solution isn't the mark for an empty square" {
  file = render(helpers.crossword_of(["007"], ["007: Spy"]))
  expect file.contains(`"empty":":"`) and file.contains(`"puzzle":[[1,":",":"]]`)
}

test "a marked square has a style with just the marks that it has" {
  file = render(
    helpers.crossword_of(
      ["(A)B*C", "D(E)*_|F", "G|HI"],
      ["ABC: a", "DE: b", "HI: c", "ADG: d", "BE: e", "CFI: f"],
    )
  )
  expected = `
    [
      [{"cell": 1, "style": {"shapebg": "circle"}}, {"cell": 2, "style": {"highlight": true}}, 3],
      [4, {"cell": 0, "style": {"barred": "RB", "shapebg": "circle", "highlight": true}}, 0],
      [{"cell": 0, "style": {"barred": "R"}}, 5, 0]
    ]
    `
  expect json.sort_keys(json.parse(file).at("puzzle").json()) == json.sort_keys(expected)
}

test "the copyright is plain text" {
  file = render(crossword_from(with_details(["Copyright: Marks & Co"])))
  expect file.contains(`"copyright":"Marks & Co"`)
}

test "a player shows each detail as it's printed, taking all but the copyright for HTML" {
  phrase = each(Phrase.all)
  mark = each("", "&", "&amp;", "&copy;", "<", ">", "©")
  details = ["Title", "Author", "Note", "Copyright"].map(name => "{name}: {mark}{phrase.typed}")
  file = json.parse(render(crossword_from(with_details(details))))
  printed = "{mark}{phrase.printed}"

  expect file.at("copyright").text() == printed
  for field in ["title", "author", "intro"] {
    source = file.at(field).text()
    expect html.unescape(source) == printed and not source.has('<')
  }
}

test "the file has the model's clues" (seed: u64) {
  sample = samples.make(seed)
  file = json.parse(render(helpers.crossword_for(sample)))
  for way in ["Across", "Down"] {
    clues = file.at("clues").at(way).items().list()
    items = model.listed(sample).filter(item => item.run.way == way)
    expect clues.size == items.size
    for index, item in items {
      clue = clues[index]
      expect clue.at("number").int() == item.run.number
      expect (clue.at("label").opt_text() else "{item.run.number}") == model.heading(sample, item)
      expect printout.text_of(clue.at("clue").text())
        == model.text(sample, item, shows_italics: true)
      expect clue.at("enumeration").opt_text()
        == if item.is_pointer() { none } else { model.lengths(item.clue) }
      expect names_in(clue.at("continued"))
        == if item.is_pointer() { [] } else { item.clue.runs[1..].map(run => run.name()) }
      expect names_in(clue.at("references")) == model.referred_to(item).map(run => run.name())
    }
  }
}

fn names_in(links: json.Node) -> List<Text> {
  if not links.has_value() { return [] }
  links.items().list().map(link => "{link.at("number").int()} {link.at("direction").text()}")
}

fn style_fields(marks: [Mark]) -> Text {
  var fields = List<Text>(), sides = ""
  if marks.has(:bar_right) { sides += "R" }
  if marks.has(:bar_below) { sides += "B" }
  if sides != "" { fields.push(`"barred":"` + sides + `"`) }
  if marks.has(:circle) { fields.push(`"shapebg":"circle"`) }
  if marks.has(:shading) { fields.push(`"highlight":true`) }
  fields.join(",")
}

test "the file has the model's grid, marks and solution" (seed: u64) {
  sample = samples.make(seed)
  file = json.parse(render(helpers.crossword_for(sample)))
  expect file.at("dimensions").at("height").int() == sample.squares.size
  expect file.at("dimensions").at("width").int() == sample.squares[0].size

  (block, empty) = (file.at("block"), file.at("empty"))
  cells = model.grid(sample, (letters, number, marks) => {
    cell = if number is some(shown) {
      "{shown}"
    } else if letters == "" {
      block.json()
    } else {
      empty.json()
    }

    if marks.is_empty() {
      cell
    } else {
      `{"cell":` + cell + `,"style":{` + style_fields(marks) + "}}"
    }
  })

  expect file.at("puzzle").json() == "[{cells.map(row => "[{row.join(",")}]").join(",")}]"
  expect file.at("solution").decode<List<List<Text>>>()
    == sample.squares.map(row => row.map(letters => if letters == "" {
      block.text()
    } else {
      letters
    }))

  // A player mustn't take a square's letters for one of these marks.
  for mark in [block, empty] {
    expect not sample.squares.flatten().has(mark.json().replace(`"`, ""))
  }
}

test "a clue and the note have just the setter's italics, in lower case" {
  (typed, source) = each(
    ("<I>Tom & Jerry</I> cat", "<i>Tom &amp; Jerry</i> cat"),
    ("<i>un</i>hap<i>p</i><i>y</i>", "<i>un</i>hap<i>p</i><i>y</i>"),
    (`<i>The {AB}</i> or {AC}`, "<i>The 1 Across</i> or 1 Down"),
    (`\<i>a <i><b>\</I></i> &lt;i&gt;`, "&lt;i&gt;a <i>&lt;b&gt;&lt;/I&gt;</i> &amp;lt;i&amp;gt;"),
    ("<<i></i>i>a", "&lt;i&gt;a"),
    ("<i> a </i> b <i> c </i>", "<i>a </i>b <i>c</i>"),
    (`\1<i>0 down</i>, {AB} <i>\d</i>own`, "1<i>0 down</i>, 1 Across <i>d</i>own"),
  )
  crossword = helpers.crossword_of(["AB", "C#"], ["AB: {typed}", "AC: Current"], ["Note: {typed}"])
  file = json.parse(render(crossword))
  expect file.at("intro").text() == source
  expect file.at("clues").at("Across").items().list()[0].at("clue").text() == source
}
