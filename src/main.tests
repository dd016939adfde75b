// The commands, their exit codes and their files. These tests run the real main on a simulated
// machine. Other files do so too for their own subjects, by the helpers here.
import server/scenarios {
  CommandResult, check_concurrent, power_loss, read_file, run_command, write_file,
}

const pets = """
  Title: Pets
  Grid:
  CAT
  O#O
  WIN
  Clues:
  CAT: Pet
  COW: Daunt
  WINTON: Author
  """

// Runs a test's commands on a machine that has a good manuscript, and one with a misspelled answer.
pub fn with_tool(scene: fn()) {
  misspelled = pets.replace("COW:", "CAW:")
  scenarios.run(main, autostart: false, files: [("pets", pets), ("misspelled", misspelled)], scene)
}

// Expects check to print this sheet for the manuscript.
pub fn expect_sheet(text: Str, sheet: Str) {
  write_file("p.txt", text)
  expect run_command("check p.txt") == CommandResult { stdout: sheet }
}

// Expects both commands to refuse the manuscript with just this query.
pub fn expect_query(text: Str, report: Str) {
  write_file("p.txt", text)
  for command in ["check p.txt", "publish p.txt --out editions"] {
    expect run_command(command)
      == CommandResult { exit_code: 1, stderr: "{report}\n1 query to settle\n" }
  }
}

const misspelled_report = """
  line 3: COW at 1 Down (row 1, column 1) has no clue
  line 8: CAW isn't in the grid
  2 queries to settle

  """

// --- Checking ---

test "check prints the numbered clues" with scenarios {
  sheet = """
    Pets

    Across
    1. Pet (3) = CAT
    3, 2 Down. Author (6) = WINTON

    Down
    1. Daunt (3) = COW
    2. See 3

    """
  with_tool(() => {
    expect run_command("check pets") == CommandResult { stdout: sheet }
  })
}

test "check lists the queries" with scenarios {
  with_tool(() => {
    expect run_command("check misspelled")
      == CommandResult { exit_code: 1, stderr: misspelled_report }
  })
}

test "a file that can't be read, or a wrong command, exits with 2" with scenarios {
  with_tool(() => {
    expect run_command("check x")
      == CommandResult { exit_code: 2, stderr: "crossword: \"x\": no such file or folder\n" }
    write_file("latin", [0xe9])
    expect run_command("check latin").exit_code == 2
    expect run_command("pets").exit_code == 2
    expect run_command("--help").stdout.contains("usage")
  })
}

// --- Publishing ---

test "publish writes the editions" with scenarios {
  with_tool(() => {
    expect run_command("publish pets --out issues/monday") == CommandResult {}
    expect read_file("issues/monday/newspaper.html") is some(page) and page.contains("Pet (3)")
    expect read_file("issues/monday/solution.html") is some(answers) and answers.contains("WINTON")
    expect read_file("issues/monday/online.ipuz") is some(file) and file.contains(`"title":"Pets"`)
    expect read_file("issues/monday/screen-reader.txt") is some(text)
      and text.contains("Pet. 3 letters.")
  })
}

test "publish lists the queries" with scenarios {
  report = """
    line 2: DOG at 2 Across (row 1, column 5) has no clue
    line 5: DIG isn't in the grid
    2 queries to settle

    """
  with_tool(() => {
    write_file("p.txt", "Grid:\nCAT#DOG\nClues:\nCAT: Pet\nDIG: Hound\n")
    expect run_command("publish p.txt --out editions")
      == CommandResult { exit_code: 1, stderr: report }
  })
}

test "nothing is published or removed while there's a query" with scenarios {
  with_tool(() => {
    refused = CommandResult { exit_code: 1, stderr: misspelled_report }
    expect run_command("publish misspelled --out out") == refused
    expect read_file("out/newspaper.html") is none

    expect run_command("publish pets --out out") == CommandResult {}
    before = read_file("out/newspaper.html")
    expect run_command("publish misspelled --out out") == refused
    expect read_file("out/newspaper.html") == before
  })
}

test "the manuscript is never replaced" with scenarios {
  name = each("newspaper.html", "solution.html", "online.ipuz", "screen-reader.txt")
  with_tool(() => {
    write_file(name, pets)
    expect run_command("publish {name} --out .") == CommandResult {
      exit_code: 3,
      stderr: "crossword: an edition would replace the manuscript; choose another folder\n",
    }

    expect read_file(name) == pets
  })
}

test "a folder that can't be made exits with 3" with scenarios {
  with_tool(() => {
    expect run_command("publish pets --out misspelled").exit_code == 3
  })
}

// Returns the title in each edition that's in the folder.
fn published_titles() -> List<Text> {
  publishing.Edition.all.filter_map(edition => {
    contents = try read_file("out/{edition.file_name}")
    title = ["Pets", "Beasts"].first_where(each => contents.contains(each))
    copy (title else "neither title")
  })
}

test "whatever fails, old and new editions are never mixed" with scenarios {
  with_tool(() => {
    write_file("beasts", pets.replace("Pets", "Beasts"))
    expect run_command("publish pets --out out") == CommandResult {}

    var exit_code = 0
    simulate(() => {
      exit_code = run_command("publish beasts --out out").exit_code
    })

    titles = published_titles()
    expect titles.all(title => title == "Pets") or titles.all(title => title == "Beasts")
    if exit_code == 0 { expect titles == ["Beasts", "Beasts", "Beasts", "Beasts"] }

    expect run_command("publish beasts --out out") == CommandResult {}
    power_loss()
    expect published_titles() == ["Beasts", "Beasts", "Beasts", "Beasts"]
  })
}

test "two runs at once leave the editions of just one" with scenarios {
  with_tool(() => {
    write_file("beasts", pets.replace("Pets", "Beasts"))
    check_concurrent("publish pets --out out", "publish beasts --out out")
  })
}
