// These tests run the real main on a simulated machine.
import server/scenarios {
  CommandResult, check_concurrent, power_loss, read_file, run_command, write_file,
}
import ./helpers { fairground, fairground_grid }
import ./messages

const pets = """
  Title: Pets
  Grid:
  CAT
  O#O
  WIN
  Clues:
  CAT: Pet
  COW: Daunt
  WINTON: Author
  """

// Runs a test's commands on a machine that has a good manuscript, and one with a misspelled answer.
pub fn with_tool(scene: fn()) {
  misspelled = pets.replace("COW:", "CAW:")
  scenarios.run(main, autostart: false, files: [("pets", pets), ("misspelled", misspelled)], scene)
}

// Expects check to print this sheet for the manuscript.
pub fn expect_sheet(text: Str, sheet: Str) {
  write_file("p.txt", text)
  expect run_command("check p.txt") == CommandResult { stdout: sheet }
}

// Expects both commands to refuse the manuscript with just this query.
pub fn expect_query(text: Str, report: Str) {
  write_file("p.txt", text)
  for command in ["check p.txt", "publish p.txt --out editions"] {
    expect run_command(command)
      == CommandResult { exit_code: 1, stderr: "{report}\n1 query to settle\n" }
  }
}

const misspelled_report = """
  line 3: COW at 1 Down (row 1, column 1) has no clue
  line 8: CAW isn't in the grid
  2 queries to settle

  """

test "check prints the numbered clues" with scenarios {
  sheet = """
    Pets

    Across
    1. Pet (3) = CAT
    3, 2 Down. Author (6) = WINTON

    Down
    1. Daunt (3) = COW
    2. See 3

    """
  with_tool(() => {
    expect run_command("check pets") == CommandResult { stdout: sheet }
  })
}

test "check lists the queries" with scenarios {
  with_tool(() => {
    expect run_command("check misspelled")
      == CommandResult { exit_code: 1, stderr: misspelled_report }
  })
}

test "a file that can't be read, or a wrong command, exits with 2" with scenarios {
  with_tool(() => {
    expect run_command("check x")
      == CommandResult { exit_code: 2, stderr: "crossword: \"x\": no such file or folder\n" }
    write_file("latin", [0xe9])
    expect run_command("check latin").exit_code == 2
    expect run_command("pets").exit_code == 2
    expect run_command("--help").stdout.contains("usage")
  })
}

test "publish writes the editions" with scenarios {
  with_tool(() => {
    expect run_command("publish pets --out issues/monday") == CommandResult {}
    expect read_file("issues/monday/newspaper.html") is some(page) and page.contains("Pet (3)")
    expect read_file("issues/monday/solution.html") is some(answers) and answers.contains("WINTON")
    expect read_file("issues/monday/online.ipuz") is some(file) and file.contains(`"title":"Pets"`)
    expect read_file("issues/monday/screen-reader.txt") is some(text)
      and text.contains("Pet. 3 letters.")
  })
}

test "nothing is published or removed while there's a query" with scenarios {
  with_tool(() => {
    refused = CommandResult { exit_code: 1, stderr: misspelled_report }
    expect run_command("publish misspelled --out out") == refused
    expect read_file("out/newspaper.html") is none

    expect run_command("publish pets --out out") == CommandResult {}
    before = read_file("out/newspaper.html")
    expect run_command("publish misspelled --out out") == refused
    expect read_file("out/newspaper.html") == before
  })
}

test "the manuscript is never replaced" with scenarios {
  with_tool(() => {
    write_file("newspaper.html", pets)
    expect run_command("publish newspaper.html --out .") == CommandResult {
      exit_code: 3,
      stderr: "crossword: an edition would replace the manuscript; choose another folder\n",
    }

    expect read_file("newspaper.html") == pets
  })
}

test "a folder that can't be made exits with 3" with scenarios {
  with_tool(() => {
    expect run_command("publish pets --out misspelled").exit_code == 3
  })
}

// Returns the title in each edition that's in the folder.
fn published_titles() -> List<Text> {
  publishing.Edition.all.filter_map(edition => {
    contents = try read_file("out/{edition.file_name}")
    title = ["Pets", "Beasts"].first_where(each => contents.contains(each))
    copy (title else "neither title")
  })
}

test "whatever fails, old and new editions are never mixed" with scenarios {
  with_tool(() => {
    write_file("beasts", pets.replace("Pets", "Beasts"))
    expect run_command("publish pets --out out") == CommandResult {}

    var exit_code = 0
    simulate(() => {
      exit_code = run_command("publish beasts --out out").exit_code
    })

    titles = published_titles()
    expect titles.all(title => title == "Pets") or titles.all(title => title == "Beasts")
    if exit_code == 0 { expect titles == ["Beasts", "Beasts", "Beasts", "Beasts"] }

    expect run_command("publish beasts --out out") == CommandResult {}
    power_loss()
    expect published_titles() == ["Beasts", "Beasts", "Beasts", "Beasts"]
  })
}

test "two runs at once leave the editions of just one" with scenarios {
  with_tool(() => {
    write_file("beasts", pets.replace("Pets", "Beasts"))
    check_concurrent("publish pets --out out", "publish beasts --out out")
  })
}

test "check prints the note, with a number and a direction for each mention" with scenarios {
  text = """
    Title: Fairground
    Note: Start with \{STEAM ORGAN}; end with \{TREND} or \{EAGLE}.
    {fairground_grid}Clues:
    STEAM ORGAN: Calliope
    EAGLE: Bird
    SCOUT: Spy
    MOURNED: Grieved
    TREND: Fad, unlike \{EAGLE}
    """
  sheet = """
    Fairground
    Start with 1 Across, 4 Across; end with 5 Across or 2 Down.

    Across
    1, 4 Across. Calliope (5,5) = STEAM ORGAN
    4. See 1 Across
    5. Fad, unlike 2 (5) = TREND

    Down
    1. Spy (5) = SCOUT
    2. Bird (5) = EAGLE
    3. Grieved (7) = MOURNED

    """
  with_tool(() => expect_sheet(text, sheet))
}

test "a mention in the note that fits two places is queried, until it's pinned" with scenarios {
  cats = "Grid:\nCAT#CAT\nClues:\nCAT @ 1A: Pet\nCAT @ 2A: Jazz fan\n"
  places = "1 Across (row 1, column 1) or 2 Across (row 1, column 5)"
  with_tool(() => {
    expect_query(
      "Note: Start with \{CAT}\n{cats}",
      "line 1: the note mentions CAT, which could be {places}; say which, as in \{CAT @ 1 Across}",
    )
    expect_sheet(
      "Note: Start with \{CAT @ 2A}\n{cats}",
      "Crossword\nStart with 2 Across\n\nAcross\n1. Pet (3) = CAT\n2. Jazz fan (3) = CAT\n",
    )
  })
}

test "a mention in the title is queried" with scenarios {
  with_tool(
    () => expect_query(
      "Title: All about \{TREND}\n{fairground}",
      "line 1: {messages.mention_in_detail(`{TREND}`)}",
    )
  )
}

test "an ellipsis ends a word, and the comma in a thousand doesn't" with scenarios {
  text = """
    Grid:
    WAITWHAT
    ########
    ANDSO#US
    ########
    1000CUTS
    ########
    123GO###
    ########
    STLOUIS#
    Clues:
    WAIT...WHAT: Eh? (4,4)
    …AND…SO…: Therefore
    U.S.: America
    1,000 CUTS: Slow way to go
    1,2,3 GO: Starter's call
    ST.LOUIS: Arch city
    """
  sheet = """
    Crossword

    Across
    1. Eh? (4,4) = WAIT...WHAT
    2. Therefore (3,2) = …AND…SO…
    3. America (2) = U.S.
    4. Slow way to go (4,4) = 1,000 CUTS
    5. Starter's call (1,1,1,2) = 1,2,3 GO
    6. Arch city (7) = ST.LOUIS

    """
  with_tool(() => expect_sheet(text, sheet))
}

test "a barred grid is numbered by its bars" with scenarios {
  text = """
    Title: Farmyard
    Grid:
    C  A  R  T
    O| G  O  O
    W  E_ D| E
    S| Y  E  S
    Clues:
    CART: Wagon that \{COWS} may pull
    GOO: Slime
    WED: Say \{YES} at the altar
    YES: Aye
    COWS: Cattle
    AGE: Era
    RODE: Went by \{CART}
    TOES: Digits
    """
  sheet = """
    Farmyard

    Across
    1. Wagon that 1 Down may pull (4) = CART
    5. Slime (3) = GOO
    6. Say 7 at the altar (3) = WED
    7. Aye (3) = YES

    Down
    1. Cattle (4) = COWS
    2. Era (3) = AGE
    3. Went by 1 Across (4) = RODE
    4. Digits (4) = TOES

    """
  with_tool(() => expect_sheet(text, sheet))
}

test "an answer that runs on past a bar is a linked answer" with scenarios {
  text = """
    Note: Start with \{CAR}.
    Grid:
    CAR|PET
    ###I##
    ###N_##
    ###O##
    ###U##
    ###T##
    Clues:
    CARPET: Floor covering
    PIN: Tack that may hurt a \{PET}
    OUT: Not in
    """
  sheet = """
    Crossword
    Start with 1 Across.

    Across
    1, 2 Across. Floor covering (6) = CARPET
    2. See 1

    Down
    2. Tack that may hurt a 2 Across (3) = PIN
    3. Not in (3) = OUT

    """
  with_tool(() => expect_sheet(text, sheet))
}

test "a bar that strands a square, or that divides nothing, is queried" with scenarios {
  with_tool(() => {
    expect_query(
      "Grid:\nCAT|S\nClues:\nCAT: Pet\n",
      "line 2: the S at row 1, column 4 is in no entry",
    )
    expect_query(
      "Grid:\nC A T_\nO # #\nW # #\nClues:\nCAT: Pet\nCOW: Milker\n",
      "line 2: the bar beneath row 1, column 3 is against a black square",
    )
  })
}

test "a circle doesn't settle where an answer goes" with scenarios {
  places =
    "1 Across (row 1, column 1) or 2 Across (row 1, column 4); say which, as in CAT @ 1 Across"
  problem = "CAT fits more than one place: {places}"
  with_tool(() => {
    write_file("p.txt", "Grid:\n(C)AT|CAT\nClues:\nCAT: Pet\nCAT: Jazz fan\n")
    expect run_command("publish p.txt --out editions") == CommandResult {
      exit_code: 1,
      stderr: "line 4: {problem}\nline 5: {problem}\n2 queries to settle\n",
    }
  })
}

test "round brackets around two squares are queried" with scenarios {
  with_tool(
    () => expect_query(
      "Grid:\n(CA)T\nClues:\nCAT: Pet\n",
      "line 2: ( ) has to hold one white square, as in (A) or ([OUR]); other marks go after it",
    )
  )
}

test "check ends with the letters of the circled squares and the shaded ones" with scenarios {
  text = """
    Title: Fairground
    Grid:
    (S) T E A M
    C # A # ([OUR])
    O R G* A N
    U # L # E
    T R E N (D)*
    Clues:
    STEAM ORGAN: Calliope
    EAGLE: Bird
    SCOUT: Spy
    MOURNED: Grieved
    TREND: Fad
    """
  sheet = """
    Fairground

    Across
    1, 4 Across. Calliope (5,5) = STEAM ORGAN
    4. See 1 Across
    5. Fad (5) = TREND

    Down
    1. Spy (5) = SCOUT
    2. Bird (5) = EAGLE
    3. Grieved (7) = MOURNED

    Circled: S OUR D
    Shaded: G D

    """
  with_tool(() => expect_sheet(text, sheet))
}

test "bars and shading mix with black squares and squares of several letters" with scenarios {
  text = """
    Grid:
    S [TAR] |*_ O N *
    U P | F O
    N # # R
    Clues:
    STAR: Lead
    ON: Working
    UP: Awake
    FO: Folio, briefly
    SUN: Nearest \{STAR}
    OF: From
    NOR: And not
    """
  sheet = """
    Crossword

    Across
    1. Lead (4) = STAR
    2. Working (2) = ON
    4. Awake (2) = UP
    5. Folio, briefly (2) = FO

    Down
    1. Nearest 1 Across (3) = SUN
    2. From (2) = OF
    3. And not (3) = NOR

    Shaded: TAR N

    """
  with_tool(() => expect_sheet(text, sheet))
}

test "a manuscript with italics is checked without its tags, and published" with scenarios {
  text = """
    Title: Classics
    Note: With thanks to <i>The Listener</i>.
    {fairground_grid}Clues:
    STEAM: What drove the <i>Titanic</i>
    ORGAN: Instrument
    TREND: <I>Tom & Jerry</I> craze, say
    SCOUT: Narrator of <i>To Kill a Mockingbird</i>
    EAGLE: <i>Apollo 11</i> lander
    MOURNED: Grieved
    """
  sheet = """
    Classics
    With thanks to The Listener.

    Across
    1. What drove the Titanic (5) = STEAM
    4. Instrument (5) = ORGAN
    5. Tom & Jerry craze, say (5) = TREND

    Down
    1. Narrator of To Kill a Mockingbird (5) = SCOUT
    2. Apollo 11 lander (5) = EAGLE
    3. Grieved (7) = MOURNED

    """
  with_tool(() => {
    expect_sheet(text, sheet)
    expect run_command("publish p.txt --out editions") == CommandResult {}
  })
}

test "italics may hold a mention or part of a word, and a line may have several" with scenarios {
  text = """
    Note: <i>Start with \{MOURNED} today</i>, if you can.
    {fairground_grid}Clues:
    STEAM ORGAN: <i>Show Boat</i>'s music maker
    TREND: What <i>Vogue</i> and <i>Elle</i> follow
    SCOUT: Spy in <i>The \{EAGLE} Has Landed</i>
    EAGLE: Bird
    MOURNED: Was <i>un</i>happy
    """
  sheet = """
    Crossword
    Start with 3 Down today, if you can.

    Across
    1, 4 Across. Show Boat's music maker (5,5) = STEAM ORGAN
    4. See 1 Across
    5. What Vogue and Elle follow (5) = TREND

    Down
    1. Spy in The 2 Has Landed (5) = SCOUT
    2. Bird (5) = EAGLE
    3. Was unhappy (7) = MOURNED

    """
  with_tool(() => expect_sheet(text, sheet))
}

test "a tag with a backslash, and any other markup, is printed as it's typed" with scenarios {
  text = """
    Title: The \\<i> tag
    {fairground_grid}Clues:
    STEAM: *Vapor, <b>hot</b> and _wet_
    ORGAN: Between \\<i> and \\</i>, <i>a <b> stop</i>
    TREND: Fad
    SCOUT: Spy
    EAGLE: Bird
    MOURNED: Grieved
    """
  sheet = """
    The <i> tag

    Across
    1. *Vapor, <b>hot</b> and _wet_ (5) = STEAM
    4. Between <i> and </i>, a <b> stop (5) = ORGAN
    5. Fad (5) = TREND

    Down
    1. Spy (5) = SCOUT
    2. Bird (5) = EAGLE
    3. Grieved (7) = MOURNED

    """
  with_tool(() => expect_sheet(text, sheet))
}

test "italics that don't pair up, or that are in the title, are queried" with scenarios {
  with_tool(() => {
    expect_query(
      fairground.replace("Vapor", "What drove the <i>Titanic"),
      "line 8: an <i> on this line has no </i> to end its italics",
    )
    expect_query(
      "Note: With thanks to The Listener</i>.\n{fairground}",
      "line 1: an </i> on this line has no italics to end",
    )
    expect_query(
      fairground.replace("Bird", "<i>The <i>Apollo</i> story</i> lander"),
      "line 10: an <i> on this line comes while italics are already open",
    )
    expect_query(
      "Title: All about <i>Jaws</i>\n{fairground}",
      "line 1: {messages.tag_in_detail("<i>")}",
    )
  })
}

test "if one reference in a clue says Across or Down, all do" with scenarios {
  text = """
    {fairground_grid}Clues:
    STEAM: \{ORGAN} and \{SCOUT}
    ORGAN: \{TREND} or \{EAGLE}
    TREND: What \{SCOUT} follows, unlike \{MOURNED}
    SCOUT: \\17, \\23 and \{EAGLE}
    EAGLE: In 1969, \{MOURNED} no more
    MOURNED: Missed the Apollo 11 \{EAGLE}
    """
  sheet = """
    Crossword

    Across
    1. 4 Across and 1 Down (5) = STEAM
    4. 5 or 2 (5) = ORGAN
    5. What 1 Down follows, unlike 3 Down (5) = TREND

    Down
    1. 17, 23 and 2 (5) = SCOUT
    2. In 1969, 3 no more (5) = EAGLE
    3. Missed the Apollo 11 2 (7) = MOURNED

    """
  with_tool(() => expect_sheet(text, sheet))
}
