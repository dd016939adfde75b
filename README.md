# Crossword Publishing Set

This command is for a puzzles editor who receives a filled grid, and clues that are labeled only by
their answers. It finds each answer in the grid, numbers everything, adds word lengths, and writes
pointers such as See 14 Across. It then publishes a newspaper page, a solution, a file for online
play and a text for screen readers. Where something is in doubt, it asks instead of guessing.

## Checking a puzzle

A puzzle comes as one text file, which is called its manuscript. This is examples/fairground.txt:

    Title: Fairground
    Author: A. Setter
    Note: One square of {MOURNED} holds three letters.

    Grid:
    S T E A M
    C # A # [OUR]
    O R G A N
    U # L # E
    T R E N D

    Clues:
    STEAM ORGAN: Calliope in <i>Show Boat</i>
    EAGLE SCOUT: Young camper of the highest rank
    MOURNED: Grieved, perhaps for the days of the {STEAM ORGAN}
    TREND: Fashion that may run out of {STEAM}

Build the program, and check that manuscript:

    stet build -o crossword
    ./crossword check examples/fairground.txt

It prints the title, the note, and the numbered clues beside their answers:

    Fairground
    One square of 3 Down holds three letters.

    Across
    1, 4 Across. Calliope in Show Boat (5,5) = STEAM ORGAN
    4. See 1 Across
    5. Fashion that may run out of 1 Across (5) = TREND

    Down
    1. See 2
    2, 1 Down. Young camper of the highest rank (5,5) = EAGLE SCOUT
    3. Grieved, perhaps for the days of the 1 Across, 4 Across (7) = MOURNED

If anything is in doubt, you get a list of queries instead, each with its line of the manuscript.
For example, misspell an answer:

    sed 's/^TREND/TRENT/' examples/fairground.txt | ./crossword check /dev/stdin

It then prints this:

    line 10: TREND at 5 Across (row 5, column 1) has no clue
    line 16: TRENT isn't in the grid
    2 queries to settle

## Publishing it

    ./crossword publish examples/fairground.txt --out editions

This makes the same checks. If there's no query, it prints nothing, and writes four files into the
folder in place of any earlier ones:

| File | Edition |
|-|-|
| newspaper.html | The blank grid and the clues, to print from a browser |
| solution.html | The filled grid and the numbered answers |
| online.ipuz | The puzzle and its solution in the ipuz format, for online play |
| screen-reader.txt | The clues, where each entry is and what it crosses, and any circled or shaded squares |

While there's a query, both commands list it, change no file and exit with 1. They exit with 2 for a
wrong command or a file that can't be read, and with 3 if their output can't be written.

## Writing a manuscript

A manuscript is a UTF-8 text file. It may start with the details `Title:`, `Author:`, `Copyright:`
and `Note:`. Then come `Grid:` with a line for each row, and `Clues:` with a line for each clue.

### The grid

A black square is `#` or `.`, and `[OUR]` is one square that holds three letters. Spaces between
squares are optional. An entry is a run of two or more white squares, across or down. A white square
needn't be in two entries, but it has to be in one.

### Answers

Each clue starts with its answer and a colon. An answer that runs across several entries is called a
linked answer. Write it whole, and its entries are found for you.

Spaces and hyphens give the lengths, as in (5,5) or (4-2-3-3). Lengths count letters, so MOURNED is
(7). An ellipsis, which is `…` or two or more full stops in a row, ends a word, so WAIT...WHAT is
(4,4). So does a comma, unless it has a digit straight before it and exactly three straight after,
so 1,000 CUTS is (4,4). A single full stop never ends a word, so U.S.A. is (3).

If an answer fits two places, the query lists them. Say which after `@`, as in
`STEAM ORGAN @ 1 Across + 4 Across: Calliope`.

### Mentioning another answer

An answer in braces, such as `{STEAM}`, is a mention, and is printed as that answer's number. It may
be any answer or any one entry. If it fits two places, say which, as in `{STEAM @ 1A}`.

If any reference in a clue has to say Across or Down, all in that clue do, and otherwise they're
bare. So `{ORGAN} and {SCOUT}` is 4 Across and 1 Down. That doesn't change a heading or a pointer.

The note may mention an answer just as a clue may. It stands outside the lists of clues, so each
number that it gets says Across or Down. The title, the author and the copyright can't mention an
answer or have italics. Braces, tags and typed references there are queried, unless they have a
backslash.

### Numbers typed by hand

A typed number doesn't follow the grid, so these are queried:

- A reference such as 14 Across or See 14 is queried.
- In a clue or the note, a number of one to three digits is queried if it's in a list with a
  mention, before it or after, as in `17-, 23- and {EAGLE}`. A list is numbers and mentions joined
  by commas, slashes, `&`, "and" or "or", with any spaces and hyphens. Spaces or hyphens alone make
  no list, so `Apollo 11 {EAGLE}` is fine.
- Lengths in brackets are queried unless they're right, and alone in round brackets at the clue's
  end. Those are printed once.
- Anywhere in a clue, other round or square brackets are queried if they open with a number of one
  to three digits, unless a letter follows it directly. So `(3, abbr.)`, `(2 wds.)` and `(12 oz.)`
  are queried, while `(3rd ed.)`, `(1984 film)` and `(Psalm 23)` aren't.

To print such a thing as it is, put a backslash before it, as in `\10 down`, `\3D`, `{STEAM} \down`,
`\(12 oz.)`, `\（2）` or `\[2]`. That goes for `\{`, `\}` and `\\` too. A backslash keeps the whole
number, with any commas or points between its digits, as in `$\1,000 down` or `\2.5D`, and that's
what the query quotes. In a list, each queried number needs its own backslash.

### Italics and blanks

In a clue or the note, `<i>` starts italics and `</i>` ends them, in either case. They may hold part
of a word, or a whole mention, as in `<i>The {EAGLE} Has Landed</i>`. The pages and the online file
show them, while `check` and the screen-reader text give just the words. On the pages the note is in
italics already, so there they stand upright.

Tags that don't pair up on their line are queried, as is one inside other italics or in an answer.
`\<i>` and `\</i>` print the tags themselves. Anything else, such as `<b>`, `*` or `_`, is printed
as typed.

In the screen-reader text, underscores in a clue, the title or the note become "blank" if there are
two or more in a row, or one stands alone, as in `Hot _`. A single one that touches anything but a
space is printed as typed, as in `prize_puzzle@example.com` or `_Jaws_`.

### Bars, circles and shading

These marks go in any mixture with black squares. This is examples/farmyard.txt:

    Title: Farmyard

    Grid:
    (C)  A   R   T
    (O)| G*  O*  O*
    (W)  E_  D|  E
    (S)| Y   E   S

    Clues:
    CART: Wagon that {COWS} may pull
    GOO: Slime
    WED: Say {YES} at the altar
    YES: Aye
    COWS: Cattle
    AGE: Era
    RODE: Went by {CART}
    TOES: Digits

`./crossword check examples/farmyard.txt` prints this, and ends with the letters of the marked
squares:

    Farmyard

    Across
    1. Wagon that 1 Down may pull (4) = CART
    5. Slime (3) = GOO
    6. Say 7 at the altar (3) = WED
    7. Aye (3) = YES

    Down
    1. Cattle (4) = COWS
    2. Era (3) = AGE
    3. Went by 1 Across (4) = RODE
    4. Digits (4) = TOES

    Circled: C O W S
    Shaded: G O O

A `|` after a square is a bar on its right, and a `_` is a bar beneath it. A bar ends an entry as a
black square does, so an answer that runs on past one is a linked answer.

Round brackets circle one square, as in `(A)` or `([OUR])`, and a `*` after a square shades it.
Circles and shading change no number, clue or query.

Several marks may follow a square and its brackets in any order, with or without spaces, as in
`(A)*_|`. They take no room in a row's width. A mark is queried if it has no square before it, is
given twice or is on a black square. So are round brackets that hold anything but one white square,
and a bar at the grid's edge or against a black square.

## Limits

These are limits on answers:

- An answer is refused for ʼ, ʻ, ´, «», „, ¿ or ¡, for an accent that doesn't combine with its
  letter, as in ЗА́МОК, and for a lower-case ΐ.
- Since a single full stop ends no word, ST.LOUIS is (7). Write ST. LOUIS to get (2,5).
- While one answer is queried, an entry that it's sure to need may be offered to another as a second
  place.
- If the search for an answer takes over 10,000 steps, you're asked to name its entries after `@`.

These are limits on clues:

- Typed lengths and references outside the rules above are printed unchecked, such as `(abbr., 3)`,
  `(3, abbr.` with no closing bracket, `See also 14` and any other bare number.
- `NGO: Many a 501(c)(3)` loses its own (3), which is taken for its lengths. Write `501(c)\(3)` to
  keep it.
- Full-width characters aren't read as plain ones, except for the brackets around lengths. So （４）
  and 14 （Across） are printed as typed, with no query. （3，4） opens with a plain 3, so it's
  queried, even if those are the right lengths.

These are limits on publishing:

- `publish` can't read a manuscript that's a link in the editions' folder to a file outside it.
- A write that fails, or a run that's cut short, can leave the folder with only some editions or
  with none, until you publish again.
- Each publishing makes new files, with the usual permissions, whatever the old ones had. To keep
  editions private, restrict their folder, as with `chmod 700 editions`.
- Nothing tells the solver that a square holds several letters, unless you add a `Note:`.
- The editions haven't been tried in a browser, an ipuz player or a screen reader.

## What's proved, and what's only tested

A proof covers every input, while a test covers only those that it tries. `stet prove --thorough`
checks the proofs, and `stet test --thorough --scripts` runs the tests.

### Proved

The proofs start from a manuscript that has been read. They stop at the blank grid, the note's text
and each clue's heading, text and lengths, before those are laid out in an edition. They don't cover
numbers or lengths that a setter typed.

These are proved of every crossword that's accepted:

- The entries are the grid's runs of two or more white squares between bars, black squares and
  edges, with none missed. No entry crosses a bar. Each has its number in its first square, and a
  number and a direction name at most one entry.
- The blank grid that the editions are made from has just the bars, circles and shading that were
  read. Its lists of circled and of shaded squares have just those squares, in reading order.
- Every entry has exactly one clue, or a pointer to the one clue that covers it.
- Each setter's clue stands at entries that spell its answer, and has that setter's own wording.
- The lengths that are added to a clue are its answer's, and add up to the letters in its entries.
- No answer is guessed. There's no other way to place all the answers in separate entries, given
  any places that were named after `@`.
- A mention, in a clue or the note, becomes the numbers of entries that spell it. They're the ones
  named after `@`, or else the only entry or whole linked answer that does.
- The note has the setter's own wording. Each number that it gets for a mention is that entry's own,
  and says Across or Down.
- In the text that the editions are made from, just the words and numbers between an `<i>` and the
  next `</i>` of the same clue or note are in italics. A pointer has none.
- The numbers in a clue, a heading or a pointer are those entries' own. Each says Across or Down if
  its number starts both, and names no other entry. The exception is a heading's first number, which
  is bare because it's in its direction's list.
- Either all the numbers that a clue gets for its mentions say Across or Down, or none does. They do
  just if one of them starts both, or one mention's entries run different ways.
- The newspaper page and the screen-reader text don't depend on the answers. Change the letters,
  even in marked squares, and both stay the same, as long as the places, the word lengths and all
  else are kept. A setter's own words can still give an answer away.

The check for italics is proved to accept a line's tags if they go `<i>`, `</i>` in turn and end
closed, and to refuse them otherwise.

These are proved of publishing:

- No edition is saved or removed unless the crossword was accepted. All that's ever saved is that
  crossword's editions.
- All four old editions are removed before any new one is saved, and if publishing succeeds, all
  four were saved.

### Only tested

- Reading the manuscript is only tested. That covers its squares and marks, an answer's words, the
  wording and mentions of a clue or the note, and the names after `@`. It includes dropping an
  answer's accents, and taking typed lengths off the end of a clue.
- Tests check that good manuscripts are accepted, and what the queries say. They cover numbers that
  were typed by hand, in brackets, lists or elsewhere, or that would run into a mention. They also
  cover a misplaced mark, and a mention in the title, the author or the copyright.
- Tests check that a backslash settles a query about a number or a bracket, and changes no word.
- Finding the tags for italics, checking those of each clue and the note, and querying a tag
  anywhere else are only tested. So is the rule that tags which pair up change no word or query.
- Tests check that the numbers count up from 1 in reading order, that no other square has one, and
  that circles and shading change no number, clue or query.
- Laying out each edition is only tested, and so is the rule that the editions agree. On generated
  crosswords, each is read back and compared with a plain model. That covers the note, the clues and
  answers, both drawn grids, the ipuz grid, solution and links, the screen reader's continuations,
  spoken lengths and crossings, and the marks in each. Those crosswords have up to 7 by 7 squares,
  with bars, circles, shading, repeated entries, places named after `@`, hyphens, words that are
  split across entries, squares of several letters, mentions of linked answers and italics.
- Tests check that the pages and the online file mark just the setter's italics, and close them
  before the lengths or the note's end, and that nothing else that's typed becomes markup. They also
  check which underscores are "blank" in the screen-reader text.
- Tests check that nothing is painted over a bar, and that letters and numbers of up to three digits
  keep clear of bars and rings. That's worked out from the drawing, with the widths of Helvetica's
  characters.
- Tests check that each edition gets the right file name in the folder that you chose, so that
  newspaper.html isn't the solution, and that the manuscript is never replaced.
- Simulations check that a crash, a failing disk or a second run never leaves old and new editions
  side by side.
