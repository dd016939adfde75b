# Notes

## Rules that must always hold

1. Every entry has exactly one clue, or a pointer to the clue that covers it.
2. The lengths that are added to a clue add up to the letters in its entries, however many a square
   holds.
3. A reference that the program writes leads to the entries that the setter meant. It says Across or
   Down whenever its number starts both, and no clue or note mixes those that do with those that
   don't.
4. An answer that fits two places is queried, and never guessed.
5. Nothing is published while a query is open.
6. The editions that are published together agree with each other and with the manuscript. Each has
   just its entries, circles and shading, and both pages and the online file have just its bars. A
   reference reads the same in all of them.
7. The newspaper page and the screen-reader text don't give the answers away, even by a mention or a
   marked square. Only a setter's own words can.
8. No entry crosses a bar, and every run of two or more white squares between bars, black squares
   and edges is an entry.
9. The pages and the online file mark just the stretches that the setter put in italics, which never
   spill past their clue or note. Nothing else that a setter types becomes markup in any edition.
10. A backslash before the number or bracket that a query quotes settles that query, and the words
    are printed as typed.

## Other rules

These add to SPEC.md and README.md, and hold within the limits that README.md lists.

### The grid

- The grid has to be a rectangle, but needn't be symmetrical or connected.
- A square holds letters of any alphabet, or the digits 0 to 9. Symbols, and accents that don't
  combine with their letter into one character, are queried.
- A row gets one query about its squares and marks at a time. Each bar at the grid's edge or against
  a black square is queried, with its row and column, once every row can be read and has the same
  width.

### Answers

- Case is ignored, except that a lower-case ΐ is refused. ß counts as SS, and the capital ẞ as a
  letter of its own.
- An accent that combines with its letter is ignored, unless the grid has that accented letter
  somewhere. Ł, Ø and Œ are letters of their own.
- A slash or a long dash ends a word. The marks `' ‘ ’ " “ ” ! ? ( )` are skipped, so O'CLOCK is
  (6).
- A linked answer takes whole entries in any order, each once, and may split in the middle of a
  word. Its clue stands at the entry where the answer begins.
- An entry isn't a second place once another answer has taken it as its only place. If CAR and PET
  have their own clues, CARPET goes in its own entry with no query. If both could be free, it's
  queried.

### References

- In a pointer, a number that starts only one entry is bare, as in See 2.
- A reference to a linked answer lists all its entries, and needs directions if they run different
  ways.
- A clue's heading, and a direction that's kept by a backslash, give its references no directions.

### Numbers typed by hand

- A typed number is taken for a reference if it follows "see", or has a direction: Across, Acr, Ac,
  Down or Dn in any case, or as in 14a, 14D and 14-D. A direction after a mention is queried too. So
  "3D", "3-D" and "Put {IT} down" each need a backslash.
- A mention that touches a digit or another mention is queried, since 1 and 2 would read as 12. A
  backslash before the digit lets it through.
- In brackets and in lists, 1,000 has four digits, so `(1,000 lbs)` and `1,000 or {CAT}` are printed
  as typed. Any other comma separates two numbers, so `(4,2,3,3, anag.)` and `17,23 or {CAT}` are
  queried.
- In a list, "and" and "or" may be in any case, and joiners may be combined, as in ", and" or
  "and/or". A long dash ends a list, but a year or a number with a backslash doesn't.
- A number in a list counts even if it touches a letter, so `U2 and {CAT}` and `{CAT} or 3rd base`
  each need a backslash. Its digits after a point count too, so `12.34 or {CAT}` isn't queried.
- Round or square brackets that hold only lengths are queried however those are written, as in
  (8letters) or (1,000). Four digits in a row, or a number such as '84, are taken for a year.
- Brackets still open with a number if a space comes first. Only the digits before a point count
  there, so (4.2.3.3, anag.) is queried, while (1.5kg) has a letter after its number and isn't.
- Around lengths, a full-width （ or ） may be paired with a plain bracket.
- A number after a backslash isn't checked against the grid, even in the note. One backslash keeps
  both numbers of `\17,23`.
- An invisible character in a clue, such as a soft hyphen, is printed, but can't avert a query.

### Italics

- Tags that pair up change no word or query. So `14 <i>Across</i>` is queried, a clue of tags alone
  is blank, and a note of tags alone is left out. If `<i>Jaws (4)</i>` has the right lengths,
  they're printed once, and upright.
- Spaces with only tags between them are one run, of which the first is kept. A stretch of italics
  with nothing in it is left out.
- A backslash straight before a tag always prints the tag. To keep a number in italics, it goes
  inside, as in `<i>\3D</i>`.

### Queries

- Queries come in rounds: lines that can't be read, then where the answers go, then references.
- A line's typed numbers are queried one at a time.
- Whatever gets a mention queried in a clue gets it queried in the note, at the note's line and in
  the same round.
- An entry that a queried answer may take isn't said to have no clue until that query is settled.

### The editions

- The screen-reader text says whether there are bars, circles or shading, and which squares of each
  entry are circled or shaded. It then lists those squares in reading order, each by its Across
  entry if it has one, and else by its Down entry.
- On both pages, a bar is at least three times as thick as a square's outline, and nothing is
  painted over it. A circle is a thin ring that fills its square, and shading is light gray.
- Numbers and letters keep clear of the marks. A ring has a gap for its square's number, and several
  letters in one square are set smaller if it's circled or the grid has bars.
- In the online file, a marked square has a style with just those that apply of `barred`, `shapebg`
  and `highlight`. The copyright is plain text, while the title, author, note and clues are HTML.
- `publish` refuses a folder in which an edition would replace the manuscript. It stops with an
  error at an edition that's a link to a file outside the folder.
