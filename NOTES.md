# Notes

## Rules that must always hold

1. Every entry has exactly one clue, or a pointer to the clue that covers it.
2. The lengths after a clue add up to the letters in its entries, however many a square holds.
3. A reference leads to the entry that the setter meant, and says Across or Down whenever its
   number starts both.
4. An answer that fits two places is queried, and never guessed.
5. Nothing is published while a query is open.
6. The editions that I publish together agree with each other.
7. The newspaper page and the screen-reader text don't give the answers away. A mention in the note
   never puts its answer there.
8. A reference in the note leads to the entries that the setter meant, and reads the same in every
   edition.
9. No entry crosses a bar, and every run of two or more white squares between bars, black squares
   and edges is an entry.
10. Every edition has just the manuscript's entries, circles and shading, and both pages and the
    online file have just its bars.
11. No mark puts a square's letters in the newspaper page or the screen-reader text.
12. The pages and the online file mark just the stretches that the setter put in italics, and
    italics never spill past their clue or note.
13. Nothing else that a setter types becomes markup in any edition.
14. A manuscript with neither `<i>` nor `</i>` gets no trace of them in any edition, even in a
    page's styles.
15. A backslash before the number or bracket that a query quotes settles that query, and the words
    are printed as typed.
16. No clue mixes references that say Across or Down with ones that don't.

## Other rules

- An entry is two or more white squares. A white square that's in no entry is queried. The grid has
  to be a rectangle, but needn't be symmetrical or connected.
- A bar ends an entry as a black square does, so an answer that runs on past one is a linked answer.
  Circles and shading change no number, clue or query.
- A mark with no square before it, the same mark twice on a square, a mark on a black square, and
  round brackets that don't hold just one white square are queried. A row gets one such query at a
  time.
- Each bar at the grid's edge or against a black square is queried, with its row and column, once
  every row can be read and has the same width.
- A square holds letters of any alphabet, or the digits 0 to 9. Symbols, and marks that don't
  combine with their letter into one character, are queried.
- Case is ignored, but ß counts as SS and the capital ẞ as a letter of its own.
- An answer's accent is ignored unless the grid has that accented letter somewhere. Ł, Ø and Œ are
  letters of their own.
- In an answer, a slash or a long dash ends a word. Apostrophes, quotation marks and the like are
  skipped, so O'CLOCK is (6).
- A linked answer takes whole entries in any order, each once, and may split in the middle of a
  word. Its clue stands at the entry where the answer begins.
- An entry that another answer certainly needs isn't a second place. If CAR and PET have their own
  clues, CARPET goes in its own entry with no query. If both could be free, it's queried.
- If the search for an answer takes over 10,000 steps, the editor is asked to name its entries.
- In a pointer, a number that starts only one entry is bare, as in See 2.
- A reference to a linked answer lists all its entries, and needs directions if they run different
  ways.
- A clue's heading, and a direction that's kept by a backslash, give its references no directions.
- Whatever gets a mention queried in a clue gets it queried in the note, at the note's line and in
  the same round.
- Lengths that a setter typed in round brackets at the very end of a clue are printed once if
  they're right. Any others that are alone in round or square brackets are queried, as is
  (8letters). A number of four digits, or one such as '84, is taken for a year.
- Brackets still open with a number if a space comes first. Only the digits before a point count
  there, so (4.2.3.3, anag.) is queried, while (1.5kg) has a letter after its number and isn't.
- A comma that marks thousands doesn't end a number, so `(1,000 lbs)` and `1,000 or {CAT}` are
  printed as typed. Any other comma separates two numbers, so `(4,2,3,3, anag.)` and
  `17,23 or {CAT}` are queried.
- A bracket that's never closed isn't queried, so `Alliance (3, abbr.` is printed as typed.
- Around lengths, the full-width （ and ） count as round brackets, even paired with a plain one. No
  other full-width character is read as a plain one, in a clue or as a mark in the grid.
- A typed number is taken for a reference if it follows "see", or has a direction: Across, Acr, Ac,
  Down or Dn in any case, or as in 14a, 14D and 14-D. A direction after a mention is queried too.
- So "3D", "3-D", "Put {IT} down" and "501(c)(3) org." each need a backslash. A bare number, as in
  "With 14, a dessert" or "Dessert, 7 letters", is printed as typed.
- In a list, "and" and "or" may be in any case, and joiners may be combined, as in ", and" or
  "and/or". A long dash ends a list, but a year or a number with a backslash doesn't. A line's
  numbers are queried one at a time.
- A number in a list counts even if it touches a letter, so `U2 and {CAT}` and `{CAT} or 3rd base`
  each need a backslash.
- A number after a backslash is printed as typed, even in the note, and isn't checked against the
  grid. Commas between digits don't end it, so one backslash keeps both numbers of `\17,23`.
- A mention that touches a digit or another mention is queried, since 1 and 2 would read as 12. A
  backslash before the digit lets it through.
- An invisible character in a clue, such as a soft hyphen, is printed, but can't avert a query.
- Tags for italics that pair up change no word or query. So `14 <i>Across</i>` is queried, a clue of
  tags alone is blank, and a note of tags alone is left out.
- Lengths are at the very end of a clue even if a tag follows them. If `<i>Jaws (4)</i>` has the
  right lengths, they're printed once, and upright.
- Spaces with only tags between them are one run, of which the first is kept. A stretch of italics
  with nothing in it is left out.
- A backslash straight before a tag always prints the tag. To keep a number in italics, it goes
  inside, as in `<i>\3D</i>`.
- Nothing tells the solver that a square holds several letters, unless the editor adds a `Note:`.
- Queries come in rounds: lines that can't be read, then where the answers go, then references.
- An entry that a queried answer may take isn't said to have no clue until that query is settled.
- In the screen-reader text, underscores in the author and the copyright are never "blank".
- The screen-reader text says whether there are bars, circles or shading, and which squares of each
  entry are circled or shaded. It then lists those squares in reading order, each by its Across
  entry if it has one, and else by its Down entry.
- On both pages, a bar is at least three times as thick as a square's outline, and nothing is
  painted over it. A circle is a thin ring that fills its square, and shading is light gray.
- Numbers and letters keep clear of the marks. A ring has a gap for its square's number, and several
  letters in one square are set smaller if it's circled or the grid has bars.
- In the online file, a marked square has a style with just those that apply of `barred`, `shapebg`
  and `highlight`.
- The newspaper page and the solution are HTML pages to print, the online file is ipuz, and the
  manuscript is a text file.
- In the online file, the copyright is plain text. The title, author, note and clues are HTML.
- A run that raises queries leaves the earlier editions as they were. One that's cut short while it
  writes may leave some editions missing, until it's run again.
- Each publishing makes new files, with the usual permissions.
- `publish` refuses a folder in which an edition would replace the manuscript. It stops with an
  error at an edition that's a link to a file outside the folder.
