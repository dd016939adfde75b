# Reviews

## 2027-01-09, at 86c03e8

### What I tried

All on the built program:

- About 100 odd clues, where tags, backslashes, mentions, typed numbers and invisible characters
  meet, and 80,000 random lines of those. None caused a panic, and no italics that I looked at were
  misplaced.
- 1,500 random crosswords of up to 15 by 15, with bars, marks, squares of several letters, linked
  answers, pins and italics. Their clues in the newspaper page, the online file and the
  screen-reader text, and the online solution, all matched a separate model.
- Grids of up to 100 by 100, and grids of just 0 and 1, with long linked answers and no pins. Each
  got its queries in under a second.
- Other alphabets, a byte-order mark, CRLF, UTF-16, a manuscript given twice, each example cut short
  at every byte, and `check` piped into itself.
- Publishing through links, over the manuscript, and twice at once. No manuscript was lost, and old
  and new editions were never mixed.

I didn't see the editions in a browser, an ipuz player or a screen reader.

### Bugs, worst first

In each input, ` / ` stands for a new line.

1. **Wrong lengths are published if a remark shares their brackets.**
   - Input: `Grid: / NATO / Clues: / NATO: Western alliance (3, abbr.)`
   - Right: a query, as `(3)` and `(8, two words)` get. SPEC.md says that stated lengths match the
     grid, and NOTES.md that any other typed lengths in brackets are queried.
   - Seen: exit 0, and the page has `Western alliance (3, abbr.) (4)`. The online file and the
     screen-reader text have the wrong length too. `(8; two words)`, `(3,4, anag.)` and `(4 ltrs)`
     also get through, and right lengths are printed twice, as `(4, abbr.) (4)`.
2. **The screen-reader text turns a lone underscore into the word "blank".**
   - Input: `Note: Send entries to prize_puzzle@example.com / Grid: / CAT / Clues: / CAT: Pet`
   - Right: the address as typed. README.md and the ticket on italics say that `_` is printed as
     typed, and NOTES.md makes an exception only for a row of underscores.
   - Seen: screen-reader.txt has `Send entries to prize blank puzzle@example.com`, so a listener
     gets a wrong address, and `check` doesn't show it. The clue `_Jaws_ star` becomes
     `blank Jaws blank star`.
3. **A backslash doesn't keep a number that has a comma or a point in it.**
   - Input: `Grid: / DEPOSIT / Clues: / DEPOSIT: Put $\1,000 down`
   - Right: `Put $1,000 down (7)`. NOTES.md says that a number after a backslash is printed as
     typed.
   - Seen: exit 1, with `000 down won't follow the grid; … put \ before the number to keep it`,
     which the editor has done. `\2.5D game` is refused too. `$1,000 \down` gets round it.
4. **An entry that another answer certainly needs is offered as a second place.**
   - Input: `Grid: / CAR#GO#CARGO#PET#PET / Clues: / CARGO: x / CARPET: y / GO PET: z`
   - Right: queries for CARPET and GO PET alone, by the rule in NOTES.md. CARPET needs 1 Across
     whichever PET it takes, so CARGO can only be 3 Across.
   - Seen: CARGO is also said to fit more than one place, and the query suggests
     `CARGO @ 1 Across + 2 Across`. Typing that brings five queries. Nothing wrong is published.
5. **A Greek answer with ΐ is refused in lower case.**
   - Input: `Grid: / ΠΡΩΤΕΙΝΗ / Clues: / πρωτεΐνη: x`
   - Right: accepted as (8), as `ΠΡΩΤΕΪΝΗ: x` is. NOTES.md says that case is ignored, and so is an
     accent that the grid doesn't have.
   - Seen: exit 1, saying that the answer has a bare accent "which no square can hold".

### For the owner to decide

These follow README.md and NOTES.md, but could hurt a solver. None gets a query.

- **Should a number in brackets that touches the last word count as lengths?**
  `NGO: Many a 501(c)(3)` loses its own `(3)`, since NGO has three letters. The page has
  `Many a 501(c) (3)`, and the online clue is `Many a 501(c)`.
- **Should a mention alone in brackets be queried?** `CAT: Tom ({PET})` is printed as
  `Tom (2) (3)`, which looks like two sets of lengths.
- **Should full-width braces be queried?** `Stroke a ｛CAT｝` is printed as typed, which gives the
  answer away.
- **Should more typed references be queried?** `See also 14`, `See No. 14`, `14 D` and
  `With 14, a pet` are published in a grid that has no 14.
- **Should a backslash stay where it settles no query?** `C:\2020` is printed as `C:2020`.

## 2027-01-09, at 54aefa2

The code hasn't changed since the review above, so its bugs and questions still stand.

### What I tried

All on the built program, and mostly where that review didn't look:

- About 40,000 random clues, notes and details with no tags. Each gave the same editions or queries
  as the build from before italics. Adding paired tags to a clue or note, outside braces, changed no
  word or query.
- 1,500 random crosswords of up to 27 by 27. The numbers, letters and marks in both drawn grids, the
  online grid and the screen reader's crossings all matched a separate model.
- 11,000 small grids with many repeated entries and no pins, against a search of every arrangement.
  Just the ambiguous ones were queried, and shuffling the clues changed no verdict.
- About 130 odd answers, pins and clues, odd names for the folder, pipes, a link, a folder or a pipe
  in an edition's place, and a write that fails.
- Very large grids. One with 21,000 clues and few repeats took about a second. Random letters with
  many repeated short entries and no pins took 15 seconds at 200 by 200, and over two minutes at 300
  by 300. I don't count that, since no setter would send such a grid.

This machine has no browser, so I too haven't seen the editions in a browser, an ipuz player or a
screen reader.

### Bugs, worst first

In each input, ` / ` stands for a new line. All three refuse good input, and publish nothing wrong.

1. **Many apostrophes and quotation marks in an answer aren't skipped.**
   - Input: `Grid: / OCLOCK / Clues: / OʼCLOCK: x`, whose apostrophe is U+02BC.
   - Right: accepted as (6), as `O’CLOCK` is. NOTES.md says that apostrophes, quotation marks and
     the like are skipped.
   - Seen: exit 1, with `OʼCLOCK isn't in the grid` and `OCLOCK … has no clue`, which don't say
     what's wrong. The Ukrainian `МʼЯЧ` fails in the same way. `«OUI»`, `„FAUST“`, `O´CLOCK` and
     `¿QUÉ PASA?` are refused for a mark "which no square can hold", though `“OUI”` and `QUÉ PASA?`
     are accepted.
2. **`publish` can't read a manuscript that's a link, if the link is in the editions' folder.**
   - Input: with a good manuscript in ../p.txt, run `ln -s ../p.txt today.txt`, and then
     `crossword publish today.txt --out .`
   - Right: the four editions. The file can be read, and no edition would replace it. `check`
     accepts it, and so does `publish` with another folder.
   - Seen: exit 2, with `"today.txt": access is denied`, and advice to edit package.stet.
3. **An answer is refused if its accent doesn't combine with its letter.**
   - Input: `Grid: / ЗАМОК / Clues: / ЗА́МОК: x`, which has a stress mark, U+0301.
   - Right: accepted as (5). NOTES.md says that an answer's accent is ignored unless the grid has
     that accented letter. Its rule against such marks is for squares.
   - Seen: exit 1, saying that the answer has a bare accent "which no square can hold". Hebrew with
     vowel points is refused too. This is like bug 5 above, but happens in capitals as well.

### For the owner to decide

README.md and NOTES.md allow these, but they could hurt a solver. None gets a query.

- **Should every number in a list of references be queried?** In `What 17-, 23- and 45-Across are`,
  only 45 is. Once the editor has made that one a mention, as the query says, the clue is accepted
  as `What 17-, 23- and 2 are` in a grid with no 17 or 23. `Both 14 Downs` is accepted too.
- **Should an answer in capitals with no braces be queried?** `DOG: See CAT` is printed as
  `See CAT (3)`, which gives CAT away. It's an easy slip, since the setter has only answers to refer
  to.
- **Should two hyphens in an answer count as a long dash?** `WAIT--WHAT` gets (4-4), while
  `WAIT—WHAT` and `WAIT -- WHAT` get (4,4). And `WHO?ME?` gets (5).
- **Should a typed count of words be checked?** `ICECREAM: Dessert (2 wds.)` is printed as
  `Dessert (2 wds.) (8)`, and `ICE CREAM: Dessert (3 words)` as `Dessert (3 words) (3,5)`.
- **Should clues that lead only to each other be queried?** `CAT: See {DOG}` with `DOG: See {CAT}`
  leaves neither with anything to solve. A clue may also mention itself, as in
  `DOG: Enemy of {DOG}`.
- **Should a mention that touches a letter be queried?** `Some {CAT}s` is printed as
  `Some 1 Acrosss` if 1 starts both directions.
- **Should the old editions outlast a write that fails?** When the first file couldn't be saved,
  `publish` exited with 3, and the folder that had held all four was empty. If solvers are served
  from that folder, they have no puzzle until a run succeeds.
