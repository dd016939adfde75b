# Reviews

## 2027-01-09, at 86c03e8

### What I tried

All on the built program:

- About 100 odd clues, where tags, backslashes, mentions, typed numbers and invisible characters
  meet, and 80,000 random lines of those. None caused a panic, and no italics that I looked at were
  misplaced.
- 1,500 random crosswords of up to 15 by 15, with bars, marks, squares of several letters, linked
  answers, pins and italics. Their clues in the newspaper page, the online file and the
  screen-reader text, and the online solution, all matched a separate model.
- Grids of up to 100 by 100, and grids of just 0 and 1, with long linked answers and no pins. Each
  got its queries in under a second.
- Other alphabets, a byte-order mark, CRLF, UTF-16, a manuscript given twice, each example cut short
  at every byte, and `check` piped into itself.
- Publishing through links, over the manuscript, and twice at once. No manuscript was lost, and old
  and new editions were never mixed.

I didn't see the editions in a browser, an ipuz player or a screen reader.

### Bugs, worst first

In each input, ` / ` stands for a new line.

1. **Wrong lengths are published if a remark shares their brackets.**
   - Input: `Grid: / NATO / Clues: / NATO: Western alliance (3, abbr.)`
   - Right: a query, as `(3)` and `(8, two words)` get. SPEC.md says that stated lengths match the
     grid, and NOTES.md that any other typed lengths in brackets are queried.
   - Seen: exit 0, and the page has `Western alliance (3, abbr.) (4)`. The online file and the
     screen-reader text have the wrong length too. `(8; two words)`, `(3,4, anag.)` and `(4 ltrs)`
     also get through, and right lengths are printed twice, as `(4, abbr.) (4)`.
2. **The screen-reader text turns a lone underscore into the word "blank".**
   - Input: `Note: Send entries to prize_puzzle@example.com / Grid: / CAT / Clues: / CAT: Pet`
   - Right: the address as typed. README.md and the ticket on italics say that `_` is printed as
     typed, and NOTES.md makes an exception only for a row of underscores.
   - Seen: screen-reader.txt has `Send entries to prize blank puzzle@example.com`, so a listener
     gets a wrong address, and `check` doesn't show it. The clue `_Jaws_ star` becomes
     `blank Jaws blank star`.
3. **A backslash doesn't keep a number that has a comma or a point in it.**
   - Input: `Grid: / DEPOSIT / Clues: / DEPOSIT: Put $\1,000 down`
   - Right: `Put $1,000 down (7)`. NOTES.md says that a number after a backslash is printed as
     typed.
   - Seen: exit 1, with `000 down won't follow the grid; … put \ before the number to keep it`,
     which the editor has done. `\2.5D game` is refused too. `$1,000 \down` gets round it.
4. **An entry that another answer certainly needs is offered as a second place.**
   - Input: `Grid: / CAR#GO#CARGO#PET#PET / Clues: / CARGO: x / CARPET: y / GO PET: z`
   - Right: queries for CARPET and GO PET alone, by the rule in NOTES.md. CARPET needs 1 Across
     whichever PET it takes, so CARGO can only be 3 Across.
   - Seen: CARGO is also said to fit more than one place, and the query suggests
     `CARGO @ 1 Across + 2 Across`. Typing that brings five queries. Nothing wrong is published.
5. **A Greek answer with ΐ is refused in lower case.**
   - Input: `Grid: / ΠΡΩΤΕΙΝΗ / Clues: / πρωτεΐνη: x`
   - Right: accepted as (8), as `ΠΡΩΤΕΪΝΗ: x` is. NOTES.md says that case is ignored, and so is an
     accent that the grid doesn't have.
   - Seen: exit 1, saying that the answer has a bare accent "which no square can hold".

### For the owner to decide

These follow README.md and NOTES.md, but could hurt a solver. None gets a query.

- **Should a number in brackets that touches the last word count as lengths?**
  `NGO: Many a 501(c)(3)` loses its own `(3)`, since NGO has three letters. The page has
  `Many a 501(c) (3)`, and the online clue is `Many a 501(c)`.
- **Should a mention alone in brackets be queried?** `CAT: Tom ({PET})` is printed as
  `Tom (2) (3)`, which looks like two sets of lengths.
- **Should full-width braces be queried?** `Stroke a ｛CAT｝` is printed as typed, which gives the
  answer away.
- **Should more typed references be queried?** `See also 14`, `See No. 14`, `14 D` and
  `With 14, a pet` are published in a grid that has no 14.
- **Should a backslash stay where it settles no query?** `C:\2020` is printed as `C:2020`.
