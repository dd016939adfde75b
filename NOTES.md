# Notes

## Open questions about the spec

- **Is a place that another answer needs still a place?** CARPET may be an entry of its own, and
  also be spelled by the entries CAR and PET. If CAR and PET have their own clues, only one place
  is left for CARPET, so it goes there with no query. If either could be free, it's queried.
- **Which formats?** The spec names none. The newspaper page and the solution are HTML pages to
  print, the file for online play is ipuz, and the input is the text file that README.md describes.

## Rules that must always hold

1. Every entry has exactly one clue, or a pointer to the clue that covers it.
2. The lengths after a clue match the letters in the grid, however many letters a square holds.
3. A reference leads to the entry that the setter meant, and says Across or Down whenever its
   number starts both.
4. An answer that fits two places is queried, and never guessed.
5. Nothing is published while a query is open.
6. The editions that I publish together agree with each other.
7. The newspaper page and the screen-reader text don't give the answers away.
