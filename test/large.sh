#!/bin/sh
# Publishes a grid far larger than any newspaper's, of BOXES by BOXES white boxes with 7 squares to a
# side. Each Across entry is linked to a Down entry, and each clue mentions another entry. The note
# mentions every answer.
set -eu
boxes=${BOXES:-16}

awk -v boxes="$boxes" 'BEGIN {
  size = boxes * 8 - 1
  seed = 1
  for (row = 0; row < size; row++) {
    line = ""
    for (column = 0; column < size; column++) {
      if (row % 8 == 7 || column % 8 == 7) { line = line "#"; continue }
      seed = seed * 16807 % 2147483647
      letter = sprintf("%c", 65 + seed % 26)
      line = line letter
      box = int(row / 8) * boxes + int(column / 8)
      across[box * 7 + row % 8] = across[box * 7 + row % 8] letter
      down[box * 7 + column % 8] = down[box * 7 + column % 8] letter
    }
    grid = grid "\n" line
  }
  count = boxes * boxes * 7
  printf "Note:"
  for (i = 0; i < count; i++) printf " Try {%s %s}.", across[i], down[count - 1 - i]
  print "\nGrid:" grid
  print "Clues:"
  for (i = 0; i < count; i++) print across[i] " " down[count - 1 - i] ": Like {" down[i] "}"
}' > large

"$PROGRAM" publish large --out editions

answers=$((boxes * boxes * 7))
test "$(grep -c '(7,7)</li>' editions/newspaper.html)" = "$answers"
test "$(grep -c '</b> See ' editions/newspaper.html)" = "$answers"
test "$(grep -c 'text-anchor' editions/solution.html)" = "$((answers * 7))"
test "$(grep -c '14 letters: 7, then 7' editions/screen-reader.txt)" = "$answers"
test "$(grep -o '"continued"' editions/online.ipuz | wc -l)" -eq "$answers"
for edition in editions/*; do
  test "$(grep -oE 'Try [0-9]+ Across, [0-9]+ Down\.' "$edition" | wc -l)" -eq "$answers"
done

# With every mention in italics, the editions differ only by their tags.
sed 's|{[^}]*}|<i>&</i>|g' large > slanted
"$PROGRAM" publish slanted --out italics

test "$(grep -c '</i> (7,7)</li>' italics/newspaper.html)" = "$answers"
test "$(grep -o 'font-style: normal' italics/solution.html | wc -l)" -eq "$answers"
test "$(grep -o '<i>' italics/online.ipuz | wc -l)" -eq "$((answers * 2))"
for edition in editions/*; do
  sed -E 's|</?i( [^>]*)?>||g' "italics/${edition#*/}" | cmp - "$edition"
done
