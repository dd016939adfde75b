#!/bin/sh
# Publishes a barred grid far larger than any newspaper's, of BOXES by BOXES boxes with 7 squares to
# a side and bars between them. Every square is circled, and every other row is shaded.
set -eu
boxes=${BOXES:-16}
size=$((boxes * 7))

awk -v size="$size" 'BEGIN {
  seed = 1
  print "Grid:"
  for (row = 0; row < size; row++) {
    for (column = 0; column < size; column++) {
      seed = seed * 16807 % 2147483647
      letter = sprintf("%c", 65 + seed % 26)
      printf "(%s)", letter
      if (row % 2 == 0) printf "*"
      if (column % 7 == 6 && column < size - 1) printf "|"
      if (row % 7 == 6 && row < size - 1) printf "_"
      across = "across " row " " int(column / 7)
      down = "down " column " " int(row / 7)
      answers[across] = answers[across] letter
      answers[down] = answers[down] letter
    }
    print ""
  }
  print "Clues:"
  for (entry in answers) print answers[entry] ": Word"
}' > barred

"$PROGRAM" check barred > sheet
"$PROGRAM" publish barred --out editions

expect_count() {
  found=$(grep -oE -- "$2" "$1" | wc -l)
  [ "$found" -eq "$3" ] || { echo "expected $3 of '$2' in $1, but found $found"; exit 1; }
}

entries=$((2 * size * boxes))
bars=$((2 * size * (boxes - 1)))
circled=$((size * size))
shaded=$(((size + 1) / 2 * size))

expect_count sheet 'Word \(7\)' "$entries"
test "$(grep '^Circled:' sheet | wc -w)" -eq "$((circled + 1))"
test "$(grep '^Shaded:' sheet | wc -w)" -eq "$((shaded + 1))"
for page in editions/newspaper.html editions/solution.html; do
  expect_count "$page" '<li>' "$entries"
  expect_count "$page" '<line ' "$bars"
  expect_count "$page" '<circle ' "$circled"
  expect_count "$page" '#d9d9d9' "$shaded"
done
expect_count editions/online.ipuz '"barred":"RB?"' "$((bars / 2))"
expect_count editions/online.ipuz '"barred":"R?B"' "$((bars / 2))"
expect_count editions/online.ipuz '"circle"' "$circled"
expect_count editions/online.ipuz '"highlight"' "$shaded"
expect_count editions/screen-reader.txt 'has 7 squares' "$entries"
expect_count editions/screen-reader.txt '^Row .* Across\.$' "$((circled + shaded))"
