import ./helpers { queries_of }

test "a clue for every entry raises no query" {
  expect queries_of("ICE#CREAM#CAFE", "ice cream: x/café: x").is_empty()
}

test "a misspelled answer and the entry that it leaves are both queried" {
  expect queries_of("CAT#DOG", "CAT: x/DIG: x")
    == ["2: DOG at 2 Across (row 1, column 5) has no clue", "5: DIG isn't in the grid"]
}

test "a second clue for an entry is queried" {
  expect queries_of("CAT", "CAT: x/CAT: y") == ["5: CAT needs 1 Across, which CAT on line 4 has"]
  expect queries_of("ICE#CREAM", "ICE CREAM: x/CREAM: y")
    == ["5: CREAM needs 2 Across, which ICE CREAM on line 4 has"]
}

test "an answer that's in the grid twice is queried" {
  places = "1 Across (row 1, column 1) or 1 Down (row 1, column 1)"
  expect queries_of("ERA/R##/A##", "ERA: x/ERA: y")
    == ["6: ERA fits more than one place: {places}", "7: ERA fits more than one place: {places}"]
}

test "an answer that fits one entry or two linked ones is queried" {
  linked = "1 Across (row 1, column 1) + 2 Across (row 1, column 5)"
  expect queries_of("CAR#PET#CARPET", "CARPET: x")
    == ["4: CARPET fits more than one place: {linked} or 3 Across (row 1, column 9)"]
}

test "an answer is queried if the search for it gives up" {
  answer = "X".repeat(40) + "Y"
  expect queries_of("XX#".repeat(30), "{answer}: x").last()
    == "4: {answer} could be split among the entries in too many ways to try"
}
