fn found_in(entries: [Str], answer: Str) -> Found {
  fills: List<Fill> = entries.map(entry => entry.char_list())
  places_for(fills, answer.char_list(), List.filled(fills.size, true))
}

fn all_of(places: [Place]) -> Found { Found { places: copy places, is_complete: true } }

test "an answer fits whole entries, in any order" {
  entries: List<Str> = ["CREAM", "CAR", "ICE", "CARPET", "PET"]
  expect found_in(entries, "CAR") == all_of([[1]])
  expect found_in(entries, "ICECREAM") == all_of([[2, 0]])
  expect found_in(entries, "CARPET") == all_of([[1, 4], [3]])
  expect found_in(entries, "CARP") == all_of([])
}

test "an answer can't use one entry twice" {
  expect found_in(["BYE"], "BYEBYE") == all_of([])
  expect found_in(["BYE", "BYE"], "BYEBYE") == all_of([[0, 1], [1, 0]])
}

test "an entry that's taken is passed over" {
  fills: List<Fill> = ["ERA".char_list(), "ERA".char_list()]
  expect places_for(fills, "ERA".char_list(), [false, true]) == all_of([[1]])
}

test "a long quotation is found" {
  entries = List.filled_by(200, index => "{index.zero_pad(3)}")
  expect found_in(entries.map(entry => entry[..]), entries.join(""))
    == all_of([List.filled_by(200, index => index)])
}

test "a grid that's full of one letter doesn't hang the search" {
  entries = List.filled(80, "XXX"[..])
  expect found_in(entries, "X".repeat(60) + "Y") == Found { places: [], is_complete: false }

  many = found_in(entries, "X".repeat(60))
  expect many.places.size >= 2 and not many.is_complete
}
