fn pin_of(text: Str) -> List<(Int, Direction)>? {
  read(text, Line { number: 1, text }).pin
    .map(names => names.map(name => (name.number, name.direction)))
}

test "an entry can be named in several ways" {
  expect pin_of("ERA") is none
  expect pin_of(each("ERA @ 14 Across", "ERA@14a", "ERA @ 14-across")) == [(14, :across)]
  expect pin_of(each("NEW ERA @ 3D + 1 Across", "NEW ERA @ 3 down, 1A"))
    == [(3, :down), (1, :across)]
}

test "a pin needs a number and a direction for each entry" {
  pin = each("", "14", "Across", "1A +", "1 Up", "99999999999999999999A")
  expect pin_of("ERA @ {pin}") fails Query { line: 1, .. }
}
