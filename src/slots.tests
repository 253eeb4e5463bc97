fn choices(first: u8?, second: u8?, unreliable: u8) -> List<Pick> {
  Slot(Row { first, second }, unreliable).choices
}

test "a row is what either reader saw" {
  expect choices(7, 7, 0xff) == [7]
  expect choices(0b011, 0b110, 0) == [0b011, 0b110]
  expect choices(7, none, 0xff) == [7, none] and choices(none, 7, 0xff) == [none, 7]
}

test "an unreliable hole may come from the other reader" {
  expect choices(0b011, 0b110, 0b100) == [0b011, 0b110, 0b111, 0b010]
  expect choices(0b011, 0b110, 0b010) == [0b011, 0b110]
}

test "a byte is a choice if its reliable holes are one reader's, and the rest either's" (
  first: u8,
  second: u8,
  unreliable: u8,
) {
  offered = choices(first, second, unreliable)
  expect Set.of(offered).size == offered.size
  for number in 0..256 {
    byte = u8(number)
    is_one_readers = [first, second].any(seen => (seen | unreliable) == (byte | unreliable))
    is_between = (byte & first & second) == (first & second) and (byte & ~(first | second)) == 0
    expect offered.has(byte) == (is_one_readers and is_between)
  }
}

test "only rows that both readers saw count against a hole" {
  aligned = [
    Row { first: 0b101, second: 0 },
    Row { first: 0, second: 4 },
    Row { first: 31, second: none },
  ]
  expect disagreements(aligned, 5) == [1, 0, 2, 0, 0]
}

test "a hole is unreliable if it stands out from the others" {
  expect unreliable_holes([0, 0, 0, 0, 0]) == 0
  expect unreliable_holes([0, 0, 4, 0, 0]) == 0 and unreliable_holes([0, 0, 5, 0, 0]) == 0b100
  expect unreliable_holes([40, 55, 38, 61, 47, 50, 44, 52]) == 0
  expect unreliable_holes([90, 2, 3, 1, 2, 0, 4, 35]) == 0b1000_0001
}
