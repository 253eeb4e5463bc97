test "a byte with holes from both readers is mixed" {
  expect source(0b11, first: 0b01, second: 0b10) == :mixed
}
