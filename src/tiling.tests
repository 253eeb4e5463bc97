// A dot is a blank row, which may be left over. The blocks' checksum is xor.
fn latest_of(drawn: Str, sizes: List<Size>, present: [Tile] = []) -> List<(Int, Int)> {
  bytes = drawn.replace(".", "\0").into_bytes()
  is_spare = bytes.map(byte => byte == 0)
  Ways(bytes, is_spare, Layout { sizes, checksum: :xor })
    .latest(present)
    .map(block => (block.start, block.end))
}

test "the way with the fewest rows is taken" {
  expect latest_of("...aabccb...", [6]) == [(3, 9)]
  expect latest_of("..abba..", [6, 4, 5]) == [(2, 6)]
  expect latest_of("....", [4]) == []
}

test "of the ways with as few rows, the latest is taken" {
  expect latest_of("..a.a..", [4]) == [(2, 6)]
  expect latest_of("abba.cddc", [4, 5]) == [(0, 4), (5, 9)]
}

test "a block that also passes as shorter ones in the same rows stays as it is" {
  (whole, halves) =
    ([Tile { start: 0, end: 8 }], [Tile { start: 0, end: 4 }, Tile { start: 4, end: 8 }])
  expect latest_of("abbacddc", [8, 4], whole) == [(0, 8)]
  expect latest_of("abbacddc", [8, 4], halves) == [(0, 4), (4, 8)]
  expect latest_of("abba....", [8, 4], whole) == [(0, 4)]
}
