// A dot is a blank row, which may be left over unless there are no gaps and it's between others.
// The blocks' checksum is xor.
fn placed(
  drawn: Str,
  sizes: List<Size>,
  present: [Range] = [],
  has_gaps: Bool = true,
) -> List<Placement> {
  bytes = drawn.replace(".", "\0").into_bytes()
  is_spare = List.filled_by(bytes.size, at => {
    bytes[at] == 0 and (has_gaps or bytes[..at + 1].max() == 0 or bytes[at..].max() == 0)
  })

  Tilings(bytes, is_spare, Layout { sizes, checksum: :xor }).latest(present)
}

fn latest_of(drawn: Str, sizes: List<Size>, present: [Range] = []) -> List<(Int, Int)> {
  placed(drawn, sizes, present).map(block => (block.tile.start, block.tile.end))
}

test "the way with the fewest rows is taken" {
  expect latest_of("...aabccb...", [6]) == [(3, 9)]
  expect latest_of("..abba..", [6, 4, 5]) == [(2, 6)]
  expect latest_of("....", [4]) == []
}

test "of the ways with as few rows, the latest is taken" {
  expect latest_of("..a.a..", [4]) == [(2, 6)]
  expect latest_of("abba.cddc", [4, 5]) == [(0, 4), (5, 9)]
}

test "a block that also passes as shorter ones in the same rows stays as it is" {
  (whole, halves) =
    ([Range { start: 0, end: 8 }], [Range { start: 0, end: 4 }, Range { start: 4, end: 8 }])
  expect latest_of("abbacddc", [8, 4], whole) == [(0, 8)]
  expect latest_of("abbacddc", [8, 4], halves) == [(0, 4), (4, 8)]
  expect latest_of("abba....", [8, 4], whole) == [(0, 4)]
}

fn doubts(drawn: Str, sizes: List<Size>, has_gaps: Bool = true) -> List<Bool> {
  placed(drawn, sizes, [], has_gaps).map(block => block.other is not none)
}

test "a block only has another place if a way with as few rows gives it other bytes" {
  expect doubts(".abba..a.a..cddc.", [4]) == [false, true, false]
  expect doubts("..abba..", [4, 5]) == [false]
  expect doubts("abbacddc", [4, 8]) == [false, false]
}

test "without gaps, blocks slide together or trade a row, and a blank one keeps its bytes" {
  expect doubts("..aa......bb..", [4], has_gaps: false) == [true, false, true]
  expect doubts("abba.cddc", [4, 5], has_gaps: false) == [true, true]
}
