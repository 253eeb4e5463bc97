import ./rows { Row }

const four_rows = Layout { sizes: [4], checksum: :sum }

fn agreed(bytes: [u8]) -> List<Row> { bytes.map(byte => Row { first: byte, second: byte }) }

// Returns the end and the score of each frame that starts at the first row.
fn scores(aligned: [Row], layout: Layout = four_rows, is_quick: Bool = false) -> List<(Int, Int)> {
  tape = aligned.map(row => Slot(row, 0))
  Scorer(tape, layout, 4096).frames_from(0, is_quick).map(((frame, score)) => (frame.end, score))
}

test "a frame that passes scores best, and one of the wrong size worst" {
  expect scores(agreed([1, 2, 3, 6, 9, 9, 9])) == [(2, -10), (3, -10), (4, 7), (5, -10), (6, -10)]
  expect scores(agreed([1, 2, 3, 7, 9, 9, 9]), is_quick: true) == [(4, -4)]
}

test "a pass counts for less when more alternatives had the chance" {
  aligned = [Row { first: 1, second: 9 }, Row { first: 7, second: 2 }] + agreed([3, 6])
  expect scores(aligned, is_quick: true) == [(4, 5)]
}

test "a repeat is probably not on the tape, and another lone row probably is" {
  repeat = Row { first: 1, second: none, is_repeat: true }
  repeated = scores(agreed([1]) + [repeat] + agreed([3, 4, 8]))
  expect repeated.has((5, 7)) and repeated.has((4, -6))

  dropped = scores(agreed([1]) + [Row { first: 2, second: none }] + agreed([3, 6, 8]))
  expect dropped.has((4, 7)) and dropped.has((5, -10))
}

test "a mark counts for a frame, and blank tape doesn't" {
  expect scores(agreed([1, 2, 3, 6]), Layout { ..four_rows, mark: [1] }, true) == [(4, 10)]
  expect scores(agreed([1, 2, 3, 6]), Layout { ..four_rows, mark: [2] }, true) == [(4, -7)]
  expect scores(agreed([0, 0, 0, 0]), Layout { ..four_rows, leader: 0 }, true) == [(4, 0)]
}
