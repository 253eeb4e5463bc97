import ./rows { Row }

const blank_leader = Layout { sizes: [8], checksum: :sum, leader: 0, gap: 0xff }

// One reader saw these bytes, and the other saw `other` in each of their rows.
fn is_data(seen: [u8], other: u8? = 0) -> Bool {
  holds_data(seen.map(byte => Slot(Row { first: byte, second: other }, 0)), blank_leader)
}

test "specks and stuck holes aren't data" {
  other: u8? = each(0, none)
  expect not is_data([0, 0x01, 0x10, 0x80, 0], other)
  expect not is_data([0x04, 0x04, 0x05, 0x04], other)
  expect not is_data([0xff, 0xfb, 0xfb, 0xff], other)
}

test "a garbled row is data only if no reader saw filler there" {
  expect not is_data([0, 0x07, 0]) and is_data([0, 0x07, 0], none)
}

test "two rows with three wrong holes between them are data, if they're within eight rows" {
  expect is_data([0x03, 0, 0, 0, 0, 0, 0, 0, 0x10])
  expect not is_data([0x03, 0, 0, 0, 0, 0, 0, 0, 0, 0x10])
}

test "a block with one punched row is a speck, unless the other reading has one too" {
  layout = Layout { sizes: [3], checksum: :sum, mark: [2], skip: 1, leader: 0 }
  (first, second) = ([u8(2), 0, 0, 0, 0], [u8(0), 0, 2, 0, 0])
  span = List.filled_by(5, at => Slot(Row { first: first[at], second: second[at] }, 0))
  expect hidden_blocks(span, layout).size == 2 and hidden_blocks(span[..4], layout).is_empty()
}
