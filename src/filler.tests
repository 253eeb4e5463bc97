import ./tapes { slots_of }

const marked = Layout { sizes: [8], checksum: :sum, mark: [0x80, 0x02, 0x00], leader: 0x80, gap: 0 }

test "a mark that's the leader's byte only stands out if the gaps have another" {
  expect [u8(0x00), 0x80, 0x02, 0x41].map(byte => role_of(byte, marked))
    == [:blank, :leader_or_mark, :mark, :data]
  expect role_of(0x80, Layout { ..marked, gap: each<u8?>(none, 0x80) }) == :blank
  expect role_of(0x80, Layout { ..marked, mark: [0x02] }) == :blank
}

test "a disputed row has no agreed role, but may still be filler" {
  span = slots_of([(0, 0), (0x41, 0x41), (0x41, 0), (none, 0x80), (0, 0x80), (0x41, none)])
  expect span.map(slot => agreed_role(slot.row, marked)) == [:blank, :data, none, none, none, none]
  expect span.map(slot => choice_in(slot, marked)) == [0, none, 0, 0x80, 0x80, none]
}
