const two_sizes = Layout { sizes: [4, 3], checksum: :sum, mark: [2], leader: 0 }

test "a block that passes at two sizes is found at both, but is only distinct at the shorter" {
  seen: [u8] = [0, 2, 1, 3, 6, 0]
  (long, short) = (Range { start: 1, end: 5 }, Range { start: 1, end: 4 })
  expect all_blocks(seen, two_sizes) == [long, short]
  expect distinct_blocks(seen, two_sizes, :forward) == [short]
  expect distinct_blocks(seen.reversed(), two_sizes, :reversed) == [Range { start: 2, end: 5 }]
}

test "filler that passes isn't a distinct block" {
  layout = Layout { ..two_sizes, mark: [0] }
  expect all_blocks([0, 0, 0], layout).size == 1
  expect distinct_blocks([0, 0, 0], layout, each(Way.all)).is_empty()
}
