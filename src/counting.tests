import ./description
import ./rows { Row }

test "a size that's described twice is counted once" {
  block = [Row { first: 1, second: 2 }, Row { first: 3, second: none }].map(row => Slot(row, 0))
  expect count_within(block, description.parse("size 2 2\nchecksum sum"), 100) == 2
}

test "a count is exact up to the largest that fits in an Int" {
  lone = List.filled(67, Slot(Row { first: 1, second: none }, 0))
  layout = Layout { sizes: [33], checksum: :sum }
  expect count_within(lone[..66], layout, Int.max_value()) == 7_219_428_434_016_265_740
  expect count_within(lone, layout, Int.max_value()) is none
}
