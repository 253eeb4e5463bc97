// Some neighboring positions in a list, such as the rows of a block or its bytes in one reading.

// It stops just before `end`.
pub data Range { start: Int, end: Int }

pub fn Range.size(self) -> Int { @end - @start }

pub fn Range.middle(self) -> Int { (@start + @end) / 2 }

pub fn Range.has(self, at: Int) -> Bool { @start <= at < @end }

pub fn Range.overlaps(self, other: Range) -> Bool { @start < other.end and other.start < @end }

// Returns the items at these positions.
pub fn Range.of<T>(self, items: [T]) -> [T] {
  require 0 <= @start <= @end <= items.size

  claim result == items[@start..@end]

  items[@start..@end]
}

test "a range has its start, but not its end" {
  range = Range { start: 1, end: 3 }
  expect range.of([5, 6, 7, 8]) == [6, 7] and range.size() == 2
  expect [0, 1, 2, 3].map(at => range.has(at)) == [false, true, true, false]
  expect range.overlaps(Range { start: 2, end: 5 })
  expect not range.overlaps(each(Range { start: 0, end: 1 }, Range { start: 3, end: 5 }))
}
