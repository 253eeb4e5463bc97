import ./framing { Span }
import ./range { Range }
import ./statuses { Finding, examine }
import ./tapes { RowSeen, slots_of }

const three_rows = Layout { sizes: [3], checksum: :sum, leader: 0 }

// Settles the first rows as a block.
fn first_block(seen: [RowSeen], limit: Int = 100) -> Piece {
  tape = slots_of(seen)
  span = Span { kind: :block, frame: Range { start: 0, end: 3 } }
  settle(tape[..3], examine(tape, span, three_rows, limit), Habits(), three_rows)
}

test "a recovered block is written as the alternative that passed" {
  piece = first_block([(1, 9), (8, 2), (3, 3)])
  expect piece.verdict() == :recovered and piece.picks == [1, 2, 3] and not piece.is_unresolved()
}

test "an unresolved block is written as a reading that passes, or else row by row" {
  over_limit = first_block([(9, 1), (8, 2), (3, 3)], limit: 3)
  expect over_limit.verdict() == :too_many and over_limit.is_unresolved()
  expect over_limit.picks == [1, 2, 3]
  expect first_block([(9, 1), (none, 2), (7, 7)]).picks == [9, 2, 7]
}

test "a disputed row of filler is written as filler" {
  span = slots_of([(4, 0), (none, 0), (5, 6)])
  expect settle(span, :filler, Habits(), three_rows).picks == [0, 0, 5]
}

test "a speck in a row that only one reader saw is left out of filler, but not of stray rows" {
  span = slots_of([(4, none), (0, none), (none, 4)])
  expect settle(span, :filler, Habits(), three_rows).picks == [none, 0, none]
  expect settle(span, :stray([]), Habits(), three_rows).picks == [4, 0, 4]
}

test "no guess replaces an answer, in any kind of piece" {
  answer: Pick = each(7, none)
  var span = slots_of([(1, 0), (2, none), (3, 0)])
  span[1] = Slot.checked(span[1].row, answer)
  block = HiddenBlock { reader: :first, rows: Range { start: 0, end: 3 } }
  over_limit = Status.block(Finding { verdict: :too_many })
  status = each(Status.filler, :stray([]), :stray([block]), over_limit)
  expect settle(span, status, Habits(), three_rows).picks[1] == answer
}

test "habits aren't learned from a reading that only passes against an answer" {
  var block = slots_of([(2, 1), (1, 2), (3, 3)])
  block[0] = Slot.checked(block[0].row, 1)
  expect lesson(block, :block(Finding { verdict: :too_many }), three_rows) == [1, 2, 3]
}

test "habits are learned from an unresolved block only if just one reading passes" {
  over_limit = Status.block(Finding { verdict: :too_many })
  expect lesson(slots_of([(9, 1), (8, 2), (3, 3)]), over_limit, three_rows) == [1, 2, 3]
  expect lesson(slots_of([(2, 1), (1, 2), (3, 3)]), over_limit, three_rows) is none
  expect lesson(slots_of([(1, 1), (2, 2), (3, 3)]), :stray([]), three_rows) is none
}
