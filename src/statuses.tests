import ./framing { Rival }
import ./tapes { RowSeen, slots_of }

const three_rows = Layout { sizes: [3], checksum: :sum, leader: 0 }

// Examines the first rows as a block, which might instead lie at `rivals`.
fn verdict_of(seen: [RowSeen], rivals: List<Rival>, limit: Int = 100) -> Verdict? {
  span = Span { kind: :block, frame: Range { start: 0, end: 3 }, rivals }
  :block(finding) = examine(slots_of(seen), span, three_rows, limit) else return none
  finding.verdict
}

test "a block isn't recovered if it has another answer with its end moved" {
  longer = Rival.close(Range { start: 0, end: 4 })
  expect verdict_of([(1, 1), (2, none), (3, 3), (4, 4)], [longer]) == :unsure_ends
  expect verdict_of([(1, 1), (2, none), (3, 3), (5, 5)], [longer]) == :recovered
  expect verdict_of([(1, 1), (2, none), (3, 3), (5, 6)], [longer], limit: 1) == :unsure_ends
}

test "a block's ends aren't in doubt once its disputed rows are checked" {
  var tape = slots_of([(1, 1), (2, none), (3, 3), (4, 9)])
  span = Span {
    kind: :block,
    frame: Range { start: 0, end: 3 },
    rivals: [:close(Range { start: 1, end: 4 })],
  }

  expect examine(tape, span, three_rows, 1) is :block(Finding { verdict: :unsure_ends, .. })
  tape[1] = Slot.checked(tape[1].row, 2)
  expect examine(tape, span, three_rows, 1) is :block(Finding { verdict: :recovered, .. })
}

test "a rival that settles the disputes the same way is no objection" {
  shifted = Rival.close(Range { start: 1, end: 4 })
  expect verdict_of([(0, 0), (2, 7), (2, 2), (4, 4)], [shifted]) == :recovered
  expect verdict_of([(0, 0), (2, 7), (2, 2), (9, 9)], [shifted]) == :unsure_ends
}

test "an agreed block's ends are only in doubt if a rival with other bytes is as good" {
  seen: [RowSeen] = [(0, 0), (2, 2), (2, 2), (4, 4)]
  shifted = Range { start: 1, end: 4 }
  expect verdict_of(seen, [:close(shifted)]) == :intact
  expect verdict_of(seen, [:as_good(shifted)]) == :unsure_ends
}
