import random
import ./alternatives { judge }
import ./answers { Answer }
import ./framing { Span }
import ./habits { Habits }
import ./pieces { settle }
import ./range { Range }
import ./statuses { Finding, Status, Verdict, examine }
import ./tapes { RowSeen, punch, slots_of }

const four_rows = Layout { sizes: [4], checksum: :sum }

fn judged(block: [Slot], layout: Layout = four_rows) -> Piece {
  span = Span { kind: :block, frame: Range { start: 0, end: block.size } }
  settle(block, examine(block, span, layout, 4096), Habits(), layout)
}

test "an ambiguous block lists the rows on which its passing alternatives differ" {
  piece = judged(slots_of([(1, 2), (2, 1), (4, 9), (7, 7)]))
  expect piece.verdict() == :ambiguous
  expect listed_rows(piece, four_rows) == [true, true, false, false]
}

test "that includes alternatives that give the same bytes" {
  piece = judged(slots_of([(1, 2), (2, 1), (4, none), (4, none), (7, 7)]))
  expect piece.status is :block(finding) and finding.passing.size == 2
  expect listed_rows(piece, four_rows) == [true, true, true, true, false]
}

test "a block that fails, is over the limit or is in doubt lists its disputed rows" {
  status = Status.block(Finding {
    verdict: each(Verdict.none_pass, :too_many, :unsure_ends, :unsure_order),
  })

  piece = settle(slots_of([(1, 1), (2, 3), (none, 4), (9, 9)]), status, Habits(), four_rows)
  expect listed_rows(piece, four_rows) == [false, true, true, false]
}

test "nothing else is listed" {
  verdicts: [Verdict] = [:intact, :recovered, :wrong_size, :one_reading]
  blocks = verdicts.map(verdict => Status.block(Finding { verdict }))
  for status in blocks + [Status.filler, Status.stray([])] {
    piece = settle(slots_of([(2, 3), (none, 4)]), status, Habits(), four_rows)
    expect listed_rows(piece, four_rows) == [false, false]
  }
}

test "whichever choices the listed rows turn out to have, at most one alternative passes" (
  seed: u32,
) {
  var rng = random.new(seed)
  for _ in 0..30 {
    // Small bytes make it common for several alternatives to pass, and to give the same bytes.
    var block = slots_of(List.filled_by(rng.between(4, 7), _ => {
      (first, second) = (some(u8(rng.below(3))), some(u8(rng.below(3))))
      kinds: [RowSeen] = [(first, second), (first, none), (none, second)]
      kinds[rng.below(3)]
    }))

    piece = judged(block)
    if piece.verdict() != :ambiguous { continue }
    for at, is_listed in listed_rows(piece, four_rows) {
      pick = block[at].choices[rng.below(block[at].choices.size)]
      if is_listed { block[at] = Slot.checked(block[at].row, pick) }
    }

    expect judge(block, four_rows, 4096).passing.size <= 1
  }
}

test "an answer that neither reader saw can leave a block ambiguous, with new rows to look at" {
  layout = Layout { sizes: [5], checksum: :sum }
  var block = slots_of([(2, 12), (12, 2), (1, 2), (3, 4), (18, 18)])
  expect listed_rows(judged(block, layout), layout) == [true, true, false, false, false]
  block[0] = Slot.checked(block[0].row, 1)
  block[1] = Slot.checked(block[1].row, 12)
  expect listed_rows(judged(block, layout), layout) == [false, false, true, true, false]
}

test "true answers to the worklist finish a tape, whichever way its readings ran" (seed: u16) {
  var rng = random.new(seed)
  layout = Layout { sizes: [24], checksum: :sum, mark: [2, 0xf1], leader: 0, gap: 0 }
  tape = punch(layout, 4, seed)

  // One block is hard to read. Its first fault is in a row that both readers get wrong.
  var readings = [copy tape, copy tape]
  start = 20 + 27 * rng.below(4)
  readings[0][start + 2] ^= 0x40
  readings[1][start + 2] ^= 0x80
  for at in start + 4..start + 24 by 2 {
    if rng.chance(0.7) { readings[rng.below(2)][at] ^= u8(1) << rng.below(4) }
  }

  is_reversed = [rng.chance(0.5), rng.chance(0.5)]
  for at in 0..2 {
    if is_reversed[at] { readings[at].reverse() }
  }

  before = recovery.recover(readings[0], readings[1], layout, 256)
  expect not before.is_complete()
  checked = rows_to_check(before, layout).filter_map(row => {
    offset = (try row.first).offset
    pick = tape[if is_reversed[0] { tape.size - 1 - offset } else { offset }]
    Answer { reader: :first, offset, pick, line: 1 }
  })

  after = recovery.recover(readings[0], readings[1], layout, 256, checked: checked)
  expect after.is_complete() and after.bytes() == tape and rows_to_check(after, layout).is_empty()
}
