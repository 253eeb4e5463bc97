import ./alternatives { Finding, Verdict }
import ./evidence { Frame }
import ./framing { Span }
import ./habits { Habits }
import ./pieces { Status, examine, settle }
import ./rows { Row }

type Seen = (u8?, u8?)

const four_rows = Layout { sizes: [4], checksum: :sum }

fn slots_of(seen: [Seen]) -> List<Slot> {
  seen.map(((first, second)) => Slot(Row { first, second }, 0))
}

fn judged(block: [Slot], layout: Layout = four_rows) -> Piece {
  span = Span { kind: :block, frame: Frame { start: 0, end: block.size } }
  settle(block, examine(block, span, layout, 4096), Habits(), layout)
}

test "an ambiguous block lists the rows on which its passing alternatives differ" {
  piece = judged(slots_of([(1, 2), (2, 1), (4, 9), (7, 7)]))
  expect piece.verdict() == :ambiguous
  expect listed_rows(piece, four_rows) == [true, true, false, false]
}

test "that includes alternatives that give the same bytes" {
  piece = judged(slots_of([(1, 2), (2, 1), (4, none), (4, none), (7, 7)]))
  expect piece.status is :block(finding) and finding.passing.size == 2
  expect listed_rows(piece, four_rows) == [true, true, true, true, false]
}

test "a block that fails, is over the limit or has unsure ends lists its disputed rows" {
  status = Status.block(Finding { verdict: each(Verdict.none_pass, :too_many, :unsure_ends) })
  piece = settle(slots_of([(1, 1), (2, 3), (none, 4), (9, 9)]), status, Habits(), four_rows)
  expect listed_rows(piece, four_rows) == [false, true, true, false]
}

test "nothing else is listed" {
  verdicts: [Verdict] = [:intact, :recovered, :wrong_size, :one_reading]
  blocks = verdicts.map(verdict => Status.block(Finding { verdict }))
  for status in blocks + [Status.filler, Status.stray([])] {
    piece = settle(slots_of([(2, 3), (none, 4)]), status, Habits(), four_rows)
    expect listed_rows(piece, four_rows) == [false, false]
  }
}
