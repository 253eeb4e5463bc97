// Takes two readings through every stage, from aligning them to choosing each byte.
import ./align
import ./framing { Span }
import ./habits { Habits }
import ./layout { Layout }
import ./pieces { Piece, Status }
import ./rows { Reader }
import ./slots { Slot }

pub data Direction {
  is_first_reversed: Bool,
  are_opposed: Bool,
  is_confirmed: Bool,  // The checksums show which end of the tape is its start.
}

pub fn Direction.is_reversed(self, reader: Reader) -> Bool {
  match reader {
    :first => @is_first_reversed
    :second => @is_first_reversed != @are_opposed
  }
}

pub data Recovery {
  pieces: List<Piece>,  // From the start of the tape to its end.
  direction: Direction,
  disagreements: List<Int>,  // For each hole.
  unreliable_holes: u8,
  habits: Habits,
}

pub fn Recovery.bytes(self) -> List<u8> { slots.kept(@pieces.flat_map(piece => piece.picks)) }

pub fn Recovery.is_complete(self) -> Bool {
  @pieces.any(piece => piece.status is :block(_))
    and not @pieces.any(piece => piece.is_unresolved())
}

// One direction has to score this much more than the other to count as shown.
const direction_margin = 6

pub fn recover(first: [u8], second: [u8], layout: Layout, limit: Int) -> Recovery {
  pairing = align.pair_up(first, second)
  disagreements = slots.disagreements(pairing.rows, layout.holes)
  unreliable_holes = slots.unreliable_holes(disagreements)
  var tape = pairing.rows.map(row => Slot(row, unreliable_holes))

  (direction, spans) = find_direction(tape, pairing.are_opposed, layout, limit)
  if direction.is_first_reversed { tape.reverse() }

  statuses = spans.map(span => pieces.examine(tape, span, layout, limit))
  habits = learn_habits(tape, spans, statuses, layout)
  var settled = List<Piece>()
  for index, span in spans {
    settled.push(
      pieces.settle(tape[span.frame.start..span.frame.end], statuses[index], habits, layout)
    )
  }

  Recovery { pieces: settled, direction, disagreements, unreliable_holes, habits }
}

// Looks for blocks in both directions, and returns the spans in the one that's chosen.
fn find_direction(
  tape: [Slot],
  are_opposed: Bool,
  layout: Layout,
  limit: Int,
) -> (Direction, List<Span>) {
  forward = framing.find_blocks(tape, layout, limit)
  if layout.reads_both_ways() {
    return (Direction { is_first_reversed: false, are_opposed, is_confirmed: false }, forward.spans)
  }

  // One of two opposed readings has to be reversed, but it takes good evidence to say that both
  // are.
  backward = framing.find_blocks(tape.reversed(), layout, limit)
  lead = backward.score - forward.score
  is_first_reversed = if are_opposed { lead > 0 } else { lead >= direction_margin }
  direction = Direction {
    is_first_reversed,
    are_opposed,
    is_confirmed: lead.abs() >= direction_margin,
  }

  (direction, if is_first_reversed { backward.spans } else { forward.spans })
}

fn learn_habits(tape: [Slot], spans: [Span], statuses: [Status], layout: Layout) -> Habits {
  var habits = Habits()
  for index, span in spans {
    block = tape[span.frame.start..span.frame.end]
    if pieces.lesson(block, statuses[index], layout) is some(truth) { habits.learn(block, truth) }
  }

  habits
}
