// Takes two readings through every stage, from aligning them to choosing each byte.
import ./align
import ./alternatives { has_one_answer, is_disputed, is_sole_pass }
import ./answers { Answer, are_applied }
import ./blanks
import ./counting { count_of_alternatives }
import ./direction { Direction, find_direction, is_as_given }
import ./hidden { hides_a_block, omits_lone_specks }
import ./framing {
  Span, covers, end_of, has_near_rivals, hides_no_data, is_rival, may_be_filler, overlaps,
}
import ./habits { Habits }
import ./layout { Layout }
import ./pieces { Piece }
import ./placing
import ./range { Range }
import ./rows { Reader, Row, Way, reading }
import ./slots { Slot, differences, has_every_mix, is_supported, marks_unreliable }
import ./specks
import ./statuses { Status, examine, is_sound, may_differ }

pub data Recovery {
  pieces: List<Piece>,  // From the start of the tape to its end.
  direction: Direction,
  disagreements: List<Int>,  // For each hole.
  unreliable_holes: u8,
  habits: Habits,
}

pub fn Recovery.bytes(self) -> List<u8> {
  // It's each piece's bytes in turn, with nothing added or left out.
  claim result == @pieces.flat_map(piece => piece.picks.filter_map(pick => pick))

  slots.kept(@pieces.flat_map(piece => piece.picks))
}

// There's at least one block, and all that isn't filler is an intact or a recovered block.
pub spec fn is_all_resolved(settled: [Piece]) -> Bool {
  (any piece in settled { piece.status is :block(_) }) and every piece in settled {
    piece.status is :filler
      or (piece.status is :block(finding) and finding.verdict is :intact | :recovered)
  }
}

pub fn Recovery.is_resolved(self) -> Bool {
  claim result == is_all_resolved(@pieces)

  @pieces.any(piece => piece.status is :block(_))
    and not @pieces.any(piece => piece.is_unresolved())
}

pub fn Recovery.is_complete(self) -> Bool { @is_resolved() and not @direction.is_in_doubt() }

// `given` is the way that the first reading ran, if the user knows it, and `checked` has the rows
// that they've looked at. It fails if one of those answers can't be true of its row.
pub fn recover(
  first: [u8],
  second: [u8],
  layout: Layout,
  limit: Int,
  given: Way? = none,
  checked: [Answer] = [],
) -> Recovery {
  claim if checked.is_empty() { succeeds }

  // The pieces hold every row of both readings, once and in order.
  claim if succeeds {
    reading(rows_of(result.pieces), :first) == turned(first, result.direction.of(:first))
      and reading(rows_of(result.pieces), :second) == turned(second, result.direction.of(:second))
  }

  claim if succeeds { is_as_given(result.direction, given) }

  // Checksums that can't tell one end from the other are never said to.
  claim if succeeds
      and layout.checksum is :xor | :zero_sum
      and layout.mark.is_empty()
      and layout.skip == 0 {
    result.direction.basis != :checksums
  }

  // Readings that are the same agree in every row.
  claim if succeeds and first == second { align.is_all_agreed(rows_of(result.pieces)) }

  // A byte that they agree on is written as it is, and no other is made up unless it was checked.
  claim if succeeds {
    every piece in result.pieces {
      piece.picks.size == piece.slots.size and every at, slot in piece.slots {
        (slot.row.first != slot.row.second or piece.picks[at] == slot.row.first)
          and (slot.is_checked or is_supported(slot.row, piece.picks[at]))
      }
    }
  }

  // Each answer is its row's only choice, and no other row is checked.
  claim if succeeds {
    are_applied(
      checked,
      slots_of(result.pieces),
      result.direction.first,
      result.direction.are_opposed,
    )
  }

  // An unchecked row's choices include every mix of the holes at which the readings differ most
  // often.
  claim if succeeds {
    every piece in result.pieces {
      every slot in piece.slots {
        slot.is_checked or has_every_mix(slot, result.unreliable_holes)
      }
    }
  }

  claim if succeeds {
    marks_unreliable(result.unreliable_holes, result.disagreements)
      and result.disagreements.size == layout.holes
      and every hole, count in result.disagreements {
        count == differences(rows_of(result.pieces), hole)
      }
  }

  // A block is only resolved if it's within the limit, and what's written is all that passes.
  claim if succeeds {
    every piece in result.pieces {
      if piece.verdict() is some(:intact | :recovered) {
        is_sole_pass(piece.slots, layout, piece.picks)
          and count_of_alternatives(piece.slots, layout) <= limit
      }
    }
  }

  // Every verdict is true of its block. So a disputed block is never called intact.
  claim if succeeds {
    every piece in result.pieces {
      if piece.status is :block(finding) { is_sound(finding, piece.slots, layout, limit) }
    }
  }

  // A block that has one answer is resolved, unless its ends or its order are in
  // doubt.
  claim if succeeds {
    every piece in result.pieces {
      if piece.status is :block(finding) and has_one_answer(piece.slots, layout, limit) {
        if is_disputed(piece.slots) {
          finding.verdict is :recovered | :unsure_ends | :unsure_order
        } else {
          finding.verdict is :intact | :unsure_ends
        }
      }
    }
  }

  claim if succeeds {
    every index, piece in result.pieces {
      if piece.verdict() == :unsure_ends {
        start = slots_of(result.pieces[..index]).size
        could_lie_elsewhere(slots_of(result.pieces), start, piece, layout, limit)
      }
    }
  }

  // Checking all of a block's disputed rows settles their order.
  claim if succeeds {
    every piece in result.pieces {
      if piece.verdict() == :unsure_order {
        any slot in piece.slots { slot.is_open() }
      }
    }
  }

  // Data that both readers or the user saw is never passed off as filler, which no checksum covers.
  claim if succeeds {
    every piece in result.pieces {
      if piece.status is :filler {
        every slot in piece.slots { may_be_filler(slot, layout) }
      }
    }
  }

  // Nor is a passing block that only one of them saw, or a blank one that both did.
  claim if succeeds {
    every piece in result.pieces {
      if piece.status is :filler { not hides_a_block(piece.slots, layout) }
    }
  }

  // No speck is written in filler on the word of one reader alone.
  claim if succeeds {
    every piece in result.pieces {
      if piece.status is :filler { omits_lone_specks(piece.slots, piece.picks, layout) }
    }
  }

  pairing = blanks.pair_up(first, second, layout, given, checked)
  disagreements = slots.disagreements(pairing.rows, layout.holes)
  unreliable_holes = slots.unreliable_holes(disagreements)
  var tape = pairing.rows.map(row => Slot(row, unreliable_holes))
  answers.apply(edit tape, checked, pairing.are_opposed)

  (direction, found) = find_direction(tape, pairing.are_opposed, layout, limit, given)
  proof answers.reversal_keeps_answers(checked, tape, pairing.are_opposed)
  if direction.first == :reversed { tape.reverse() }
  prove tape.map(slot => slot.row)
    == if direction.first == :reversed { pairing.rows.reversed() } else { pairing.rows }
  proof reading_reversed(pairing.rows, :first)
  proof reading_reversed(pairing.rows, :second)

  spans = placing.place_blocks(tape, found, layout, limit)
  (settled, habits) = settle_all(tape, spans, layout, limit, unreliable_holes)
  prove every slot in tape { slot.is_checked or has_every_mix(slot, unreliable_holes) }
  proof slots_are_on_tape(settled)

  Recovery { pieces: settled, direction, disagreements, unreliable_holes, habits }
}

// Judges each span, learns the readers' habits from the results, and then chooses its picks.
fn settle_all(
  tape: [Slot],
  spans: [Span],
  layout: Layout,
  limit: Int,
  unreliable: u8,
) -> (List<Piece>, Habits) {
  proved require covers(spans, tape.size) and every span in spans { has_near_rivals(span) }
  proved require every span in spans { hides_no_data(span, tape, layout) }

  claim slots_of(result.0) == tape
  claim every piece in result.0 { is_judged(piece, layout, limit) }
  claim every index, piece in result.0 {
    if piece.verdict() == :unsure_ends {
      could_lie_elsewhere(tape, slots_of(result.0[..index]).size, piece, layout, limit)
    }
  }

  is_doubted = specks.doubted_rows(tape, layout)
  statuses = spans.map(span => {
    has_doubted_mark = span.frame.of(is_doubted).has(true)
    examine(tape, span, layout, limit, unreliable, has_doubted_mark)
  })

  habits = learn_habits(tape, spans, statuses, layout)
  var settled = List<Piece>()
  for index, span in spans {
    invariant 0 <= end_of(spans[..index]) <= tape.size
    invariant slots_of(settled) == tape[..end_of(spans[..index])]
    invariant every piece in settled { is_judged(piece, layout, limit) }
    invariant every at, piece in settled {
      if piece.verdict() == :unsure_ends {
        could_lie_elsewhere(tape, slots_of(settled[..at]).size, piece, layout, limit)
      }
    }

    settled.push(pieces.settle(span.frame.of(tape), statuses[index], habits, layout))
  }

  (settled, habits)
}

// A piece's status is true of it, and if just one alternative passed, that's what's written.
spec fn is_judged(piece: Piece, layout: Layout, limit: Int) -> Bool {
  match piece.status {
    :filler => not hides_a_block(piece.slots, layout)
      and omits_lone_specks(piece.slots, piece.picks, layout)
      and every slot in piece.slots { may_be_filler(slot, layout) }
    :stray(_) => true
    :block(finding) => is_sound(finding, piece.slots, layout, limit)
      and (finding.verdict != :unsure_order or piece.slots.any(slot => slot.is_open()))
      and (finding.passing.size != 1 or piece.picks == finding.passing[0])
  }
}

pub spec fn slots_of(settled: [Piece]) -> [Slot] { settled.flat_map(piece => piece.slots) }

pub spec fn rows_of(settled: [Piece]) -> [Row] { slots_of(settled).map(slot => slot.row) }

// The block that begins at `start` may have another answer at an overlapping place.
spec fn could_lie_elsewhere(
  tape: [Slot],
  start: Int,
  block: Piece,
  layout: Layout,
  limit: Int,
) -> Bool {
  any rival: Range {
    (overlaps(rival, start, start + block.slots.size)
        or is_rival(rival, start, start + block.slots.size))
      and may_differ(tape, rival, block.picks, layout, limit)
  }
}

pub spec fn turned(bytes: [u8], way: Way) -> [u8] {
  if way == :reversed { bytes.reversed() } else { bytes }
}

proof fn slots_are_on_tape(settled: [Piece]) {
  claim every piece in settled {
    every slot in piece.slots { slots_of(settled).has(slot) }
  }
}

proof fn reading_reversed(aligned: [Row], reader: Reader) {
  claim aligned.reversed().filter_map(row => row.seen_by(reader))
    == aligned.filter_map(row => row.seen_by(reader)).reversed()
}

fn learn_habits(tape: [Slot], spans: [Span], statuses: [Status], layout: Layout) -> Habits {
  var habits = Habits()
  for index, span in spans {
    block = span.frame.of(tape)
    if pieces.lesson(block, statuses[index], layout) is some(truth) { habits.learn(block, truth) }
  }

  habits
}
