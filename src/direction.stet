// Finds which end of the tape is its start, by looking for blocks from each end.
import ./alternatives { judge }
import ./filler
import ./framing { Span, covers, has_near_rivals, hides_no_data }
import ./layout { Layout }
import ./pieces
import ./rows { Reader, Way }
import ./slots { Slot }

// What says which end of the tape is its start.
pub type Basis = checksums | given | assumed

pub data Direction { first: Way, are_opposed: Bool, basis: Basis }

pub fn Direction.of(self, reader: Reader) -> Way {
  match reader {
    :first => @first
    :second => @first.of_second(@are_opposed)
  }
}

// One of two opposed readings is reversed, so to assume which is a coin toss.
pub fn Direction.is_in_doubt(self) -> Bool { @are_opposed and @basis == :assumed }

// One direction has to score this much more than the other to count as shown.
const direction_margin = 6

// A direction that's given is followed, and no other is called given.
pub spec fn is_as_given(direction: Direction, given: Way?) -> Bool {
  way = given else return direction.basis != :given
  direction.basis == :given and direction.of(:first) == way
}

// Looks for blocks in the given direction, or else in both, and returns the spans in the one that's
// chosen.
pub fn find_direction(
  tape: [Slot],
  are_opposed: Bool,
  layout: Layout,
  limit: Int,
  given: Way?,
) -> (Direction, List<Span>) {
  claim is_as_given(result.0, given)
  claim if layout.reads_both_ways() { result.0.basis != :checksums }
  claim result.0.are_opposed == are_opposed and covers(result.1, tape.size)
  claim every span in result.1 { has_near_rivals(span) }
  claim every span in result.1 {
    if result.0.first == :reversed {
      hides_no_data(span, tape.reversed(), layout)
    } else {
      hides_no_data(span, tape, layout)
    }
  }

  if given is some(way) {
    direction = Direction { first: way, are_opposed, basis: :given }
    found = match way {
      :forward => framing.find_blocks(tape, layout, limit)
      :reversed => framing.find_blocks(tape.reversed(), layout, limit)
    }

    return (direction, found.spans)
  }

  forward = framing.find_blocks(tape, layout, limit)
  if layout.reads_both_ways() {
    return (Direction { first: :forward, are_opposed, basis: :assumed }, forward.spans)
  }

  // One of two opposed readings has to be reversed, but it takes good evidence to say that both
  // are.
  backward = framing.find_blocks(tape.reversed(), layout, limit)
  lead = backward.score - forward.score
  favors_backward = if are_opposed { lead > 0 } else { lead >= direction_margin }

  // Blocks may pass both ways, and score more in one just because they're cut into more pieces.
  is_ambiguous = match (are_opposed, favors_backward) {
    (true, true) => passes_throughout(tape, forward.spans, layout, limit)
    (true, false) => passes_throughout(tape.reversed(), backward.spans, layout, limit)
    (false, true) => can_pass_forward(tape, forward.spans, backward.spans, layout, limit)
    (false, false) => false
  }

  is_shown = lead.abs() >= direction_margin and not is_ambiguous
  basis: Basis = if is_shown { :checksums } else { :assumed }
  if favors_backward and (are_opposed or not is_ambiguous) {
    (Direction { first: :reversed, are_opposed, basis }, backward.spans)
  } else {
    (Direction { first: :forward, are_opposed, basis }, forward.spans)
  }
}

// Returns whether there's a block, and all that isn't filler is a block that can pass.
fn passes_throughout(tape: [Slot], spans: [Span], layout: Layout, limit: Int) -> Bool {
  spans.any(span => span.kind == :block) and spans.all(span => match span.kind {
    :filler => true
    :stray => false
    :block => not judge(span.frame.of(tape), layout, limit).passing.is_empty()
  })
}

// Returns whether there's a block, and every block can pass forward. That includes any that were
// only found backward, so stray rows may be a title, but mustn't hold one of those.
fn can_pass_forward(
  tape: [Slot],
  forward: [Span],
  backward: [Span],
  layout: Layout,
  limit: Int,
) -> Bool {
  blocks = forward.filter(span => span.kind == :block)
  all_pass = blocks.all(span => pieces.can_pass(span.frame.of(tape), layout, limit))
  if blocks.is_empty() or not all_pass { return false }

  middles =
    middles_of_blocks(tape.reversed(), backward, layout, limit).map(at => tape.size - 1 - at)
  not forward.any(span => {
    span.kind == :stray and middles.any(at => span.frame.has(at))
  })
}

// This leaves out blocks that can't pass, and those with under two rows of data, since a skipped
// row and some blank leader always pass.
fn middles_of_blocks(tape: [Slot], spans: [Span], layout: Layout, limit: Int) -> List<Int> {
  spans.filter_map(span => {
    block = span.frame.of(tape)
    is_real = span.kind == :block
      and block.count(slot => filler.choice_in(slot, layout) is none) >= 2
      and pieces.can_pass(block, layout, limit)
    if is_real { span.frame.middle() } else { none }
  })
}
