// Decides the status of each span of the tape. Nothing changes it afterward.
import ./alternatives {
  Trial, is_disputed, is_in_both_readings, is_sole_pass, judge, passes, try_all,
}
import ./counting { count_of_alternatives, count_within }
import ./framing { Span, overlaps }
import ./hidden { HiddenBlock, hidden_blocks, hides_a_block, holds_data }
import ./layout { Layout }
import ./lineups
import ./range { Range }
import ./slots { Pick, Slot, kept }

pub type Status =
  | filler
  | stray(List<HiddenBlock>)  // It lists any blocks that kept it from being filler.
  | block(Finding)

// It's the outcome of the block's trial, unless just one alternative passes and that's in doubt.
pub table Verdict | is_resolved: Bool {
  intact          | true
  recovered       | true
  ambiguous       | false
  none_pass       | false
  too_many        | false
  wrong_size      | false
  one_reading     | false
  unsure_ends     | false  // The block could lie a little elsewhere.
  unsure_order    | false  // Other bytes pass if the readings are lined up otherwise.
}

// The verdict on a block, with the rest of its trial.
pub data Finding { verdict: Verdict, tried: Int = 0, passing: List<List<Pick>> = [] }

// What each verdict says of its block is true.
pub spec fn is_sound(finding: Finding, block: [Slot], layout: Layout, limit: Int) -> Bool {
  count = count_of_alternatives(block, layout)
  passing = finding.passing
  was_tried = is_in_both_readings(block) and finding.tried == count <= limit

  (every picks in passing { passes(block, layout, picks) }) and match finding.verdict {
    :intact | :recovered | :unsure_ends | :unsure_order => was_tried
      and passing.size == 1
      and is_sole_pass(block, layout, passing[0])
      and (finding.verdict == :unsure_ends or (finding.verdict != :intact) == is_disputed(block))
    :ambiguous => was_tried and passing.size > 1 and kept(passing[0]) != kept(passing[1])
    :none_pass | :wrong_size => was_tried
      and (every picks: List<Pick> { not passes(block, layout, picks) })
      and (finding.verdict == :wrong_size) == (count == 0)
    :too_many => is_in_both_readings(block) and count > limit
    :one_reading => not is_in_both_readings(block)
  }
}

// A block at this place would have too many alternatives, or one that passes with other bytes.
pub spec fn may_differ(
  tape: [Slot],
  place: Range,
  picks: [Pick],
  layout: Layout,
  limit: Int,
) -> Bool {
  opaque
  if not (0 <= place.start <= place.end <= tape.size) { return false }
  block = tape[place.start..place.end]
  count_of_alternatives(block, layout) > limit
    or any other: List<Pick> { passes(block, layout, other) and kept(other) != kept(picks) }
}

// The block may differ at one of its rivals. A close one only counts if the block is disputed.
spec fn has_rival_answer(
  tape: [Slot],
  span: Span,
  picks: [Pick],
  layout: Layout,
  limit: Int,
) -> Bool {
  require 0 <= span.frame.start <= span.frame.end <= tape.size

  any rival in span.rivals {
    match rival {
      :as_good(place) => overlaps(place, span.frame.start, span.frame.end)
        and may_differ(tape, place, picks, layout, limit)
      :close(place) => is_disputed(tape[span.frame.start..span.frame.end])
        and may_differ(tape, place, picks, layout, limit)
    }
  }
}

// `has_doubted_mark` says whether the span has a mark that was refused, and may still be a block.
pub fn examine(
  tape: [Slot],
  span: Span,
  layout: Layout,
  limit: Int,
  unreliable: u8 = 0,
  has_doubted_mark: Bool = false,
) -> Status {
  claim (result is :block(_)) == (span.kind == :block)
  claim (result is :filler)
    == (span.kind == :filler
      and not has_doubted_mark
      and not holds_data(span.frame.of(tape), layout)
      and not hides_a_block(span.frame.of(tape), layout))
  claim if result is :block(finding) { is_sound(finding, span.frame.of(tape), layout, limit) }

  claim if result is :block(finding) and finding.verdict == :unsure_ends {
    has_rival_answer(tape, span, finding.passing[0], layout, limit)
  }

  claim if result is :block(finding) and finding.verdict == :unsure_order {
    any slot in span.frame.of(tape) { slot.is_open() }
  }

  covered = span.frame.of(tape)
  match span.kind {
    :stray => :stray([])
    :filler => {
      blocks = hidden_blocks(covered, layout)
      may_hide_data = has_doubted_mark or not blocks.is_empty() or holds_data(covered, layout)
      if may_hide_data { :stray(blocks) } else { :filler }
    }
    :block => {
      trial = judge(covered, layout, limit)
      verdict = verdict_on(trial, tape, span, layout, limit, unreliable)
      :block(Finding { verdict, tried: trial.tried, passing: trial.passing })
    }
  }
}

fn verdict_on(
  trial: Trial,
  tape: [Slot],
  span: Span,
  layout: Layout,
  limit: Int,
  unreliable: u8,
) -> Verdict {
  match trial.outcome {
    :intact | :recovered if has_unsure_ends(tape, span, trial.passing[0], layout, limit) =>
      :unsure_ends
    :recovered if has_unsure_order(span.frame.of(tape), trial.passing[0], layout, unreliable) =>
      :unsure_order
    :intact => :intact
    :recovered => :recovered
    :ambiguous => :ambiguous
    :none_pass => :none_pass
    :too_many => :too_many
    :wrong_size => :wrong_size
    :one_reading => :one_reading
  }
}

// Once every disputed row is checked, the checksum decides.
fn has_unsure_order(block: [Slot], picks: [Pick], layout: Layout, unreliable: u8) -> Bool {
  block.any(slot => slot.is_open())
    and lineups.pass_otherwise(block, kept(picks), layout, unreliable)
}

// No answer can choose between places that recover the same bytes. But once every disputed row is
// checked, a close rival has nothing left to settle otherwise.
fn has_unsure_ends(tape: [Slot], span: Span, picks: [Pick], layout: Layout, limit: Int) -> Bool {
  claim if result { has_rival_answer(tape, span, picks, layout, limit) }

  has_open_rows = span.frame.of(tape).any(slot => slot.is_open())
  span.rivals.any(rival => match rival {
    :as_good(place) =>
      place.overlaps(span.frame) and gives_other_bytes(tape, place, picks, layout, limit)
    :close(place) =>
      has_open_rows and settles_otherwise(tape, place, span.frame, picks, layout, limit)
  })
}

fn gives_other_bytes(
  tape: [Slot],
  place: Range,
  picks: [Pick],
  layout: Layout,
  limit: Int,
) -> Bool {
  claim result == may_differ(tape, place, picks, layout, limit)

  block = place.of(tape)
  count_within(block, layout, limit) is none
    or try_all(block, layout).any(other => kept(other) != kept(picks))
}

// Returns whether the disputes in `frame` could come out otherwise, if its block lay at `place`.
fn settles_otherwise(
  tape: [Slot],
  place: Range,
  frame: Range,
  picks: [Pick],
  layout: Layout,
  limit: Int,
) -> Bool {
  claim if result { may_differ(tape, place, picks, layout, limit) }

  trial = judge(place.of(tape), layout, limit)
  if trial.outcome == :too_many { return true }
  for other in trial.passing {
    if kept(other) == kept(picks) { continue }
    for offset, pick in picks {
      at = frame.start + offset
      is_the_same = place.has(at) and other[at - place.start] == pick
      if not is_the_same and tape[at].is_open() { return true }
    }
  }

  false
}
