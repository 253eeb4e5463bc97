// Decides what to write for each span of the tape, and how sure that is.
import ./alternatives { Finding, Verdict, is_disputed, is_sound, judge, passes, try_all }
import ./counting { count_of_alternatives, count_within }
import ./filler
import ./hidden {
  HiddenBlock, hidden_blocks, hidden_byte, hides_a_block, holds_data, omits_lone_specks,
}
import ./framing { Span, overlaps }
import ./habits { Habits }
import ./layout { Layout }
import ./lineups
import ./range { Range }
import ./rows { Reader }
import ./slots { Pick, Slot, is_version, kept }

pub type Status =
  | filler
  | stray(List<HiddenBlock>)  // It lists any blocks that kept it from being filler.
  | block(Finding)

// A span of the tape, with the pick that's written for each of its rows.
pub type Piece {
  pub readonly slots: List<Slot>,
  pub readonly picks: List<Pick>,
  pub readonly status: Status,
}
  claim is_version(@slots, @picks)

pub fn Piece.verdict(self) -> Verdict? {
  if @status is :block(finding) { finding.verdict } else { none }
}

pub fn Piece.is_unresolved(self) -> Bool {
  match @status {
    :filler => false
    :stray(_) => true
    :block(finding) => not finding.verdict.is_resolved
  }
}

// A block at this place would have too many alternatives, or one that passes with other bytes.
pub spec fn may_differ(
  tape: [Slot],
  place: Range,
  picks: [Pick],
  layout: Layout,
  limit: Int,
) -> Bool {
  opaque
  if not (0 <= place.start <= place.end <= tape.size) { return false }
  block = tape[place.start..place.end]
  count_of_alternatives(block, layout) > limit
    or any other: List<Pick> { passes(block, layout, other) and kept(other) != kept(picks) }
}

pub fn examine(tape: [Slot], span: Span, layout: Layout, limit: Int, unreliable: u8 = 0) -> Status {
  claim (result is :block(_)) == (span.kind == :block)
  claim (result is :filler)
    == (span.kind == :filler
      and not holds_data(span.frame.of(tape), layout)
      and not hides_a_block(span.frame.of(tape), layout))
  claim if result is :block(finding) { is_sound(finding, span.frame.of(tape), layout, limit) }

  claim if result is :block(finding) and finding.verdict == :unsure_ends {
    (span.other_place is some(place)
        and overlaps(place, span.frame.start, span.frame.end)
        and may_differ(tape, place, finding.passing[0], layout, limit))
      or (is_disputed(span.frame.of(tape))
        and any rival in span.rivals { may_differ(tape, rival, finding.passing[0], layout, limit) })
  }

  claim if result is :block(finding) and finding.verdict == :unsure_order {
    any slot in span.frame.of(tape) { slot.is_open() }
  }

  covered = span.frame.of(tape)
  if span.kind == :stray { return :stray([]) }
  if span.kind == :filler {
    blocks = hidden_blocks(covered, layout)
    if blocks.is_empty() and not holds_data(covered, layout) { return :filler }
    return :stray(blocks)
  }

  var finding = judge(covered, layout, limit)

  if finding.verdict.is_resolved and could_slide(tape, span, finding.passing[0], layout, limit) {
    finding.verdict = :unsure_ends
  }

  // Once every disputed row is checked, the checksum decides these doubts.
  if finding.verdict == :recovered and covered.any(slot => slot.is_open()) {
    if is_contested(tape, span, finding.passing[0], layout, limit) {
      finding.verdict = :unsure_ends
    } else if lineups.pass_otherwise(covered, kept(finding.passing[0]), layout, unreliable) {
      finding.verdict = :unsure_order
    }
  }

  :block(finding)
}

// Returns whether the block has another place, and would have other bytes there.
fn could_slide(tape: [Slot], span: Span, picks: [Pick], layout: Layout, limit: Int) -> Bool {
  claim result
    == (span.other_place is some(place)
      and overlaps(place, span.frame.start, span.frame.end)
      and may_differ(tape, place, picks, layout, limit))

  place = span.other_place else return false
  block = place.of(tape)
  place.overlaps(span.frame)
    and (count_within(block, layout, limit) is none
      or try_all(block, layout).any(other => kept(other) != kept(picks)))
}

// Returns whether the block's disputes could come out otherwise, if it lay at one of its rivals.
fn is_contested(tape: [Slot], span: Span, picks: [Pick], layout: Layout, limit: Int) -> Bool {
  claim if result {
    any rival in span.rivals { may_differ(tape, rival, picks, layout, limit) }
  }

  for rival in span.rivals {
    finding = judge(rival.of(tape), layout, limit)
    if finding.verdict == :too_many { return true }
    for other in finding.passing {
      if kept(other) == kept(picks) { continue }
      for offset, pick in picks {
        at = span.frame.start + offset
        is_the_same = rival.has(at) and other[at - rival.start] == pick
        if not is_the_same and tape[at].is_open() { return true }
      }
    }
  }

  false
}

// Returns a block's contents if they're sure enough to learn from. That includes an unresolved
// block in which one reading passes as it stands, or a stuck hole would leave nothing to learn
// from.
pub fn lesson(block: [Slot], status: Status, layout: Layout) -> List<Pick>? {
  :block(finding) = status else return none
  match finding.verdict {
    :intact | :recovered => finding.passing[0]
    :ambiguous | :too_many => if passing_readings(block, layout) is [only] { only } else { none }
    :none_pass | :wrong_size | :one_reading | :unsure_ends | :unsure_order => none
  }
}

// A reading that passes as it stands counts, even if the block's alternatives can't be tried.
pub fn can_pass(block: [Slot], layout: Layout, limit: Int) -> Bool {
  not passing_readings(block, layout).is_empty()
    or not judge(block, layout, limit).passing.is_empty()
}

// The answers are put into each reading first, so that neither can overrule one.
fn passing_readings(block: [Slot], layout: Layout) -> List<List<Pick>> {
  Reader.all
    .map(reader => block.map(slot => slot.corrected(reader)))
    .filter(picks => layout.accepts(kept(picks)))
}

// Writes a version that passes if one is known, and otherwise the likeliest pick for each row.
pub fn settle(span: [Slot], status: Status, habits: Habits, layout: Layout) -> Piece {
  proved require if status is :block(finding) {
    every picks in finding.passing { is_version(span, picks) }
  }

  claim result.slots == span and result.status == status
  claim if status is :block(finding) and finding.passing is [only] { result.picks == only }
  claim if status is :filler { omits_lone_specks(span, result.picks, layout) }

  picks = match status {
    :filler => span.map(slot => filler_pick(slot, habits, layout))
    :stray(blocks) => with_blocks(stray_picks(span, habits, layout), span, blocks)
    :block(finding) => habits.likeliest_version(span, finding.passing)
      else habits.likeliest_version(span, passing_readings(span, layout))
      else likeliest_picks(span, habits)
  }

  Piece { slots: span, picks, status }
}

// A loader could take a speck for the start of a block, so one reader's word isn't enough for it.
pub fn filler_pick(slot: Slot, habits: Habits, layout: Layout) -> Pick {
  if filler.choice_in(slot, layout) is some(byte) { return byte }
  if slot.is_optional() { none } else { habits.likeliest_pick(slot) }
}

fn likeliest_picks(span: [Slot], habits: Habits) -> List<Pick> {
  span.map(slot => habits.likeliest_pick(slot))
}

// If the readers agree on nothing but filler, then any data is where one of them saw filler.
fn stray_picks(span: [Slot], habits: Habits, layout: Layout) -> List<Pick> {
  has_agreed_data =
    span.any(slot => slot.row.is_agreed() and filler.choice_in(slot, layout) is none)
  if has_agreed_data { return likeliest_picks(span, habits) }
  span.map(slot => hidden_byte(slot, layout) else habits.likeliest_pick(slot))
}

// Each block is written just as its reader saw it, whatever the other dropped or added there,
// apart from its checked rows. If two overlap, the one that's listed first wins.
fn with_blocks(take picks: List<Pick>, span: [Slot], blocks: [HiddenBlock]) -> List<Pick> {
  for block in reverse blocks {
    for at in block.rows.start..block.rows.end { picks[at] = span[at].corrected(block.reader) }
  }

  picks
}
