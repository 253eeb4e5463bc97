// Decides what to write for each span of the tape, once its status is known.
import ./alternatives { judge }
import ./filler
import ./habits { Habits }
import ./hidden { HiddenBlock, hidden_byte, omits_lone_specks }
import ./layout { Layout }
import ./rows { Reader }
import ./slots { Pick, Slot, is_version, kept }
import ./statuses { Status, Verdict }

// A span of the tape, with the pick that's written for each of its rows.
pub type Piece {
  pub readonly slots: List<Slot>,
  pub readonly picks: List<Pick>,
  pub readonly status: Status,
}
  claim is_version(@slots, @picks)

pub fn Piece.verdict(self) -> Verdict? {
  if @status is :block(finding) { finding.verdict } else { none }
}

pub fn Piece.is_unresolved(self) -> Bool {
  match @status {
    :filler => false
    :stray(_) => true
    :block(finding) => not finding.verdict.is_resolved
  }
}

// Returns a block's contents if they're sure enough to learn from. That includes an unresolved
// block in which one reading passes as it stands, or a stuck hole would leave nothing to learn
// from.
pub fn lesson(block: [Slot], status: Status, layout: Layout) -> List<Pick>? {
  :block(finding) = status else return none
  match finding.verdict {
    :intact | :recovered => finding.passing[0]
    :ambiguous | :too_many => if passing_readings(block, layout) is [only] { only } else { none }
    :none_pass | :wrong_size | :one_reading | :unsure_ends | :unsure_order => none
  }
}

// A reading that passes as it stands counts, even if the block's alternatives can't be tried.
pub fn can_pass(block: [Slot], layout: Layout, limit: Int) -> Bool {
  not passing_readings(block, layout).is_empty()
    or not judge(block, layout, limit).passing.is_empty()
}

// The answers are put into each reading first, so that neither can overrule one.
fn passing_readings(block: [Slot], layout: Layout) -> List<List<Pick>> {
  Reader.all
    .map(reader => block.map(slot => slot.corrected(reader)))
    .filter(picks => layout.accepts(kept(picks)))
}

// Writes a version that passes if one is known, and otherwise the likeliest pick for each row.
pub fn settle(span: [Slot], status: Status, habits: Habits, layout: Layout) -> Piece {
  proved require if status is :block(finding) {
    every picks in finding.passing { is_version(span, picks) }
  }

  claim result.slots == span and result.status == status
  claim if status is :block(finding) and finding.passing is [only] { result.picks == only }
  claim if status is :filler { omits_lone_specks(span, result.picks, layout) }

  picks = match status {
    :filler => span.map(slot => filler_pick(slot, habits, layout))
    :stray(blocks) => with_blocks(stray_picks(span, habits, layout), span, blocks)
    :block(finding) => habits.likeliest_version(span, finding.passing)
      else habits.likeliest_version(span, passing_readings(span, layout))
      else likeliest_picks(span, habits)
  }

  Piece { slots: span, picks, status }
}

// A loader could take a speck for the start of a block, so one reader's word isn't enough for it.
pub fn filler_pick(slot: Slot, habits: Habits, layout: Layout) -> Pick {
  if filler.choice_in(slot, layout) is some(byte) { return byte }
  if slot.is_optional() { none } else { habits.likeliest_pick(slot) }
}

fn likeliest_picks(span: [Slot], habits: Habits) -> List<Pick> {
  span.map(slot => habits.likeliest_pick(slot))
}

// If the readers agree on nothing but filler, then any data is where one of them saw filler.
fn stray_picks(span: [Slot], habits: Habits, layout: Layout) -> List<Pick> {
  has_agreed_data =
    span.any(slot => slot.row.is_agreed() and filler.choice_in(slot, layout) is none)
  if has_agreed_data { return likeliest_picks(span, habits) }
  span.map(slot => hidden_byte(slot, layout) else habits.likeliest_pick(slot))
}

// Each block is written just as its reader saw it, whatever the other dropped or added there,
// apart from its checked rows. If two overlap, the one that's listed first wins.
fn with_blocks(take picks: List<Pick>, span: [Slot], blocks: [HiddenBlock]) -> List<Pick> {
  for block in reverse blocks {
    for at in block.rows.start..block.rows.end { picks[at] = span[at].corrected(block.reader) }
  }

  picks
}
