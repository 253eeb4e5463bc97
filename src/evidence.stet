// Weighs the evidence that a stretch of aligned rows is a block.
//
// A score is roughly the number of bits by which a block explains the rows better than junk would.
// Scores only decide where the blocks lie. They never decide between a block's alternatives.
import ./alternatives
import ./layout { Layout }
import ./rows { reading }
import ./slots { Slot }

const untried_score = -1
const failed_score = -4
const wrong_size_score = -10
const mark_score = 3

// A lone row is probably real, unless it's a repeat. These are for assuming the opposite.
pub const invented_row_score = -6
const real_repeat_score = -2

// How far a block's size may be from the number of its rows that are probably real.
const max_missing_rows = 8
const max_surplus_rows = 2

// A block with more repeats than this isn't looked for.
const max_repeats = 256

// A stretch of rows that might be a block.
pub data Frame { start: Int, end: Int }

// How many rows of each kind come before some position, so that a frame's can be counted at once.
data Counts { first: Int, second: Int, real: Int, disputed: Int, punched: Int }

pub type Scorer {
  slots: [Slot],
  layout: Layout,
  limit: Int,
  first: List<u8>,
  second: List<u8>,
  before: List<Counts>,
}

pub fn Scorer.new(slots: [Slot], layout: Layout, max_alternatives: Int) -> Scorer {
  var counts = Counts { first: 0, second: 0, real: 0, disputed: 0, punched: 0 }
  var before: List<Counts> = [counts]
  for slot in slots {
    counts.first += Int(slot.row.first is not none)
    counts.second += Int(slot.row.second is not none)
    counts.real += Int(not slot.row.is_repeat)
    counts.disputed += Int(not slot.row.is_agreed())
    counts.punched += Int(not shows(slot, layout.leader) and not shows(slot, layout.gap))
    before.push(counts)
  }

  aligned = slots.map(slot => slot.row)
  Scorer {
    slots,
    layout,
    // With more alternatives than this, one would pass by chance, which is no evidence.
    limit: min(max_alternatives, 1 << (layout.checksum_bits() - 1)),
    first: reading(aligned, :first),
    second: reading(aligned, :second),
    before,
  }
}

// Returns whether the tape has such a filler, and the row could be one of its rows.
pub fn shows(slot: Slot, filler: u8?) -> Bool { filler is not none and slot.choices.has(filler) }

// Scores the frames that begin at `start`. A quick look only takes the likeliest, and only tries
// the alternatives of those that have few.
pub fn Scorer.frames_from(self, start: Int, is_quick: Bool) -> List<(Frame, Int)> {
  var scored = List<(Frame, Int)>()
  for size in @layout.sizes {
    last_end = min(start + size + max_repeats, @slots.size)
    for end in max(start + size - max_surplus_rows, start + 1)..=last_end {
      surplus = @before[end].real - @before[start].real - size
      if surplus > max_surplus_rows { break }
      if surplus < -max_missing_rows or (is_quick and surplus != 0) { continue }

      frame = Frame { start, end }
      if @can_have_size(frame, size) {
        doubt = if surplus > 0 {
          surplus * invented_row_score
        } else {
          -surplus * real_repeat_score
        }

        scored.push((frame, doubt + @score(frame, size, is_quick)))
      } else if surplus.abs() <= max_surplus_rows {
        scored.push((frame, wrong_size_score + @score_mark(frame)))
      }
    }
  }

  scored
}

fn Scorer.can_have_size(self, frame: Frame, size: Int) -> Bool {
  rows = frame.end - frame.start
  paired = @readings(frame).sum(bytes => bytes.size) - rows
  paired <= size <= rows
}

fn Scorer.readings(self, frame: Frame) -> [[u8]; 2] {
  (from, to) = (@before[frame.start], @before[frame.end])
  [@first[from.first..to.first], @second[from.second..to.second]]
}

fn Scorer.score(self, frame: Frame, size: Int, is_quick: Bool) -> Int {
  // Blank tape passes most checksums, wherever it's cut.
  if @before[frame.end].punched == @before[frame.start].punched { return 0 }
  @score_mark(frame) + @score_checksum(frame, size, is_quick)
}

fn Scorer.score_mark(self, frame: Frame) -> Int {
  if @layout.mark.is_empty() { return 0 }
  if @readings(frame).any(bytes => bytes.starts_with(@layout.mark)) {
    mark_score
  } else {
    -mark_score
  }
}

fn Scorer.score_checksum(self, frame: Frame, size: Int, is_quick: Bool) -> Int {
  // Each size that a block may have is another chance for junk to pass.
  pass_score = @layout.checksum_bits() - 1 - bits_to_choose(@layout.sizes.size)
  if @readings(frame).any(bytes => bytes.size == size and @layout.accepts(bytes)) {
    return pass_score
  }

  disputed = @before[frame.end].disputed - @before[frame.start].disputed
  if disputed == 0 { return failed_score }
  if is_quick and disputed > 4 { return untried_score }

  finding = alternatives.judge(@slots[frame.start..frame.end], @layout, @limit)
  match finding.verdict {
    :intact | :recovered | :ambiguous => pass_score - bits_to_choose(finding.tried)
    :none_pass | :wrong_size => failed_score
    :too_many | :one_reading => untried_score
  }
}

fn bits_to_choose(options: Int) -> Int { (options - 1).bit_width() }
