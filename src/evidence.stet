// Weighs the evidence for a frame, which is a range of aligned rows that might be a block.
//
// A score is roughly the number of bits by which a block explains the rows better than junk would.
// Scores only decide where the blocks lie. They never decide between a block's alternatives.
import ./alternatives
import ./filler { role_of }
import ./hidden { holds_data }
import ./layout { Layout }
import ./range { Range }
import ./slots { Slot }

const untried_score = -1
const failed_score = -4
const wrong_size_score = -10
const mark_score = 3

// A lone row is probably real, unless it's a repeat. These are for assuming the opposite.
const invented_row_score = -6
const real_repeat_score = -2

// This is for a row of filler that neither reader saw as filler. It's small, since a long leader
// that only one of them read may have many.
pub const misread_filler_score = -2

// How far a block's size may be from the number of its rows that are probably real.
const max_missing_rows = 8
const max_surplus_rows = 2

// A block with more repeats than this isn't looked for.
const max_repeats = 256

// Blocks aren't cut further than this inside a run of repeats, where one cut is as good as the
// next.
const max_cut_depth = 3

// A quick look at a frame reads about this many rows at most, over all its alternatives.
const quick_rows = 8192

// How many rows of each kind come before some position, so that a frame's can be counted at once.
data Counts {
  first: Int = 0,
  second: Int = 0,
  possible: Int = 0,  // The user didn't find it absent.
  real: Int = 0,
  open: Int = 0,
  punched: Int = 0,         // Neither reader saw filler.
  surely_punched: Int = 0,  // They agree on what they saw instead, or the user checked it.
  refused: Int = 0,         // It has a refused mark, and isn't checked.
  firm: Int = 0,            // It's agreed or checked, and isn't blank.
}

pub type Scorer {
  slots: [Slot],
  layout: Layout,
  limit: Int,
  first: List<u8>,  // Each reading has the answers put into it.
  second: List<u8>,
  before: List<Counts>,
}

pub fn Scorer.new(slots: [Slot], layout: Layout, max_alternatives: Int) -> Scorer {
  var counts = Counts {}
  var before: List<Counts> = [counts]
  for slot in slots {
    counts.first += Int(slot.corrected(:first) is not none)
    counts.second += Int(slot.corrected(:second) is not none)
    counts.possible += Int(not slot.is_absent())
    counts.real += Int(if slot.is_checked { not slot.is_absent() } else { not slot.row.is_repeat })
    counts.open += Int(slot.is_open())
    is_punched = not slot.is_absent() and filler.choice_in(slot, layout) is none
    counts.punched += Int(is_punched)
    counts.surely_punched += Int(is_punched and not slot.is_open())
    counts.refused += Int(slot.is_open() and slot.row.refused_mark is not none)
    counts.firm += Int(slot.choices is [some(byte)] and role_of(byte, layout) != :blank)
    before.push(counts)
  }

  Scorer {
    slots,
    layout,
    // With more alternatives than this, one would pass by chance, which is no evidence.
    limit: min(max_alternatives, 1 << (layout.checksum_bits() - 1)),
    first: slots.filter_map(slot => slot.corrected(:first)),
    second: slots.filter_map(slot => slot.corrected(:second)),
    before,
  }
}

// Scores the frames that begin at `start`. A quick look only takes the likeliest, and only tries
// the alternatives of those that have few.
pub fn Scorer.frames_from(self, start: Int, is_quick: Bool) -> List<(Range, Int)> {
  if @is_deep_in_repeats(start) { return [] }

  var scored = List<(Range, Int)>()
  for size in @layout.sizes {
    last_end = min(start + size + max_repeats, @slots.size)
    for end in max(start + size - max_surplus_rows, start + 1)..=last_end {
      surplus = @before[end].real - @before[start].real - size
      if surplus > max_surplus_rows { break }
      if surplus < -max_missing_rows or (is_quick and surplus != 0) { continue }
      if @is_deep_in_repeats(end) { continue }

      frame = Range { start, end }
      if @rests_on_refused_marks(frame) { continue }
      score = if @can_have_size(frame, size) {
        score_surplus(surplus) + @score_checksum(frame, size, is_quick)
      } else if surplus.abs() <= max_surplus_rows {
        wrong_size_score
      } else {
        continue
      }

      scored.push((frame, @capped_if_blank(frame, score + @score_mark(frame))))
    }
  }

  scored
}

fn Scorer.is_deep_in_repeats(self, position: Int) -> Bool {
  @before.get(position - max_cut_depth - 1) is some(from)
    and @before.get(position + max_cut_depth + 1) is some(to)
    and from.real == to.real
}

// It takes the user's word to make a block of one.
fn Scorer.rests_on_refused_marks(self, frame: Range) -> Bool {
  (from, to) = (@before[frame.start], @before[frame.end])
  to.refused > from.refused and to.firm == from.firm
}

fn score_surplus(rows: Int) -> Int {
  if rows > 0 { rows * invented_row_score } else { -rows * real_repeat_score }
}

// Blank tape passes most checksums wherever it's cut. So rows that could be filler score no more as
// a block than as filler, unless they pass with more than a couple of them punched.
fn Scorer.capped_if_blank(self, frame: Range, score: Int) -> Int {
  (from, to) = (@before[frame.start], @before[frame.end])
  punched = to.punched - from.punched
  could_be_filler = to.surely_punched == from.surely_punched and 4 * punched <= frame.size()
  if could_be_filler and (score <= 0 or punched <= 2 or @is_lone_specks(frame)) {
    min(score, punched * misread_filler_score)
  } else {
    score
  }
}

// Rows that only one reader saw are never tried, so a speck that looks like the mark scores
// above 0.
fn Scorer.is_lone_specks(self, frame: Range) -> Bool {
  rows = frame.of(@slots)
  rows.all(slot => slot.row.is_lone())
    and not @readings(frame).any(bytes => @layout.accepts(bytes))
    and not holds_data(rows, @layout)
}

fn Scorer.can_have_size(self, frame: Range, size: Int) -> Bool {
  rows = @before[frame.end].possible - @before[frame.start].possible
  paired = @readings(frame).sum(bytes => bytes.size) - rows
  paired <= size <= rows
}

fn Scorer.readings(self, frame: Range) -> [[u8]; 2] {
  (from, to) = (@before[frame.start], @before[frame.end])
  [@first[from.first..to.first], @second[from.second..to.second]]
}

fn Scorer.score_mark(self, frame: Range) -> Int {
  if @layout.mark.is_empty() { return 0 }
  if @readings(frame).any(bytes => bytes.starts_with(@layout.mark)) {
    mark_score
  } else {
    -mark_score
  }
}

fn Scorer.score_checksum(self, frame: Range, size: Int, is_quick: Bool) -> Int {
  // Each size that a block may have is another chance for junk to pass.
  pass_score = @layout.checksum_bits() - 1 - bits_to_choose(@layout.sizes.size)
  if @readings(frame).any(bytes => bytes.size == size and @layout.accepts(bytes)) {
    return pass_score
  }

  open = @before[frame.end].open - @before[frame.start].open
  if open == 0 { return failed_score }
  if is_quick and open >= (quick_rows / size).bit_width() { return untried_score }

  trial = alternatives.judge(frame.of(@slots), @layout, @limit)
  match trial.outcome {
    :intact | :recovered | :ambiguous => pass_score - bits_to_choose(trial.tried)
    :none_pass | :wrong_size => failed_score
    :too_many | :one_reading => untried_score
  }
}

fn bits_to_choose(options: Int) -> Int { (options - 1).bit_width() }
