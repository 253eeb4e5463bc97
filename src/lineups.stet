// Looks for another answer to a block, with its two readings lined up in other ways.
//
// The alignment had to choose one line-up, but others may have as few disputed rows. Their
// alternatives often have the same bytes in another order, which only a CRC can tell apart.
import ./answers
import ./layout { Layout }
import ./rows { Reader, Row }
import ./slots { Pick, Slot }

// A byte of one reading. An answer stays with the byte that it named, whatever that's paired with.
data Seen {
  byte: u8,
  is_checked: Bool,
  answer: Pick,
  run: Int = 0,  // How many bytes in a row, from this one on, are the same and unchecked.
}

fn seen_by(reader: Reader, block: [Slot]) -> List<Seen> {
  var seen = block.filter_map(slot => Seen {
    byte: try slot.row.seen_by(reader),
    is_checked: slot.named_in.has(reader),
    answer: slot.corrected(reader),
  })

  for at in reverse 0..seen.size {
    later = if seen.get(at + 1) is some(next) and next.byte == seen[at].byte { next.run } else { 0 }
    if not seen[at].is_checked { seen[at].run = 1 + later }
  }

  seen
}

// The start of a version of some line-up. If two are equal, the same endings make them pass.
data Start {
  first_left: Int,  // The bytes of each reading that are still to be lined up.
  second_left: Int,
  disputes_left: Int,
  size: Int = 0,
  last: u8 = 0,
  running: u32 = 0,      // The checksum so far.
  is_same: Bool = true,  // The recovered block starts with the same bytes.
}

fn Start.after(self, first_bytes: Int, second_bytes: Int, disputes: Int) -> Start {
  Start {
    ..self,
    first_left: @first_left - first_bytes,
    second_left: @second_left - second_bytes,
    disputes_left: @disputes_left - disputes,
  }
}

type Search {
  first: List<Seen>,
  second: List<Seen>,
  reach: Reach,
  recovered: [u8],
  layout: Layout,
  unreliable: u8,
}

// Returns whether other bytes than `recovered` pass and fit the answers, in a line-up that has no
// more disputed rows than the block has.
pub fn pass_otherwise(block: [Slot], recovered: [u8], layout: Layout, unreliable: u8) -> Bool {
  (first, second) = (seen_by(:first, block), seen_by(:second, block))
  disputes = block.count(slot => not slot.row.is_agreed())
  var pending: List<Start> = [
    Start { first_left: first.size, second_left: second.size, disputes_left: disputes },
  ]
  search = Search {
    reach: Reach(first, second, disputes),
    first,
    second,
    recovered,
    layout,
    unreliable,
  }

  // The search is depth first, so `bytes` always has all but the last byte of the next start.
  var bytes = List<u8>(), branched = Set<Start>()
  while pending.pop() is some(start) {
    if start.size > 0 {
      bytes.truncate(start.size - 1)
      bytes.push(start.last)
    }

    if start.first_left == 0 and start.second_left == 0 {
      if layout.accepts(bytes[..start.size]) and bytes[..start.size] != recovered { return true }
      continue
    }

    older = pending.size
    search.add_next_rows(start, edit pending)
    if pending.size <= older + 1 { continue }
    if branched.has(start) {
      pending.truncate(older)
    } else {
      branched.add(start)

      // Where there are very many versions, one that's near the recovered block soon passes.
      pending[older..].sort_by(next => next.is_same)
    }
  }

  false
}

// Adds each way in which the start can go on for one more row, and still end as a block.
fn Search.add_next_rows(self, start: Start, edit pending: List<Start>) {
  first: Seen? = @first.get(@first.size - start.first_left)
  second: Seen? = @second.get(@second.size - start.second_left)
  if (first, second) is (some(a), some(b)) and a.byte == b.byte and a.run > 0 and b.run > 0 {
    // Lone rows give the same bytes wherever they are in a run, so they're only tried at its end.
    if not @can_finish(start.after(a.run, 0, a.run))
        and not @can_finish(start.after(0, b.run, b.run)) {
      if @extended(start.after(1, 1, 0), a.byte) is some(longer) { pending.push(longer) }
      return
    }
  }

  if first is not none { @add_row(start, first, none, edit pending) }
  if second is not none { @add_row(start, none, second, edit pending) }
  if first is not none and second is not none { @add_row(start, first, second, edit pending) }
}

fn Search.add_row(self, start: Start, first: Seen?, second: Seen?, edit pending: List<Start>) {
  next =
    start.after(Int(first is not none), Int(second is not none), Int(first?.byte != second?.byte))
  if not @can_finish(next) { return }
  for pick in @choices(first, second) {
    if @extended(next, pick) is some(longer) { pending.push(longer) }
  }
}

fn Search.can_finish(self, start: Start) -> Bool {
  @reach.allows(start.first_left, start.second_left, start.disputes_left)
}

// A row has no choice if it would have refused an answer.
fn Search.choices(self, first: Seen?, second: Seen?) -> List<Pick> {
  var slot = Slot(Row { first: first?.byte, second: second?.byte }, @unreliable)
  for side in [first, second] {
    if side is some(seen) and seen.is_checked {
      if answers.objection(slot, seen.answer) is not none { return [] }
      slot = Slot.checked(slot.row, seen.answer)
    }
  }

  slot.choices
}

// Returns none if the pick spoils the mark, or leaves no size within reach.
fn Search.extended(self, start: Start, pick: Pick) -> Start? {
  var next = start
  if pick is some(byte) {
    if @layout.mark.get(start.size) is some(expected) and byte != expected { return none }
    if start.size >= @layout.skip { next.running = @layout.run_checksum(start.running, byte) }
    next.is_same = start.is_same and @recovered.get(start.size) == byte
    next.last = byte
    next.size += 1
  }

  // Two bytes left make one row, but each dispute can add or take away half a row.
  doubled = 2 * next.size + next.first_left + next.second_left
  can_fit = @layout.sizes.any(size => (2 * size - doubled).abs() <= next.disputes_left)
  if can_fit { next } else { none }
}

// How much of the readings' ends can be lined up with each number of disputed rows. This is
// Ukkonen's table of edit distances, whose size depends on the disputes and not on the block.
type Reach { levels: List<Level> }

// An excess is how many more bytes are left of the first reading than of the second. For each from
// `low` up, this has the most bytes of the first that can be left.
data Level { low: Int, most: List<Int> }

const out_of_reach = -2

fn Level.at(self, excess: Int) -> Int { @most.get(excess - @low) else out_of_reach }

fn Reach.new(first: [Seen], second: [Seen], disputes: Int) -> Reach {
  var levels = List<Level>()
  whole_excess = first.size - second.size
  for used in 0..=disputes {
    // A dispute changes the excess by at most one, and it's 0 at the readings' ends.
    low = max(-used, whole_excess - (disputes - used))
    high = min(used, whole_excess + (disputes - used))
    most = List.filled_by(high - low + 1, at => {
      excess = low + at
      var left = match levels.last() {
        some(fewer) => max(max(fewer.at(excess), fewer.at(excess - 1)) + 1, fewer.at(excess + 1))
        none => 0
      }

      limit = min(first.size, second.size + excess)
      while max(excess, 0) <= left < limit
          and first[first.size - 1 - left].byte == second[second.size - 1 - left + excess].byte {
        left += 1
      }

      min(left, limit)
    })

    levels.push(Level { low, most })
  }

  Reach { levels }
}

fn Reach.allows(self, first_left: Int, second_left: Int, disputes: Int) -> Bool {
  disputes >= 0 and first_left <= @levels[disputes].at(first_left - second_left)
}
