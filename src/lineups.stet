// Looks for another answer to a block, with its two readings lined up in other ways.
//
// The alignment had to choose one line-up, but others may have as few disputed rows. Their
// alternatives often have the same bytes in another order, which only a CRC can tell apart.
import ./answers
import ./layout { Layout }
import ./range { Range }
import ./rows { Reader, Row }
import ./slots { Pick, Slot }

// A byte of one reading. An answer stays with the byte that it named, whatever that's paired with.
data Seen {
  byte: u8,
  is_checked: Bool,
  answer: Pick,
  run: Int = 0,  // How many bytes in a row, from this one on, are the same and unchecked.
}

fn seen_by(reader: Reader, block: [Slot]) -> List<Seen> {
  var seen = block.filter_map(slot => Seen {
    byte: try slot.row.seen_by(reader),
    is_checked: slot.named_in.has(reader),
    answer: slot.corrected(reader),
  })

  for at in reverse 0..seen.size {
    later = if seen.get(at + 1) is some(next) and next.byte == seen[at].byte { next.run } else { 0 }
    if not seen[at].is_checked { seen[at].run = 1 + later }
  }

  seen
}

// The start of a version of some line-up. If two are equal, the same endings make them pass.
data Start {
  point: Int = 0,
  size: Int = 0,
  last: u8 = 0,
  running: u32 = 0,      // The checksum so far.
  is_same: Bool = true,  // The recovered block starts with the same bytes.
}

// Returns whether other bytes than `recovered` pass and fit the answers, in a line-up that has no
// more disputed rows than the block has.
pub fn pass_otherwise(block: [Slot], recovered: [u8], layout: Layout, unreliable: u8) -> Bool {
  points = all_points(block, unreliable)

  // The search is depth first, so `bytes` always has all but the last byte of the next start.
  var pending: List<Start> = [Start {}], bytes = List<u8>(), branched = Set<Start>()
  while pending.pop() is some(start) {
    if start.size > 0 {
      bytes.truncate(start.size - 1)
      bytes.push(start.last)
    }

    point = points[start.point]
    if point.is_end() and layout.accepts(bytes[..start.size]) and bytes[..start.size] != recovered {
      return true
    }

    older = pending.size
    for step in point.steps {
      next = start.after(step, recovered, layout) else continue

      // Most line-ups of a long stall end at the wrong size, and there are far too many to follow.
      if points[step.to].can_fill(next.size, layout) { pending.push(next) }
    }

    if pending.size <= older + 1 { continue }
    if branched.has(start) {
      pending.truncate(older)
    } else {
      branched.add(start)

      // Where there are very many versions, one that's near the recovered block soon passes.
      pending[older..].sort_by(next => next.is_same)
    }
  }

  false
}

// Returns none if the step spoils the mark.
fn Start.after(self, step: Step, recovered: [u8], layout: Layout) -> Start? {
  byte = step.pick else return Start { ..self, point: step.to }
  if layout.mark.get(@size) is some(expected) and byte != expected { return none }
  Start {
    point: step.to,
    size: @size + 1,
    last: byte,
    running: if @size < layout.skip { @running } else { layout.run_checksum(@running, byte) },
    is_same: @is_same and recovered.get(@size) == byte,
  }
}

// How many bytes of each reading are still to be lined up, and in how many disputed rows at most.
data Left { first: Int, second: Int, disputes: Int }

fn Left.less(self, first: Int, second: Int, disputes: Int) -> Left {
  Left { first: @first - first, second: @second - second, disputes: @disputes - disputes }
}

// A point partway through some line-ups.
data Point {
  left: Left,
  steps: List<Step> = [],
  rest: Range? = none,  // How many bytes can follow, unless it's a dead end.
}

// One more row, with one of its choices.
data Step { pick: Pick, to: Int }

fn Point.is_end(self) -> Bool { @left.first == 0 and @left.second == 0 }

// Returns whether `size` bytes so far can still be made up to a block's size.
fn Point.can_fill(self, size: Int, layout: Layout) -> Bool {
  @rest is some(rest) and layout.sizes.any(whole => rest.has(whole - size))
}

// Every line-up is a path from the first point to an end.
fn all_points(block: [Slot], unreliable: u8) -> List<Point> {
  (first, second) = (seen_by(:first, block), seen_by(:second, block))
  disputes = block.count(slot => not slot.row.is_agreed())
  reach = Reach(first, second, disputes)
  var points: List<Point> = [
    Point { left: Left { first: first.size, second: second.size, disputes } },
  ]
  var indexes = Map<Left, Int>(), at = 0
  while at < points.size {
    left = points[at].left
    ahead = (first.get(first.size - left.first), second.get(second.size - left.second))
    for (ours, theirs) in next_rows(ahead.0, ahead.1, left, reach) {
      next =
        left.less(Int(ours is not none), Int(theirs is not none), Int(ours?.byte != theirs?.byte))
      if not reach.allows(next) { continue }
      to = indexes.get_or_insert(next, points.size)
      if to == points.size { points.push(Point { left: next }) }
      for pick in choices(ours, theirs, unreliable) { points[at].steps.push(Step { pick, to }) }
    }

    at += 1
  }

  measure_rests(edit points)
  points
}

// Returns the rows that can be made of each reading's next byte.
fn next_rows(first: Seen?, second: Seen?, left: Left, reach: Reach) -> List<(Seen?, Seen?)> {
  match (first, second) {
    (none, none) => []
    (some(ours), some(theirs)) => {
      // Lone rows give the same bytes wherever they are in a run, so they're only tried at its end.
      is_inside_run = ours.byte == theirs.byte
        and min(ours.run, theirs.run) > 0
        and not reach.allows(left.less(ours.run, 0, ours.run))
        and not reach.allows(left.less(0, theirs.run, theirs.run))
      if is_inside_run {
        [(first, second)]
      } else {
        [(first, none), (none, second), (first, second)]
      }
    }
    else => [(first, second)]
  }
}

// A row has no choice if it would have refused an answer.
fn choices(first: Seen?, second: Seen?, unreliable: u8) -> List<Pick> {
  var slot = Slot(Row { first: first?.byte, second: second?.byte }, unreliable)
  for side in [first, second] {
    if side is some(seen) and seen.is_checked {
      if answers.objection(slot, seen.answer) is not none { return [] }
      slot = Slot.checked(slot.row, seen.answer)
    }
  }

  slot.choices
}

fn measure_rests(edit points: List<Point>) {
  from_the_end = List
    .filled_by(points.size, at => at)
    .sorted_by(at => points[at].left.first + points[at].left.second)
  for at in from_the_end {
    var rest: Range? = if points[at].is_end() { Range { start: 0, end: 1 } } else { none }
    for step in points[at].steps {
      later = points[step.to].rest else continue
      kept = Int(step.pick is not none)
      (start, end) = (later.start + kept, later.end + kept)
      known = rest else Range { start, end }
      rest = Range { start: min(known.start, start), end: max(known.end, end) }
    }

    points[at].rest = rest
  }
}

// How much of the readings' ends can be lined up with each number of disputed rows. This is
// Ukkonen's table of edit distances, whose size depends on the disputes and not on the block.
type Reach { levels: List<Level> }

// An excess is how many more bytes are left of the first reading than of the second. For each from
// `low` up, this has the most bytes of the first that can be left.
data Level { low: Int, most: List<Int> }

const out_of_reach = -2

fn Level.at(self, excess: Int) -> Int { @most.get(excess - @low) else out_of_reach }

fn Reach.new(first: [Seen], second: [Seen], disputes: Int) -> Reach {
  var levels = List<Level>()
  whole_excess = first.size - second.size
  for used in 0..=disputes {
    // A dispute changes the excess by at most one, and it's 0 at the readings' ends.
    low = max(-used, whole_excess - (disputes - used))
    high = min(used, whole_excess + (disputes - used))
    most = List.filled_by(high - low + 1, at => {
      excess = low + at
      var left = match levels.last() {
        some(fewer) => max(max(fewer.at(excess), fewer.at(excess - 1)) + 1, fewer.at(excess + 1))
        none => 0
      }

      limit = min(first.size, second.size + excess)
      while max(excess, 0) <= left < limit
          and first[first.size - 1 - left].byte == second[second.size - 1 - left + excess].byte {
        left += 1
      }

      min(left, limit)
    })

    levels.push(Level { low, most })
  }

  Reach { levels }
}

fn Reach.allows(self, left: Left) -> Bool {
  left.disputes >= 0 and left.first <= @levels[left.disputes].at(left.first - left.second)
}
