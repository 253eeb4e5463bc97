// Sketches roughly how two readings line up, to tell the alignment where to look.
//
// A landmark is a stretch of tape that occurs exactly once in each reading. The guide runs through
// the longest chain of landmarks that are in the same order in both.
//
// If the tape holds copies of a program, only faults make such stretches, and they may join the
// wrong copies. With `has_copies`, any stretch that occurs equally often in each reading is a
// landmark, and its copies are matched in their order. That can mislead on a tape with very many.
import ./range { Range }

// A position in each reading.
data Point { first: Int, second: Int }

const window_rows = 8
pub const landmark_rows = 2 * window_rows

// The points are at the same places in two readings of this size, and are in order.
spec fn is_diagonal(points: [Point], size: Int) -> Bool {
  (every point in points { point.first == point.second and 0 <= point.first <= size })
    and every at in 1..points.size { points[at - 1].second <= points[at].second }
}

// For each count of the first reading's rows, from none to all, returns about how many rows of the
// second cover the same length of tape. The counts start at 0 and never fall.
pub fn centers(first: [u8], second: [u8], has_copies: Bool = false) -> List<Int> {
  claim if first == second {
    every rows, count in result { count == rows }
  }

  // A stuck hole could spoil every landmark, so each hole in turn is ignored.
  chains = List.filled_by(8, hole => longest_chain(landmarks(first, second, hole, has_copies)))
  var chain = chains.max_by(points => points.size) else panic("there are eight chains")
  if chain.is_empty() { chain = ends_of_data(first, second) else [] }

  var counts: List<Int> = [0], from = Point { first: 0, second: 0 }
  points = with_ends(chain, Point { first: first.size, second: second.size })
  prove if first == second { is_diagonal(points, first.size) }
  for index, to in points {
    invariant if first == second {
      from.first == from.second == counts.size - 1
        and from.second == (if index == 0 { 0 } else { points[index - 1].second })
        and every at, count in counts { count == at }
    }

    rows = to.first - from.first
    for step in 1..=rows {
      invariant if first == second {
        counts.size == from.first + step and every at, count in counts { count == at }
      }

      counts.push(from.second + step * (to.second - from.second) / rows)
    }

    from = to
  }

  counts
}

// A tape that repeats itself has no landmarks, but its leader still ends and its trailer begins.
fn ends_of_data(first: [u8], second: [u8]) -> List<Point>? {
  (in_first, in_second) = (try data_extent(first), try data_extent(second))
  [
    Point { first: in_first.start, second: in_second.start },
    Point { first: in_first.end, second: in_second.end },
  ]
}

// Returns about where a reading's leader ends and its trailer begins, or none if it's nearly blank.
// A window is data if it has more changes than a couple of faults in a leader would give it.
pub fn data_extent(bytes: [u8]) -> Range? {
  claim if result is some(extent) { 0 <= extent.start <= extent.end <= bytes.size }

  var places = List<Int>()
  for at in 0..bytes.size - window_rows {
    var changes = 0
    for row in at..at + window_rows { changes += Int(bytes[row] != bytes[row + 1]) }
    if changes > 4 { places.push(at) }
  }

  Range { start: try places.first(), end: (try places.last()) + window_rows }
}

// Returns the rows from the first change of several holes to the last. That takes in even sparse
// data, but not a speck.
pub fn widest_data_extent(bytes: [u8]) -> Range? {
  var changes = List<Int>()
  for at in 1..bytes.size {
    if (bytes[at - 1] ^ bytes[at]).count_ones() > 1 { changes.push(at) }
  }

  Range { start: try changes.first(), end: try changes.last() }
}

// Extends the chain in step at both ends until a reading runs out, and then goes on to `end`.
fn with_ends(chain: [Point], end: Point) -> List<Point> {
  claim if 0 <= end.first == end.second and is_diagonal(chain, end.first) {
    is_diagonal(result, end.first)
  }

  (some(head), some(tail)) = (chain.first(), chain.last()) else return [end]
  before = min(head.first, head.second)
  after = min(end.first - tail.first, end.second - tail.second)

  var points: List<Point> = [Point { first: head.first - before, second: head.second - before }]
  points.extend(chain)
  points.extend([Point { first: tail.first + after, second: tail.second + after }, end])
  points
}

// Returns the landmarks in the first reading's order. Each is two windows long, since a single
// window of a repetitive tape is often made unique just by a fault.
fn landmarks(first: [u8], second: [u8], ignored_hole: Int, has_copies: Bool) -> List<Point> {
  claim if first == second {
    every point in result {
      point.first == point.second and 0 <= point.first <= first.size
    }
  }

  (in_first, in_second) = (windows(first, ignored_hole), windows(second, ignored_hole))
  var partners = List<Int?>.filled(first.size, none)
  for window, ours in in_first {
    invariant if first == second {
      every at, partner in partners { partner is none or partner == at }
    }

    theirs = in_second.get(window) else continue
    if theirs.size != ours.size or (ours.size > 1 and not has_copies) { continue }
    for index, at in ours { partners[at] = theirs[index] }
  }

  var found = List<Point>()
  for at in 0..first.size - window_rows {
    if partners[at] is some(partner) and partners[at + window_rows] == partner + window_rows {
      found.push(Point { first: at, second: partner })
    }
  }

  found
}

// Maps each window to the positions of its copies.
fn windows(bytes: [u8], ignored_hole: Int) -> Map<u64, List<Int>> {
  ignored = u64(0x0101_0101_0101_0101) << ignored_hole
  var positions = Map<u64, List<Int>>()
  for at in 0..bytes.size {
    window = (bytes.le64(at) else break) | ignored
    positions.get_or_insert(window, []).push(at)
  }

  positions
}

// Keeps as many of the points as can be in order in the second reading too.
fn longest_chain(points: [Point]) -> List<Point> {
  claim every point in result { points.has(point) }
  claim every at in 1..result.size { result[at - 1].second < result[at].second }

  // For each length, the index of the earliest point that ends a chain so long.
  var ends = List<Int>(), previous = List<Int?>()
  for index, point in points {
    invariant previous.size == index and every end in ends { 0 <= end < index }
    invariant every later, link in previous {
      if link is some(earlier) {
        0 <= earlier < later and points[earlier].second < points[later].second
      }
    }

    length = ends.partition_point(end => points[end].second < point.second)
    previous.push(ends.get(length - 1))
    if length == ends.size { ends.push(index) } else { ends[length] = index }
  }

  var chain = List<Point>(), next: Int? = ends.last()
  while next is some(index) {
    invariant every at in 1..chain.size { chain[at].second < chain[at - 1].second }

    chain.push(points[index])
    next = previous[index]
  }

  chain.reversed()
}
