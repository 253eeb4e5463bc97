// What each aligned row could really have been.
import ./layout { Holes }
import ./rows { Row }

// What a row is taken to be: a byte, or none if it's taken not to be on the tape.
pub type Pick = u8?

// A row, with each pick that will be tried for it.
pub type Slot { pub readonly row: Row, pub readonly choices: List<Pick> }
  // Each reader's version is always tried, and nothing is made up.
  claim @choices.has(@row.first) and @choices.has(@row.second)
  claim every pick in @choices { is_supported(@row, pick) }

// A row may be left out only if a reader didn't see it, and each hole of a byte has to be as one of
// the readers saw it.
pub spec fn is_supported(row: Row, pick: Pick) -> Bool {
  match (row.first, row.second, pick) {
    (some(first), some(second), some(byte)) => ((byte ^ first) & (byte ^ second)) == 0
    else => pick == row.first or pick == row.second
  }
}

// `unreliable` has a bit for each unreliable hole. It adds choices and never removes one, since a
// block with fewer alternatives would look more certain than it is.
pub fn Slot.new(row: Row, unreliable: u8) -> Slot {
  claim result.row == row

  var choices: List<Pick> = [row.first]
  choices.push_unique(row.second)
  if (row.first, row.second) is (some(first), some(second)) {
    // Both readers may have got the row wrong, if one of them did so at an unreliable hole.
    doubtful = (first ^ second) & unreliable
    for flipped in 1..=doubtful {
      if (flipped & ~doubtful) != 0 { continue }
      choices.push_unique(first ^ flipped)
      choices.push_unique(second ^ flipped)
    }
  }

  Slot { row, choices }
}

// A version of some rows takes one of the choices for each.
pub spec fn is_version(span: [Slot], picks: [Pick]) -> Bool {
  picks.size == span.size and every at in 0..span.size { span[at].choices.has(picks[at]) }
}

// Returns the bytes that these picks put on the tape.
pub fn kept(picks: [Pick]) -> List<u8> { picks.filter_map(pick => pick) }

// Counts the rows that differ at each hole, from the least significant bit up.
pub fn disagreements(aligned: [Row], holes: Holes) -> List<Int> {
  List.filled_by(holes, hole => aligned.count(row => differs_at(row, hole)))
}

fn differs_at(row: Row, hole: Int) -> Bool {
  (row.first, row.second) is (some(first), some(second)) and (((first ^ second) >> hole) & 1) == 1
}

// Returns a bit for each hole at which the readings differ far more often than at a typical one.
// The margin of five keeps a few faults that happen to share a hole from counting.
pub fn unreliable_holes(disagreements: [Int]) -> u8 {
  typical = disagreements.sorted()[(disagreements.size - 1) / 2]
  var unreliable: u8 = 0
  for hole, count in disagreements {
    if count >= 3 * typical + 5 { unreliable |= u8(1) << hole }
  }

  unreliable
}
