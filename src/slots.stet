// What each aligned row could really have been.
import ./layout { Holes }
import ./rows { Reader, Row }

// What a row is taken to be: a byte, or none if it's taken not to be on the tape.
pub type Pick = u8?

// A row, with each pick that will be tried for it.
pub type Slot {
  pub readonly row: Row,
  pub readonly choices: List<Pick>,
  // The user looked at it, and its one choice is the answer.
  pub readonly is_checked: Bool = false,
  pub readonly named_in: List<Reader> = [],  // The readings whose offsets the answers gave.
}
  // Unless the row was checked, each reader's version is tried, and nothing is made up.
  claim if @is_checked {
    @choices.size == 1
  } else {
    @choices.has(@row.first) and @choices.has(@row.second)
  }

  claim every pick in @choices { @is_checked or is_supported(@row, pick) }
  // Not even an answer changes a byte that the readers agree on, or drops a row that both saw.
  claim every pick in @choices { @row.first != @row.second or pick == @row.first }
  claim every pick in @choices { pick is not none or @row.is_lone() }
  // No choice is counted twice.
  claim every pick in @choices { @choices.count_of(pick) == 1 }

// A row may be left out only if a reader didn't see it, and each hole of a byte has to be as one of
// the readers saw it.
pub spec fn is_supported(row: Row, pick: Pick) -> Bool {
  match (row.first, row.second, pick) {
    (some(first), some(second), some(byte)) => ((byte ^ first) & (byte ^ second)) == 0
    else => pick == row.first or pick == row.second
  }
}

// The byte is `seen`, perhaps with some of its unreliable holes as they are in `other`.
pub spec fn is_mix(byte: u8, seen: u8, other: u8, unreliable: u8) -> Bool {
  ((byte ^ seen) & ~((seen ^ other) & unreliable)) == 0
}

// If both readers saw the row, its choices are all the mixes of their bytes, and no others.
pub spec fn has_every_mix(slot: Slot, unreliable: u8) -> Bool {
  opaque
  (some(first), some(second)) = (slot.row.first, slot.row.second) else return true
  every byte: u8 {
    slot.choices.has(byte)
      == (is_mix(byte, first, second, unreliable) or is_mix(byte, second, first, unreliable))
  }
}

// An unreliable hole adds choices and never removes one, since a block with fewer alternatives
// would look more certain than it is.
pub fn Slot.new(row: Row, unreliable: u8) -> Slot {
  claim result.row == row and not result.is_checked and has_every_mix(result, unreliable)

  var choices: List<Pick> = [row.first]
  choices.push_unique(row.second)
  if (row.first, row.second) is (some(first), some(second)) {
    // Both readers may have got the row wrong, if one of them did so at an unreliable hole.
    doubtful = (first ^ second) & unreliable
    for flipped in 1..=doubtful {
      invariant every pick in choices { choices.count_of(pick) == 1 and is_supported(row, pick) }
      invariant every byte: u8 {
        choices.has(byte)
          == (is_flip(byte, first, doubtful, flipped) or is_flip(byte, second, doubtful, flipped))
      }

      if (flipped & ~doubtful) != 0 { continue }
      choices.push_unique(first ^ flipped)
      choices.push_unique(second ^ flipped)
    }

    prove every byte: u8 {
      choices.has(byte)
        == (is_mix(byte, first, second, unreliable) or is_mix(byte, second, first, unreliable))
    } by {
      mixes_are_flips(byte, first, second, unreliable)
    }
  }

  Slot { row, choices }
}

// Returns the slot for a row that the user has looked at.
pub fn Slot.checked(row: Row, answer: Pick, named_in: [Reader] = Reader.all) -> Slot {
  require not row.is_agreed() or answer == row.first
  require answer is not none or row.is_lone()

  Slot { row, choices: [answer], is_checked: true, named_in }
}

// Returns what a reader saw, or the answer if the row was checked.
pub fn Slot.corrected(self, reader: Reader) -> Pick {
  claim @choices.has(result)

  if @is_checked { @choices[0] } else { @row.seen_by(reader) }
}

// Returns whether the row is disputed, and hasn't been checked.
pub fn Slot.is_open(self) -> Bool { not @is_checked and not @row.is_agreed() }

// Returns whether the row may be kept or left out.
pub fn Slot.is_optional(self) -> Bool { not @is_checked and @row.is_lone() }

// Returns whether the user found that the tape has no such row.
pub fn Slot.is_absent(self) -> Bool { @is_checked and @choices[0] is none }

// The byte is `seen` with some doubtful holes flipped, which make a number below `below`.
spec fn is_flip(byte: u8, seen: u8, doubtful: u8, below: Int) -> Bool {
  ((byte ^ seen) & ~doubtful) == 0 and (byte ^ seen) < below
}

proof fn mixes_are_flips(byte: u8, first: u8, second: u8, unreliable: u8) {
  spec doubtful = (first ^ second) & unreliable
  claim is_mix(byte, first, second, unreliable) == is_flip(byte, first, doubtful, doubtful + 1)
  claim is_mix(byte, second, first, unreliable) == is_flip(byte, second, doubtful, doubtful + 1)
}

// A version of some rows takes one of the choices for each.
pub spec fn is_version(span: [Slot], picks: [Pick]) -> Bool {
  picks.size == span.size and every at in 0..span.size { span[at].choices.has(picks[at]) }
}

// Returns the bytes that these picks put on the tape.
pub fn kept(picks: [Pick]) -> List<u8> { picks.filter_map(pick => pick) }

// The number of rows in which one reader saw this hole punched, and the other saw it blank.
pub spec fn differences(aligned: [Row], hole: Int) -> Int {
  require 0 <= hole < 8

  aligned.count(row => {
    (row.first, row.second) is (some(first), some(second))
      and has_hole(first, hole) != has_hole(second, hole)
  })
}

pub spec fn has_hole(byte: u8, hole: Int) -> Bool {
  require 0 <= hole < 8

  ((byte >> hole) & 1) == 1
}

// A hole is unreliable if the readings differ there in at least 3m + 5 rows, where m is the median.
pub spec fn marks_unreliable(unreliable: u8, disagreements: [Int]) -> Bool {
  every hole in 0..8 {
    has_hole(unreliable, hole)
      == (hole < disagreements.size
        and disagreements[hole] >= 3 * disagreements.sorted()[(disagreements.size - 1) / 2] + 5)
  }
}

// Counts the rows that differ at each hole, from the least significant bit up.
pub fn disagreements(aligned: [Row], holes: Holes) -> List<Int> {
  claim result.size == holes
  claim every hole, count in result { count == differences(aligned, hole) }

  List.filled_by(holes, hole => aligned.count(row => differs_at(row, hole)))
}

fn differs_at(row: Row, hole: Int) -> Bool {
  (row.first, row.second) is (some(first), some(second)) and (((first ^ second) >> hole) & 1) == 1
}

// Returns a bit for each hole at which the readings differ far more often than at a typical one.
// The margin of five keeps a few faults that happen to share a hole from counting.
pub fn unreliable_holes(disagreements: [Int]) -> u8 {
  claim marks_unreliable(result, disagreements)

  typical = disagreements.sorted()[(disagreements.size - 1) / 2]
  var unreliable: u8 = 0
  for hole, count in disagreements {
    if count >= 3 * typical + 5 { unreliable |= u8(1) << hole }
  }

  unreliable
}
