// What each reader tends to get wrong, and so which version of a row is likelier.
import ./rows { Reader, Row }
import ./slots { Pick, Slot }

// A hole is numbered by its bit, from 0.
pub type Fault = dropped_row | repeated_row | invented_row | missed_hole(Int) | false_hole(Int)

pub type Habits { pub readonly rows_checked: Int = 0, counts: Map<(Reader, Fault), Int> = Map() }

pub fn Habits.new() -> Habits { Habits {} }

// Returns the mistakes that a reader made, if the row is really `truth`.
fn faults(row: Row, reader: Reader, truth: Pick) -> List<Fault> {
  match (row.seen_by(reader), truth) {
    (none, none) => []
    (none, some(_)) => [:dropped_row]
    (some(_), none) => [if row.is_repeat { :repeated_row } else { :invented_row }]
    (some(seen), some(byte)) => {
      var found = List<Fault>()
      for hole in 0..8 {
        if (((seen ^ byte) >> hole) & 1) == 0 { continue }
        found.push(if ((byte >> hole) & 1) == 1 { :missed_hole(hole) } else { :false_hole(hole) })
      }

      found
    }
  }
}

// Counts the mistakes in a block whose true contents are known.
pub fn Habits.learn(edit self, block: [Slot], truth: [Pick]) {
  require truth.size == block.size

  @rows_checked += block.size
  for at, slot in block {
    for reader in Reader.all {
      for fault in faults(slot.row, reader, truth[at]) { @counts.increment((reader, fault)) }
    }
  }
}

pub fn Habits.count(self, reader: Reader, fault: Fault) -> Int {
  @counts.get((reader, fault)) else 0
}

// How often a fault is taken to have happened before any is seen. So at first, a doubled row is put
// down to a repeat, and any other lone row to a drop.
table head_start(fault: Fault) -> F64 {
  :repeated_row or :missed_hole(_) or :false_hole(_) => 1.0
  :dropped_row                                       => 0.5
  :invented_row                                      => 0.01
}

// Returns minus the logarithm of the chance of the mistakes that the pick implies.
fn Habits.surprise(self, row: Row, pick: Pick) -> F64 {
  var total = 0.0
  for reader in Reader.all {
    for fault in faults(row, reader, pick) {
      total -= ((F64(@count(reader, fault)) + head_start(fault)) / F64(@rows_checked + 10)).ln()
    }
  }

  total
}

// A tie goes to the first reader.
pub fn Habits.likeliest_pick(self, slot: Slot) -> Pick {
  claim slot.choices.has(result)

  slot.choices.min_by(pick => @surprise(slot.row, pick)) else panic("a slot has a choice")
}

// Returns none if there are no versions.
pub fn Habits.likeliest_version(self, block: [Slot], versions: [List<Pick>]) -> List<Pick>? {
  claim if result is some(picks) { versions.has(picks) } else { versions.is_empty() }

  versions.min_by(picks => {
    var total = 0.0
    for at, slot in block { total += @surprise(slot.row, picks[at]) }
    total
  })
}
