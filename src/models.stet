// What an alignment may assume about the two readings. A model decides which cells align.stet
// visits, and what each step between them costs.
import ./guide
import ./range { Range }

// With open ends, one reading may start before the other or stop after it. With long faults, a long
// stall or tear costs no more in the data than at an end.
pub table Model | has_open_ends: Bool | has_long_faults: Bool {
  loose         | true                | false  // Their leaders may differ in length.
  bold          | true                | true   // The tape may also hold copies of a program.
  together      | true                | false  // They're within a few rows throughout.
  pinned        | false               | false  // They lie between rows that are paired.
}

// How far an alignment may stray from its guide, in rows.
const reach = 256

// An end-to-end pairing is only considered if it explains the readings by about this many faults.
pub const few_faults = 5
pub const max_fault_cost = run_cost + 5

// Starting a run of lone rows costs extra, so that a long run isn't scattered over chance matches.
pub const run_cost = 6

// With long faults, only this many rows of a stall cost anything.
const paid_repeats = 8

// For each count of the first reading's rows, from none to all, returns the counts of the second's
// that are worth trying with it.
pub fn band(first: [u8], second: [u8], model: Model) -> List<Range> {
  claim if first == second {
    every i, counts in result { 0 <= counts.start <= max(i - 1, 0) and i < counts.end }
  }

  // The guide starts to cross a tear from the last landmark's first row, which is too soon, so the
  // band's lower edge lags behind it.
  (centers, leeway, lag) = match model {
    :loose | :pinned => (guide.centers(first, second), reach, guide.landmark_rows)
    :bold => (guide.centers(first, second, has_copies: true), reach, guide.landmark_rows)
    :together => (List.filled_by(first.size + 1, rows => min(rows, second.size)), few_faults, 0)
  }

  List.filled_by(first.size + 1, i => {
    last = if i == first.size { second.size } else { min(centers[i + 1] + leeway, second.size) }
    Range { start: max(centers[max(i - lag, 0)] - leeway, 0), end: last + 1 }
  })
}

// Every wrong hole counts, but even a garbled row is likelier than two lone ones.
pub fn pair_cost(first: u8, second: u8) -> Int { 3 * min((first ^ second).count_ones(), 3) }

// What it costs to leave a row unpaired, and what more if that starts a run of lone rows.
pub data Toll { row: u8, run: u8 }

// The tolls for each row of one reading.
pub type Tolls { rows: List<RowTolls> }

data RowTolls {
  within: Toll,     // The other reading has rows on both sides of it.
  beyond: Toll,     // It's before the other's start, or after its end.
  stalled_on: u8?,  // It's free if this is the byte that the other has got to.
}

pub fn Tolls.new(bytes: [u8], model: Model) -> Tolls {
  data = data_of(bytes, model)
  rows = List.filled_by(bytes.size, at => {
    within = Toll { row: lone_cost(bytes, data, at, false, model), run: run_cost }
    beyond = Toll { row: lone_cost(bytes, data, at, true, model), run: 0 }
    is_free = model.has_long_faults and is_deep_in_stall(bytes, data, at)
    RowTolls {
      within,
      beyond: if model.has_open_ends { beyond } else { within },
      stalled_on: if is_free { bytes[at] } else { none },
    }
  })

  Tolls { rows }
}

// Returns the toll for the row at `offset`, once `used` rows of the other reading have gone by.
pub fn Tolls.at(self, offset: Int, other: [u8], used: Int) -> Toll {
  row = @rows[offset]
  toll = if used == 0 or used == other.size { row.beyond } else { row.within }
  is_free = row.stalled_on is some(byte) and other.get(used - 1) == byte
  if is_free { Toll { ..toll, row: 0 } } else { toll }
}

// Returns the part of a reading that can't be a longer leader or trailer than the other's.
fn data_of(bytes: [u8], model: Model) -> Range? {
  match model {
    :loose => guide.data_extent(bytes)
    :bold => guide.widest_data_extent(bytes)
    :together | :pinned => Range { start: 0, end: bytes.size }
  }
}

// Readings start and stop in different places, so rows beyond either end of the other reading are
// cheap, and a longer leader is free. A stall in the data costs the same wherever it's put. With
// long faults so does a tear, or it would be cheaper to move a long one to the nearer end.
pub fn lone_cost(bytes: [u8], data: Range?, at: Int, is_beyond_other: Bool, model: Model) -> u8 {
  if at == 0 or bytes[at] != bytes[at - 1] {
    return if is_beyond_other and not model.has_long_faults { 3 } else { 5 }
  }

  is_in_data = data is some(extent) and extent.has(at)
  if is_beyond_other and not is_in_data { 0 } else { 4 }
}

// Returns whether the row is far into a run in the data. If a stall in the leader were free, its
// specks could be slid onto the other's.
fn is_deep_in_stall(bytes: [u8], data: Range?, at: Int) -> Bool {
  data is some(extent)
    and extent.has(at)
    and at >= paid_repeats
    and bytes[at - paid_repeats..at].all(byte => byte == bytes[at])
}
