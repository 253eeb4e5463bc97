// A row of the tape as the two readers saw it, once their readings have been aligned.

pub type Reader = first | second

// Which way a reading, or any list of rows, runs along the tape.
pub type Way = forward | reversed

// Returns which way the second reading ran, if this is the first's.
pub fn Way.of_second(self, are_opposed: Bool) -> Way {
  if not are_opposed { return self }
  match self {
    :forward => :reversed
    :reversed => :forward
  }
}

pub data Row {
  first: u8?,  // This is none if the first reading has no such row.
  second: u8?,
  is_repeat: Bool = false,       // Only one reading has the row, as if its reader had stalled.
  refused_mark: Reader? = none,  // This reader's byte starts a blank block that couldn't be paired.
} where first is not none or second is not none

pub fn Row.seen_by(self, reader: Reader) -> u8? {
  match reader {
    :first => @first
    :second => @second
  }
}

pub fn Row.is_agreed(self) -> Bool { @first == @second }

// Returns whether only one reading has the row.
pub fn Row.is_lone(self) -> Bool { @first is none or @second is none }

// Returns the bytes that one reader saw in these rows.
pub fn reading(rows: [Row], reader: Reader) -> List<u8> {
  rows.filter_map(row => row.seen_by(reader))
}

// The row at `at` has the byte at this offset of the reader's own file.
pub spec fn has_offset(aligned: [Row], at: Int, reader: Reader, offset: Int, way: Way) -> Bool {
  if not (0 <= at < aligned.size) or aligned[at].seen_by(reader) is none { return false }
  if way == :reversed {
    offset == rows_seen(aligned[at + 1..], reader)
  } else {
    offset == rows_seen(aligned[..at], reader)
  }
}

pub spec fn rows_seen(aligned: [Row], reader: Reader) -> Int {
  aligned.count(row => row.seen_by(reader) is not none)
}
