// A row of the tape as the two readers saw it, once their readings have been aligned.

pub type Reader = first | second

pub data Row {
  first: u8?,  // This is none if the first reading has no such row.
  second: u8?,
  is_repeat: Bool = false,  // Only one reading has the row, as if its reader had stalled.
} where first is not none or second is not none

pub fn Row.seen_by(self, reader: Reader) -> u8? {
  match reader {
    :first => @first
    :second => @second
  }
}

pub fn Row.is_agreed(self) -> Bool { @first == @second }

// Returns whether only one reading has the row.
pub fn Row.is_lone(self) -> Bool { @first is none or @second is none }

// Returns the bytes that one reader saw in these rows.
pub fn reading(rows: [Row], reader: Reader) -> List<u8> {
  rows.filter_map(row => row.seen_by(reader))
}
