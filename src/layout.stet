// How a tape is laid out, and whether some bytes make a good block of it.
import crc

pub type Holes = Int where 5 <= it <= 8

// A checksum fills the last rows of its block.
pub table Checksum | word: Str      | rows: Size {
  sum              | "sum"          | 1
  zero_sum         | "zero-sum"     | 1
  xor              | "xor"          | 1
  crc16_arc        | "crc16-arc"    | 2
  crc16_xmodem     | "crc16-xmodem" | 2
}

pub data Layout {
  sizes: List<Size>,  // The sizes that a block may have, with its mark and its checksum.
  checksum: Checksum,
  holes: Holes = 8,
  mark: List<u8> = [],  // The bytes that every block starts with.
  skip: Size = 0,       // How many of a block's first rows the checksum leaves out.
  leader: u8? = none,   // The byte that fills the tape before the first block and after the last.
  gap: u8? = none,      // The byte that fills the tape between blocks.
} where every at in 0..sizes.size { not sizes[..at].has(sizes[at]) }

const arc = crc.Crc.of(0xa001)
const xmodem = crc.HighCrc.of(0x1021, 16)

// Returns whether the bytes have a block's size and mark, and pass its checksum.
pub fn Layout.accepts(self, block: [u8]) -> Bool {
  if not @sizes.has(block.size) or not block.starts_with(@mark) { return false }
  if block.size - @skip < @checksum.rows { return false }

  end = block.size - @checksum.rows
  covered = block[@skip..end]
  modulus = 1 << @holes
  match @checksum {
    :sum => total(covered) % modulus == block[end]
    :zero_sum => (total(covered) + block[end]) % modulus == 0
    :xor => parity(covered) == block[end]
    :crc16_arc => block.le16(end) is some(stated) and arc.update_raw(0, covered) == stated
    :crc16_xmodem => block.be16(end) is some(stated) and xmodem.update_raw(0, covered) == stated
  }
}

// Takes a checksum on by one covered row, starting from 0. Rows of the same number that give the
// same result can stand in for each other before a block's last row.
pub fn Layout.run_checksum(self, so_far: u32, byte: u8) -> u32 {
  match @checksum {
    :sum | :zero_sum => (so_far + byte) % (u32(1) << @holes)
    :xor => so_far ^ byte
    :crc16_arc => arc.update_raw(so_far, [byte])
    :crc16_xmodem => xmodem.update_raw(so_far, [byte])
  }
}

// Returns whether a good block is just as good backward.
pub fn Layout.reads_both_ways(self) -> Bool {
  @checksum is :zero_sum | :xor and @mark.is_empty() and @skip == 0
}

// Wrong bytes pass the checksum about once in two to this power.
pub fn Layout.checksum_bits(self) -> Int { @checksum.rows * @holes }

// Returns whether a row of this tape has enough holes to hold the byte.
pub fn Layout.can_punch(self, byte: u8) -> Bool { byte < (1 << @holes) }

fn total(bytes: [u8]) -> Int { bytes.sum(byte => Int(byte)) }

fn parity(bytes: [u8]) -> u8 {
  var combined: u8 = 0
  for byte in bytes { combined ^= byte }
  combined
}
