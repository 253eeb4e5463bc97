// Punches and misreads tapes for the other tests. The checksums are worked out here, apart from the
// program's.
import random
import ./layout { Layout }
import ./rows { Row }
import ./slots { Slot }

// What the first and second readers saw in a row.
pub type RowSeen = (u8?, u8?)

pub fn slots_of(seen: [RowSeen], unreliable: u8 = 0) -> List<Slot> {
  seen.map(((first, second)) => Slot(Row { first, second }, unreliable))
}

// Returns no rows if the tape has no such filler.
pub fn blank_rows(rows: Int, filler: u8? = 0) -> List<u8> {
  if filler is some(byte) { List.filled(rows, byte) } else { [] }
}

// Adds the checksum to the rest of a block.
pub fn sealed(start: [u8], layout: Layout) -> List<u8> {
  covered = start[layout.skip..]
  (total, modulus) = (covered.sum(byte => Int(byte)), 1 << layout.holes)
  var check: u16 = 0
  for byte in covered {
    match layout.checksum {
      :sum | :zero_sum => {}
      :xor => check ^= byte
      :crc16_arc => {
        check ^= byte
        for _ in 0..8 {
          check = (check >> 1) ^ (if (check & 1) == 1 { 0xa001 } else { 0 })
        }
      }
      :crc16_xmodem => {
        check ^= u16(byte) << 8
        for _ in 0..8 {
          check = (check <<% 1) ^ (if check >= 0x8000 { 0x1021 } else { 0 })
        }
      }
    }
  }

  var block = copy start
  match layout.checksum {
    :sum => block.push(u8(total % modulus))
    :zero_sum => block.push(u8((-total).floor_mod(modulus)))
    :xor => block.push(u8(check))
    :crc16_arc => block.put_le16(check)
    :crc16_xmodem => block.put_be16(check)
  }

  block
}

// Returns a tape of random blocks of the layout's first size, with 20 rows of any leader at each
// end, and 3 of any gap between the blocks.
pub fn punch(layout: Layout, blocks: Size, seed: Int = 1) -> List<u8> {
  var rng = random.new(seed)
  data_size = layout.sizes[0] - layout.mark.size - layout.checksum.rows
  punched = List.filled_by(blocks, _ => {
    sealed(layout.mark + List.filled_by(data_size, _ => u8(rng.below(1 << layout.holes))), layout)
  })

  leader = blank_rows(20, layout.leader)
  leader + punched.join(blank_rows(3, layout.gap)) + leader
}

pub fn without(tape: [u8], at: Int, rows: Int = 1) -> List<u8> { tape[..at] + tape[at + rows..] }

pub fn with_repeat(tape: [u8], at: Int) -> List<u8> { tape[..at + 1] + tape[at..] }

pub fn with_flip(tape: [u8], at: Int, holes: u8 = 1) -> List<u8> {
  var flipped = copy tape
  flipped[at] ^= holes
  flipped
}

// The chance of each fault, for each row.
pub data Flaws { flip: F64 = 0.0, drop: F64 = 0.0, repeat: F64 = 0.0 }

pub fn misread(tape: [u8], layout: Layout, flaws: Flaws, seed: Int) -> List<u8> {
  var rng = random.new(seed), read = List<u8>()
  for byte in tape {
    if rng.chance(flaws.drop) { continue }
    read.push(if rng.chance(flaws.flip) { byte ^ (u8(1) << rng.below(layout.holes)) } else { byte })
    if rng.chance(flaws.repeat) { read.push(byte) }
  }

  read
}

// A reader whose lamp has failed, or whose tape has slipped aside, sees one byte for a while.
pub fn with_blank(tape: [u8], at: Int, rows: Int, byte: u8) -> List<u8> {
  tape[..at] + List.filled(rows, byte) + tape[at + rows..]
}

pub fn with_stall(tape: [u8], at: Int, repeats: Int) -> List<u8> {
  tape[..at] + List.filled(repeats, tape[at]) + tape[at..]
}
