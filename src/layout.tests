import random
import ./tapes { sealed, with_flip }

fn passes(checksum: Checksum, block: [u8], holes: Holes = 8) -> Bool {
  Layout { sizes: [block.size], checksum, holes }.accepts(block)
}

test "sums wrap at the width of the tape" {
  expect passes(:sum, [200, 100, 44]) and not passes(:sum, [200, 100, 45])
  expect passes(:zero_sum, [200, 100, 212]) and not passes(:zero_sum, [200, 100, 44])
  expect passes(:sum, [30, 5, 3], holes: 5) and not passes(:sum, [30, 5, 3])
  expect passes(:zero_sum, [30, 5, 29], holes: 5) and not passes(:zero_sum, [30, 5, 29])
  expect passes(:xor, [12, 10, 6]) and not passes(:xor, [12, 10, 22])
}

test "the CRCs give their published check values, in their own byte order" {
  digits = copy "123456789".bytes
  expect passes(:crc16_arc, digits + [0x3d, 0xbb]) and not passes(:crc16_arc, digits + [0xbb, 0x3d])
  expect passes(:crc16_xmodem, digits + [0x31, 0xc3])
  expect not passes(:crc16_xmodem, digits + [0xc3, 0x31])
}

test "a block needs a listed size and the mark" {
  layout = Layout { sizes: [3, 5], checksum: :sum, mark: [2] }
  expect layout.accepts([2, 1, 3]) and layout.accepts([2, 1, 1, 1, 5])
  expect not layout.accepts([2, 1, 1, 4])
  expect not layout.accepts([1, 2, 3])
  expect not layout.accepts([])
}

test "the checksum leaves out the skipped rows" {
  layout = Layout { sizes: [4], checksum: :sum, skip: 1 }
  expect layout.accepts([99, 1, 2, 3]) and not layout.accepts([1, 1, 2, 4])
}

// Every claim about passing calls `accepts`, so only a test can say whether it's right.
test "a block passes as it was punched, and never with one wrong row that the checksum covers" (
  seed: u16,
  checksum: Checksum,
  narrow_holes: Holes,
) {
  var rng = random.new(seed)
  holes: Holes = if checksum is :crc16_arc | :crc16_xmodem { 8 } else { narrow_holes }
  start = List.filled_by(rng.between(3, 300), _ => u8(rng.below(1 << holes)))
  (marked, skip) = (rng.below(3), Size(rng.below(3)))
  layout = Layout {
    sizes: [start.size + checksum.rows],
    checksum,
    holes,
    mark: start[..marked],
    skip,
  }

  block = sealed(start, layout)
  expect layout.accepts(block)

  for at in 0..block.size {
    misread = with_flip(block, at, holes: u8(rng.between(1, (1 << holes) - 1)))
    expect layout.accepts(misread) == (marked <= at < skip)
  }
}
