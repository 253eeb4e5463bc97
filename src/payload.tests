import random
import ./habits { Habits }
import ./layout { Checksum }
import ./pieces { settle }
import ./record
import ./recovery
import ./rows { Row }
import ./slots { Slot }
import ./statuses { Finding, Status, Verdict }
import ./tapes { Flaws, misread, punch, sealed }

const marked = Layout { sizes: [8], checksum: :crc16_arc, mark: ['A', 'B'] }

fn piece_of(status: Status, bytes: [u8]) -> Piece {
  agreed = bytes.map(byte => Slot(Row { first: byte, second: byte }, 0))
  settle(agreed, status, Habits(), marked)
}

fn block_of(bytes: [u8], verdict: Verdict = :wrong_size) -> Piece {
  piece_of(:block(Finding { verdict }), bytes)
}

test "a block is cut the same way, whatever its verdict and its bytes" {
  expect data_of([block_of("xypunchzz", each(Verdict.all))], marked) == "punch".bytes
}

test "a block with no room for data gives none" {
  expect data_of([block_of(each("", "A", "AB", "ABz", "ABzz"))], marked).is_empty()
  expect data_of([block_of("AB1zz")], marked) == "1".bytes
}

test "filler and stray rows give nothing" {
  other = piece_of(each(Status.filler, Status.stray([])), "ABtitlezz")
  expect data_of([other, block_of("ABonezz"), other, block_of("ABtwozz"), other], marked)
    == "onetwo".bytes
}

test "the data is what was punched, whatever the checksum, the mark and the skip" {
  layout = Layout {
    sizes: [12],
    checksum: each(Checksum.all),
    mark: "AB".bytes[..each(0..=2)],
    skip: each(0, 1, 3),
  }

  size = 12 - layout.mark.size - layout.checksum.rows
  punched = ["the first part", "and the second"].map(text => text.bytes[..size])
  tape = punched.flat_map(part => sealed(layout.mark + part, layout))
  recovered = recovery.recover(tape, tape, layout, 16, :forward)
  expect data_of(recovered.pieces, layout) == punched[0] + punched[1]
}

test "the data is what you'd get by cutting up the record's blocks by hand" (
  seed: u16,
  checksum: Checksum,
  has_gap: Bool,
) {
  var rng = random.new(seed)
  layout = Layout {
    sizes: [8],
    checksum,
    mark: "AB".bytes[..rng.below(3)],
    skip: rng.below(4),
    leader: 0,
    gap: if has_gap { 0 } else { none },
  }

  flaws = Flaws { flip: 0.05, drop: 0.05, repeat: 0.05 }
  tape = punch(layout, 4, seed)
  var readings = [1, 2].map(offset => misread(tape, layout, flaws, Int(seed) + offset))
  for edit read in readings {
    if rng.chance(0.5) { read.reverse() }
  }

  recovered = recovery.recover(readings[0], readings[1], layout, [1, 64][rng.below(2)])
  (text, output) = (record.csv(recovered), recovered.bytes())
  var blocks = Map<Int, List<u8>>()
  for line in text.lines()[1..] {
    cells = line.split(',').list()
    (some(offset), some(number)) = (cells[0].to_int(), cells[3].to_int()) else continue
    blocks.get_or_insert(number, []).push(output[offset])
  }

  var expected = List<u8>()
  for block in blocks.values() {
    var rest = block.reversed()
    for _ in layout.mark { _ = rest.pop() }
    rest.reverse()
    _ = rest.pop()
    if checksum is :crc16_arc | :crc16_xmodem { _ = rest.pop() }
    expected += rest
  }

  expect data_of(recovered.pieces, layout) == expected
}
