import random
import ./answers { Answer }
import ./layout { Checksum, Layout }
import ./payload
import ./recovery { Recovery, Way, recover }
import ./rows { Reader }
import ./tapes { sealed, with_flip }

// Two readings that each have a lone mark in the same leader, trailer or gap.
data Marked {
  layout: Layout,
  readings: List<List<u8>>,
  marks: List<Int>,  // The mark's offset in each reading.
  way: Way,          // How the first reading ran.
  is_in_place: Bool,
  data_with: List<u8>,  // The data if the mark starts a block, and if it doesn't.
  data_without: List<u8>,
}

fn blanks(rows: Int) -> List<u8> { List.filled(rows, u8(0)) }

fn drawn_marks(checksum: Checksum, edit rng: random.Rng) -> Marked {
  marks: [List<u8>] = [[0x02], [0x40], [0x01, 0x00]]
  (mark, size) = (marks[rng.below(3)], rng.between(8, 24))
  layout = Layout { sizes: [size], checksum, mark, skip: mark.size, leader: 0, gap: 0 }
  data_size = size - mark.size - checksum.rows
  parts = List.filled_by(rng.between(2, 4), _ => {
    List.filled_by(data_size, _ => u8(rng.between(0x41, 0x7f)))
  })

  blocks = parts.map(part => sealed(mark + part, layout))
  place = rng.between(0, blocks.size)
  (has_earlier, has_later) = (place > 0, place < blocks.size)
  head = if has_earlier { blanks(10) + blocks[..place].join(blanks(4)) } else { [] }
  tail = if has_later { blocks[place..].join(blanks(4)) + blanks(10) } else { [] }

  // Each reader has its own number of blank rows on each side of the mark's block.
  widest = [14, 40, 120][rng.below(3)]
  before = List.filled_by(2, _ => rng.between(1, widest))
  var after = List.filled_by(2, _ => rng.between(1, widest))
  if rng.chance(0.3) { after = before.map(rows => widest + 1 - rows) }

  ways = List.filled_by(2, _ => Way.all[rng.below(2)])
  var readings = List<List<u8>>(), offsets = List<Int>()
  for at, way in ways {
    read = head + blanks(before[at]) + mark + blanks(size - mark.size + after[at]) + tail
    offset = head.size + before[at]
    readings.push(if way == :reversed { read.reversed() } else { read })
    offsets.push(if way == :reversed { read.size - 1 - offset } else { offset })
  }

  Marked {
    layout,
    readings,
    marks: offsets,
    way: ways[0],
    is_in_place: (has_earlier and (before[0] - before[1]).abs() <= 8)
      or (has_later and (after[0] - after[1]).abs() <= 8),
    data_with: parts[..place].join([]) + blanks(data_size) + parts[place..].join([]),
    data_without: parts.join([]),
  }
}

fn Marked.recovered(self, checked: [Answer] = []) -> Recovery {
  recover(@readings[0], @readings[1], @layout, 4096, @way, checked)
}

fn Marked.answer(self, reader: Reader, byte: u8) -> Answer {
  Answer { reader, offset: @marks[Int(reader)], pick: byte, line: 1 }
}

test "two marks are a block if they're as far from the one before or after, and else stray" (
  seed: u32,
  checksum: Checksum,
) {
  var rng = random.new(seed)
  tape = drawn_marks(checksum, edit rng)
  recovered = tape.recovered()
  expect payload.data_of(recovered.pieces, tape.layout)
    == if tape.is_in_place { tape.data_with } else { tape.data_without }
  expect recovered.pieces.count(piece => piece.status is :stray(_)) == Int(not tape.is_in_place)
  expect recovered.is_complete() == tape.is_in_place
}

test "an answer for either mark settles two that are out of place" (
  seed: u32,
  checksum: Checksum,
  reader: Reader,
  is_punched: Bool,
  is_other_found_blank: Bool,
) {
  var rng = random.new(seed)
  var tape = drawn_marks(checksum, edit rng)
  while tape.is_in_place { tape = drawn_marks(checksum, edit rng) }

  var checked: List<Answer> = [
    tape.answer(reader, if is_punched { tape.layout.mark[0] } else { 0 }),
  ]
  if is_other_found_blank { checked.push(tape.answer(Reader.all[1 - Int(reader)], 0)) }
  recovered = tape.recovered(checked)
  expect payload.data_of(recovered.pieces, tape.layout)
    == if is_punched { tape.data_with } else { tape.data_without }
  expect recovered.pieces.count(piece => piece.verdict() == :recovered) == Int(is_punched)
  expect recovered.is_complete()
}

test "two specks that are over eight rows apart add nothing to the data, and take nothing from it" (
  seed: u32,
  checksum: Checksum,
) {
  var rng = random.new(seed)
  layout = Layout { sizes: [12], checksum, mark: [2], skip: 1, leader: 0, gap: 0 }
  parts = List.filled_by(rng.between(2, 6), at => {
    is_blank = at > 0 and rng.chance(0.6)
    List.filled_by(11 - checksum.rows, _ => if is_blank { 0 } else { u8(rng.between(0x41, 0x7f)) })
  })

  // The specks are both in the leader, the trailer or one long gap, often beside a real blank
  // block.
  blocks = parts.map(part => sealed([2] + part, layout))
  (place, rows) = (rng.between(0, blocks.size), rng.between(40, 600))
  head = blocks[..place].join(blanks(4))
  tape = head + blanks(rows) + blocks[place..].join(blanks(4))
  early = rng.between(0, rows - 21)
  var readings =
    [early, rng.between(early + 9, rows - 12)].map(at => with_flip(tape, head.size + at, holes: 2))
  rng.shuffle(edit readings)

  recovered = recover(readings[0], readings[1], layout, 4096, :forward)
  expect payload.data_of(recovered.pieces, layout) == parts.join([])
  expect not recovered.is_complete()
}
