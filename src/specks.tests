import random
import ./answers { Answer }
import ./layout { Checksum, Layout }
import ./payload
import ./recovery { Recovery, recover }
import ./slots
import ./tapes { blank_rows, sealed, with_flip }

// Two readings that each have a lone mark in the same leader, trailer or gap.
data Marked {
  layout: Layout,
  readings: List<List<u8>>,
  marks: List<Int>,  // The mark's offset in each reading.
  way: Way,          // How the first reading ran.
  is_in_place: Bool,
  data_with: List<u8>,  // The data if the mark starts a block, and if it doesn't.
  data_without: List<u8>,
}

fn drawn_marks(checksum: Checksum, edit rng: random.Rng) -> Marked {
  marks: [List<u8>] = [[0x02], [0x40], [0x01, 0x00]]
  (mark, size) = (marks[rng.below(3)], rng.between(8, 24))
  layout = Layout { sizes: [size], checksum, mark, skip: mark.size, leader: 0, gap: 0 }
  data_size = size - mark.size - checksum.rows
  parts = List.filled_by(rng.between(2, 4), _ => {
    List.filled_by(data_size, _ => u8(rng.between(0x41, 0x7f)))
  })

  blocks = parts.map(part => sealed(mark + part, layout))
  place = rng.between(0, blocks.size)
  (has_earlier, has_later) = (place > 0, place < blocks.size)
  head = if has_earlier { blank_rows(10) + blocks[..place].join(blank_rows(4)) } else { [] }
  tail = if has_later { blocks[place..].join(blank_rows(4)) + blank_rows(10) } else { [] }

  // Each reader has its own number of blank rows on each side of the mark's block.
  widest = [14, 40, 120][rng.below(3)]
  before = List.filled_by(2, _ => rng.between(1, widest))
  var after = List.filled_by(2, _ => rng.between(1, widest))
  if rng.chance(0.3) { after = before.map(rows => widest + 1 - rows) }

  ways = List.filled_by(2, _ => Way.all[rng.below(2)])
  var readings = List<List<u8>>(), offsets = List<Int>()
  for at, way in ways {
    read = head + blank_rows(before[at]) + mark + blank_rows(size - mark.size + after[at]) + tail
    offset = head.size + before[at]
    readings.push(if way == :reversed { read.reversed() } else { read })
    offsets.push(if way == :reversed { read.size - 1 - offset } else { offset })
  }

  Marked {
    layout,
    readings,
    marks: offsets,
    way: ways[0],
    is_in_place: (has_earlier and (before[0] - before[1]).abs() <= 8)
      or (has_later and (after[0] - after[1]).abs() <= 8),
    data_with: parts[..place].join([]) + blank_rows(data_size) + parts[place..].join([]),
    data_without: parts.join([]),
  }
}

fn Marked.recovered(self, checked: [Answer] = []) -> Recovery {
  recover(@readings[0], @readings[1], @layout, 4096, @way, checked)
}

fn Marked.answer(self, reader: Reader, byte: u8) -> Answer {
  Answer { reader, offset: @marks[Int(reader)], pick: byte, line: 1 }
}

test "two marks are a block if they're as far from the one before or after, and else stray" (
  seed: u32,
  checksum: Checksum,
) {
  var rng = random.new(seed)
  tape = drawn_marks(checksum, edit rng)
  recovered = tape.recovered()
  expect payload.data_of(recovered.pieces, tape.layout)
    == if tape.is_in_place { tape.data_with } else { tape.data_without }
  expect recovered.pieces.count(piece => piece.status is :stray(_)) == Int(not tape.is_in_place)
  expect recovered.is_complete() == tape.is_in_place
}

test "an answer for either mark settles two that are out of place" (
  seed: u32,
  checksum: Checksum,
  reader: Reader,
  is_punched: Bool,
  is_other_found_blank: Bool,
) {
  var rng = random.new(seed)
  var tape = drawn_marks(checksum, edit rng)
  while tape.is_in_place { tape = drawn_marks(checksum, edit rng) }

  var checked: List<Answer> = [
    tape.answer(reader, if is_punched { tape.layout.mark[0] } else { 0 }),
  ]
  if is_other_found_blank { checked.push(tape.answer(Reader.all[1 - Int(reader)], 0)) }
  recovered = tape.recovered(checked)
  expect payload.data_of(recovered.pieces, tape.layout)
    == if is_punched { tape.data_with } else { tape.data_without }
  expect recovered.pieces.count(piece => {
    piece.verdict() == :recovered and slots.kept(piece.picks).count(byte => byte != 0) == 1
  }) == Int(is_punched)

  expect recovered.is_complete()
}

test "two specks that are over eight rows apart add nothing to the data, and take nothing from it" (
  seed: u32,
  checksum: Checksum,
) {
  var rng = random.new(seed)
  layout = Layout { sizes: [12], checksum, mark: [2], skip: 1, leader: 0, gap: 0 }
  parts = List.filled_by(rng.between(2, 6), at => {
    is_blank = at > 0 and rng.chance(0.6)
    List.filled_by(11 - checksum.rows, _ => if is_blank { 0 } else { u8(rng.between(0x41, 0x7f)) })
  })

  // The specks are both in the leader, the trailer or one long gap, often beside a real blank
  // block.
  blocks = parts.map(part => sealed([2] + part, layout))
  (place, rows) = (rng.between(0, blocks.size), rng.between(40, 600))
  head = blocks[..place].join(blank_rows(4))
  tape = head + blank_rows(rows) + blocks[place..].join(blank_rows(4))
  early = rng.between(0, rows - 21)
  var readings =
    [early, rng.between(early + 9, rows - 12)].map(at => with_flip(tape, head.size + at, holes: 2))
  rng.shuffle(edit readings)

  recovered = recover(readings[0], readings[1], layout, 4096, :forward)
  expect payload.data_of(recovered.pieces, layout) == parts.join([])
  expect not recovered.is_complete()
}

const speckable = Layout { sizes: [8], checksum: :sum, mark: [2], skip: 1, leader: 0, gap: 0 }

// Each number is that many blank rows, "m" is the mark, and a word of six letters is a block.
fn punched(drawn: Str, layout: Layout) -> List<u8> {
  drawn.words().list().flat_map(word => {
    if word.to_int() is some(rows) { return blank_rows(rows) }
    match word {
      "m" => copy layout.mark
      else => if word.size == 6 {
        sealed(layout.mark + word.bytes, layout)
      } else {
        copy word.bytes
      }
    }
  })
}

// Returns the data, with a dot for each blank block, and how many parts of the tape are stray.
fn outcome(
  first: Str,
  second: Str,
  checked: [Answer] = [],
  way: Way = :forward,
  layout: Layout = speckable,
) -> (Text, Int) {
  readings = [first, second].map(drawn => {
    if way == :reversed { punched(drawn, layout).reversed() } else { punched(drawn, layout) }
  })

  recovered = recover(readings[0], readings[1], layout, 4096, way, checked)
  expect recovered.pieces.all(piece => piece.status is :stray(_) or not piece.is_unresolved())
  data = payload.data_of(recovered.pieces, layout).utf8_lossy()
  (data.replace("\0".repeat(6), "."), recovered.pieces.count(piece => piece.status is :stray(_)))
}

test "a tape's only block needs no neighbor, and a title isn't one" {
  expect outcome("3 m 40", "30 m 13") == (".", 0)
  expect outcome("FOCAL-1969-DEC-08 3 m 40", "FOCAL-1969-DEC-08 30 m 13") == (".", 1)
  expect outcome("FOCAL-1969-DEC-08 9 m 20 abcdef 9", "FOCAL-1969-DEC-08 9 m 40 abcdef 9").0
    == "abcdef"
}

test "blank blocks that are in place beside each other need no other" {
  expect outcome("9 abcdef 4 m 9 m 50", "9 abcdef 40 m 9 m 14") == ("abcdef..", 0)
}

test "a stall on a block's last row doesn't add to the distance from it" {
  (first, second) = (punched("9 abcdef 4 m 40", speckable), punched("9 abcdef 12 m 32", speckable))
  expect recover(first, tapes.with_stall(second, 16, 3), speckable, 4096, :forward).is_complete()
}

test "a mark with more holes needs no neighbor at the same distance" {
  layout = Layout { ..speckable, mark: [0x3a] }
  expect outcome("3 m 36 abcdef 9", "25 m 14 abcdef 9", layout: layout) == (".abcdef", 0)
}

test "a speck isn't paired with the next block's mark" {
  expect outcome("9 abcdef 65 m 44 ghijkl 9", "9 abcdef 110 m 141 ghijkl 9", way: each(Way.all))
    == ("abcdefghijkl", 1)
}

test "a block that was paired with a speck is paired with its twin instead" {
  expect outcome("9 abcdef 4 m 17 ghijkl 9", "9 abcdef 15 m 30 m 17 ghijkl 9", way: each(Way.all))
    == ("abcdef.ghijkl", 0)
}

test "marks on each side of a blank block could be another, so both gaps are stray" {
  expect outcome("9 abcdef 4 m 35 m 40 ghijkl 9", "9 abcdef 40 m 14 m 25 ghijkl 9")
    == ("abcdef.ghijkl", 2)
}

test "marks that are the leader's byte are neither dropped nor taken for a block" {
  layout = Layout { ..speckable, mark: [0x80], leader: 0x80 }
  expect outcome(
    "abcdef 4 m 20 ghijkl",
    each("abcdef 14 m 10 ghijkl", "abcdef 14 m 60 ghijkl"),
    layout: layout,
  ) == ("abcdefghijkl", 1)
}

test "a confirmed block is recovered, even where the other reading has no rows" {
  checked = [Answer { reader: :first, offset: 3, pick: 2, line: 1 }]
  expect outcome("3 m 60 abcdef 9", "3 m 14 abcdef 9", checked) == (".abcdef", 0)
}

test "each of two marks is a block if both are confirmed" {
  checked = [(Reader.first, 3), (:second, 25)].map(((reader, offset)) => {
    Answer { reader, offset, pick: 2, line: 1 }
  })

  expect outcome("3 m 36 abcdef 9", "25 m 14 abcdef 9", checked) == ("..abcdef", 0)
}

test "a refused mark isn't taken for a fault in the blank rows of the block before it" {
  expect outcome(
    "9 abcdef 3 m 27 m 40 ghijkl 9",
    "9 abcdef 3 m 36 m 7 ghijkl 9",
    way: each(Way.all),
  ) == ("abcdef.ghijkl", 1)
}

test "refused marks that are close together make no block between them" {
  expect outcome("1 m 24 m 7", "11 m 7 m 9", way: :reversed) == ("", 1)
}

test "blocks that both readers read rightly are all in the data, or the run isn't complete" (
  seed: u32,
  way: Way,
) {
  var rng = random.new(seed)
  layout = Layout { ..speckable, sizes: [16] }
  for _ in 0..10 {
    // A block with data ends in blank rows too, since its bytes add up to 00.
    parts = List.filled_by(rng.between(2, 6), _ => {
      if rng.chance(0.7) { return blank_rows(14) }
      letters = List.filled_by(8, _ => u8(rng.between(0x41, 0x7f)))
      sealed(letters, Layout { sizes: [9], checksum: :zero_sum }) + blank_rows(5)
    })

    widest = rng.between(10, 40)
    readings = List.filled_by(2, _ => {
      read = blank_rows(rng.below(widest)) + parts.flat_map(
        part => sealed([2] + part, layout) + blank_rows(rng.below([4, widest][rng.below(2)]))
      )
      if way == :reversed { read.reversed() } else { read }
    })

    recovered = recover(readings[0], readings[1], layout, 4096, way)
    expect not recovered.is_complete()
      or payload.data_of(recovered.pieces, layout) == parts.join([])
  }
}
