import random
import ./layout { Checksum }
import ./payload
import ./statuses { Verdict }
import ./tapes {
  Flaws, blank_rows, misread, punch, with_blank, with_flip, with_repeat, with_stall, without,
}

const plain = Layout { sizes: [20], checksum: :sum }

// How one reader lost a stretch of the tape.
type Loss = saw_blank | skipped | stopped

fn Recovery.verdicts(self) -> List<Verdict> { @pieces.filter_map(piece => piece.verdict()) }

fn answer(reader: Reader, offset: Size, pick: u8?) -> Answer {
  Answer { reader, offset, pick, line: 1 }
}

// Mending blocks

test "faults in both readings are mended, with every checksum" {
  layout = Layout { ..plain, checksum: each(Checksum.all), leader: 0 }
  tape = punch(layout, 4)
  first = with_flip(without(tape, 65), 22)
  second = with_flip(with_repeat(tape, 70), 30, holes: 0x48)
  recovery = recover(first, second[7..], layout, 4096)
  expect recovery.bytes() == tape and recovery.is_complete()
  expect recovery.verdicts() == [:recovered, :intact, :recovered, :intact]
}

test "a fault that both readers share is left alone, even though mending it would pass" {
  damaged = with_flip(punch(plain, 3), 25)
  recovery = recover(damaged, damaged, plain, 4096)
  expect recovery.bytes() == damaged and not recovery.is_complete()
  expect recovery.verdicts() == [:intact, :none_pass, :intact]
}

test "a dead hole leaves too many alternatives, but is diagnosed and guessed around" {
  layout = Layout { sizes: [64], checksum: :crc16_arc }
  tape = punch(layout, 5)
  recovery = recover(tape.map(byte => byte & ~0x10), tape, layout, 4096)
  expect recovery.verdicts() == List.filled(5, Verdict.too_many) and not recovery.is_complete()
  expect recovery.unreliable_holes == 0x10 and recovery.bytes() == tape
  expect recovery.habits.count(:first, :missed_hole(4)) == tape.count(byte => (byte & 0x10) != 0)
  expect recovery.habits.count(:second, :false_hole(4)) == 0
}

test "a mix of unreliable holes can mend a block, or put it in doubt" {
  layout = Layout { ..plain, checksum: :xor }
  tape = punch(layout, 7)
  var habitual = copy tape
  for block in 2..7 { habitual[20 * block + 5] ^= 0x04 }

  // Both readers get a row of the first block wrong. In the second block, two wrong holes could
  // cancel out, but only if one of them is taken without the other fault in its row.
  second = with_flip(with_flip(with_flip(tape, 3), 23, holes: 0x05), 27, holes: 0x04)
  recovery = recover(with_flip(habitual, 3, holes: 0x04), second, layout, 4096)
  expect recovery.unreliable_holes == 0x04 and recovery.bytes()[..20] == tape[..20]
  expect recovery.verdicts()[..2] == [:recovered, :ambiguous]

  reliable = recover(with_flip(tape, 3, holes: 0x04), second, layout, 4096)
  expect reliable.unreliable_holes == 0 and reliable.verdicts()[..2] == [:none_pass, :recovered]
}

test "on a long, noisy tape nearly every block is resolved, and each of those is right" {
  layout = Layout { sizes: [64], checksum: :crc16_xmodem, leader: 0 }
  flaws = Flaws { flip: 0.01, drop: 0.002, repeat: 0.002 }
  tape = punch(layout, 100)
  recovery = recover(misread(tape, layout, flaws, 1), misread(tape, layout, flaws, 2), layout, 4096)

  blocks = recovery.pieces.filter(piece => piece.status is :block(_))
  expect blocks.size == 100 and blocks.count(block => block.is_unresolved()) <= 5
  for index, block in blocks {
    expect block.is_unresolved() or slots.kept(block.picks) == tape[20 + 64 * index..][..64]
  }
}

// No claim says where the blocks are placed, so this is what rules out calling them all stray.
test "every block is resolved if it has at most one fault" (
  seed: u16,
  is_arc: Bool,
  has_leader: Bool,
  has_gap: Bool,
  is_marked: Bool,
) {
  layout = Layout {
    sizes: [24],
    checksum: if is_arc { :crc16_arc } else { :crc16_xmodem },
    leader: if has_leader { 0x80 } else { none },
    gap: if has_gap { 0xff } else { none },
    mark: if is_marked { [2] } else { [] },
  }

  var rng = random.new(seed)
  blocks = rng.between(1, 6)
  tape = punch(layout, blocks, seed)
  var readings = [copy tape, copy tape], expected = List.filled(blocks, Verdict.intact)
  for block in reverse 0..blocks {
    if rng.chance(0.25) { continue }

    // A fault at a block's very edge could as well belong to its neighbor.
    at = 20 * Int(has_leader) + block * (24 + 3 * Int(has_gap)) + rng.between(3, 20)
    edit faulty = readings[rng.below(2)]
    faulty = match rng.below(3) {
      0 => with_flip(faulty, at, holes: u8(rng.between(1, 255)))
      1 => without(faulty, at)
      else => with_repeat(faulty, at)
    }

    expected[block] = :recovered
  }

  ways = List.filled_by(2, _ => if rng.chance(0.5) { Way.reversed } else { Way.forward })
  for at, way in ways {
    if way == :reversed { readings[at].reverse() }
  }

  // About one tape in 1,000 has a stretch that passes backward, and may need its direction given.
  backward = tape.reversed()
  passes_backward =
    List.filled_by(tape.size - 23, at => layout.accepts(backward[at..at + 24])).has(true)
  given: Way? = if passes_backward { ways[0] } else { none }
  recovery = recover(readings[0], readings[1], layout, 4096, given)
  expect recovery.verdicts() == expected and recovery.is_complete()
  expect recovery.bytes() == tape
}

test "whatever the faults, agreed bytes are kept and every row is accounted for" (
  seed: u16,
  checksum: Checksum,
  gap: u8?,
  is_marked: Bool,
  is_reversed: Bool,
) {
  layout = Layout { sizes: [8], checksum, leader: 0, gap, mark: if is_marked { [2] } else { [] } }
  flaws = Flaws { flip: 0.05, drop: 0.03, repeat: 0.03 }
  tape = punch(layout, 5, seed)
  first = misread(if is_reversed { tape.reversed() } else { tape }, layout, flaws, Int(seed) + 1)
  second = misread(tape, layout, flaws, Int(seed) + 2)
  recovery = recover(first, second, layout, 64)

  for (reader, given) in [(Reader.first, first), (Reader.second, second)] {
    seen =
      recovery.pieces.flat_map(piece => piece.slots.filter_map(slot => slot.row.seen_by(reader)))
    expect given == if recovery.direction.of(reader) == :reversed { seen.reversed() } else { seen }
  }

  for piece in recovery.pieces {
    for at, slot in piece.slots {
      expect not slot.row.is_agreed() or piece.picks[at] == slot.row.first
    }

    if piece.verdict() is some(:intact | :recovered) {
      expect layout.accepts(slots.kept(piece.picks))
    }
  }
}

// Tapes that can't be completed

test "blocks that only one reading covers are kept, but unresolved" {
  tape = punch(plain, 4)
  recovery = recover(tape[..60], tape[20..], plain, 4096)
  expect recovery.bytes() == tape
  expect recovery.verdicts() == [:one_reading, :intact, :intact, :one_reading]
}

test "readings of two different tapes recover nothing" {
  recovery = recover(punch(plain, 10, seed: 1), punch(plain, 10, seed: 2), plain, 4096)
  expect not recovery.verdicts().any(verdict => verdict.is_resolved)
}

test "a blank tape isn't a complete recovery" {
  blank = blank_rows(50)
  expect not recover(blank, blank, Layout { ..plain, leader: 0 }, 4096).is_complete()
}

test "stray rows keep a tape from being complete, though all its blocks pass" {
  layout = Layout { sizes: [20], checksum: :crc16_arc, leader: 0 }
  tape = "FOCAL-69".bytes + punch(layout, 3)
  recovery = recover(tape, tape, layout, 4096)
  expect recovery.verdicts() == [:intact, :intact, :intact] and recovery.bytes() == tape
  expect recovery.pieces[0].status is :stray(_) and not recovery.is_complete()
}

// Specks in a leader or trailer

test "faults in a trailer that only one reader read don't make a block of it" {
  layout = Layout { sizes: [64], checksum: :sum, leader: 0 }
  tape = punch(layout, 2)
  var longer = tape + blank_rows(200)

  // Faults that happened to add up to a checksum would count as a block, and these don't.
  for at in [5, 15, 25, 35] { longer[tape.size + at] = 0x04 }
  expect recover(tape, longer, layout, 4096).verdicts() == [:intact, :intact]
}

test "whatever specks a longer leader or trailer has, only blanks are written around the blocks" (
  seed: u16,
) {
  var rng = random.new(seed)
  blank = u8([0x00, 0x80, 0xff][rng.below(3)])
  layout = Layout { sizes: [24], checksum: :crc16_arc, mark: [2], leader: blank }
  blocks = punch(Layout { ..layout, leader: none }, 3, seed)

  // Specks that are closer together may be data.
  var ends = List.filled_by(2, _ => List.filled(rng.between(1, 80), blank))
  for edit end in ends {
    for at in rng.below(9)..end.size by 9 {
      if rng.chance(0.5) { end[at] ^= u8(1) << rng.below(8) }
    }
  }

  // Each end is read by one of the readers, and the other has little or none of it.
  var readings = [copy blocks, copy blocks]
  (early, late) = (rng.below(2), rng.below(2))
  readings[early] = ends[0] + readings[early]
  readings[1 - early] = List.filled(rng.below(4), blank) + readings[1 - early]
  readings[late].extend(ends[1])
  readings[1 - late].grow_by(rng.below(4), blank)
  for edit read in readings {
    if rng.chance(0.5) { read.reverse() }
  }

  recovery = recover(readings[0], readings[1], layout, 4096)
  expect recovery.is_complete()
  (before, after) = recovery.bytes().cut_bytes(blocks)
  expect after is some(rest) and (before + rest).all(byte => byte == blank)
}

test "a speck that looks like the mark doesn't make a block of a leader that one reader read" {
  layout = Layout { sizes: [24], checksum: :crc16_arc, mark: [2], leader: 0 }
  tape = punch(layout, 3)
  var leader = blank_rows(60)
  for (at, speck) in [(10, u8(0x02)), (19, 0x40), (28, 0x02)] { leader[at] = speck }
  recovery = recover(tape, leader + tape, layout, 4096)
  expect recovery.is_complete() and recovery.bytes() == blank_rows(57) + tape
}

test "a start mark on which a reader stalled isn't written twice" {
  layout = Layout { ..plain, mark: [2], leader: 0 }
  tape = punch(layout, 2)
  recovery = recover(with_repeat(tape, 20), tape[20..], layout, 4096)
  expect recovery.bytes() == tape and recovery.is_complete()
}

// Data that could be taken for filler

test "a nearly blank block that only one reader read isn't taken for trailer" {
  layout = Layout { ..plain, leader: 0 }
  tape = punch(plain, 2) + tapes.sealed([1, 2] + blank_rows(17), plain)
  expect recover(tape, tape[..40], layout, 4096).verdicts() == [:intact, :intact, :one_reading]
}

test "a block that one reader saw as blank isn't taken for a longer gap" {
  layout = Layout { sizes: [32], checksum: :crc16_arc, leader: 0, gap: 0 }
  tape = punch(layout, 3)
  blanked = with_blank(tape, 55, 32, 0)
  (first, second) = if each(true, false) { (tape, blanked) } else { (blanked, tape) }
  recovery = recover(first, second, layout, 4096)
  expect recovery.bytes() == tape and not recovery.is_complete()
}

test "the start of a block that only one reader got to isn't taken for trailer" {
  layout = Layout { sizes: [32], checksum: :crc16_arc, leader: 0 }
  tape = punch(layout, 3)
  recovery = recover(tape[..92], tape[..84], layout, 4096)
  expect recovery.bytes() == tape[..92] and not recovery.is_complete()
}

test "a block with only its mark and checksum punched isn't erased by the other reader's blanks" {
  layout = Layout { sizes: [16], checksum: :zero_sum, mark: [1, 0], leader: 0, gap: 0 }
  sparse = tapes.sealed([1] + blank_rows(14), layout)
  before = punch(layout, 2)
  tape = before + sparse + punch(layout, 2, seed: 2)
  recovery = recover(tape, with_blank(tape, before.size, 16, 0), layout, 4096)
  expect recovery.bytes() == tape and not recovery.is_complete()
}

test "a nearly blank block that only one reader saw is written whole, and never as filler" (
  seed: u16,
  checksum: Checksum,
) {
  var rng = random.new(seed)
  (leader, gap) = [(u8(0), u8(0)), (0x80, 0x80), (0x80, 0)][rng.below(3)]
  layout = Layout { sizes: [24, 16], checksum, mark: [1], leader, gap }
  var start = [1] + List.filled(layout.sizes[rng.below(2)] - 1 - checksum.rows, gap)
  start[rng.between(1, start.size - 1)] ^= u8(1) << rng.between(1, 6)
  sparse = tapes.sealed(start, layout)

  // It's in the leader, a gap or the trailer, where the other reader saw about as much filler.
  tape = punch(layout, 4, seed)
  (at, blank) = [(10, leader), (72, gap), (tape.size - 10, leader)][rng.below(3)]
  blanks = List.filled(sparse.size + rng.between(-4, 4), blank)
  var readings = [tape[..at] + sparse + tape[at..], tape[..at] + blanks + tape[at..]]
  rng.shuffle(edit readings)
  for edit read in readings {
    if rng.chance(0.5) { read.reverse() }
  }

  recovery = recover(readings[0], readings[1], layout, 4096)
  expect recovery.pieces.any(piece => {
    piece.status is not :filler and slots.kept(piece.picks).contains(sparse)
  })
}

test "whatever stretch one reader loses, a complete recovery has all the data in its blocks" (
  seed: u16,
  loss: Loss,
  has_gap: Bool,
) {
  var rng = random.new(seed)
  filler = u8([0x00, 0x80, 0xff][rng.below(3)])
  gap: u8? = if has_gap { filler } else { none }
  layout = Layout { sizes: [24], checksum: :crc16_arc, leader: filler, gap }
  tape = punch(layout, 4, seed)

  // Half of the losses take whole blocks, since those leave nothing behind to fail a checksum.
  pitch = 24 + 3 * Int(has_gap)
  block_start = 20 + pitch * rng.between(1, 2)
  (at, rows) = if rng.chance(0.5) {
    (block_start, pitch * rng.between(1, 2))
  } else {
    (rng.between(20, 80), rng.between(1, 50))
  }

  (sound, lossy) = match loss {
    :saw_blank => (tape, with_blank(tape, at, rows, filler))
    :skipped => (tape, without(tape, at, rows))
    :stopped => (copy tape[..block_start + rng.between(5, 24)], copy tape[..min(at, block_start)])
  }

  (first, second) = if rng.chance(0.5) { (sound, lossy) } else { (lossy, sound) }
  recovery = recover(first, second, layout, 4096)
  checked = recovery.pieces
    .filter(piece => piece.status is :block(_))
    .flat_map(piece => slots.kept(piece.picks))
  expect not recovery.is_complete()
    or checked.filter(byte => byte != filler) == sound.filter(byte => byte != filler)
}

test "blank blocks are all found or left stray, at whatever lengths their gaps were read" (
  seed: u16,
  checksum: Checksum,
  is_direction_given: Bool,
) {
  var rng = random.new(seed)
  marks: [List<u8>] = [[0x02], [0x3a], [0x01, 0x00], [0x01, 0x02], [0x80]]
  (mark, leader) = (marks[rng.below(5)], u8([0, 0, 0x80][rng.below(3)]))
  layout = Layout { sizes: [rng.between(8, 24)], checksum, mark, skip: mark.size, leader, gap: 0 }

  // A blank block whose mark is the leader's byte can't be told from the end of the leader.
  data_size = layout.sizes[0] - mark.size - checksum.rows
  punched = List.filled_by(rng.between(2, 8), at => {
    is_blank = rng.chance(0.6) and (at > 0 or mark[0] != leader)
    List.filled_by(data_size, _ => if is_blank { 0 } else { u8(rng.between(4, 127)) })
  })

  blocks = punched.map(part => tapes.sealed(mark + part, layout))
  ways = List.filled_by(2, _ => Way.all[rng.below(2)])
  widest = [3, 30][rng.below(2)]
  gaps = ways.map(_ => blocks.map(_ => rng.between(1, widest)))
  readings = List.filled_by(2, reader => {
    middle = List.filled_by(blocks.size, at => blocks[at] + blank_rows(gaps[reader][at]))
    read =
      List.filled(rng.between(5, 40), leader) + middle.join([]) + List.filled(rng.below(40), leader)
    if ways[reader] == :reversed { read.reversed() } else { read }
  })

  // A block with just one hole needs a gap to another that both readers found about as long.
  is_steady = List.filled_by(blocks.size - 1, at => (gaps[0][at] - gaps[1][at]).abs() <= 8)
  is_in_place = List.filled_by(blocks.size, at => {
    blocks[at].sum(byte => byte.count_ones()) > 1
      or is_steady.get(at - 1) == true
      or is_steady.get(at) == true
  })

  // Blank blocks alone say little about the direction. Nor do these checksums if a block can be
  // read backward from the next one's mark, with a short gap as that mark's 00.
  needs_direction = punched.count(part => part[0] != 0) < 2
    or (checksum is :xor | :zero_sum and mark == [0x01, 0x00] and widest == 3)
  given: Way? = if is_direction_given or needs_direction { ways[0] } else { none }
  recovery = recover(readings[0], readings[1], layout, 4096, given)
  data = payload.data_of(recovery.pieces, layout)
  if not is_in_place.has(false) {
    expect recovery.is_complete()
  } else if punched.any(part => part[0] != 0) {
    // With only blank blocks, they may all be in place once a reading is turned around.
    expect not recovery.is_complete()
  }

  expect if recovery.is_complete() {
    data == punched.join([])
  } else {
    data.size < punched.join([]).size
      and data.filter(byte => byte != 0) == punched.join([]).filter(byte => byte != 0)
  }
}

// Stalls, tears and copies

test "a long stall in the last gap doesn't double the last block" {
  layout = Layout { sizes: [8], checksum: :sum, leader: 0, gap: 0 }
  (leader, last) = (blank_rows(100), tapes.sealed([7, 0, 0, 0x30, 0, 0, 5], layout))
  start = punch(layout, 3)
  tape = start + last + leader
  recovery = recover(with_stall(tape, start.size - 1, 50), tape, layout, 4096)
  expect recovery.bytes().filter(byte => byte != 0) == tape.filter(byte => byte != 0)
  expect recovery.verdicts() == List.filled(4, Verdict.intact)
}

test "however long a reader stalls, the data is written once" (
  seed: u16,
  is_sparse: Bool,
  has_gap: Bool,
) {
  var rng = random.new(seed)
  layout = Layout {
    sizes: [16],
    checksum: :crc16_arc,
    leader: 0,
    gap: if has_gap { 0 } else { none },
  }

  blocks = List.filled_by(4, _ => {
    data =
      List.filled_by(14, at => if is_sparse and at % 4 != 0 { 0 } else { u8(rng.between(1, 255)) })
    tapes.sealed(data, layout)
  })

  tape = blocks.join(blank_rows(if has_gap { rng.between(1, 12) } else { 0 }))

  // A stall within a few rows of either end could as well be a leader.
  stalled = with_stall(tape, rng.between(16, tape.size - 17), rng.between(1, 200))
  var readings = [stalled, tape].map(read => {
    blank_rows(rng.between(20, 250)) + read + blank_rows(rng.between(20, 250))
  })

  rng.shuffle(edit readings)
  recovery = recover(readings[0], readings[1], layout, 4096)
  expect recovery.bytes().filter(byte => byte != 0) == tape.filter(byte => byte != 0)
}

test "a program that's punched twice isn't written three times" {
  layout = Layout { sizes: [32], checksum: :crc16_arc, leader: 0 }
  (leader, program) = (blank_rows(20), punch(Layout { ..layout, leader: none }, 20))

  // Each reader misreads the same two rows, but in a different copy.
  misread_copy = with_flip(with_flip(program, 300, holes: 0x03), 308, holes: 0x03)
  recovery = recover(leader + misread_copy + program, program + misread_copy, layout, 4096)
  expect recovery.bytes().size == leader.size + 2 * program.size
  expect recovery.bytes() == leader + program + program and recovery.is_complete()
}

test "the blocks on each side of a long tear are intact, even near the end of the tape" {
  layout = Layout { sizes: [32], checksum: :crc16_arc }
  tape = punch(layout, 40)
  torn_blocks = 15
  kept_before = each(12, 24)
  recovery = recover(without(tape, 32 * kept_before, 32 * torn_blocks), tape, layout, 4096)
  expect recovery.verdicts()
    == List.filled(kept_before, Verdict.intact)
      + List.filled(torn_blocks, Verdict.one_reading)
      + List.filled(40 - kept_before - torn_blocks, Verdict.intact)
  expect recovery.bytes() == tape
}

// Answers

test "a block is placed without the rows that were found absent, however many it has" {
  layout = Layout { ..plain, checksum: :crc16_arc }
  tape = punch(layout, 3)
  longer = tape[..30] + "garbage".bytes + tape[30..]
  expect not recover(longer, tape, layout, 4096).is_complete()

  recovery = recover(
    longer,
    tape,
    layout,
    1,
    checked: List.filled_by(7, at => answer(:first, 30 + at, none)),
  )
  expect recovery.bytes() == tape and recovery.verdicts() == [:intact, :recovered, :intact]
}

test "a block is placed with the repeats that were found real" {
  layout = Layout { ..plain, checksum: :crc16_arc }
  run = tapes.sealed("abc".bytes + List.filled(12, u8('x')) + "def".bytes, layout)
  tape = punch(layout, 1) + run + punch(layout, 1, seed: 2)
  checked = List.filled_by(12, at => answer(:first, 23 + at, 'x'))
  recovery = recover(tape, without(tape, 24, 11), layout, 1, checked: checked)
  expect recovery.bytes() == tape and recovery.verdicts() == [:intact, :recovered, :intact]
}

test "a stall on a block's last row is still its fault once the repeat is found absent" {
  layout = Layout { ..plain, leader: 0, gap: 0 }
  tape = punch(layout, 2)
  recovery = recover(with_repeat(tape, 39), tape, layout, 4096, checked: [answer(:first, 40, none)])
  expect recovery.bytes() == tape and recovery.verdicts() == [:recovered, :intact]
  expect recovery.habits.count(:first, :repeated_row) == 1
}

test "a speck that's found absent beside a block leaves the block intact" {
  layout = Layout { ..plain, leader: 0, gap: 0 }
  (tape, at) = (punch(layout, 2), each(40, 43))
  specked = tape[..at] + [4] + tape[at..]
  recovery = recover(specked, tape, layout, 4096, checked: [answer(:first, at, none)])
  expect recovery.bytes() == tape and recovery.verdicts() == [:intact, :intact]
}

test "a speck that's found real is written, and isn't called filler" {
  layout = Layout { ..plain, mark: [2], leader: 0, gap: 0 }
  tape = punch(layout, 2)
  specked = with_flip(tape, 5, holes: 4)
  recovery =
    recover(specked, each(tape, copy tape[10..]), layout, 4096, checked: [answer(:first, 5, 4)])
  expect recovery.bytes() == specked and not recovery.is_complete()
}

test "checking a nearly blank block that one reader saw in a gap recovers it" {
  layout = Layout { sizes: [16], checksum: :zero_sum, mark: [1, 0], leader: 0, gap: 0 }
  before = punch(layout, 2)
  tape = before + tapes.sealed([1] + blank_rows(14), layout) + punch(layout, 2, seed: 2)
  blanked = with_blank(tape, before.size, 16, 0)
  recovery = recover(blanked, tape, layout, 4096, checked: [answer(:first, before.size, 1)])
  expect recovery.bytes() == tape and recovery.is_complete()
}
