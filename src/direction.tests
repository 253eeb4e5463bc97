import random
import ./layout { Checksum }
import ./recovery { recover }
import ./statuses { Verdict }
import ./tapes { blank_rows, punch, with_flip, with_repeat, without }

const plain = Layout { sizes: [20], checksum: :sum }

test "either reading may be reversed, or both" {
  tape = punch(plain, 3)
  (first_way, second_way) = (each(Way.all), each(Way.all))
  var first = with_flip(tape, 5), second = without(tape, 30)
  if first_way == :reversed { first.reverse() }
  if second_way == :reversed { second.reverse() }

  recovery = recover(first, second, plain, 4096)
  expect recovery.bytes() == tape and recovery.direction.basis == :checksums
  expect recovery.direction.of(:first) == first_way
  expect recovery.direction.of(:second) == second_way
}

test "if the checksums pass both ways, the first reading is assumed to run forward" {
  layout = Layout { ..plain, checksum: each(:xor, :zero_sum) }
  tape = punch(layout, 3)
  recovery = recover(tape.reversed(), tape, layout, 4096)
  expect recovery.bytes() == tape.reversed()
  expect recovery.direction == Direction { first: :forward, are_opposed: true, basis: :assumed }
}

test "opposed readings aren't complete if their blocks also pass backward, cut a row further on" {
  layout = Layout { ..plain, checksum: each(:xor, :zero_sum), skip: 1, leader: 0 }
  tape = punch(layout, 3)
  expect not recover(tape, tape.reversed(), layout, 4096).is_complete()
}

test "a complete recovery of opposed readings is never backward" (
  seed: u16,
  checksum: Checksum,
  has_leader: Bool,
  is_marked: Bool,
  has_skip: Bool,
) {
  layout = Layout {
    sizes: [12],
    checksum,
    leader: if has_leader { 0 } else { none },
    mark: if is_marked { [2] } else { [] },
    skip: if has_skip { 1 } else { 0 },
  }

  var rng = random.new(seed)
  tape = punch(layout, rng.between(1, 4), seed)
  var readings = [copy tape, tape.reversed()]
  rng.shuffle(edit readings)
  recovery = recover(readings[0], readings[1], layout, 4096)
  expect not recovery.is_complete() or recovery.bytes() == tape
}

test "forward readings whose blocks also pass backward aren't turned around" (
  seed: u16,
  is_xor: Bool,
) {
  layout = Layout { ..plain, checksum: if is_xor { :xor } else { :zero_sum }, skip: 1, leader: 0 }
  tape = punch(layout, 3, seed)
  recovery = recover(tape, tape, layout, 4096)
  expect recovery.bytes() == tape and recovery.is_complete()
}

test "nor are they for a title, a block over the limit or a block that one reader missed" {
  layout = Layout { ..plain, checksum: :xor, skip: 1, leader: 0 }
  tape = punch(layout, 3)
  titled = "FOCAL-69".repeat(9).bytes + tape
  (first, second) = each((titled, titled), (tape, with_flip(tape, 25)), (tape, copy tape[..60]))
  recovery = recover(first, second, layout, 1)
  expect recovery.bytes() == first and not recovery.is_resolved()
  expect recovery.direction == Direction { first: :forward, are_opposed: false, basis: :assumed }
}

test "two reversed readings are still turned around if only one of their blocks passes forward" {
  layout = Layout { ..plain, checksum: :crc16_arc, leader: 0 }
  lucky = punch(Layout { ..layout, leader: none }, 1, seed: 2).reversed()
  tape = punch(layout, 12) + lucky + blank_rows(20)
  recovery = recover(tape.reversed(), tape.reversed(), layout, 4096)
  expect recovery.bytes() == tape and recovery.direction.basis == :checksums
}

test "a chance pass the wrong way leaves a short tape's direction assumed, and it isn't complete" {
  layout = Layout { sizes: [24], checksum: :crc16_arc, leader: 0x80 }
  backward = punch(layout, 1, seed: 43391).reversed()
  recovery = recover(with_repeat(backward, 37), backward, layout, 4096)
  expect recovery.direction.basis == :assumed and not recovery.is_complete()
}

test "a given direction puts the tape right, whichever way each reading ran" {
  layout = Layout { ..plain, checksum: each(Checksum.all), leader: 0 }
  tape = punch(layout, 3)
  (first_way, second_way) = (each(Way.all), each(Way.all))
  var first = with_repeat(tape, 25), second = without(tape, 50)
  if first_way == :reversed { first.reverse() }
  if second_way == :reversed { second.reverse() }

  recovery = recover(first, second, layout, 4096, given: first_way)
  expect recovery.bytes() == tape and recovery.is_complete()
  expect recovery.direction.of(:second) == second_way
}

test "a given direction is followed against the checksums, and the blocks are judged in it" {
  tape = punch(plain, 3)
  (way, first) = each((Way.reversed, copy tape), (Way.forward, tape.reversed()))
  recovery = recover(first, each(tape, tape.reversed()), plain, 4096, given: way)
  expect recovery.bytes() == tape.reversed() and not recovery.is_complete()
  expect recovery.pieces.filter_map(piece => piece.verdict()) == List.filled(3, Verdict.none_pass)
}
