import random
import ./answers { Answer }
import ./layout { Checksum, Layout }
import ./origins { origins_of }
import ./recovery
import ./rows { Reader }
import ./slots { Pick, kept }
import ./statuses { Verdict }
import ./tapes { blank_rows, sealed, slots_of, with_flip, with_repeat, without }

// A byte of a reading, with any answer that named it.
data ReadByte { byte: u8, answers: List<Pick> }

// Lists the bytes of every version of every line-up that has at most `disputes` disputed rows.
fn all_versions(first: [ReadByte], second: [ReadByte], disputes: Int) -> List<List<u8>> {
  if (first.size - second.size).abs() > disputes { return [] }
  if first.is_empty() and second.is_empty() { return [[]] }

  var found = List<List<u8>>()
  for (i, j) in [(1, 1), (1, 0), (0, 1)] {
    if i > first.size or j > second.size { continue }
    row = first[..i] + second[..j]
    is_agreed = row is [a, b] and a.byte == b.byte
    var picks = row.map(seen => some(seen.byte))
    if row.size == 1 { picks.push(none) }

    // An answer is the row's only choice, unless the row would have refused it.
    given = row.flat_map(seen => seen.answers)
    if given.first() is some(pick) {
      is_refused = given.any(other => other != pick)
        or (pick is none and row.size == 2)
        or (is_agreed and pick != row[0].byte)
      picks = if is_refused { [] } else { [pick] }
    }

    picks.dedup()
    for rest in all_versions(first[i..], second[j..], disputes - Int(not is_agreed)) {
      found.extend(picks.map(pick => kept([pick]) + rest))
    }
  }

  found
}

// Returns two readings of one block, with a few faults. Few kinds of byte make for many line-ups.
fn faulty_readings(layout: Layout, edit rng: random.Rng) -> List<List<u8>> {
  data = List.filled_by(7 - layout.mark.size - layout.checksum.rows, _ => u8(rng.below(4)))
  var readings = List.filled(2, sealed(layout.mark + data, layout))
  for _ in 0..rng.between(2, 3) {
    edit read = readings[rng.below(2)]
    at = rng.between(1, read.size - 2)
    read = match rng.below(3) {
      0 => with_flip(read, at, holes: u8(rng.between(1, 3)))
      1 => without(read, at)
      else => with_repeat(read, at)
    }
  }

  readings
}

test "a block's order is in doubt just if other bytes pass in a line-up that's as good" (
  seed: u32,
  checksum: Checksum,
) {
  var rng = random.new(seed)
  for _ in 0..10 {
    layout = Layout {
      sizes: if rng.chance(0.3) { [7, 6] } else { [7] },
      checksum,
      holes: if checksum.rows == 1 and rng.chance(0.3) { 5 } else { 8 },
      mark: if rng.chance(0.5) { [9] } else { [] },
      skip: rng.below(3),
    }

    readings = faulty_readings(layout, edit rng)
    plain = recovery.recover(readings[0], readings[1], layout, 4096, :forward)
    if plain.direction.are_opposed { continue }

    // Some rows are answered as they were written, through either reading.
    var checked = List<Answer>()
    share = [0.0, 0.3, 0.7][rng.below(3)]
    for origin in origins_of(plain) {
      for (reader, place) in [(Reader.first, origin.first), (Reader.second, origin.second)] {
        if place is some(named) and rng.chance(share / 2.0) {
          checked.push(Answer { reader, offset: named.offset, pick: origin.output?.byte, line: 1 })
        }
      }
    }

    var unread = Reader.all.map(
      reader => List.filled_by(readings[Int(reader)].size, at => ReadByte {
        byte: readings[Int(reader)][at],
        answers: checked
          .filter(given => given.reader == reader and given.offset == at)
          .map(given => given.pick),
      })
    )

    for piece in recovery.recover(
      readings[0],
      readings[1],
      layout,
      4096,
      :forward,
      checked,
    ).pieces {
      sides = Reader.all.map(reader => {
        edit side = unread[Int(reader)]
        rest = side.split_off(piece.slots.count(slot => slot.row.seen_by(reader) is not none))
        replace(edit side, rest)
      })

      if piece.verdict() is not some(:recovered | :unsure_order) { continue }
      disputes = piece.slots.count(slot => not slot.row.is_agreed())
      is_in_doubt = piece.slots.any(slot => slot.is_open())
        and all_versions(sides[0], sides[1], disputes)
          .any(bytes => layout.accepts(bytes) and bytes != kept(piece.picks))
      expect is_in_doubt == (piece.verdict() == :unsure_order)
    }
  }
}

fn verdicts(first: Str, second: Str, layout: Layout, checked: [Answer] = []) -> List<Verdict> {
  recovery.recover(first, second, layout, 4096, :forward, checked).pieces
    .filter_map(piece => piece.verdict())
}

test "an answer settles the order if it rules out the other line-up, or leaves no row in dispute" {
  layout = Layout { sizes: [10], checksum: :sum, holes: 7 }
  (first, second) = ("THE UICK~", "THE QQICK~")
  expect verdicts(first, second, layout) == [:unsure_order]

  // The first reader's U may be either row, but the second reader's bytes can't change places.
  by_first = Answer { reader: :first, offset: 4, pick: 'U', line: 1 }
  expect verdicts(first, second, layout, [by_first]) == [:unsure_order]
  expect verdicts(first, second, layout, [Answer { ..by_first, reader: :second }]) == [:recovered]
  lone = Answer { reader: :second, offset: 5, pick: 'Q', line: 2 }
  expect verdicts(first, second, layout, [by_first, lone]) == [:recovered]
}

test "other line-ups mix the unreliable holes too" {
  layout = Layout { sizes: [4], checksum: :sum }
  unreliable: u8 = each(0, 0x01)

  // If 0x21 is paired with 0x42, a mix of them is 0x20, and 0x10 + 0x20 + 0x44 is 0x74.
  block = slots_of([(0x10, 0x10), (0x21, none), (0x44, 0x42), (0x73, 0x74)], unreliable)
  expect pass_otherwise(block, [0x10, 0x21, 0x42, 0x73], layout, unreliable) == (unreliable != 0)
}

test "a long stall, or a block with very many line-ups, doesn't make the search slow" {
  layout = Layout { sizes: [400], checksum: :crc16_arc }
  block = sealed(blank_rows(398), layout)
  agreed = block.map(byte => (some(byte), some(byte)))
  expect not pass_otherwise(
    slots_of(agreed + List.filled(200, (some(u8(0)), none))),
    block,
    layout,
    0,
  )

  // Each pair of lone rows could be one agreed row, which frees two disputes for anywhere else.
  tape = tapes.punch(layout, 1)
  var seen = tape.map(byte => (some(byte), some(byte)))
  for at in reverse 0..100 by 10 {
    seen[at].1 = none
    seen.insert(at, (none, tape[at]))
  }

  expect pass_otherwise(slots_of(seen), tape, layout, 0)
}

test "nor do stalls in both readings, close enough together to be lined up with each other" {
  layout = Layout { sizes: [160], checksum: :crc16_arc }
  tape = tapes.punch(layout, 1)
  var seen = tape.map(byte => (some(byte), some(byte)))
  for _ in 0..20 { seen.insert(127, (none, tape[126])) }
  for _ in 0..20 { seen.insert(120, (tape[119], none)) }
  expect not pass_otherwise(slots_of(seen), tape, layout, 0)
}
