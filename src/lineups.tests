import random
import ./answers { Answer }
import ./layout { Checksum, Layout }
import ./origins { origins_of }
import ./recovery
import ./rows { Reader }
import ./slots { Pick, kept }
import ./tapes { sealed, with_flip, with_repeat, without }

// A byte of a reading, with any answer that named it.
data Seen { byte: u8, answers: List<Pick> }

// Lists the bytes of every version of every line-up that has at most `disputes` disputed rows.
fn all_versions(first: [Seen], second: [Seen], disputes: Int) -> List<List<u8>> {
  if (first.size - second.size).abs() > disputes { return [] }
  if first.is_empty() and second.is_empty() { return [[]] }

  var found = List<List<u8>>()
  for (i, j) in [(1, 1), (1, 0), (0, 1)] {
    if i > first.size or j > second.size { continue }
    row = first[..i] + second[..j]
    is_agreed = row is [a, b] and a.byte == b.byte
    var picks = row.map(seen => some(seen.byte))
    if row.size == 1 { picks.push(none) }

    // An answer is the row's only choice, unless the row would have refused it.
    given = row.flat_map(seen => seen.answers)
    if given.first() is some(pick) {
      is_refused = given.any(other => other != pick)
        or (pick is none and row.size == 2)
        or (is_agreed and pick != row[0].byte)
      picks = if is_refused { [] } else { [pick] }
    }

    picks.dedup()
    for rest in all_versions(first[i..], second[j..], disputes - Int(not is_agreed)) {
      found.extend(picks.map(pick => kept([pick]) + rest))
    }
  }

  found
}

// Returns two readings of one block, with a few faults. Few kinds of byte make for many line-ups.
fn faulty_readings(layout: Layout, edit rng: random.Rng) -> List<List<u8>> {
  data = List.filled_by(7 - layout.mark.size - layout.checksum.rows, _ => u8(rng.below(4)))
  var readings = List.filled(2, sealed(layout.mark + data, layout))
  for _ in 0..rng.between(2, 3) {
    edit read = readings[rng.below(2)]
    at = rng.between(1, read.size - 2)
    read = match rng.below(3) {
      0 => with_flip(read, at, holes: u8(rng.between(1, 3)))
      1 => without(read, at)
      else => with_repeat(read, at)
    }
  }

  readings
}

test "no block is recovered if its readings pass with other bytes in a line-up that's as good" (
  seed: u32,
  checksum: Checksum,
) {
  var rng = random.new(seed)
  for _ in 0..10 {
    layout = Layout {
      sizes: if rng.chance(0.3) { [7, 6] } else { [7] },
      checksum,
      holes: if checksum.rows == 1 and rng.chance(0.3) { 5 } else { 8 },
      mark: if rng.chance(0.5) { [9] } else { [] },
      skip: rng.below(3),
    }

    readings = faulty_readings(layout, edit rng)
    plain = recovery.recover(readings[0], readings[1], layout, 4096, :forward)
    if plain.direction.are_opposed { continue }

    // Some rows are answered as they were written, through either reading.
    var checked = List<Answer>()
    share = [0.0, 0.3, 0.7][rng.below(3)]
    for origin in origins_of(plain) {
      for (reader, place) in [(Reader.first, origin.first), (Reader.second, origin.second)] {
        if place is some(named) and rng.chance(share / 2.0) {
          checked.push(Answer { reader, offset: named.offset, pick: origin.output?.byte, line: 1 })
        }
      }
    }

    var unread = Reader.all.map(reader => List.filled_by(readings[Int(reader)].size, at => Seen {
      byte: readings[Int(reader)][at],
      answers: checked
        .filter(given => given.reader == reader and given.offset == at)
        .map(given => given.pick),
    }))

    for piece in recovery.recover(
      readings[0],
      readings[1],
      layout,
      4096,
      :forward,
      checked,
    ).pieces {
      sides = Reader.all.map(reader => {
        edit side = unread[Int(reader)]
        rest = side.split_off(piece.slots.count(slot => slot.row.seen_by(reader) is not none))
        replace(edit side, rest)
      })

      if piece.verdict() != :recovered { continue }
      disputes = piece.slots.count(slot => not slot.row.is_agreed())
      is_in_doubt = piece.slots.any(slot => slot.is_open())
        and all_versions(sides[0], sides[1], disputes)
          .any(bytes => layout.accepts(bytes) and bytes != kept(piece.picks))
      expect not is_in_doubt
    }
  }
}
