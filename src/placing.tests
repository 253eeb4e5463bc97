import random
import ./answers { Answer }
import ./layout { Checksum, Layout }
import ./payload
import ./recovery { Recovery, recover }
import ./slots { kept }
import ./tapes { blank_rows, sealed, with_flip, with_repeat, without }

// Where each block starts and ends among the recovered bytes.
type Cuts = List<(Int, Int)>

// Lists every way in which the bytes from `start` on pass as blocks, with only filler left over.
fn all_ways(bytes: [u8], layout: Layout, start: Int = 0) -> List<Cuts> {
  if start == bytes.size { return [[]] }

  is_leader = bytes[..start + 1].all(byte => byte == layout.leader)
    or bytes[start..].all(byte => byte == layout.leader)
  var found = List<Cuts>()
  if is_leader or bytes[start] == layout.gap { found = all_ways(bytes, layout, start + 1) }
  for size in layout.sizes {
    end = start + size
    if end > bytes.size or not layout.accepts(bytes[start..end]) { continue }
    found += all_ways(bytes, layout, end).map(later => [(start, end)] + later)
  }

  found
}

fn rows_in(cuts: Cuts) -> Int { cuts.sum(((start, end)) => end - start) }

fn Recovery.cuts(self) -> Cuts {
  var found: Cuts = [], start = 0
  for piece in @pieces {
    end = start + kept(piece.picks).size
    if piece.status is :block(_) { found.push((start, end)) }
    start = end
  }

  found
}

// Returns whether all that isn't filler is a block with one alternative that passes.
fn Recovery.passes_throughout(self) -> Bool {
  @pieces.all(piece => match piece.status {
    :filler => true
    :stray(_) => false
    :block(finding) => finding.passing.size == 1
  })
}

// Recovers a short tape with up to two faults. Its bytes are often blank, or cancel out, so its
// blocks often pass in several ways.
fn drawn_recovery(checksum: Checksum, edit rng: random.Rng) -> (Recovery, Layout) {
  sizes: [List<Size>] = [[6], [6], [6, 7], [8, 5, 6], [10, 5]]
  layout = Layout {
    sizes: sizes[rng.below(5)],
    checksum,
    mark: if rng.chance(0.3) { [u8(rng.below(2))] } else { [] },
    skip: Int(rng.chance(0.2)),
    leader: 0,
    gap: if rng.chance(0.5) { 0 } else { none },
  }

  alphabet: [u8] = [0x00, 0x00, 0x31, 0xcf, 0x57]
  var tape = blank_rows(rng.between(2, 7))
  for _ in 0..rng.between(1, 3) {
    size = layout.sizes[rng.below(layout.sizes.size)] - layout.mark.size - checksum.rows
    tape += sealed(layout.mark + List.filled_by(size, _ => alphabet[rng.below(5)]), layout)
    if layout.gap is not none { tape.grow_by(rng.below(4), 0) }
  }

  tape.grow_by(rng.between(2, 7), 0)
  var readings = [copy tape, copy tape]
  for edit read in readings {
    at = rng.below(tape.size)
    match rng.below(6) {
      0 => read = with_flip(read, at, holes: 0x08)
      1 => read = without(read, at)
      2 => read = with_repeat(read, at)
      else => {}
    }
  }

  (recover(readings[0], readings[1], layout, 4096, :forward), layout)
}

test "the recovered bytes don't pass in any way that has fewer rows in blocks" (
  seed: u32,
  checksum: Checksum,
) {
  var rng = random.new(seed)
  for _ in 0..10 {
    (recovered, layout) = drawn_recovery(checksum, edit rng)
    if not recovered.passes_throughout() { continue }
    expect all_ways(recovered.bytes(), layout).all(way => rows_in(way) >= rows_in(recovered.cuts()))
  }
}

// Returns whether one of the blocks also passes as several shorter ones, in the same rows.
fn can_be_cut(way: Cuts, bytes: [u8], layout: Layout) -> Bool {
  no_filler = Layout { ..layout, leader: none, gap: none }
  way.any(((start, end)) => all_ways(bytes[start..end], no_filler).size > 1)
}

fn blocks_of(way: Cuts, bytes: [u8]) -> List<List<u8>> {
  way.map(((start, end)) => copy bytes[start..end])
}

test "blocks are at their latest places, and have unsure ends if another would give other data" (
  seed: u32,
  checksum: Checksum,
) {
  var rng = random.new(seed)
  for _ in 0..10 {
    (recovered, layout) = drawn_recovery(checksum, edit rng)
    (bytes, cuts) = (recovered.bytes(), recovered.cuts())
    if not recovered.passes_throughout() or can_be_cut(cuts, bytes, layout) { continue }

    ways = all_ways(bytes, layout)
      .filter(way => rows_in(way) == rows_in(cuts) and not can_be_cut(way, bytes, layout))
    written = blocks_of(cuts, bytes)
    expect not recovered.is_complete() or ways.all(way => blocks_of(way, bytes) == written)

    // With the same sizes, it's plain which block is which.
    alike = ways.filter(
      way => blocks_of(way, bytes).map(block => block.size) == written.map(block => block.size)
    )
    for at, piece in recovered.pieces.filter(piece => piece.status is :block(_)) {
      expect alike.all(way => way[at].0 <= cuts[at].0)
      if alike.any(way => blocks_of(way, bytes)[at] != written[at]) {
        expect piece.verdict() == :unsure_ends
      } else if alike == ways and piece.slots.all(slot => slot.row.is_agreed()) {
        expect piece.verdict() == :intact
      }
    }
  }
}

test "a block's ends stay in doubt even if all its rows are checked" {
  layout = Layout { sizes: [6], checksum: :xor, leader: 0 }
  tape = "\0\0abba\0\0\0".bytes
  checked = List.filled_by(tape.size, offset => Answer {
    reader: :first,
    offset,
    pick: tape[offset],
    line: 1,
  })

  recovered = recover(tape, each(copy tape, with_flip(tape, 3)), layout, 4096, :forward, checked)
  expect recovered.cuts() == [(2, 8)] and recovered.pieces[1].verdict() == :unsure_ends
}

test "a block that was cut in two is recovered whole, wherever a reader went wrong in it" {
  layout = Layout { sizes: [8], checksum: :xor, leader: 0 }
  tape = blank_rows(10) + sealed("LLAMA 1", layout) + blank_rows(10)
  at = each(10..18)
  faulty = each(with_flip(tape, at), without(tape, at), with_repeat(tape, at))
  recovered = recover(tape, faulty, layout, 4096, :forward)
  expect recovered.is_complete() and payload.data_of(recovered.pieces, layout) == "LLAMA 1".bytes
}

test "a block moves into a blank row that its neighbor gave up" {
  layout = Layout { sizes: [10, 5], checksum: :crc16_xmodem, leader: 0, gap: 0 }
  early: List<u8> = [0, 0, 0, 0, 0x31, 0, 0, 0, 0x57, 0x31, 0xdb, 0x76, 0]
  late: List<u8> = [
    0xcf, 0x57, 0x2c, 0x78, 0, 0xcf, 0x31, 0xcf, 0, 0, 0x57, 0x31, 0x71, 0xcb, 0, 0, 0, 0,
  ]
  recovered = recover(early + [0] + late, early + late, layout, 4096, :forward)
  expect recovered.cuts()[0] == (4, 14)
}
