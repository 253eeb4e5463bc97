import random
import ./answers { Answer }
import ./layout { Layout }
import ./recovery as recovering
import ./rows { Reader }
import ./statuses { Verdict }
import ./tapes { Flaws, misread, punch }

test "a record of each kind of row, with the second reading reversed" {
  layout = Layout { sizes: [5], checksum: :sum, leader: 0 }
  first: [u8] = [0, 0x11, 0x23, 0x34, 0x48, 0xaf, 0x51, 0x62, 0x62, 0x73, 0x84, 0x01]
  second: [u8] = [0x01, 0x84, 0x73, 0x62, 0x51, 0xaf, 0x49, 0x34, 0x22, 0x11]
  expect csv(recovering.recover(first, second, layout, 100)) == """
    offset,byte,source,block,status,first_offset,first_byte,second_offset,second_byte
    0,0x00,first,,filler,0,0x00,,
    1,0x11,both,1,recovered,1,0x11,9,0x11
    2,0x22,second,1,recovered,2,0x23,8,0x22
    3,0x34,both,1,recovered,3,0x34,7,0x34
    4,0x48,first,1,recovered,4,0x48,6,0x49
    5,0xaf,both,1,recovered,5,0xaf,5,0xaf
    6,0x51,both,2,unresolved:none_pass,6,0x51,4,0x51
    7,0x62,both,2,unresolved:none_pass,7,0x62,3,0x62
    ,,omitted,2,unresolved:none_pass,8,0x62,,
    8,0x73,both,2,unresolved:none_pass,9,0x73,2,0x73
    9,0x84,both,2,unresolved:none_pass,10,0x84,1,0x84
    10,0x01,both,2,unresolved:none_pass,11,0x01,0,0x01

    """
}

test "the record lists each byte of all three files once, at its true offset" (
  seed: u16,
  is_first_reversed: Bool,
  is_second_reversed: Bool,
) {
  layout = Layout { sizes: [8], checksum: :sum, leader: 0 }
  flaws = Flaws { flip: 0.05, drop: 0.03, repeat: 0.03 }
  tape = punch(layout, 4, seed)
  var first = misread(tape, layout, flaws, Int(seed) + 1)
  var second = misread(tape, layout, flaws, Int(seed) + 2)
  if is_first_reversed { first.reverse() }
  if is_second_reversed { second.reverse() }

  recovered = recovering.recover(first, second, layout, 64)
  text = csv(recovered)
  lines = text.lines()[1..].map(line => line.split(',').list())
  for (column, file) in [(0, recovered.bytes()), (5, first), (7, second)] {
    listed = lines.filter_map(cells => (try cells[column].to_int(), "{cells[column + 1]}"))
    expect listed.sorted() == List.filled_by(file.size, at => (at, "0x{file[at].hex(2)}"))
  }
}

test "whatever the answers, each is written as given, and only those rows are called checked" (
  seed: u16,
  has_gap: Bool,
  is_marked: Bool,
) {
  var rng = random.new(seed)
  layout = Layout {
    sizes: [8],
    checksum: :sum,
    leader: 0,
    gap: if has_gap { 0 } else { none },
    mark: if is_marked { [2] } else { [] },
  }

  flaws = Flaws { flip: 0.1, drop: 0.03, repeat: 0.03 }
  tape = punch(layout, 4, seed)
  var readings = [1, 2].map(offset => misread(tape, layout, flaws, Int(seed) + offset))
  for edit read in readings {
    if rng.chance(0.5) { read.reverse() }
  }

  // Each row is known by its offsets, which no answer changes.
  limit = [1, 4, 64][rng.below(3)]
  plain = recovering.recover(readings[0], readings[1], layout, limit)
  var checked = List<Answer>(), expected = Map<(Int?, Int?), u8?>()
  for origin in origins_of(plain) {
    if rng.chance(0.6) { continue }
    (first, second) = (origin.first, origin.second)
    picks: [u8?] = [first?.byte, second?.byte, 0, u8(rng.below(256))]
    pick = if first?.byte == second?.byte { picks[0] } else { picks[rng.below(4)] }
    expected[(first?.offset, second?.offset)] = pick
    var names = [(Reader.first, first), (Reader.second, second)].filter_map(((reader, place)) => {
      Answer { reader, offset: (try place).offset, pick, line: 1 }
    })

    rng.shuffle(edit names)
    checked.extend(names.first_items(rng.between(1, 2)))
  }

  rng.shuffle(edit checked)
  recovered = recovering.recover(readings[0], readings[1], layout, limit, checked: checked)
  expect recovered.unreliable_holes == plain.unreliable_holes
  (text, output) = (csv(recovered), recovered.bytes())
  var found = Map<(Int?, Int?), u8?>()
  for line in text.lines()[1..] {
    cells = line.split(',').list()
    written = cells[0].to_int().map(offset => output[offset])
    expect cells[6] != cells[8] or cells[1] == cells[6]
    if cells[2] != "checked" { continue }
    found[(cells[5].to_int(), cells[7].to_int())] = written
    expect cells[4] != "filler" or (written else 0) == 0
  }

  expect found == expected
  for piece in recovered.pieces {
    if piece.verdict() is some(:intact | :recovered) {
      block = piece.picks.filter_map(pick => pick)
      expect block.size == 8 and block == tapes.sealed(block[..7], layout)
      expect (piece.verdict() == :intact) == piece.slots.all(slot => slot.row.is_agreed())
    }
  }
}

test "confirming rows on which the readings agree only changes their source, or settles an order" (
  seed: u16,
) {
  layout = Layout { sizes: [8], checksum: :sum, leader: 0, gap: 0, mark: [2] }
  flaws = Flaws { flip: 0.1, drop: 0.03, repeat: 0.03 }
  tape = punch(layout, 4, seed)
  first = misread(tape, layout, flaws, Int(seed) + 1)
  second = misread(tape, layout, flaws, Int(seed) + 2)
  plain = recovering.recover(first, second, layout, 16)
  checked = origins_of(plain).filter(origin => origin.source == :both).filter_map(origin => {
    place = try origin.first
    Answer { reader: :first, offset: place.offset, pick: place.byte, line: 1 }
  })

  confirmed = recovering.recover(first, second, layout, 16, checked: checked)

  // It can rule out another line-up, and a block that's settled so changes the habits and guesses.
  expected = List.filled_by(plain.pieces.size, at => {
    is_settled =
      plain.pieces[at].verdict() == :unsure_order and confirmed.pieces[at].verdict() == :recovered
    if is_settled { some(Verdict.recovered) } else { plain.pieces[at].verdict() }
  })

  expect confirmed.pieces.map(piece => piece.verdict()) == expected
  if expected == plain.pieces.map(piece => piece.verdict()) {
    expect csv(confirmed) == csv(plain).replace(",both,", ",checked,")
  }
}

test "each status is spelled as README.md says" {
  expect part_cells(:filler) == ",filler" and part_cells(:stray) == ",unresolved:stray"
  expect Verdict.all.map(verdict => part_cells(:block(7, verdict))) == [
    "7,intact",
    "7,recovered",
    "7,unresolved:ambiguous",
    "7,unresolved:none_pass",
    "7,unresolved:too_many",
    "7,unresolved:wrong_size",
    "7,unresolved:one_reading",
    "7,unresolved:unsure_ends",
    "7,unresolved:unsure_order",
  ]
}
