import ./alternatives { Verdict }
import ./layout { Layout }
import ./recovery as recovering
import ./tapes { Flaws, misread, punch }

test "a record of each kind of row, with the second reading reversed" {
  layout = Layout { sizes: [5], checksum: :sum, leader: 0 }
  first: [u8] = [0, 0x11, 0x23, 0x34, 0x48, 0xaf, 0x51, 0x62, 0x62, 0x73, 0x84, 0x01]
  second: [u8] = [0x01, 0x84, 0x73, 0x62, 0x51, 0xaf, 0x49, 0x34, 0x22, 0x11]
  expect csv(recovering.recover(first, second, layout, 100)) == """
    offset,byte,source,block,status,first_offset,first_byte,second_offset,second_byte
    0,0x00,first,,filler,0,0x00,,
    1,0x11,both,1,recovered,1,0x11,9,0x11
    2,0x22,second,1,recovered,2,0x23,8,0x22
    3,0x34,both,1,recovered,3,0x34,7,0x34
    4,0x48,first,1,recovered,4,0x48,6,0x49
    5,0xaf,both,1,recovered,5,0xaf,5,0xaf
    6,0x51,both,2,unresolved:none_pass,6,0x51,4,0x51
    7,0x62,both,2,unresolved:none_pass,7,0x62,3,0x62
    ,,omitted,2,unresolved:none_pass,8,0x62,,
    8,0x73,both,2,unresolved:none_pass,9,0x73,2,0x73
    9,0x84,both,2,unresolved:none_pass,10,0x84,1,0x84
    10,0x01,both,2,unresolved:none_pass,11,0x01,0,0x01

    """
}

test "the record lists each byte of all three files once, at its true offset" (
  seed: u16,
  is_first_reversed: Bool,
  is_second_reversed: Bool,
) {
  layout = Layout { sizes: [8], checksum: :sum, leader: 0 }
  flaws = Flaws { flip: 0.05, drop: 0.03, repeat: 0.03 }
  tape = punch(layout, 4, seed)
  var first = misread(tape, layout, flaws, Int(seed) + 1)
  var second = misread(tape, layout, flaws, Int(seed) + 2)
  if is_first_reversed { first.reverse() }
  if is_second_reversed { second.reverse() }

  recovered = recovering.recover(first, second, layout, 64)
  text = csv(recovered)
  lines = text.lines()[1..].map(line => line.split(',').list())
  for (column, file) in [(0, recovered.bytes()), (5, first), (7, second)] {
    listed = lines.filter_map(cells => (try cells[column].to_int(), "{cells[column + 1]}"))
    expect listed.sorted() == List.filled_by(file.size, at => (at, "0x{file[at].hex(2)}"))
  }
}

test "each status is spelled as README.md says" {
  expect part_cells(:filler) == ",filler" and part_cells(:stray) == ",unresolved:stray"
  expect Verdict.all.map(verdict => part_cells(:block(7, verdict))) == [
    "7,intact",
    "7,recovered",
    "7,unresolved:ambiguous",
    "7,unresolved:none_pass",
    "7,unresolved:too_many",
    "7,unresolved:wrong_size",
    "7,unresolved:one_reading",
    "7,unresolved:unsure_ends",
  ]
}
