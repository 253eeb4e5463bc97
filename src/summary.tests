import ./habits { Habits }
import ./layout { Layout }
import ./pieces
import ./recovery as recovering
import ./rows { Row }
import ./slots { Slot }
import ./statuses { Verdict }
import ./tapes { punch, with_flip, with_repeat, without }

const described = Layout { sizes: [16], checksum: :crc16_arc }

test "a summary of a tape with several faults" {
  tape = with_flip(punch(described, 4), 55)
  var first = with_repeat(tape, 20), second = with_flip(without(tape, 25), 3, holes: 0x80)
  for at in 0..16 { first[at] &= ~0x04 }

  expect text(recovering.recover(first, second.reversed(), described, 4096)) == """
    Direction: the second reading is reversed
    Rows: 55 the same, 8 different, 2 in only one reading
    Unreliable holes: hole 3 (differs in 8 rows)
    Faults in the 49 rows that could be checked:
                      first reader  second reader
      missed hole 3              8              0
      dropped a row              0              1
      repeated a row             1              0
      added hole 8               0              1
    Blocks: 1 intact, 2 recovered, 1 unresolved
      block 1, 16 bytes at 0: recovered, 1 of 512 alternatives passed
      block 2, 16 bytes at 16: recovered, 1 of 2 alternatives passed
      block 4, 16 bytes at 48: unresolved, it fails its checksum
    Wrote 64 bytes. Disputed bytes in the unresolved parts are guesses.

    """
}

test "an assumed direction is said to be so" {
  direction = Direction { first: :forward, are_opposed: true, basis: :assumed }
  expect describe_direction(direction)
    == "the second reading is reversed (assumed: the checksums don't show which end is the start)"
}

test "a tape that doesn't fit its description is said not to" {
  tape = punch(Layout { sizes: [50], checksum: :sum }, 10)
  expect text(recovering.recover(tape, tape, described, 4096)).lines().last_items(3) == [
    "Blocks: 0 intact, 0 recovered, 0 unresolved",
    "  stray rows, 500 bytes at 0: unresolved, no block could be placed here",
    "Wrote 500 bytes. No block was found, so check the description.",
  ]
}

test "each reversed reading is named" {
  first_only = Direction { first: :reversed, are_opposed: true, basis: :checksums }
  expect describe_direction(first_only) == "the first reading is reversed"
  expect describe_direction(Direction { ..first_only, are_opposed: false })
    == "both readings are reversed"
}

test "only a resolved block is called intact or recovered" {
  expect Verdict.all.map(verdict => explain(Finding { verdict, tried: 8, passing: [[1], [2]] }))
    == [
      "intact",
      "recovered, 1 of 8 alternatives passed",
      "unresolved, 2 of 8 alternatives passed",
      "unresolved, 0 of 8 alternatives passed",
      "unresolved, too many alternatives to try",
      "unresolved, no alternative has the size of a block",
      "unresolved, only one reading has it",
      "unresolved, 1 of 8 alternatives passed, but where it starts and ends is in doubt",
      "unresolved, the order of its rows is in doubt",
    ]
}

test "a block that gives no data still counts" {
  block = [Slot(Row { first: 1, second: 1 }, 0)]
  short = pieces.settle(block, :block(Finding { verdict: :wrong_size }), Habits(), described)
  tape = punch(described, 2)
  var recovered = recovering.recover(tape, tape, described, 4096)
  recovered.pieces.push(short)
  expect data_line(recovered, 28) == "Data: 28 bytes from 3 blocks, 1 unresolved\n"
}
