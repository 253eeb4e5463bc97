// How the command tells blank blocks from specks.
import server/scenarios { CommandResult, read_file, read_file_bytes, write_file }
import ../main { paper, run_for_data, speck, speckable, tape_1, with_tool }
import ../tapes { blank_rows }

// Each reader saw a speck in the leader, 22 rows apart.
fn run_on_specked_leader(options: Str = "") -> CommandResult {
  first = blank_rows(3) + speck + blank_rows(36) + paper + blank_rows(4) + tape_1 + blank_rows(10)
  second = blank_rows(25) + speck + blank_rows(14) + paper + blank_rows(4) + tape_1 + blank_rows(10)
  run_for_data(first, second, speckable, "--direction forward {options}")
}

test "a blank block before the trailer is intact, though its gap was read short" with scenarios {
  first = blank_rows(10) + paper + blank_rows(4) + speck + blank_rows(17)
  second = blank_rows(10) + paper + blank_rows(3) + speck + blank_rows(22)
  layout = "size 8\nchecksum sum\nholes 7\nmark 02\nskip 1\nleader 00\ngap 00\n"
  with_tool(() => {
    run = run_for_data(first, second, layout, "--direction forward")
    expect read_file_bytes("cut") == concat(["PAPER ", blank_rows(6)])
    expect run.exit_code == 0 and run.stdout == """
      Direction: neither reading is reversed (as given)
      Rows: 39 the same, 0 different, 6 in only one reading
      Unreliable holes: none
      Faults in the 16 rows that could be checked: none
      Blocks: 2 intact, 0 recovered, 0 unresolved
      Wrote 45 bytes. Every block passes its checksum.
      Data: 12 bytes from 2 blocks

      """
  })
}

test "a blank block is intact between gaps that were read at different lengths" with scenarios {
  first = blank_rows(10) + paper + blank_rows(4) + speck + blank_rows(11) + tape_1 + blank_rows(10)
  second = blank_rows(10) + paper + blank_rows(3) + speck + blank_rows(12) + tape_1 + blank_rows(10)
  layout = "size 8\nchecksum sum\nholes 7\nmark 02\nskip 1\nleader 00\ngap 00\n"
  with_tool(() => {
    run = run_for_data(first, second, layout, "--direction forward")
    expect read_file_bytes("cut") == concat(["PAPER ", blank_rows(6), "TAPE 1"])
    expect run.exit_code == 0 and run.stdout == """
      Direction: neither reading is reversed (as given)
      Rows: 51 the same, 0 different, 2 in only one reading
      Unreliable holes: none
      Faults in the 24 rows that could be checked: none
      Blocks: 3 intact, 0 recovered, 0 unresolved
      Wrote 53 bytes. Every block passes its checksum.
      Data: 18 bytes from 3 blocks

      """
  })
}

test "two specks far apart in the leader make it stray, and give no data" with scenarios {
  with_tool(() => {
    run = run_on_specked_leader()
    expect read_file("cut") == "PAPER TAPE 1"
    expect run.exit_code == 1 and run.stdout == """
      Direction: neither reading is reversed (as given)
      Rows: 68 the same, 2 different, 0 in only one reading
      Unreliable holes: none
      Faults in the 16 rows that could be checked: none
      Blocks: 2 intact, 0 recovered, 0 unresolved
        stray rows, 40 bytes at 0: unresolved, no block could be placed here
      Wrote 70 bytes. Disputed bytes in the unresolved parts are guesses.
      Data: 12 bytes from 2 blocks

      """
  })
}

test "so do two in the trailer, nine rows apart" with scenarios {
  first = blank_rows(10) + paper + blank_rows(4) + tape_1 + blank_rows(4) + speck + blank_rows(35)
  second = blank_rows(10) + paper + blank_rows(4) + tape_1 + blank_rows(13) + speck + blank_rows(26)
  with_tool(() => {
    run = run_for_data(first, second, speckable, "--direction forward")
    expect read_file("cut") == "PAPER TAPE 1"
    expect run.exit_code == 1 and run.stdout == """
      Direction: neither reading is reversed (as given)
      Rows: 68 the same, 2 different, 0 in only one reading
      Unreliable holes: none
      Faults in the 16 rows that could be checked: none
      Blocks: 2 intact, 0 recovered, 0 unresolved
        stray rows, 40 bytes at 30: unresolved, no block could be placed here
      Wrote 70 bytes. Disputed bytes in the unresolved parts are guesses.
      Data: 12 bytes from 2 blocks

      """
  })
}

test "two marks that are eight rows apart are an intact block" with scenarios {
  first = blank_rows(10) + paper + blank_rows(4) + tape_1 + blank_rows(4) + speck + blank_rows(35)
  second = blank_rows(10) + paper + blank_rows(4) + tape_1 + blank_rows(12) + speck + blank_rows(27)
  with_tool(() => {
    run = run_for_data(first, second, speckable, "--direction forward")
    expect read_file_bytes("cut") == concat(["PAPER TAPE 1", blank_rows(6)])
    expect run.exit_code == 0 and run.stdout == """
      Direction: neither reading is reversed (as given)
      Rows: 62 the same, 0 different, 16 in only one reading
      Unreliable holes: none
      Faults in the 24 rows that could be checked: none
      Blocks: 3 intact, 0 recovered, 0 unresolved
      Wrote 78 bytes. Every block passes its checksum.
      Data: 18 bytes from 3 blocks

      """
  })
}

test "two specks in a gap make it stray, if they're far apart from both its ends" with scenarios {
  first = blank_rows(10) + paper + blank_rows(4) + speck + blank_rows(45) + tape_1 + blank_rows(10)
  second =
    blank_rows(10) + paper + blank_rows(30) + speck + blank_rows(19) + tape_1 + blank_rows(10)
  with_tool(() => {
    run = run_for_data(first, second, speckable, "--direction forward")
    expect read_file("cut") == "PAPER TAPE 1"
    expect run.exit_code == 1 and run.stdout == """
      Direction: neither reading is reversed (as given)
      Rows: 84 the same, 2 different, 0 in only one reading
      Unreliable holes: none
      Faults in the 16 rows that could be checked: none
      Blocks: 2 intact, 0 recovered, 0 unresolved
        stray rows, 50 bytes at 18: unresolved, no block could be placed here
      Wrote 86 bytes. Disputed bytes in the unresolved parts are guesses.
      Data: 12 bytes from 2 blocks

      """
  })
}

test "two marks at the same distance from the next block are an intact block" with scenarios {
  first = blank_rows(10) + paper + blank_rows(4) + speck + blank_rows(11) + tape_1 + blank_rows(10)
  second =
    blank_rows(10) + paper + blank_rows(16) + speck + blank_rows(11) + tape_1 + blank_rows(10)
  with_tool(() => {
    run = run_for_data(first, second, speckable, "--direction forward")
    expect read_file_bytes("cut") == concat(["PAPER ", blank_rows(6), "TAPE 1"])
    expect run.exit_code == 0 and run.stdout == """
      Direction: neither reading is reversed (as given)
      Rows: 52 the same, 0 different, 12 in only one reading
      Unreliable holes: none
      Faults in the 24 rows that could be checked: none
      Blocks: 3 intact, 0 recovered, 0 unresolved
      Wrote 64 bytes. Every block passes its checksum.
      Data: 18 bytes from 3 blocks

      """
  })
}

test "once one of two specks is found blank, the other is just a speck" with scenarios {
  with_tool(() => {
    write_file("eye", "first 3 00\n")
    run = run_on_specked_leader("--checked eye")
    expect read_file("cut") == "PAPER TAPE 1"
    expect run.exit_code == 0 and run.stdout == """
      Direction: neither reading is reversed (as given)
      Rows: 68 the same, 2 different, 0 in only one reading
      Checked by eye: 1 row
      Unreliable holes: none
      Faults in the 16 rows that could be checked: none
      Blocks: 2 intact, 0 recovered, 0 unresolved
      Wrote 70 bytes. Every block passes its checksum.
      Data: 12 bytes from 2 blocks

      """
  })
}

test "once one of two specks is found punched, its block is recovered" with scenarios {
  with_tool(() => {
    write_file("eye", "first 3 02\n")
    run = run_on_specked_leader("--checked eye")
    expect read_file_bytes("cut") == concat([blank_rows(6), "PAPER TAPE 1"])
    expect run.exit_code == 0 and run.stdout == """
      Direction: neither reading is reversed (as given)
      Rows: 68 the same, 2 different, 0 in only one reading
      Checked by eye: 1 row
      Unreliable holes: none
      Faults in the 24 rows that could be checked:
                       first reader  second reader
        missed hole 2             0              1
      Blocks: 2 intact, 1 recovered, 0 unresolved
        block 1, 8 bytes at 3: recovered, 1 of 1 alternative passed
      Wrote 70 bytes. Every block passes its checksum.
      Data: 18 bytes from 3 blocks

      """
  })
}
