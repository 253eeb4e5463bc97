// The place and the status that the command gives each block.
import server/scenarios { read_file, read_file_bytes, run_command, write_file }
import ../main { command, paper, run_for_data, speckable, tape, tape_1, with_tool }
import ../tapes { blank_rows }

test "a byte is mixed if it takes its unreliable hole from one reader and the rest from the other"
    with scenarios {
  first = concat([blank_rows(10), "\x02P@PDR \x18", blank_rows(4), "\x02T@PD 0\{", blank_rows(10)])
  second = concat([blank_rows(10), paper, blank_rows(4), "\x02TAPE 9\{", blank_rows(10)])
  with_tool(() => {
    run = run_for_data(first, second, speckable, "--direction forward")
    expect read_file("cut") == "PAPER TAPE 1"
    expect (read_file("record") else "").contains("\n28,0x31,mixed,2,recovered,28,0x30,28,0x39\n")
    expect run.exit_code == 0 and run.stdout == """
      Direction: neither reading is reversed (as given)
      Rows: 35 the same, 5 different, 0 in only one reading
      Unreliable holes: hole 1 (differs in 5 rows)
      Faults in the 16 rows that could be checked:
                       first reader  second reader
        missed hole 1             5              0
        added hole 4              0              1
      Blocks: 0 intact, 2 recovered, 0 unresolved
        block 1, 8 bytes at 10: recovered, 1 of 4 alternatives passed
        block 2, 8 bytes at 22: recovered, 1 of 16 alternatives passed
      Wrote 40 bytes. Every block passes its checksum.
      Data: 12 bytes from 2 blocks

      """
  })
}

test "a tape of five holes is recovered" with scenarios {
  early = blank_rows(10) + [0x1f, 0x16, 0x03, 0x16, 0x01, 0x11]
  first = early + [0x1f, 0x10, 0x03, 0x16, 0x01, 0x17] + blank_rows(10)
  second = early + [0x1f, 0x10, 0x16, 0x01, 0x17] + blank_rows(10)
  layout = "size 6\nchecksum zero-sum\nholes 5\nmark 1f\nleader 00\n"
  with_tool(() => {
    run = run_for_data(first, second, layout, "--direction forward")
    expect read_file_bytes("cut") == [0x16, 0x03, 0x16, 0x01, 0x10, 0x03, 0x16, 0x01]
    expect run.exit_code == 0 and run.stdout == """
      Direction: neither reading is reversed (as given)
      Rows: 31 the same, 0 different, 1 in only one reading
      Unreliable holes: none
      Faults in the 12 rows that could be checked:
                       first reader  second reader
        dropped a row             0              1
      Blocks: 1 intact, 1 recovered, 0 unresolved
        block 2, 6 bytes at 16: recovered, 1 of 1 alternative passed
      Wrote 32 bytes. Every block passes its checksum.
      Data: 8 bytes from 2 blocks

      """
  })
}

test "a block that only one reader got to is unresolved, and gives its data" with scenarios {
  early = blank_rows(10) + paper + blank_rows(4) + tape_1
  first = concat([early, blank_rows(4), "\x02readers", blank_rows(10)])
  with_tool(() => {
    run = run_for_data(first, early + blank_rows(2), speckable, "--direction forward")
    expect read_file("cut") == "PAPER TAPE 1reader"
    expect run.exit_code == 1 and run.stdout == """
      Direction: neither reading is reversed (as given)
      Rows: 32 the same, 0 different, 20 in only one reading
      Unreliable holes: none
      Faults in the 16 rows that could be checked: none
      Blocks: 2 intact, 0 recovered, 1 unresolved
        block 3, 8 bytes at 34: unresolved, only one reading has it
      Wrote 52 bytes. Disputed bytes in the unresolved parts are guesses.
      Data: 18 bytes from 3 blocks, 1 unresolved

      """
  })
}

test "a block over the limit is written, marked as unresolved, and the exit code is 1"
    with scenarios {
  with_tool(() => {
    run = run_command("{command} --max-alternatives 1")
    expect run.exit_code == 1
    expect run.stdout.contains("block 1, 5 bytes at 0: unresolved, too many alternatives to try\n")
    expect read_file("out") == tape
    expect (read_file("record") else "").count("unresolved:too_many") == 5
  })
}

test "a tape with no block is saved as it was read, and the exit code is 1" with scenarios {
  with_tool(() => {
    write_file("a", tape)
    write_file("b", tape)
    write_file("layout", "size 64\nchecksum sum\n")
    expect run_command(command).exit_code == 1 and read_file("out") == tape
    expect (read_file("record") else "").count(",both,,unresolved:stray,") == tape.size
  })
}

test "a repeated row and a dropped one leave the order of a block's rows in doubt" with scenarios {
  first = concat([blank_rows(10), "\x02PAY 105000\x02", blank_rows(10)])
  second = concat([blank_rows(10), "\x02PAY 1000\x02", blank_rows(10)])
  layout = "size 11\nchecksum sum\nmark 02\nleader 00\n"
  with_tool(() => {
    run = run_for_data(first, second, layout, "--direction forward")
    expect read_file("cut") == "PAY 15000"
    expect (read_file("record") else "").count(",1,unresolved:unsure_order,") == 12
    expect run.exit_code == 1 and run.stdout == """
      Direction: neither reading is reversed (as given)
      Rows: 30 the same, 0 different, 2 in only one reading
      Unreliable holes: none
      Faults in the 0 rows that could be checked: none
      Blocks: 0 intact, 0 recovered, 1 unresolved
        block 1, 11 bytes at 10: unresolved, the order of its rows is in doubt
      Wrote 31 bytes. Disputed bytes in the unresolved parts are guesses.
      Data: 9 bytes from 1 block, 1 unresolved

      """
  })
}

test "so does a dropped row beside a misread one" with scenarios {
  first = concat([blank_rows(10), "\x02THE UICK FOX\x0d", blank_rows(10)])
  second = concat([blank_rows(10), "\x02THE QQICK FOX\x0d", blank_rows(10)])
  layout = "size 15\nchecksum sum\nholes 7\nmark 02\nleader 00\n"
  with_tool(() => {
    run = run_for_data(first, second, layout, "--direction forward")
    expect read_file("cut") == "THE UQICK FOX"
    expect (read_file("record") else "").count(",1,unresolved:unsure_order,") == 15
    expect run.exit_code == 1 and run.stdout == """
      Direction: neither reading is reversed (as given)
      Rows: 33 the same, 1 different, 1 in only one reading
      Unreliable holes: none
      Faults in the 0 rows that could be checked: none
      Blocks: 0 intact, 0 recovered, 1 unresolved
        block 1, 15 bytes at 10: unresolved, the order of its rows is in doubt
      Wrote 35 bytes. Disputed bytes in the unresolved parts are guesses.
      Data: 13 bytes from 1 block, 1 unresolved

      """
  })
}

test "a mended block gets the shortest size that passes" with scenarios {
  first = concat([blank_rows(10), "\x02PAPPER HOLEzc", blank_rows(10)])
  second = concat([blank_rows(10), "\x02PAPER HOLDzc", blank_rows(10)])
  layout = "size 13 14\nchecksum crc16-arc\nmark 02\nleader 00\n"
  with_tool(() => {
    run = run_for_data(first, second, layout, "--direction forward")
    expect read_file("cut") == "PAPER HOLE"
    expect run.exit_code == 0 and run.stdout == """
      Direction: neither reading is reversed (as given)
      Rows: 32 the same, 1 different, 1 in only one reading
      Unreliable holes: none
      Faults in the 14 rows that could be checked:
                        first reader  second reader
        repeated a row             1              0
        missed hole 1              0              1
      Blocks: 0 intact, 1 recovered, 0 unresolved
        block 1, 13 bytes at 10: recovered, 1 of 4 alternatives passed
      Wrote 33 bytes. Every block passes its checksum.
      Data: 10 bytes from 1 block

      """
  })
}

test "a block whose first rows cancel out isn't cut in two" with scenarios {
  both = concat([blank_rows(10), "LLAMA 1\\", blank_rows(10)])
  layout = "size 8\nchecksum xor\nleader 00\n"
  with_tool(() => {
    run = run_for_data(both, both, layout, "--direction forward")
    expect read_file("cut") == "LLAMA 1"
    expect run.exit_code == 0 and run.stdout == """
      Direction: neither reading is reversed (as given)
      Rows: 28 the same, 0 different, 0 in only one reading
      Unreliable holes: none
      Faults in the 8 rows that could be checked: none
      Blocks: 1 intact, 0 recovered, 0 unresolved
      Wrote 28 bytes. Every block passes its checksum.
      Data: 7 bytes from 1 block

      """
  })
}

test "a faultless block whose checksum ends in a blank row has unsure ends" with scenarios {
  both = concat([blank_rows(10), "LINE 0693i", blank_rows(11)])
  layout = "size 11\nchecksum crc16-xmodem\nleader 00\n"
  with_tool(() => {
    run = run_for_data(both, both, layout, "--direction forward")
    expect read_file("cut") == "LINE 0693"
    expect run.exit_code == 1 and run.stdout == """
      Direction: neither reading is reversed (as given)
      Rows: 31 the same, 0 different, 0 in only one reading
      Unreliable holes: none
      Faults in the 0 rows that could be checked: none
      Blocks: 0 intact, 0 recovered, 1 unresolved
        block 1, 11 bytes at 10: unresolved, 1 of 1 alternative passed, but where it starts and ends is in doubt
      Wrote 31 bytes. Disputed bytes in the unresolved parts are guesses.
      Data: 9 bytes from 1 block, 1 unresolved

      """
  })
}

test "a block that starts with a blank row has unsure ends, and its neighbors don't"
    with scenarios {
  first = concat([
    blank_rows(10),
    "LINE 0003a8",
    blank_rows(5),
    "LINE 004Hb",
    blank_rows(4),
    "LINE 0010bj",
    blank_rows(10),
  ])
  second = concat([
    blank_rows(10),
    "LINE 0003a8",
    blank_rows(5),
    "LIND 004Hb",
    blank_rows(4),
    "LINE 0010bj",
    blank_rows(10),
  ])
  layout = "size 11\nchecksum crc16-xmodem\nleader 00\ngap 00\n"
  with_tool(() => {
    run = run_for_data(first, second, layout, "--direction forward")
    expect read_file("cut") == "LINE 0003LINE 004HLINE 0010"
    expect run.exit_code == 1 and run.stdout == """
      Direction: neither reading is reversed (as given)
      Rows: 60 the same, 1 different, 0 in only one reading
      Unreliable holes: none
      Faults in the 22 rows that could be checked: none
      Blocks: 2 intact, 0 recovered, 1 unresolved
        block 2, 11 bytes at 26: unresolved, 1 of 2 alternatives passed, but where it starts and ends is in doubt
      Wrote 61 bytes. Disputed bytes in the unresolved parts are guesses.
      Data: 27 bytes from 3 blocks, 1 unresolved

      """
  })
}
