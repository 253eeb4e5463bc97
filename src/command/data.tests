// Saving the data alone, with --data.
import server/scenarios { read_file, write_file }
import ../main { clean, marked, run_for_data, smudged, with_tool }

test "--data saves the blocks without their filler, marks and checksums" with scenarios {
  with_tool(() => {
    run = run_for_data(clean, clean, marked)
    expect read_file("cut") == "PAPER TAPE 1reader"
    expect run.exit_code == 0 and run.stdout == """
      Direction: neither reading is reversed
      Rows: 36 the same, 0 different, 0 in only one reading
      Unreliable holes: none
      Faults in the 24 rows that could be checked: none
      Blocks: 3 intact, 0 recovered, 0 unresolved
      Wrote 36 bytes. Every block passes its checksum.
      Data: 18 bytes from 3 blocks

      """
  })
}

test "the data has the recovered bytes, in tape order" with scenarios {
  with_tool(() => {
    run = run_for_data("@@@@4redaerA@@<1 EATA@@Y REPAPA@@@@", clean.replace("ade", "aee"), marked)
    expect read_file("cut") == "PAPER TAPE 1reader"
    expect run.exit_code == 0 and run.stdout == """
      Direction: the first reading is reversed
      Rows: 34 the same, 1 different, 1 in only one reading
      Unreliable holes: none
      Faults in the 24 rows that could be checked:
                       first reader  second reader
        dropped a row             1              0
        added hole 1              0              1
      Blocks: 1 intact, 2 recovered, 0 unresolved
        block 2, 8 bytes at 14: recovered, 1 of 1 alternative passed
        block 3, 8 bytes at 24: recovered, 1 of 2 alternatives passed
      Wrote 36 bytes. Every block passes its checksum.
      Data: 18 bytes from 3 blocks

      """
  })
}

test "unresolved blocks give their data, and are counted" with scenarios {
  both = "@@@@APAPER YAchds dATAPE 1<Aredder4Aholes |@@@@"
  with_tool(() => {
    run = run_for_data(both, both, marked.replace("gap 40\n", ""))
    expect read_file("cut") == "PAPER chds TAPE 1redderholes "
    expect run.exit_code == 1 and run.stdout == """
      Direction: neither reading is reversed
      Rows: 47 the same, 0 different, 0 in only one reading
      Unreliable holes: none
      Faults in the 24 rows that could be checked: none
      Blocks: 3 intact, 0 recovered, 2 unresolved
        block 2, 7 bytes at 12: unresolved, no alternative has the size of a block
        block 4, 8 bytes at 27: unresolved, it fails its checksum
      Wrote 47 bytes. Disputed bytes in the unresolved parts are guesses.
      Data: 29 bytes from 5 blocks, 2 unresolved

      """
  })
}

test "a title is no part of the data" with scenarios {
  both = "@@@@the first of two reels@@@@@@{clean}"
  with_tool(() => {
    run = run_for_data(both, both, marked)
    expect read_file("cut") == "PAPER TAPE 1reader"
    expect run.exit_code == 1 and run.stdout == """
      Direction: neither reading is reversed
      Rows: 68 the same, 0 different, 0 in only one reading
      Unreliable holes: none
      Faults in the 24 rows that could be checked: none
      Blocks: 3 intact, 0 recovered, 0 unresolved
        stray rows, 22 bytes at 4: unresolved, no block could be placed here
      Wrote 68 bytes. Disputed bytes in the unresolved parts are guesses.
      Data: 18 bytes from 3 blocks

      """
  })
}

test "a mark and a checksum of two rows are cut, and the skipped row isn't" with scenarios {
  both = "@@@@ABpunchyj_ABno0-G@@@@"
  layout = "size 10 7\nchecksum crc16-xmodem\nmark 41 42\nskip 3\nleader 40\n"
  with_tool(() => {
    run = run_for_data(both, both, layout)
    expect read_file("cut") == "punchyno0"
    expect run.exit_code == 0 and run.stdout == """
      Direction: neither reading is reversed
      Rows: 25 the same, 0 different, 0 in only one reading
      Unreliable holes: none
      Faults in the 17 rows that could be checked: none
      Blocks: 2 intact, 0 recovered, 0 unresolved
      Wrote 25 bytes. Every block passes its checksum.
      Data: 9 bytes from 2 blocks

      """
  })
}

test "the data has the user's answers" with scenarios {
  layout = "size 3\nchecksum sum\nholes 7\nmark 41\nleader 40\n"
  with_tool(() => {
    write_file("eye", "first 5 23\n")
    run = run_for_data("@@@@A!b@@@@", "@@@@A#d@@@@", layout, "--checked eye")
    expect read_file("cut") == "#"
    expect run.exit_code == 0 and run.stdout == """
      Direction: neither reading is reversed
      Rows: 9 the same, 2 different, 0 in only one reading
      Checked by eye: 1 row
      Unreliable holes: none
      Faults in the 3 rows that could be checked:
                       first reader  second reader
        missed hole 2             1              0
        added hole 2              1              0
        missed hole 3             1              0
      Blocks: 0 intact, 1 recovered, 0 unresolved
        block 1, 3 bytes at 4: recovered, 1 of 2 alternatives passed
      Wrote 11 bytes. Every block passes its checksum.
      Data: 1 byte from 1 block

      """
  })
}

test "with no block, an empty file replaces the earlier data" with scenarios {
  with_tool(() => {
    write_file("cut", "old data")
    run = run_for_data("@@@@@@@@@@@@", "@@@@@@@@@@@@", marked)
    expect read_file("cut") == ""
    expect run.exit_code == 1 and run.stdout == """
      Direction: neither reading is reversed (assumed: the checksums don't show which end is the start)
      Rows: 12 the same, 0 different, 0 in only one reading
      Unreliable holes: none
      Faults in the 0 rows that could be checked: none
      Blocks: 0 intact, 0 recovered, 0 unresolved
      Wrote 12 bytes. No block was found, so check the description.
      Data: 0 bytes from 0 blocks

      """
  })
}

test "the data's line is last, even with a worklist" with scenarios {
  with_tool(() => {
    run = run_for_data(smudged.0, smudged.1, marked, "--worklist")
    expect run.stdout.ends_with("guesses.\nData: 30 bytes from 5 blocks, 2 unresolved\n")
  })
}
