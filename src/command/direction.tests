// What the command does with readings that may have run backward.
import server/scenarios { read_file, read_file_bytes }
import ../main { command, paper, run_for_data, run_on, speckable, tape, tape_1, with_tool }
import ../tapes { blank_rows }

// These blocks pass just as well backward.
const two_way = "size 5\nchecksum xor\n"

test "opposed readings exit with 1 if nothing shows which of them runs forward" with scenarios {
  with_tool(() => {
    run = run_on(">leeR epaT", tape, two_way)
    expect run.exit_code == 1 and read_file("out") == ">leeR epaT"
    expect run.stdout == """
      Direction: the second reading is reversed (assumed: the checksums don't show which end is the start)
      Rows: 10 the same, 0 different, 0 in only one reading
      Unreliable holes: none
      Faults in the 10 rows that could be checked: none
      Blocks: 2 intact, 0 recovered, 0 unresolved
      Wrote 10 bytes. Every block passes its checksum, but the bytes may be backward, so give --direction.

      """
  })
}

test "--direction reversed turns the first reading around" with scenarios {
  with_tool(() => {
    run = run_on(">leeR epaT", "Tqpe Reel>", two_way, "{command} --direction reversed")
    expect run.exit_code == 0 and read_file("out") == tape
    expect (read_file("record") else "").contains("\n1,0x61,first,1,recovered,8,0x61,1,0x71\n")
    expect run.stdout == """
      Direction: the first reading is reversed (as given)
      Rows: 9 the same, 1 different, 0 in only one reading
      Unreliable holes: none
      Faults in the 10 rows that could be checked:
                      first reader  second reader
        added hole 5             0              1
      Blocks: 1 intact, 1 recovered, 0 unresolved
        block 1, 5 bytes at 0: recovered, 1 of 2 alternatives passed
      Wrote 10 bytes. Every block passes its checksum.

      """
  })
}

test "--direction forward still finds that the second reading is reversed" with scenarios {
  with_tool(() => {
    run = run_on(tape, ">leeR epaT", two_way, "{command} --direction forward")
    expect run.exit_code == 0 and read_file("out") == tape
    expect run.stdout == """
      Direction: the second reading is reversed (as given)
      Rows: 10 the same, 0 different, 0 in only one reading
      Unreliable holes: none
      Faults in the 10 rows that could be checked: none
      Blocks: 2 intact, 0 recovered, 0 unresolved
      Wrote 10 bytes. Every block passes its checksum.

      """
  })
}

test "readings that run the same way stay so if they pass forward, and exit with 0" with scenarios {
  both = concat([blank_rows(8), "1Tape 2Reel>", blank_rows(8)])
  with_tool(() => {
    run = run_on(both, both, "size 6\nchecksum xor\nskip 1\nleader 00\n")
    expect run.exit_code == 0 and read_file_bytes("out") == both
    expect run.stdout == """
      Direction: neither reading is reversed (assumed: the checksums don't show which end is the start)
      Rows: 28 the same, 0 different, 0 in only one reading
      Unreliable holes: none
      Faults in the 12 rows that could be checked: none
      Blocks: 2 intact, 0 recovered, 0 unresolved
      Wrote 28 bytes. Every block passes its checksum.

      """
  })
}

test "two reversed readings are both turned around" with scenarios {
  blocks = [paper, tape_1, "\x02readers"].map(block => copy block)
  first = (blank_rows(10) + blocks.join(blank_rows(4)) + blank_rows(10)).reversed()
  with_tool(() => {
    run = run_for_data(first, first.replace("EPAT", "DPAT"), speckable)
    expect read_file("cut") == "PAPER TAPE 1reader"
    expect run.exit_code == 0 and run.stdout == """
      Direction: both readings are reversed
      Rows: 51 the same, 1 different, 0 in only one reading
      Unreliable holes: none
      Faults in the 24 rows that could be checked:
                       first reader  second reader
        missed hole 1             0              1
      Blocks: 2 intact, 1 recovered, 0 unresolved
        block 2, 8 bytes at 22: recovered, 1 of 2 alternatives passed
      Wrote 52 bytes. Every block passes its checksum.
      Data: 18 bytes from 3 blocks

      """
  })
}
