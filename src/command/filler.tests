// What the command does with rows that one reader saw in a leader, trailer or gap.
import server/scenarios { read_file }
import ../main { marked, run_on, with_tool }

test "a nearly blank block that one reader saw in a gap is written, as stray rows" with scenarios {
  first = "@@@@APAPER Y@@A@@@@@@A@@ATAPE 1<@@Areader4@@@@"
  second = "@@@@APAPER Y@@@@@@@@@@@@ATAPE 1<@@Areader4@@@@"
  with_tool(() => {
    run = run_on(first, second, marked)
    expect run.exit_code == 1 and read_file("out") == first
    expect run.stdout == """
      Direction: neither reading is reversed
      Rows: 44 the same, 2 different, 0 in only one reading
      Unreliable holes: none
      Faults in the 24 rows that could be checked: none
      Blocks: 3 intact, 0 recovered, 0 unresolved
        stray rows, 12 bytes at 12: unresolved, no block could be placed here
      Wrote 46 bytes. Disputed bytes in the unresolved parts are guesses.

      """
  })
}

test "a nearly blank block that the second reader saw in the trailer is written too"
    with scenarios {
  first = "@@@@APAPER Y@@ATAPE 1<@@Areader4@@@@@@@@@@@@@@"
  second = "@@@@APAPER Y@@ATAPE 1<@@Areader4@@A@@@@@@A@@@@"
  with_tool(() => {
    run = run_on(first, second, marked)
    expect run.exit_code == 1 and read_file("out") == second
    expect run.stdout == """
      Direction: neither reading is reversed
      Rows: 44 the same, 2 different, 0 in only one reading
      Unreliable holes: none
      Faults in the 24 rows that could be checked: none
      Blocks: 3 intact, 0 recovered, 0 unresolved
        stray rows, 14 bytes at 32: unresolved, no block could be placed here
      Wrote 46 bytes. Disputed bytes in the unresolved parts are guesses.

      """
  })
}

test "specks in a gap that don't pass as a block are written as filler" with scenarios {
  first = "@@@@APAPER Y@@A@@@@@A@@@ATAPE 1<@@Areader4@@@@"
  second = "@@@@APAPER Y@@@@@@@@@@@@ATAPE 1<@@Areader4@@@@"
  with_tool(() => {
    run = run_on(first, second, marked)
    expect run.exit_code == 0 and read_file("out") == second
    expect run.stdout == """
      Direction: neither reading is reversed
      Rows: 44 the same, 2 different, 0 in only one reading
      Unreliable holes: none
      Faults in the 24 rows that could be checked: none
      Blocks: 3 intact, 0 recovered, 0 unresolved
      Wrote 46 bytes. Every block passes its checksum.

      """
  })
}

test "specks in a leader or trailer that only one reader read are omitted" with scenarios {
  first = "@A@@@@@@@@@@APAPER Y@@ATAPE 1<@@Areader4@@@@"
  second = "@@@@APAPER Y@@ATAPE 1<@@Areader4@@@@@@@@@@H@"
  with_tool(() => {
    run = run_on(first, second, marked)
    expect read_file("out") == "@@@@@@@@@@@APAPER Y@@ATAPE 1<@@Areader4@@@@@@@@@@@"
    expect (read_file("record") else "").lines().filter(line => line.contains("omitted"))
      == [",,omitted,,filler,1,0x41,,", ",,omitted,,filler,,,42,0x48"]
    expect run.exit_code == 0 and run.stdout == """
      Direction: neither reading is reversed
      Rows: 36 the same, 0 different, 16 in only one reading
      Unreliable holes: none
      Faults in the 24 rows that could be checked: none
      Blocks: 3 intact, 0 recovered, 0 unresolved
      Wrote 50 bytes. Every block passes its checksum.

      """
  })
}
