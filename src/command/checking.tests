// Finishing a tape by eye, with --worklist and --checked.
import server/scenarios { CommandResult, read_file, run_command, write_file }
import ../main { command, marked, run_checked, run_for_data, run_on, smudged, with_tool }
import ../tapes { blank_rows }

// Block 2 has a dropped row and an invented one, and block 3 has three rows that differ.
const slipped = (
  "@@@@APAPER Y@@ATAE 1<@@Areader4@@APAPER Y@@@@",
  "@@@@APAPER Y@@ATAPE x1<@@Asecdep4@@APAPER Y@@@@",
)

fn checked_lines() -> List<Text> {
  (read_file("record") else "").lines()
    .filter(line => line.contains(",checked,"))
    .map(line => "{line}")
}

// The first reader repeated a row, and the second dropped one near it.
fn run_on_payment(options: Str) -> CommandResult {
  first = concat([blank_rows(10), "\x02PAY 105000\x02", blank_rows(10)])
  second = concat([blank_rows(10), "\x02PAY 1000\x02", blank_rows(10)])
  layout = "size 11\nchecksum sum\nmark 02\nleader 00\n"
  run_for_data(first, second, layout, "--direction forward {options}")
}

test "--worklist lists the rows to look at, and only changes the summary" with scenarios {
  with_tool(() => {
    plain = run_on(smudged.0, smudged.1, marked)
    outputs = (read_file("out"), read_file("record"))
    run = run_command("{command} --worklist")
    expect (read_file("out"), read_file("record")) == outputs
    expect plain.stdout.lines() == run.stdout.lines().filter(line => not line.contains("look at"))
    expect run.exit_code == 1 and run.stdout == """
      Direction: the second reading is reversed
      Rows: 52 the same, 4 different, 0 in only one reading
      Unreliable holes: none
      Faults in the 24 rows that could be checked: none
      Blocks: 3 intact, 0 recovered, 2 unresolved
        block 2, 8 bytes at 14: unresolved, 2 of 8 alternatives passed
          look at first 15: 55 or 54
          look at first 18: 45 or 44
        block 3, 8 bytes at 24: unresolved, 0 of 2 alternatives passed
          look at first 26: 64 or 67
      Wrote 56 bytes. Disputed bytes in the unresolved parts are guesses.

      """
  })
}

test "--worklist names a row by the second reading if the first lacks it" with scenarios {
  with_tool(() => {
    run = run_on(slipped.0, slipped.1, marked, "{command} --max-alternatives 1 --worklist")
    expect run.exit_code == 1 and run.stdout == """
      Direction: neither reading is reversed
      Rows: 42 the same, 3 different, 2 in only one reading
      Unreliable holes: none
      Faults in the 24 rows that could be checked:
                       first reader  second reader
        added hole 1              0              1
        missed hole 2             0              1
        added hole 2              0              1
      Blocks: 2 intact, 0 recovered, 2 unresolved
        block 2, 9 bytes at 14: unresolved, too many alternatives to try
          look at second 17: none or 50
          look at second 20: none or 78
        block 3, 8 bytes at 25: unresolved, too many alternatives to try
          look at first 24: 72 or 73
          look at first 26: 61 or 63
          look at first 29: 72 or 70
      Wrote 47 bytes. Disputed bytes in the unresolved parts are guesses.

      """
  })
}

test "--worklist gives offsets in a reversed reading's own file, in tape order" with scenarios {
  with_tool(() => {
    run = run_on(smudged.1, smudged.0, marked, "{command} --worklist")
    expect run.stdout.lines().filter(line => line.contains("look at")) == [
      "    look at first 40: 54 or 55",
      "    look at first 37: 44 or 45",
      "    look at first 29: 67 or 64",
    ]
  })
}

test "--worklist lists the disputed rows of a block whose order is in doubt" with scenarios {
  with_tool(() => {
    run = run_on_payment("--worklist")
    expect read_file("cut") == "PAY 15000"
    expect run.exit_code == 1 and run.stdout == """
      Direction: neither reading is reversed (as given)
      Rows: 30 the same, 0 different, 2 in only one reading
      Unreliable holes: none
      Faults in the 0 rows that could be checked: none
      Blocks: 0 intact, 0 recovered, 1 unresolved
        block 1, 11 bytes at 10: unresolved, the order of its rows is in doubt
          look at first 16: 30 or none
          look at first 17: 35 or none
      Wrote 31 bytes. Disputed bytes in the unresolved parts are guesses.
      Data: 9 bytes from 1 block, 1 unresolved

      """
  })
}

test "--checked takes each answer once, by either reading, and finishes the tape" with scenarios {
  eye = "# Under the lamp\nsecond 37 45\nfirst 18 45  # the same row\n\nfirst 26 65\nfirst 4 41\n"
  with_tool(() => {
    run = run_checked(smudged, eye, "--worklist")
    expect read_file("out") == "@@@@APAPER Y@@ATAPE 1<@@Areader4@@APAPER Y@@ATAPE 1<@@@@"
    expect checked_lines() == [
      "4,0x41,checked,1,intact,4,0x41,51,0x41",
      "18,0x45,checked,2,recovered,18,0x45,37,0x44",
      "26,0x65,checked,3,recovered,26,0x64,29,0x67",
    ]

    expect run.exit_code == 0 and run.stdout == """
      Direction: the second reading is reversed
      Rows: 52 the same, 4 different, 0 in only one reading
      Checked by eye: 3 rows
      Unreliable holes: none
      Faults in the 40 rows that could be checked:
                       first reader  second reader
        missed hole 1             1              1
        added hole 1              1              0
        added hole 2              0              1
        added hole 5              0              1
      Blocks: 3 intact, 2 recovered, 0 unresolved
        block 2, 8 bytes at 14: recovered, 1 of 4 alternatives passed
        block 3, 8 bytes at 24: recovered, 1 of 1 alternative passed
      Wrote 56 bytes. Every block passes its checksum.

      """
  })
}

test "answers for all its disputed rows settle a block's order" with scenarios {
  with_tool(() => {
    write_file("eye", "first 16 none\nfirst 17 35\n")
    run = run_on_payment("--checked eye")
    expect read_file("cut") == "PAY 15000"
    expect run.exit_code == 0 and run.stdout == """
      Direction: neither reading is reversed (as given)
      Rows: 30 the same, 0 different, 2 in only one reading
      Checked by eye: 2 rows
      Unreliable holes: none
      Faults in the 12 rows that could be checked:
                        first reader  second reader
        dropped a row              0              1
        invented a row             1              0
      Blocks: 0 intact, 1 recovered, 0 unresolved
        block 1, 11 bytes at 10: recovered, 1 of 1 alternative passed
      Wrote 31 bytes. Every block passes its checksum.
      Data: 9 bytes from 1 block

      """
  })
}

test "an answer that fails the checksum is written, and its block stays unresolved" with scenarios {
  with_tool(() => {
    run = run_checked(smudged, "first 15 57\n", "--worklist")
    expect read_file("out") == smudged.0.replace("AUAPE", "AWAPE")
    expect run.exit_code == 1 and run.stdout == """
      Direction: the second reading is reversed
      Rows: 52 the same, 4 different, 0 in only one reading
      Checked by eye: 1 row
      Unreliable holes: none
      Faults in the 24 rows that could be checked: none
      Blocks: 3 intact, 0 recovered, 2 unresolved
        block 2, 8 bytes at 14: unresolved, 0 of 4 alternatives passed
          look at first 18: 45 or 44
          look at first 19: 20 or 30
        block 3, 8 bytes at 24: unresolved, 0 of 2 alternatives passed
          look at first 26: 64 or 67
      Wrote 56 bytes. Disputed bytes in the unresolved parts are guesses.

      """
  })
}

test "the limit counts the alternatives that the answers leave" with scenarios {
  with_tool(() => {
    run = run_checked(slipped, "second 20 none\nfirst 24 72\nfirst 26 61\n", "--max-alternatives 2")
    expect read_file("out") == "@@@@APAPER Y@@ATAPE 1<@@Areader4@@APAPER Y@@@@"
    expect checked_lines()[0] == ",,checked,2,recovered,,,20,0x78"
    expect run.exit_code == 0 and run.stdout == """
      Direction: neither reading is reversed
      Rows: 42 the same, 3 different, 2 in only one reading
      Checked by eye: 3 rows
      Unreliable holes: none
      Faults in the 33 rows that could be checked:
                        first reader  second reader
        dropped a row              1              0
        invented a row             0              1
        added hole 1               0              1
        missed hole 2              0              1
        added hole 2               0              1
      Blocks: 2 intact, 2 recovered, 0 unresolved
        block 2, 8 bytes at 14: recovered, 1 of 1 alternative passed
        block 3, 8 bytes at 24: recovered, 1 of 2 alternatives passed
      Wrote 46 bytes. Every block passes its checksum.

      """
  })
}

test "a gap isn't stray for garbled rows that were found blank or absent" with scenarios {
  first = "@@@@APAPER Y@@@@@@@@ATAPE 1<@@Areader4@@@@"
  second = "@@@@APAPER Y@@xy@@@@ATAPE 1<@7@Areader4@@@@"
  with_tool(() => {
    expect run_checked((first, second), "").stdout.count("stray rows") == 2
    run = run_checked((first, second), "first 14 40\nsecond 15 40\nsecond 29 none\n")
    expect run.exit_code == 0 and read_file("out") == first
    expect checked_lines()[2] == ",,checked,,filler,,,29,0x37"
  })
}

test "a block that one reader saw in a gap keeps it stray, and the answers are written"
    with scenarios {
  first = "@@@@APAPER Y@@A@@@@@@A@@ATAPE 1<@@Areader4@@@@"
  second = "@@@@APAPER Y@@@@@@@@@@@@ATAPE 1<@@Areader4@@@@"
  with_tool(() => {
    run = run_checked((first, second), "first 14 40\nfirst 21 40\n")
    expect run.exit_code == 1 and read_file("out") == second
    expect checked_lines()[0] == "14,0x40,checked,,unresolved:stray,14,0x41,14,0x40"
  })
}

test "a block in a gap that only passes with an answer isn't erased" with scenarios {
  first = "@@@@APAPER Y@@A@@x@@@A@@ATAPE 1<@@Areader4@@@@"
  second = "@@@@APAPER Y@@@@@@@@@@@@ATAPE 1<@@Areader4@@@@"
  with_tool(() => {
    run = run_checked((first, second), "first 17 40\n")
    expect run.exit_code == 1 and read_file("out") == first.replace("x", "@")
  })
}

test "a file with no answers checks 0 rows, whatever its comments hold" with scenarios {
  with_tool(() => {
    write_file("eye", concat(["# caf", [0xe9], "\n"]))
    expect run_command("{command} --checked eye").stdout.contains("\nChecked by eye: 0 rows\n")
  })
}
