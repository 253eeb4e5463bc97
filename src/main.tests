// These tests run the real main on a simulated machine.
import server/scenarios {
  CommandResult, check_concurrent, read_file, read_file_bytes, run_command, write_file,
}
import ./tapes { blank_rows }

// Two blocks, each of four letters and their xor.
const tape = "Tape Reel>"
const command = "a b layout --out out --record record"

fn with_tool(scene: fn()) {
  scenarios.run(
    main,
    autostart: false,
    files: [
      ("a", "Tqpe Reel>"),
      ("b", "Tape Reell>"),
      ("layout", "size 5\nchecksum xor\nholes 7\n"),
    ],
    scene,
  )
}

// Runs a command that has to be refused before it writes anything, and returns its message.
fn refusal(arguments: Str = command) -> Text {
  inputs = ["a", "b", "layout"].map(name => read_file(name))
  run = run_command(arguments)
  expect run.exit_code == 2 and run.stdout == ""
  expect read_file("out") is none and read_file("record") is none
  expect ["a", "b", "layout"].map(name => read_file(name)) == inputs
  run.stderr
}

// Blocks of eight rows that start with "A", in filler of "@".
const marked = "size 8\nchecksum sum\nholes 7\nmark 41\nleader 40\ngap 40\n"

// These blocks pass just as well backward.
const two_way = "size 5\nchecksum xor\n"

// Block 2 is ambiguous, both readers got a row of block 3 wrong, and the second ran backward.
const smudged = (
  "@@@@APAPER Y@@AUAPE 1<@@Ardader4@@APAPER Y@@ATAPE 1<@@@@",
  "@@@@<1 EPATA@@Y REPAPA@@4redagrA@@<10DPATA@@Y REPAPA@@@@",
)

// Block 2 has a dropped row and an invented one, and block 3 has three rows that differ.
const slipped = (
  "@@@@APAPER Y@@ATAE 1<@@Areader4@@APAPER Y@@@@",
  "@@@@APAPER Y@@ATAPE x1<@@Asecdep4@@APAPER Y@@@@",
)

fn run_on(first: [u8], second: [u8], layout: Str, arguments: Str = command) -> CommandResult {
  write_file("a", first)
  write_file("b", second)
  write_file("layout", layout)
  run_command(arguments)
}

test "a tape is recovered, with its record" with scenarios {
  with_tool(() => {
    run = run_command(command)
    expect run.exit_code == 0 and run.stderr == ""
    expect run.stdout.contains("Blocks: 0 intact, 2 recovered, 0 unresolved\n")
    expect run.stdout.ends_with("Wrote 10 bytes. Every block passes its checksum.\n")
    expect read_file("out") == tape
    expect (read_file("record") else "").contains("\n1,0x61,second,1,recovered,1,0x71,1,0x61\n")
  })
}

test "a block over the limit is written, marked as unresolved, and the exit code is 1"
    with scenarios {
  with_tool(() => {
    run = run_command("{command} --max-alternatives 1")
    expect run.exit_code == 1
    expect run.stdout.contains("block 1, 5 bytes at 0: unresolved, too many alternatives to try\n")
    expect read_file("out") == tape
    expect (read_file("record") else "").count("unresolved:too_many") == 5
  })
}

test "bad input is refused" with scenarios {
  with_tool(() => {
    expect refusal("a x layout -o out -r record") == "tworeads: x: no such file or folder\n"
    expect refusal("a b x -o out -r record") == "tworeads: x: no such file or folder\n"
    expect refusal("{command} --max-alternatives 0").contains("--max-alternatives")
    expect refusal("{command} --direction sideways").contains("--direction")
    expect refusal("a b layout -o out").contains("--record")
    write_file("b", "")
    expect refusal() == "tworeads: b: the reading is empty\n"
    write_file("a", [1, 2, 0x80])
    expect refusal() == "tworeads: a: the byte at 2 doesn't fit in 7 holes\n"
    write_file("layout", "size 5\nholes 9")
    expect refusal() == "tworeads: layout: line 2: holes takes a number from 5 to 8\n"
  })
}

test "an output never replaces an input, or the other output" with scenarios {
  input = each("a", "b", "layout")
  with_tool(() => {
    expect refusal("a b layout -o ./{input} -r record")
      == "tworeads: --out would overwrite {input}\n"
    expect refusal("a b layout -o out -r {input}") == "tworeads: --record would overwrite {input}\n"
    expect refusal("a b layout -o out -r ./out")
      == "tworeads: --out and --record are the same file\n"
  })
}

test "if the record can't be saved, nor are the bytes" with scenarios {
  with_tool(() => {
    expect run_command("a b layout -o out -r missing/record") == CommandResult {
      exit_code: 3,
      stderr: "tworeads: missing/record: no such file or folder\n",
    }

    expect read_file("out") is none
  })
}

test "if the bytes can't be saved, the exit code says so" with scenarios {
  with_tool(() => {
    expect run_command("a b layout -o missing/out -r record")
      == CommandResult { exit_code: 3, stderr: "tworeads: missing/out: no such file or folder\n" }
  })
}

test "a tape with no block is saved as it was read, and the exit code is 1" with scenarios {
  with_tool(() => {
    write_file("a", tape)
    write_file("b", tape)
    write_file("layout", "size 64\nchecksum sum\n")
    expect run_command(command).exit_code == 1 and read_file("out") == tape
    expect (read_file("record") else "").count(",both,,unresolved:stray,") == tape.size
  })
}

test "a nearly blank block that one reader saw in a gap is written, as stray rows" with scenarios {
  first = "@@@@APAPER Y@@A@@@@@@A@@ATAPE 1<@@Areader4@@@@"
  second = "@@@@APAPER Y@@@@@@@@@@@@ATAPE 1<@@Areader4@@@@"
  with_tool(() => {
    run = run_on(first, second, marked)
    expect run.exit_code == 1 and read_file("out") == first
    expect run.stdout == """
      Direction: neither reading is reversed
      Rows: 44 the same, 2 different, 0 in only one reading
      Unreliable holes: none
      Faults in the 24 rows that could be checked: none
      Blocks: 3 intact, 0 recovered, 0 unresolved
        stray rows, 12 bytes at 12: unresolved, no block could be placed here
      Wrote 46 bytes. Disputed bytes in the unresolved parts are guesses.

      """
  })
}

test "a nearly blank block that the second reader saw in the trailer is written too"
    with scenarios {
  first = "@@@@APAPER Y@@ATAPE 1<@@Areader4@@@@@@@@@@@@@@"
  second = "@@@@APAPER Y@@ATAPE 1<@@Areader4@@A@@@@@@A@@@@"
  with_tool(() => {
    run = run_on(first, second, marked)
    expect run.exit_code == 1 and read_file("out") == second
    expect run.stdout == """
      Direction: neither reading is reversed
      Rows: 44 the same, 2 different, 0 in only one reading
      Unreliable holes: none
      Faults in the 24 rows that could be checked: none
      Blocks: 3 intact, 0 recovered, 0 unresolved
        stray rows, 14 bytes at 32: unresolved, no block could be placed here
      Wrote 46 bytes. Disputed bytes in the unresolved parts are guesses.

      """
  })
}

test "specks in a gap that don't pass as a block are written as filler" with scenarios {
  first = "@@@@APAPER Y@@A@@@@@A@@@ATAPE 1<@@Areader4@@@@"
  second = "@@@@APAPER Y@@@@@@@@@@@@ATAPE 1<@@Areader4@@@@"
  with_tool(() => {
    run = run_on(first, second, marked)
    expect run.exit_code == 0 and read_file("out") == second
    expect run.stdout == """
      Direction: neither reading is reversed
      Rows: 44 the same, 2 different, 0 in only one reading
      Unreliable holes: none
      Faults in the 24 rows that could be checked: none
      Blocks: 3 intact, 0 recovered, 0 unresolved
      Wrote 46 bytes. Every block passes its checksum.

      """
  })
}

test "specks in a leader or trailer that only one reader read are omitted" with scenarios {
  first = "@A@@@@@@@@@@APAPER Y@@ATAPE 1<@@Areader4@@@@"
  second = "@@@@APAPER Y@@ATAPE 1<@@Areader4@@@@@@@@@@H@"
  with_tool(() => {
    run = run_on(first, second, marked)
    expect read_file("out") == "@@@@@@@@@@@APAPER Y@@ATAPE 1<@@Areader4@@@@@@@@@@@"
    expect (read_file("record") else "").lines().filter(line => line.contains("omitted"))
      == [",,omitted,,filler,1,0x41,,", ",,omitted,,filler,,,42,0x48"]
    expect run.exit_code == 0 and run.stdout == """
      Direction: neither reading is reversed
      Rows: 36 the same, 0 different, 16 in only one reading
      Unreliable holes: none
      Faults in the 24 rows that could be checked: none
      Blocks: 3 intact, 0 recovered, 0 unresolved
      Wrote 50 bytes. Every block passes its checksum.

      """
  })
}

test "opposed readings exit with 1 if nothing shows which of them runs forward" with scenarios {
  with_tool(() => {
    run = run_on(">leeR epaT", tape, two_way)
    expect run.exit_code == 1 and read_file("out") == ">leeR epaT"
    expect run.stdout == """
      Direction: the second reading is reversed (assumed: the checksums don't show which end is the start)
      Rows: 10 the same, 0 different, 0 in only one reading
      Unreliable holes: none
      Faults in the 10 rows that could be checked: none
      Blocks: 2 intact, 0 recovered, 0 unresolved
      Wrote 10 bytes. Every block passes its checksum, but the bytes may be backward, so give --direction.

      """
  })
}

test "--direction reversed turns the first reading around" with scenarios {
  with_tool(() => {
    run = run_on(">leeR epaT", "Tqpe Reel>", two_way, "{command} --direction reversed")
    expect run.exit_code == 0 and read_file("out") == tape
    expect (read_file("record") else "").contains("\n1,0x61,first,1,recovered,8,0x61,1,0x71\n")
    expect run.stdout == """
      Direction: the first reading is reversed (as given)
      Rows: 9 the same, 1 different, 0 in only one reading
      Unreliable holes: none
      Faults in the 10 rows that could be checked:
                      first reader  second reader
        added hole 5             0              1
      Blocks: 1 intact, 1 recovered, 0 unresolved
        block 1, 5 bytes at 0: recovered, 1 of 2 alternatives passed
      Wrote 10 bytes. Every block passes its checksum.

      """
  })
}

test "--direction forward still finds that the second reading is reversed" with scenarios {
  with_tool(() => {
    run = run_on(tape, ">leeR epaT", two_way, "{command} --direction forward")
    expect run.exit_code == 0 and read_file("out") == tape
    expect run.stdout == """
      Direction: the second reading is reversed (as given)
      Rows: 10 the same, 0 different, 0 in only one reading
      Unreliable holes: none
      Faults in the 10 rows that could be checked: none
      Blocks: 2 intact, 0 recovered, 0 unresolved
      Wrote 10 bytes. Every block passes its checksum.

      """
  })
}

test "readings that run the same way stay so if they pass forward, and exit with 0" with scenarios {
  both = concat([blank_rows(8), "1Tape 2Reel>", blank_rows(8)])
  with_tool(() => {
    run = run_on(both, both, "size 6\nchecksum xor\nskip 1\nleader 00\n")
    expect run.exit_code == 0 and read_file_bytes("out") == both
    expect run.stdout == """
      Direction: neither reading is reversed (assumed: the checksums don't show which end is the start)
      Rows: 28 the same, 0 different, 0 in only one reading
      Unreliable holes: none
      Faults in the 12 rows that could be checked: none
      Blocks: 2 intact, 0 recovered, 0 unresolved
      Wrote 28 bytes. Every block passes its checksum.

      """
  })
}

test "--worklist lists the rows to look at, and only changes the summary" with scenarios {
  with_tool(() => {
    plain = run_on(smudged.0, smudged.1, marked)
    outputs = (read_file("out"), read_file("record"))
    run = run_command("{command} --worklist")
    expect (read_file("out"), read_file("record")) == outputs
    expect plain.stdout.lines() == run.stdout.lines().filter(line => not line.contains("look at"))
    expect run.exit_code == 1 and run.stdout == """
      Direction: the second reading is reversed
      Rows: 52 the same, 4 different, 0 in only one reading
      Unreliable holes: none
      Faults in the 24 rows that could be checked: none
      Blocks: 3 intact, 0 recovered, 2 unresolved
        block 2, 8 bytes at 14: unresolved, 2 of 8 alternatives passed
          look at first 15: 55 or 54
          look at first 18: 45 or 44
        block 3, 8 bytes at 24: unresolved, 0 of 2 alternatives passed
          look at first 26: 64 or 67
      Wrote 56 bytes. Disputed bytes in the unresolved parts are guesses.

      """
  })
}

test "--worklist names a row by the second reading if the first lacks it" with scenarios {
  with_tool(() => {
    run = run_on(slipped.0, slipped.1, marked, "{command} --max-alternatives 1 --worklist")
    expect run.exit_code == 1 and run.stdout == """
      Direction: neither reading is reversed
      Rows: 42 the same, 3 different, 2 in only one reading
      Unreliable holes: none
      Faults in the 24 rows that could be checked:
                       first reader  second reader
        added hole 1              0              1
        missed hole 2             0              1
        added hole 2              0              1
      Blocks: 2 intact, 0 recovered, 2 unresolved
        block 2, 9 bytes at 14: unresolved, too many alternatives to try
          look at second 17: none or 50
          look at second 20: none or 78
        block 3, 8 bytes at 25: unresolved, too many alternatives to try
          look at first 24: 72 or 73
          look at first 26: 61 or 63
          look at first 29: 72 or 70
      Wrote 47 bytes. Disputed bytes in the unresolved parts are guesses.

      """
  })
}

test "--worklist gives offsets in a reversed reading's own file, in tape order" with scenarios {
  with_tool(() => {
    run = run_on(smudged.1, smudged.0, marked, "{command} --worklist")
    expect run.stdout.lines().filter(line => line.contains("look at")) == [
      "    look at first 40: 54 or 55",
      "    look at first 37: 44 or 45",
      "    look at first 29: 67 or 64",
    ]
  })
}

fn run_checked(readings: (Str, Str), eye: Str, options: Str = "") -> CommandResult {
  write_file("eye", eye)
  run_on(readings.0, readings.1, marked, "{command} --checked eye {options}".trim())
}

fn checked_lines() -> List<Text> {
  (read_file("record") else "").lines()
    .filter(line => line.contains(",checked,"))
    .map(line => "{line}")
}

test "--checked takes each answer once, by either reading, and finishes the tape" with scenarios {
  eye = "# Under the lamp\nsecond 37 45\nfirst 18 45  # the same row\n\nfirst 26 65\nfirst 4 41\n"
  with_tool(() => {
    run = run_checked(smudged, eye, "--worklist")
    expect read_file("out") == "@@@@APAPER Y@@ATAPE 1<@@Areader4@@APAPER Y@@ATAPE 1<@@@@"
    expect checked_lines() == [
      "4,0x41,checked,1,intact,4,0x41,51,0x41",
      "18,0x45,checked,2,recovered,18,0x45,37,0x44",
      "26,0x65,checked,3,recovered,26,0x64,29,0x67",
    ]

    expect run.exit_code == 0 and run.stdout == """
      Direction: the second reading is reversed
      Rows: 52 the same, 4 different, 0 in only one reading
      Checked by eye: 3 rows
      Unreliable holes: none
      Faults in the 40 rows that could be checked:
                       first reader  second reader
        missed hole 1             1              1
        added hole 1              1              0
        added hole 2              0              1
        added hole 5              0              1
      Blocks: 3 intact, 2 recovered, 0 unresolved
        block 2, 8 bytes at 14: recovered, 1 of 4 alternatives passed
        block 3, 8 bytes at 24: recovered, 1 of 1 alternative passed
      Wrote 56 bytes. Every block passes its checksum.

      """
  })
}

test "an answer that fails the checksum is written, and its block stays unresolved" with scenarios {
  with_tool(() => {
    run = run_checked(smudged, "first 15 57\n", "--worklist")
    expect read_file("out") == smudged.0.replace("AUAPE", "AWAPE")
    expect run.exit_code == 1 and run.stdout == """
      Direction: the second reading is reversed
      Rows: 52 the same, 4 different, 0 in only one reading
      Checked by eye: 1 row
      Unreliable holes: none
      Faults in the 24 rows that could be checked: none
      Blocks: 3 intact, 0 recovered, 2 unresolved
        block 2, 8 bytes at 14: unresolved, 0 of 4 alternatives passed
          look at first 18: 45 or 44
          look at first 19: 20 or 30
        block 3, 8 bytes at 24: unresolved, 0 of 2 alternatives passed
          look at first 26: 64 or 67
      Wrote 56 bytes. Disputed bytes in the unresolved parts are guesses.

      """
  })
}

test "the limit counts the alternatives that the answers leave" with scenarios {
  with_tool(() => {
    run = run_checked(slipped, "second 20 none\nfirst 24 72\nfirst 26 61\n", "--max-alternatives 2")
    expect read_file("out") == "@@@@APAPER Y@@ATAPE 1<@@Areader4@@APAPER Y@@@@"
    expect checked_lines()[0] == ",,checked,2,recovered,,,20,0x78"
    expect run.exit_code == 0 and run.stdout == """
      Direction: neither reading is reversed
      Rows: 42 the same, 3 different, 2 in only one reading
      Checked by eye: 3 rows
      Unreliable holes: none
      Faults in the 33 rows that could be checked:
                        first reader  second reader
        dropped a row              1              0
        invented a row             0              1
        added hole 1               0              1
        missed hole 2              0              1
        added hole 2               0              1
      Blocks: 2 intact, 2 recovered, 0 unresolved
        block 2, 8 bytes at 14: recovered, 1 of 1 alternative passed
        block 3, 8 bytes at 24: recovered, 1 of 2 alternatives passed
      Wrote 46 bytes. Every block passes its checksum.

      """
  })
}

test "a gap isn't stray for garbled rows that were found blank or absent" with scenarios {
  first = "@@@@APAPER Y@@@@@@@@ATAPE 1<@@Areader4@@@@"
  second = "@@@@APAPER Y@@xy@@@@ATAPE 1<@7@Areader4@@@@"
  with_tool(() => {
    expect run_checked((first, second), "").stdout.count("stray rows") == 2
    run = run_checked((first, second), "first 14 40\nsecond 15 40\nsecond 29 none\n")
    expect run.exit_code == 0 and read_file("out") == first
    expect checked_lines()[2] == ",,checked,,filler,,,29,0x37"
  })
}

test "a block that one reader saw in a gap keeps it stray, and the answers are written"
    with scenarios {
  first = "@@@@APAPER Y@@A@@@@@@A@@ATAPE 1<@@Areader4@@@@"
  second = "@@@@APAPER Y@@@@@@@@@@@@ATAPE 1<@@Areader4@@@@"
  with_tool(() => {
    run = run_checked((first, second), "first 14 40\nfirst 21 40\n")
    expect run.exit_code == 1 and read_file("out") == second
    expect checked_lines()[0] == "14,0x40,checked,,unresolved:stray,14,0x41,14,0x40"
  })
}

test "a block in a gap that only passes with an answer isn't erased" with scenarios {
  first = "@@@@APAPER Y@@A@@x@@@A@@ATAPE 1<@@Areader4@@@@"
  second = "@@@@APAPER Y@@@@@@@@@@@@ATAPE 1<@@Areader4@@@@"
  with_tool(() => {
    run = run_checked((first, second), "first 17 40\n")
    expect run.exit_code == 1 and read_file("out") == first.replace("x", "@")
  })
}

test "a file with no answers checks 0 rows, whatever its comments hold" with scenarios {
  with_tool(() => {
    write_file("eye", concat(["# caf", [0xe9], "\n"]))
    expect run_command("{command} --checked eye").stdout.contains("\nChecked by eye: 0 rows\n")
  })
}

test "bad answers are refused, with their file and line" with scenarios {
  with_tool(() => {
    arguments = "{command} --checked eye"
    expect refusal(arguments) == "tworeads: eye: no such file or folder\n"
    expect run_checked(smudged, "first 15 54\n\nfirst 16 43\n").exit_code == 2
    expect refusal(arguments)
      == "tworeads: eye: line 3: the readings agree on another byte for this row\n"
    write_file("eye", concat(["first 15 54\nfirst 18 ", [0xe9]]))
    expect refusal(arguments).starts_with("tworeads: eye: line 2: expected ")
  })
}

test "an output never replaces the answers" with scenarios {
  with_tool(() => {
    write_file("eye", "first 1 61\n")
    expect refusal("a b layout -o eye -r record --checked eye")
      == "tworeads: --out would overwrite eye\n"
    expect refusal("a b layout -o out -r ./eye --checked eye")
      == "tworeads: --record would overwrite eye\n"
    expect read_file("eye") == "first 1 61\n"
  })
}

// The simulated machine has a folder called data, so the file has another name.
const with_data = "{command} --data cut"
const clean = "@@@@APAPER Y@@ATAPE 1<@@Areader4@@@@"

// Runs a command with and without --data, and expects just the file and the last line to differ.
fn run_for_data(first: [u8], second: [u8], layout: Str, options: Str = "") -> CommandResult {
  run = run_on(first, second, layout, "{with_data} {options}".trim())
  plain = run_command("a b layout -o plain_out -r plain_record {options}".trim())
  expect read_file_bytes("out") == read_file_bytes("plain_out")
  expect read_file("record") == read_file("plain_record")
  expect run
    == CommandResult { ..plain, stdout: "{plain.stdout}{run.stdout.lines().last() else ""}\n" }
  run
}

test "--data saves the blocks without their filler, marks and checksums" with scenarios {
  with_tool(() => {
    run = run_for_data(clean, clean, marked)
    expect read_file("cut") == "PAPER TAPE 1reader"
    expect run.exit_code == 0 and run.stdout == """
      Direction: neither reading is reversed
      Rows: 36 the same, 0 different, 0 in only one reading
      Unreliable holes: none
      Faults in the 24 rows that could be checked: none
      Blocks: 3 intact, 0 recovered, 0 unresolved
      Wrote 36 bytes. Every block passes its checksum.
      Data: 18 bytes from 3 blocks

      """
  })
}

test "the data has the recovered bytes, in tape order" with scenarios {
  with_tool(() => {
    run = run_for_data("@@@@4redaerA@@<1 EATA@@Y REPAPA@@@@", clean.replace("ade", "aee"), marked)
    expect read_file("cut") == "PAPER TAPE 1reader"
    expect run.exit_code == 0 and run.stdout == """
      Direction: the first reading is reversed
      Rows: 34 the same, 1 different, 1 in only one reading
      Unreliable holes: none
      Faults in the 24 rows that could be checked:
                       first reader  second reader
        dropped a row             1              0
        added hole 1              0              1
      Blocks: 1 intact, 2 recovered, 0 unresolved
        block 2, 8 bytes at 14: recovered, 1 of 1 alternative passed
        block 3, 8 bytes at 24: recovered, 1 of 2 alternatives passed
      Wrote 36 bytes. Every block passes its checksum.
      Data: 18 bytes from 3 blocks

      """
  })
}

test "unresolved blocks give their data, and are counted" with scenarios {
  both = "@@@@APAPER YAchds dATAPE 1<Aredder4Aholes |@@@@"
  with_tool(() => {
    run = run_for_data(both, both, marked.replace("gap 40\n", ""))
    expect read_file("cut") == "PAPER chds TAPE 1redderholes "
    expect run.exit_code == 1 and run.stdout == """
      Direction: neither reading is reversed
      Rows: 47 the same, 0 different, 0 in only one reading
      Unreliable holes: none
      Faults in the 24 rows that could be checked: none
      Blocks: 3 intact, 0 recovered, 2 unresolved
        block 2, 7 bytes at 12: unresolved, no alternative has the size of a block
        block 4, 8 bytes at 27: unresolved, it fails its checksum
      Wrote 47 bytes. Disputed bytes in the unresolved parts are guesses.
      Data: 29 bytes from 5 blocks, 2 unresolved

      """
  })
}

test "a title is no part of the data" with scenarios {
  both = "@@@@the first of two reels@@@@@@{clean}"
  with_tool(() => {
    run = run_for_data(both, both, marked)
    expect read_file("cut") == "PAPER TAPE 1reader"
    expect run.exit_code == 1 and run.stdout == """
      Direction: neither reading is reversed
      Rows: 68 the same, 0 different, 0 in only one reading
      Unreliable holes: none
      Faults in the 24 rows that could be checked: none
      Blocks: 3 intact, 0 recovered, 0 unresolved
        stray rows, 22 bytes at 4: unresolved, no block could be placed here
      Wrote 68 bytes. Disputed bytes in the unresolved parts are guesses.
      Data: 18 bytes from 3 blocks

      """
  })
}

test "a mark and a checksum of two rows are cut, and the skipped row isn't" with scenarios {
  both = "@@@@ABpunchyj_ABno0-G@@@@"
  layout = "size 10 7\nchecksum crc16-xmodem\nmark 41 42\nskip 3\nleader 40\n"
  with_tool(() => {
    run = run_for_data(both, both, layout)
    expect read_file("cut") == "punchyno0"
    expect run.exit_code == 0 and run.stdout == """
      Direction: neither reading is reversed
      Rows: 25 the same, 0 different, 0 in only one reading
      Unreliable holes: none
      Faults in the 17 rows that could be checked: none
      Blocks: 2 intact, 0 recovered, 0 unresolved
      Wrote 25 bytes. Every block passes its checksum.
      Data: 9 bytes from 2 blocks

      """
  })
}

test "the data has the user's answers" with scenarios {
  layout = "size 3\nchecksum sum\nholes 7\nmark 41\nleader 40\n"
  with_tool(() => {
    write_file("eye", "first 5 23\n")
    run = run_for_data("@@@@A!b@@@@", "@@@@A#d@@@@", layout, "--checked eye")
    expect read_file("cut") == "#"
    expect run.exit_code == 0 and run.stdout == """
      Direction: neither reading is reversed
      Rows: 9 the same, 2 different, 0 in only one reading
      Checked by eye: 1 row
      Unreliable holes: none
      Faults in the 3 rows that could be checked:
                       first reader  second reader
        missed hole 2             1              0
        added hole 2              1              0
        missed hole 3             1              0
      Blocks: 0 intact, 1 recovered, 0 unresolved
        block 1, 3 bytes at 4: recovered, 1 of 2 alternatives passed
      Wrote 11 bytes. Every block passes its checksum.
      Data: 1 byte from 1 block

      """
  })
}

test "with no block, an empty file replaces the earlier data" with scenarios {
  with_tool(() => {
    write_file("cut", "old data")
    run = run_for_data("@@@@@@@@@@@@", "@@@@@@@@@@@@", marked)
    expect read_file("cut") == ""
    expect run.exit_code == 1 and run.stdout == """
      Direction: neither reading is reversed (assumed: the checksums don't show which end is the start)
      Rows: 12 the same, 0 different, 0 in only one reading
      Unreliable holes: none
      Faults in the 0 rows that could be checked: none
      Blocks: 0 intact, 0 recovered, 0 unresolved
      Wrote 12 bytes. No block was found, so check the description.
      Data: 0 bytes from 0 blocks

      """
  })
}

test "the data's line is last, even with a worklist" with scenarios {
  with_tool(() => {
    run = run_for_data(smudged.0, smudged.1, marked, "--worklist")
    expect run.stdout.ends_with("guesses.\nData: 30 bytes from 5 blocks, 2 unresolved\n")
  })
}

test "if the data can't be saved, the other outputs stay, and there's no summary" with scenarios {
  (path, reason) = each(("nowhere/data", "no such file or folder"), ("a/data", "it isn't a folder"))
  with_tool(() => {
    expect run_on(clean, clean, marked, "{command} --data {path}")
      == CommandResult { exit_code: 3, stderr: "tworeads: {path}: {reason}\n" }
    expect read_file("out") == clean and (read_file("record") else "").count(",both,") == clean.size
  })
}

test "the data never replaces an input, or another output" with scenarios {
  with_tool(() => {
    write_file("eye", "first 1 61\n")
    for input in ["a", "b", "layout", "eye"] {
      expect refusal("{command} --checked eye --data ./{input}")
        == "tworeads: --data would overwrite {input}\n"
    }

    for output in ["out", "record"] {
      expect refusal("{command} --data ./{output}")
        == "tworeads: --data and --{output} are the same file\n"
    }

    expect read_file("eye") == "first 1 61\n"
  })
}

// Two blocks, and a hole that looks like their mark.
const paper: [u8] = "\x02PAPER \x18"
const tape_1: [u8] = "\x02TAPE 1\{"
const speck: [u8] = "\x02"

test "a blank block before the trailer is intact, though its gap was read short" with scenarios {
  first = blank_rows(10) + paper + blank_rows(4) + speck + blank_rows(17)
  second = blank_rows(10) + paper + blank_rows(3) + speck + blank_rows(22)
  layout = "size 8\nchecksum sum\nholes 7\nmark 02\nskip 1\nleader 00\ngap 00\n"
  with_tool(() => {
    run = run_for_data(first, second, layout, "--direction forward")
    expect read_file_bytes("cut") == concat(["PAPER ", blank_rows(6)])
    expect run.exit_code == 0 and run.stdout == """
      Direction: neither reading is reversed (as given)
      Rows: 39 the same, 0 different, 6 in only one reading
      Unreliable holes: none
      Faults in the 16 rows that could be checked: none
      Blocks: 2 intact, 0 recovered, 0 unresolved
      Wrote 45 bytes. Every block passes its checksum.
      Data: 12 bytes from 2 blocks

      """
  })
}

test "a blank block is intact between gaps that were read at different lengths" with scenarios {
  first = blank_rows(10) + paper + blank_rows(4) + speck + blank_rows(11) + tape_1 + blank_rows(10)
  second = blank_rows(10) + paper + blank_rows(3) + speck + blank_rows(12) + tape_1 + blank_rows(10)
  layout = "size 8\nchecksum sum\nholes 7\nmark 02\nskip 1\nleader 00\ngap 00\n"
  with_tool(() => {
    run = run_for_data(first, second, layout, "--direction forward")
    expect read_file_bytes("cut") == concat(["PAPER ", blank_rows(6), "TAPE 1"])
    expect run.exit_code == 0 and run.stdout == """
      Direction: neither reading is reversed (as given)
      Rows: 51 the same, 0 different, 2 in only one reading
      Unreliable holes: none
      Faults in the 24 rows that could be checked: none
      Blocks: 3 intact, 0 recovered, 0 unresolved
      Wrote 53 bytes. Every block passes its checksum.
      Data: 18 bytes from 3 blocks

      """
  })
}

// On this tape, a speck of hole 2 and seven blank rows pass as a block.
const speckable = "size 8\nchecksum sum\nholes 7\nmark 02\nskip 1\nleader 00\ngap 00\n"

// Each reader saw a speck in the leader, 22 rows apart.
fn run_on_specked_leader(options: Str = "") -> CommandResult {
  first = blank_rows(3) + speck + blank_rows(36) + paper + blank_rows(4) + tape_1 + blank_rows(10)
  second = blank_rows(25) + speck + blank_rows(14) + paper + blank_rows(4) + tape_1 + blank_rows(10)
  run_for_data(first, second, speckable, "--direction forward {options}")
}

test "two specks far apart in the leader make it stray, and give no data" with scenarios {
  with_tool(() => {
    run = run_on_specked_leader()
    expect read_file("cut") == "PAPER TAPE 1"
    expect run.exit_code == 1 and run.stdout == """
      Direction: neither reading is reversed (as given)
      Rows: 68 the same, 2 different, 0 in only one reading
      Unreliable holes: none
      Faults in the 16 rows that could be checked: none
      Blocks: 2 intact, 0 recovered, 0 unresolved
        stray rows, 40 bytes at 0: unresolved, no block could be placed here
      Wrote 70 bytes. Disputed bytes in the unresolved parts are guesses.
      Data: 12 bytes from 2 blocks

      """
  })
}

test "so do two in the trailer, nine rows apart" with scenarios {
  first = blank_rows(10) + paper + blank_rows(4) + tape_1 + blank_rows(4) + speck + blank_rows(35)
  second = blank_rows(10) + paper + blank_rows(4) + tape_1 + blank_rows(13) + speck + blank_rows(26)
  with_tool(() => {
    run = run_for_data(first, second, speckable, "--direction forward")
    expect read_file("cut") == "PAPER TAPE 1"
    expect run.exit_code == 1 and run.stdout == """
      Direction: neither reading is reversed (as given)
      Rows: 68 the same, 2 different, 0 in only one reading
      Unreliable holes: none
      Faults in the 16 rows that could be checked: none
      Blocks: 2 intact, 0 recovered, 0 unresolved
        stray rows, 40 bytes at 30: unresolved, no block could be placed here
      Wrote 70 bytes. Disputed bytes in the unresolved parts are guesses.
      Data: 12 bytes from 2 blocks

      """
  })
}

test "two marks that are eight rows apart are an intact block" with scenarios {
  first = blank_rows(10) + paper + blank_rows(4) + tape_1 + blank_rows(4) + speck + blank_rows(35)
  second = blank_rows(10) + paper + blank_rows(4) + tape_1 + blank_rows(12) + speck + blank_rows(27)
  with_tool(() => {
    run = run_for_data(first, second, speckable, "--direction forward")
    expect read_file_bytes("cut") == concat(["PAPER TAPE 1", blank_rows(6)])
    expect run.exit_code == 0 and run.stdout == """
      Direction: neither reading is reversed (as given)
      Rows: 62 the same, 0 different, 16 in only one reading
      Unreliable holes: none
      Faults in the 24 rows that could be checked: none
      Blocks: 3 intact, 0 recovered, 0 unresolved
      Wrote 78 bytes. Every block passes its checksum.
      Data: 18 bytes from 3 blocks

      """
  })
}

test "two specks in a gap make it stray, if they're far apart from both its ends" with scenarios {
  first = blank_rows(10) + paper + blank_rows(4) + speck + blank_rows(45) + tape_1 + blank_rows(10)
  second =
    blank_rows(10) + paper + blank_rows(30) + speck + blank_rows(19) + tape_1 + blank_rows(10)
  with_tool(() => {
    run = run_for_data(first, second, speckable, "--direction forward")
    expect read_file("cut") == "PAPER TAPE 1"
    expect run.exit_code == 1 and run.stdout == """
      Direction: neither reading is reversed (as given)
      Rows: 84 the same, 2 different, 0 in only one reading
      Unreliable holes: none
      Faults in the 16 rows that could be checked: none
      Blocks: 2 intact, 0 recovered, 0 unresolved
        stray rows, 50 bytes at 18: unresolved, no block could be placed here
      Wrote 86 bytes. Disputed bytes in the unresolved parts are guesses.
      Data: 12 bytes from 2 blocks

      """
  })
}

test "two marks at the same distance from the next block are an intact block" with scenarios {
  first = blank_rows(10) + paper + blank_rows(4) + speck + blank_rows(11) + tape_1 + blank_rows(10)
  second =
    blank_rows(10) + paper + blank_rows(16) + speck + blank_rows(11) + tape_1 + blank_rows(10)
  with_tool(() => {
    run = run_for_data(first, second, speckable, "--direction forward")
    expect read_file_bytes("cut") == concat(["PAPER ", blank_rows(6), "TAPE 1"])
    expect run.exit_code == 0 and run.stdout == """
      Direction: neither reading is reversed (as given)
      Rows: 52 the same, 0 different, 12 in only one reading
      Unreliable holes: none
      Faults in the 24 rows that could be checked: none
      Blocks: 3 intact, 0 recovered, 0 unresolved
      Wrote 64 bytes. Every block passes its checksum.
      Data: 18 bytes from 3 blocks

      """
  })
}

test "once one of two specks is found blank, the other is just a speck" with scenarios {
  with_tool(() => {
    write_file("eye", "first 3 00\n")
    run = run_on_specked_leader("--checked eye")
    expect read_file("cut") == "PAPER TAPE 1"
    expect run.exit_code == 0 and run.stdout == """
      Direction: neither reading is reversed (as given)
      Rows: 68 the same, 2 different, 0 in only one reading
      Checked by eye: 1 row
      Unreliable holes: none
      Faults in the 16 rows that could be checked: none
      Blocks: 2 intact, 0 recovered, 0 unresolved
      Wrote 70 bytes. Every block passes its checksum.
      Data: 12 bytes from 2 blocks

      """
  })
}

test "once one of two specks is found punched, its block is recovered" with scenarios {
  with_tool(() => {
    write_file("eye", "first 3 02\n")
    run = run_on_specked_leader("--checked eye")
    expect read_file_bytes("cut") == concat([blank_rows(6), "PAPER TAPE 1"])
    expect run.exit_code == 0 and run.stdout == """
      Direction: neither reading is reversed (as given)
      Rows: 68 the same, 2 different, 0 in only one reading
      Checked by eye: 1 row
      Unreliable holes: none
      Faults in the 24 rows that could be checked:
                       first reader  second reader
        missed hole 2             0              1
      Blocks: 2 intact, 1 recovered, 0 unresolved
        block 1, 8 bytes at 3: recovered, 1 of 1 alternative passed
      Wrote 70 bytes. Every block passes its checksum.
      Data: 18 bytes from 3 blocks

      """
  })
}

test "a repeated row and a dropped one leave the order of a block's rows in doubt" with scenarios {
  first = concat([blank_rows(10), "\x02PAY 105000\x02", blank_rows(10)])
  second = concat([blank_rows(10), "\x02PAY 1000\x02", blank_rows(10)])
  layout = "size 11\nchecksum sum\nmark 02\nleader 00\n"
  with_tool(() => {
    run = run_for_data(first, second, layout, "--direction forward")
    expect read_file("cut") == "PAY 15000"
    expect (read_file("record") else "").count(",1,unresolved:unsure_order,") == 12
    expect run.exit_code == 1 and run.stdout == """
      Direction: neither reading is reversed (as given)
      Rows: 30 the same, 0 different, 2 in only one reading
      Unreliable holes: none
      Faults in the 0 rows that could be checked: none
      Blocks: 0 intact, 0 recovered, 1 unresolved
        block 1, 11 bytes at 10: unresolved, the order of its rows is in doubt
      Wrote 31 bytes. Disputed bytes in the unresolved parts are guesses.
      Data: 9 bytes from 1 block, 1 unresolved

      """
  })
}

test "so does a dropped row beside a misread one" with scenarios {
  first = concat([blank_rows(10), "\x02THE UICK FOX\x0d", blank_rows(10)])
  second = concat([blank_rows(10), "\x02THE QQICK FOX\x0d", blank_rows(10)])
  layout = "size 15\nchecksum sum\nholes 7\nmark 02\nleader 00\n"
  with_tool(() => {
    run = run_for_data(first, second, layout, "--direction forward")
    expect read_file("cut") == "THE UQICK FOX"
    expect (read_file("record") else "").count(",1,unresolved:unsure_order,") == 15
    expect run.exit_code == 1 and run.stdout == """
      Direction: neither reading is reversed (as given)
      Rows: 33 the same, 1 different, 1 in only one reading
      Unreliable holes: none
      Faults in the 0 rows that could be checked: none
      Blocks: 0 intact, 0 recovered, 1 unresolved
        block 1, 15 bytes at 10: unresolved, the order of its rows is in doubt
      Wrote 35 bytes. Disputed bytes in the unresolved parts are guesses.
      Data: 13 bytes from 1 block, 1 unresolved

      """
  })
}

test "a mended block gets the shortest size that passes" with scenarios {
  first = concat([blank_rows(10), "\x02PAPPER HOLEzc", blank_rows(10)])
  second = concat([blank_rows(10), "\x02PAPER HOLDzc", blank_rows(10)])
  layout = "size 13 14\nchecksum crc16-arc\nmark 02\nleader 00\n"
  with_tool(() => {
    run = run_for_data(first, second, layout, "--direction forward")
    expect read_file("cut") == "PAPER HOLE"
    expect run.exit_code == 0 and run.stdout == """
      Direction: neither reading is reversed (as given)
      Rows: 32 the same, 1 different, 1 in only one reading
      Unreliable holes: none
      Faults in the 14 rows that could be checked:
                        first reader  second reader
        repeated a row             1              0
        missed hole 1              0              1
      Blocks: 0 intact, 1 recovered, 0 unresolved
        block 1, 13 bytes at 10: recovered, 1 of 4 alternatives passed
      Wrote 33 bytes. Every block passes its checksum.
      Data: 10 bytes from 1 block

      """
  })
}

test "a block whose first rows cancel out isn't cut in two" with scenarios {
  both = concat([blank_rows(10), "LLAMA 1\\", blank_rows(10)])
  layout = "size 8\nchecksum xor\nleader 00\n"
  with_tool(() => {
    run = run_for_data(both, both, layout, "--direction forward")
    expect read_file("cut") == "LLAMA 1"
    expect run.exit_code == 0 and run.stdout == """
      Direction: neither reading is reversed (as given)
      Rows: 28 the same, 0 different, 0 in only one reading
      Unreliable holes: none
      Faults in the 8 rows that could be checked: none
      Blocks: 1 intact, 0 recovered, 0 unresolved
      Wrote 28 bytes. Every block passes its checksum.
      Data: 7 bytes from 1 block

      """
  })
}

test "a faultless block whose checksum ends in a blank row has unsure ends" with scenarios {
  both = concat([blank_rows(10), "LINE 0693i", blank_rows(11)])
  layout = "size 11\nchecksum crc16-xmodem\nleader 00\n"
  with_tool(() => {
    run = run_for_data(both, both, layout, "--direction forward")
    expect read_file("cut") == "LINE 0693"
    expect run.exit_code == 1 and run.stdout == """
      Direction: neither reading is reversed (as given)
      Rows: 31 the same, 0 different, 0 in only one reading
      Unreliable holes: none
      Faults in the 0 rows that could be checked: none
      Blocks: 0 intact, 0 recovered, 1 unresolved
        block 1, 11 bytes at 10: unresolved, 1 of 1 alternative passed, but where it starts and ends is in doubt
      Wrote 31 bytes. Disputed bytes in the unresolved parts are guesses.
      Data: 9 bytes from 1 block, 1 unresolved

      """
  })
}

test "a block that starts with a blank row has unsure ends, and its neighbors don't"
    with scenarios {
  first = concat([
    blank_rows(10),
    "LINE 0003a8",
    blank_rows(5),
    "LINE 004Hb",
    blank_rows(4),
    "LINE 0010bj",
    blank_rows(10),
  ])
  second = concat([
    blank_rows(10),
    "LINE 0003a8",
    blank_rows(5),
    "LIND 004Hb",
    blank_rows(4),
    "LINE 0010bj",
    blank_rows(10),
  ])
  layout = "size 11\nchecksum crc16-xmodem\nleader 00\ngap 00\n"
  with_tool(() => {
    run = run_for_data(first, second, layout, "--direction forward")
    expect read_file("cut") == "LINE 0003LINE 004HLINE 0010"
    expect run.exit_code == 1 and run.stdout == """
      Direction: neither reading is reversed (as given)
      Rows: 60 the same, 1 different, 0 in only one reading
      Unreliable holes: none
      Faults in the 22 rows that could be checked: none
      Blocks: 2 intact, 0 recovered, 1 unresolved
        block 2, 11 bytes at 26: unresolved, 1 of 2 alternatives passed, but where it starts and ends is in doubt
      Wrote 61 bytes. Disputed bytes in the unresolved parts are guesses.
      Data: 27 bytes from 3 blocks, 1 unresolved

      """
  })
}

test "the same command can run twice at once" with scenarios {
  arguments = each(command, with_data)
  with_tool(() => check_concurrent(arguments, arguments))
}

test "whatever fails, the inputs are safe, each output is whole, and the record comes first"
    with scenarios {
  had_outputs = each(false, true)
  with_tool(() => {
    expect run_command("a b layout -o good_out -r good_record").exit_code == 0
    if had_outputs {
      write_file("out", "earlier bytes")
      write_file("record", "earlier record")
    }

    inputs = ["a", "b", "layout"].map(name => read_file(name))
    (earlier_out, earlier_record) = (read_file("out"), read_file("record"))
    run = simulate(() => run_command(command))

    has_bytes = read_file("out") == tape
    has_record = read_file("record") == read_file("good_record")
    expect ["a", "b", "layout"].map(name => read_file(name)) == inputs
    expect has_bytes or read_file("out") == earlier_out
    expect has_record or (not has_bytes and read_file("record") == earlier_record)
    expect has_bytes or run.exit_code != 0
  })
}

test "whatever fails, the data is whole, and comes after the other outputs and before the summary"
    with scenarios {
  had_data = each(false, true)
  with_tool(() => {
    expect run_command("a b layout -o good_out -r good_record").exit_code == 0
    if had_data { write_file("cut", "earlier data") }
    (inputs_before, earlier) = (["a", "b", "layout"].map(name => read_file(name)), read_file("cut"))
    run = simulate(() => run_command(with_data))

    expect ["a", "b", "layout"].map(name => read_file(name)) == inputs_before
    if read_file("cut") == "TapeReel" {
      expect read_file("out") == tape and read_file("record") == read_file("good_record")
    } else {
      expect read_file("cut") == earlier and run.exit_code != 0 and run.stdout == ""
    }
  })
}
