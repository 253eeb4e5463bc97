// These tests run the real main on a simulated machine, and look at how it treats its files. Those
// in command/ use the same helpers, and look at what it makes of each kind of tape.
import server/scenarios {
  CommandResult, check_concurrent, read_file, read_file_bytes, run_command, write_file,
}
import ./tapes { blank_rows }

// Two blocks, each of four letters and their xor.
pub const tape = "Tape Reel>"
pub const command = "a b layout --out out --record record"

// The simulated machine has a folder called data, so the file has another name.
pub const with_data = "{command} --data cut"

// Blocks of eight rows that start with "A", in filler of "@".
pub const marked = "size 8\nchecksum sum\nholes 7\nmark 41\nleader 40\ngap 40\n"
pub const clean = "@@@@APAPER Y@@ATAPE 1<@@Areader4@@@@"

// Block 2 is ambiguous, both readers got a row of block 3 wrong, and the second ran backward.
pub const smudged = (
  "@@@@APAPER Y@@AUAPE 1<@@Ardader4@@APAPER Y@@ATAPE 1<@@@@",
  "@@@@<1 EPATA@@Y REPAPA@@4redagrA@@<10DPATA@@Y REPAPA@@@@",
)

// On this tape, a speck of hole 2 and seven blank rows pass as a block.
pub const speckable = "size 8\nchecksum sum\nholes 7\nmark 02\nskip 1\nleader 00\ngap 00\n"

// Two blocks, and a hole that looks like their mark.
pub const paper: [u8] = "\x02PAPER \x18"
pub const tape_1: [u8] = "\x02TAPE 1\{"
pub const speck: [u8] = "\x02"

pub fn with_tool(scene: fn()) {
  scenarios.run(
    main,
    autostart: false,
    files: [
      ("a", "Tqpe Reel>"),
      ("b", "Tape Reell>"),
      ("layout", "size 5\nchecksum xor\nholes 7\n"),
    ],
    scene,
  )
}

pub fn run_on(first: [u8], second: [u8], layout: Str, arguments: Str = command) -> CommandResult {
  write_file("a", first)
  write_file("b", second)
  write_file("layout", layout)
  run_command(arguments)
}

// Runs a command with and without --data, and expects just the file and the last line to differ.
pub fn run_for_data(first: [u8], second: [u8], layout: Str, options: Str = "") -> CommandResult {
  run = run_on(first, second, layout, "{with_data} {options}".trim())
  plain = run_command("a b layout -o plain_out -r plain_record {options}".trim())
  expect read_file_bytes("out") == read_file_bytes("plain_out")
  expect read_file("record") == read_file("plain_record")
  expect run
    == CommandResult { ..plain, stdout: "{plain.stdout}{run.stdout.lines().last() else ""}\n" }
  run
}

pub fn run_checked(readings: (Str, Str), eye: Str, options: Str = "") -> CommandResult {
  write_file("eye", eye)
  run_on(readings.0, readings.1, marked, "{command} --checked eye {options}".trim())
}

// Runs a command that has to be refused before it writes anything, and returns its message.
fn refusal(arguments: Str = command) -> Text {
  inputs = ["a", "b", "layout"].map(name => read_file(name))
  run = run_command(arguments)
  expect run.exit_code == 2 and run.stdout == ""
  expect read_file("out") is none and read_file("record") is none
  expect ["a", "b", "layout"].map(name => read_file(name)) == inputs
  run.stderr
}

test "a tape is recovered, with its record" with scenarios {
  with_tool(() => {
    run = run_command(command)
    expect run.exit_code == 0 and run.stderr == ""
    expect run.stdout.contains("Blocks: 0 intact, 2 recovered, 0 unresolved\n")
    expect run.stdout.ends_with("Wrote 10 bytes. Every block passes its checksum.\n")
    expect read_file("out") == tape
    expect (read_file("record") else "").contains("\n1,0x61,second,1,recovered,1,0x71,1,0x61\n")
  })
}

// Bad input

test "bad input is refused" with scenarios {
  with_tool(() => {
    expect refusal("a x layout -o out -r record") == "tworeads: x: no such file or folder\n"
    expect refusal("a b x -o out -r record") == "tworeads: x: no such file or folder\n"
    expect refusal("{command} --max-alternatives 0").contains("--max-alternatives")
    expect refusal("{command} --direction sideways").contains("--direction")
    expect refusal("a b layout -o out").contains("--record")
    write_file("b", "")
    expect refusal() == "tworeads: b: the reading is empty\n"
    write_file("a", [1, 2, 0x80])
    expect refusal() == "tworeads: a: the byte at 2 doesn't fit in 7 holes\n"
    write_file("layout", "size 5\nholes 9")
    expect refusal() == "tworeads: layout: line 2: holes takes a number from 5 to 8\n"
  })
}

test "an impossible description or an empty reading writes no data either" with scenarios {
  whole = blank_rows(10) + paper + blank_rows(4) + tape_1 + blank_rows(4) + "\x02readers".bytes
  with_tool(() => {
    for name in ["a", "b"] { write_file(name, whole + blank_rows(10)) }
    write_file("layout", "size 8\nchecksum crc16-arc\nholes 7\n")
    expect refusal(with_data) == "tworeads: layout: crc16-arc needs a tape with 8 holes\n"
    write_file("layout", speckable)
    write_file("b", "")
    expect refusal(with_data) == "tworeads: b: the reading is empty\n"
    expect read_file("cut") is none
  })
}

test "bad answers are refused, with their file and line" with scenarios {
  with_tool(() => {
    arguments = "{command} --checked eye"
    expect refusal(arguments) == "tworeads: eye: no such file or folder\n"
    expect run_checked(smudged, "first 15 54\n\nfirst 16 43\n").exit_code == 2
    expect refusal(arguments)
      == "tworeads: eye: line 3: the readings agree on another byte for this row\n"
    write_file("eye", concat(["first 15 54\nfirst 18 ", [0xe9]]))
    expect refusal(arguments).starts_with("tworeads: eye: line 2: expected ")
  })
}

test "an output never replaces an input, or the other output" with scenarios {
  input = each("a", "b", "layout")
  with_tool(() => {
    expect refusal("a b layout -o ./{input} -r record")
      == "tworeads: --out would overwrite {input}\n"
    expect refusal("a b layout -o out -r {input}") == "tworeads: --record would overwrite {input}\n"
    expect refusal("a b layout -o out -r ./out")
      == "tworeads: --out and --record are the same file\n"
  })
}

test "an output never replaces the answers" with scenarios {
  with_tool(() => {
    write_file("eye", "first 1 61\n")
    expect refusal("a b layout -o eye -r record --checked eye")
      == "tworeads: --out would overwrite eye\n"
    expect refusal("a b layout -o out -r ./eye --checked eye")
      == "tworeads: --record would overwrite eye\n"
    expect read_file("eye") == "first 1 61\n"
  })
}

test "the data never replaces an input, or another output" with scenarios {
  with_tool(() => {
    write_file("eye", "first 1 61\n")
    for input in ["a", "b", "layout", "eye"] {
      expect refusal("{command} --checked eye --data ./{input}")
        == "tworeads: --data would overwrite {input}\n"
    }

    for output in ["out", "record"] {
      expect refusal("{command} --data ./{output}")
        == "tworeads: --data and --{output} are the same file\n"
    }

    expect read_file("eye") == "first 1 61\n"
  })
}

test "of several clashes, the earliest input's is named, and the data's comes last" with scenarios {
  with_tool(() => {
    expect refusal("a b layout -o b -r a") == "tworeads: --record would overwrite a\n"
    expect refusal("a b layout -o b -r b --data a") == "tworeads: --out would overwrite b\n"
    expect refusal("a b layout -o out -r out --data a")
      == "tworeads: --out and --record are the same file\n"
  })
}

// Outputs that can't be saved

test "if the record can't be saved, nor are the bytes" with scenarios {
  with_tool(() => {
    expect run_command("a b layout -o out -r missing/record") == CommandResult {
      exit_code: 3,
      stderr: "tworeads: missing/record: no such file or folder\n",
    }

    expect read_file("out") is none
  })
}

test "if the bytes can't be saved, the exit code says so" with scenarios {
  with_tool(() => {
    expect run_command("a b layout -o missing/out -r record")
      == CommandResult { exit_code: 3, stderr: "tworeads: missing/out: no such file or folder\n" }
  })
}

test "if the data can't be saved, the other outputs stay, and there's no summary" with scenarios {
  (path, reason) = each(("nowhere/data", "no such file or folder"), ("a/data", "it isn't a folder"))
  with_tool(() => {
    expect run_on(clean, clean, marked, "{command} --data {path}")
      == CommandResult { exit_code: 3, stderr: "tworeads: {path}: {reason}\n" }
    expect read_file("out") == clean and (read_file("record") else "").count(",both,") == clean.size
  })
}

test "the same command can run twice at once" with scenarios {
  arguments = each(command, with_data)
  with_tool(() => check_concurrent(arguments, arguments))
}

test "whatever fails, the inputs are safe, each output is whole, and the record comes first"
    with scenarios {
  had_outputs = each(false, true)
  with_tool(() => {
    expect run_command("a b layout -o good_out -r good_record").exit_code == 0
    if had_outputs {
      write_file("out", "earlier bytes")
      write_file("record", "earlier record")
    }

    inputs = ["a", "b", "layout"].map(name => read_file(name))
    (earlier_out, earlier_record) = (read_file("out"), read_file("record"))
    run = simulate(() => run_command(command))

    has_bytes = read_file("out") == tape
    has_record = read_file("record") == read_file("good_record")
    expect ["a", "b", "layout"].map(name => read_file(name)) == inputs
    expect has_bytes or read_file("out") == earlier_out
    expect has_record or (not has_bytes and read_file("record") == earlier_record)
    expect has_bytes or run.exit_code != 0
  })
}

test "whatever fails, the data is whole, and comes after the other outputs and before the summary"
    with scenarios {
  had_data = each(false, true)
  with_tool(() => {
    expect run_command("a b layout -o good_out -r good_record").exit_code == 0
    if had_data { write_file("cut", "earlier data") }
    (inputs_before, earlier) = (["a", "b", "layout"].map(name => read_file(name)), read_file("cut"))
    run = simulate(() => run_command(with_data))

    expect ["a", "b", "layout"].map(name => read_file(name)) == inputs_before
    if read_file("cut") == "TapeReel" {
      expect read_file("out") == tape and read_file("record") == read_file("good_record")
    } else {
      expect read_file("cut") == earlier and run.exit_code != 0 and run.stdout == ""
    }
  })
}
