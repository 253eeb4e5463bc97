import ./tapes { slots_of }

const seven_holes = Layout { sizes: [8], checksum: :sum, holes: 7 }

// The rows are agreed, different, only in the second reading, and only in the first.
fn checked_with(text: Str, are_opposed: Bool = false) -> List<Slot> {
  var tape = slots_of([(1, 1), (2, 3), (none, 4), (5, none)])
  apply(edit tape, parse(text, seven_holes), are_opposed)
  tape
}

fn refusal(text: Str) -> Text {
  _ = checked_with(text) catch e { return "{e.line}: {e.message}" }
  "accepted"
}

test "answers are read around comments and blank lines" {
  expect parse("# Lamp\n\n  first  15\t5a # sure\r\nsecond 020 none#\nfirst 0 7F", seven_holes) == [
    Answer { reader: :first, offset: 15, pick: 0x5a, line: 3 },
    Answer { reader: :second, offset: 20, pick: none, line: 4 },
    Answer { reader: :first, offset: 0, pick: 0x7f, line: 5 },
  ]
}

test "a malformed line is refused" {
  line = each(
    "first 1",
    "first 1 02 03",
    "third 1 02",
    "first -1 02",
    "first +1 02",
    "first 0x1 02",
    "first 99999999999999999999 02",
    "first 1 2",
    "first 1 002",
    "first 1 0g",
    "first 1 +2",
    "first 1 None",
  )

  expect refusal("first 1 02\n{line}\n") == "2: {expected_form}"
}

test refusal {
  "first 3 05"               => "1: the first reading ends before offset 3"
  "second 3 none"            => "1: the second reading ends before offset 3"
  "first 1 80"               => "1: the byte 80 doesn't fit in 7 holes"
  "first 0 none"             => "1: both readers saw this row"
  "second 1 none"            => "1: both readers saw this row"
  "first 0 02"               => "1: the readings agree on another byte for this row"
  "first 1 02\nsecond 1 03"  => "2: this row already has another answer"
  "first 2 none\nfirst 2 05" => "2: this row already has another answer"
  "first 1 7f\nsecond 1 7f"  => "accepted"
  "first 0 01"               => "accepted"
}

test "an answer goes to the row at its offset in its own reading" {
  tape = checked_with("first 2 none\nsecond 2 09")
  expect tape.map(slot => slot.choices) == [[1], [2, 3], [9], [none]]
  expect tape.map(slot => slot.is_checked) == [false, false, true, true]
  expect checked_with("second 0 09\nfirst 1 07", are_opposed: true).map(slot => slot.choices)
    == [[1], [7], [9], [5, none]]
}
