// Reads what the user saw on the tape, in lines such as "first 15 54", and puts it in its rows.
import ./description { parse_byte }
import ./layout { Layout }
import ./rows { Reader, Row, Way, has_offset, rows_seen }
import ./slots { Pick, Slot }

// The offset is in the reader's own file, and the line is in the file of answers.
pub data Answer { reader: Reader, offset: Size, pick: Pick, line: Int }

pub data BadAnswer { line: Int, message: Text }

const expected_form = "expected first or second, an offset, and two hex digits or none"

pub fn parse(text: Str, layout: Layout) -> List<Answer> {
  var found = List<Answer>()
  for index, written in text.lines() {
    words = written.cut('#').0.words().list()
    if words.is_empty() { continue }
    line = index + 1
    answer = parse_answer(words, line) else fail BadAnswer { line, message: expected_form }
    if answer.pick is some(byte) and not layout.can_punch(byte) {
      fail BadAnswer { line, message: "the byte {byte.hex(2)} doesn't fit in {layout.holes} holes" }
    }

    found.push(answer)
  }

  found
}

fn parse_answer(words: [Str], line: Int) -> Answer? {
  [reader, offset, pick] = words else return none
  Answer {
    reader: try Reader.from_name(reader),
    offset: try Size.of(try offset.parse_digits(10)),
    pick: if pick == "none" { none } else { some(try parse_byte(pick)) },
    line,
  }
}

// The answer is about the row at `at`, if the first reading's file runs this way along the rows.
pub spec fn is_about(
  answer: Answer,
  aligned: [Row],
  at: Int,
  first: Way,
  are_opposed: Bool,
) -> Bool {
  is_like_first = answer.reader == :first or not are_opposed
  way: Way = if is_like_first == (first == :forward) { :forward } else { :reversed }
  has_offset(aligned, at, answer.reader, answer.offset, way)
}

// Each answer is the only choice of the row that it's about, and no other row is checked.
pub spec fn are_applied(given: [Answer], tape: [Slot], first: Way, are_opposed: Bool) -> Bool {
  aligned = tape.map(slot => slot.row)
  (every answer in given {
    any at in 0..tape.size {
      is_about(answer, aligned, at, first, are_opposed)
        and tape[at].is_checked
        and tape[at].choices[0] == answer.pick
    }
  })
    and every at, slot in tape {
      not slot.is_checked
        or any answer in given { is_about(answer, aligned, at, first, are_opposed) }
    }
}

// Checks the row that each answer names. The tape is in the first reading's order.
pub fn apply(edit tape: List<Slot>, given: [Answer], are_opposed: Bool) {
  proved require every slot in tape { not slot.is_checked }

  claim if succeeds { are_applied(given, tape, :forward, are_opposed) }
  claim tape.map(slot => slot.row) == (old tape).map(slot => slot.row)
  claim every at, slot in tape { slot.is_checked or slot == (old tape)[at] }
  claim if given.is_empty() { succeeds }

  spec aligned = tape.map(slot => slot.row)
  first = rows_by_offset(tape, :first, :forward)
  second = rows_by_offset(tape, :second, Way.forward.of_second(are_opposed))
  for done, answer in given {
    invariant tape.map(slot => slot.row) == aligned
    invariant are_applied(given[..done], tape, :forward, are_opposed)

    seen = if answer.reader == :first { first } else { second }
    at = seen.get(answer.offset) else {
      message = "the {answer.reader.name} reading ends before offset {answer.offset}"
      fail BadAnswer { line: answer.line, message }
    }

    if objection(tape[at], answer.pick) is some(message) {
      fail BadAnswer { line: answer.line, message }
    }

    var named_in = copy tape[at].named_in
    named_in.push_unique(answer.reader)
    tape[at] = Slot.checked(tape[at].row, answer.pick, named_in)
    prove tape.map(slot => slot.row) == aligned
  }
}

// Returns the row that each byte of a reading's own file is in.
fn rows_by_offset(tape: [Slot], reader: Reader, way: Way) -> List<Int> {
  spec aligned = tape.map(slot => slot.row)
  claim result.size == rows_seen(aligned, reader)
  claim every offset, at in result { has_offset(aligned, at, reader, offset, way) }

  var found = List<Int>()
  for at, slot in tape {
    invariant found.size == rows_seen(aligned[..at], reader)
    invariant every offset, row in found { has_offset(aligned, row, reader, offset, :forward) }

    if slot.row.seen_by(reader) is not none { found.push(at) }
  }

  prove every offset, at in found {
    has_offset(aligned, at, reader, found.size - 1 - offset, :reversed)
  }

  if way == :reversed { found.reversed() } else { found }
}

// Says why the row can't have this answer, if that's so.
pub fn objection(slot: Slot, pick: Pick) -> Text? {
  if pick is none and not slot.row.is_lone() { return "both readers saw this row" }
  if slot.row.is_agreed() and pick != slot.row.first {
    return "the readings agree on another byte for this row"
  }

  if slot.is_checked and pick != slot.choices[0] { return "this row already has another answer" }
  none
}

pub proof fn reversal_keeps_answers(given: [Answer], tape: [Slot], are_opposed: Bool) {
  require are_applied(given, tape, :forward, are_opposed)
  claim are_applied(given, tape.reversed(), :reversed, are_opposed)

  spec aligned = tape.map(slot => slot.row)
  prove tape.reversed().map(slot => slot.row) == aligned.reversed()
  prove every answer in given {
    every at in 0..tape.size {
      is_about(answer, aligned, at, :forward, are_opposed)
        == is_about(answer, aligned.reversed(), tape.size - 1 - at, :reversed, are_opposed)
    }
  } by {
    reversal_keeps_offsets(aligned, at, answer.reader)
  }
}

proof fn reversal_keeps_offsets(aligned: [Row], at: Int, reader: Reader) {
  require 0 <= at < aligned.size

  spec mirrored = aligned.size - 1 - at
  claim rows_seen(aligned.reversed()[..mirrored], reader) == rows_seen(aligned[at + 1..], reader)
  claim rows_seen(aligned.reversed()[mirrored + 1..], reader) == rows_seen(aligned[..at], reader)
}
