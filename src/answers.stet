// Reads what the user saw on the tape, in lines such as "first 15 54", and puts it in its rows.
import ./description { parse_byte }
import ./layout { Layout }
import ./rows { Reader }
import ./slots { Pick, Slot }

// The offset is in the reader's own file, and the line is in the file of answers.
pub data Answer { reader: Reader, offset: Size, pick: Pick, line: Int }

pub data BadAnswer { line: Int, message: Text }

const expected_form = "expected first or second, an offset, and two hex digits or none"

pub fn parse(text: Str, layout: Layout) -> List<Answer> {
  var found = List<Answer>()
  for index, written in text.lines() {
    words = written.cut('#').0.words().list()
    if words.is_empty() { continue }
    line = index + 1
    answer = parse_answer(words, line) else fail BadAnswer { line, message: expected_form }
    if answer.pick is some(byte) and not layout.can_punch(byte) {
      fail BadAnswer { line, message: "the byte {byte.hex(2)} doesn't fit in {layout.holes} holes" }
    }

    found.push(answer)
  }

  found
}

fn parse_answer(words: [Str], line: Int) -> Answer? {
  [reader, offset, pick] = words else return none
  Answer {
    reader: try Reader.from_name(reader),
    offset: try Size.of(try offset.parse_digits(10)),
    pick: if pick == "none" { none } else { some(try parse_byte(pick)) },
    line,
  }
}

// Checks the row that each answer names. The tape is in the first reading's order.
pub fn apply(edit tape: List<Slot>, given: [Answer], are_opposed: Bool) {
  first = rows_by_offset(tape, :first, is_reversed: false)
  second = rows_by_offset(tape, :second, is_reversed: are_opposed)
  for answer in given {
    seen = if answer.reader == :first { first } else { second }
    at = seen.get(answer.offset) else {
      message = "the {answer.reader.name} reading ends before offset {answer.offset}"
      fail BadAnswer { line: answer.line, message }
    }

    if objection(tape[at], answer.pick) is some(message) {
      fail BadAnswer { line: answer.line, message }
    }

    tape[at] = Slot.checked(tape[at].row, answer.pick)
  }
}

// Returns the row that each byte of a reading's own file is in.
fn rows_by_offset(tape: [Slot], reader: Reader, is_reversed: Bool) -> List<Int> {
  var found = List<Int>()
  for at, slot in tape {
    if slot.row.seen_by(reader) is not none { found.push(at) }
  }

  if is_reversed { found.reversed() } else { found }
}

// Says why the row can't have this answer, if that's so.
fn objection(slot: Slot, pick: Pick) -> Text? {
  if pick is none and not slot.row.is_lone() { return "both readers saw this row" }
  if slot.row.is_agreed() and pick != slot.row.first {
    return "the readings agree on another byte for this row"
  }

  if slot.is_checked and pick != slot.choices[0] { return "this row already has another answer" }
  none
}
