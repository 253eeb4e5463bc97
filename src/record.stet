// Writes the record of where each byte came from, as CSV with a line for each aligned row.
import ./pieces { Status }
import ./recovery { Recovery }
import ./rows { Reader, Row }
import ./slots { Pick }

const header = "offset,byte,source,block,status,first_offset,first_byte,second_offset,second_byte\n"

type Source = both | first | second | mixed | omitted

fn source(row: Row, pick: Pick) -> Source {
  match (pick is none, pick == row.first, pick == row.second) {
    (true, _, _) => :omitted
    (false, true, true) => :both
    (false, true, false) => :first
    (false, false, true) => :second
    (false, false, false) => :mixed
  }
}

fn status_word(status: Status) -> Text {
  match status {
    :filler => "filler"
    :stray => "unresolved:stray"
    :block(finding) if finding.verdict.is_resolved => finding.verdict.name
    :block(finding) => "unresolved:{finding.verdict.name}"
  }
}

// A position in a file, which moves backward through a reading that was reversed.
type Cursor { offset: Int, step: Int }

fn start_of(recovery: Recovery, reader: Reader) -> Cursor {
  if not recovery.direction.is_reversed(reader) { return Cursor { offset: 0, step: 1 } }
  size =
    recovery.pieces.sum(piece => piece.slots.count(slot => slot.row.seen_by(reader) is not none))
  Cursor { offset: size - 1, step: -1 }
}

// Returns the cells for an offset and a byte, which are empty if the file has no such row.
fn Cursor.cells(edit self, seen: u8?) -> Text {
  byte = seen else return ","
  cells = "{@offset},0x{byte.hex(2)}"
  @offset += @step
  cells
}

pub fn csv(recovery: Recovery) -> Text {
  var text: Text = header, blocks = 0, output = Cursor { offset: 0, step: 1 }
  var first = start_of(recovery, :first), second = start_of(recovery, :second)
  for piece in recovery.pieces {
    blocks += Int(piece.status is :block(_))
    block = if piece.status is :block(_) { "{blocks}" } else { "" }
    status = status_word(piece.status)
    for at, slot in piece.slots {
      pick = piece.picks[at]
      text.add("{output.cells(pick)},{source(slot.row, pick).name},{block},{status},")
      text.add("{first.cells(slot.row.first)},{second.cells(slot.row.second)}\n")
    }
  }

  text
}
