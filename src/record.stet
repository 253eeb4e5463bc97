// Writes the record of where each byte came from, as CSV with a line for each aligned row.
import ./origins { Part, Place, origins_of }
import ./recovery { Recovery }

const header = "offset,byte,source,block,status,first_offset,first_byte,second_offset,second_byte\n"

// Returns the cells for a block's number and its status.
fn part_cells(part: Part) -> Text {
  match part {
    :filler => ",filler"
    :stray => ",unresolved:stray"
    :block(number, verdict) if verdict.is_resolved => "{number},{verdict.name}"
    :block(number, verdict) => "{number},unresolved:{verdict.name}"
  }
}

// Returns the cells for an offset and a byte, which are empty if the file has no such row.
fn place_cells(place: Place?) -> Text {
  found = place else return ","
  "{found.offset},0x{found.byte.hex(2)}"
}

pub fn csv(recovery: Recovery) -> Text {
  var text: Text = header
  for origin in origins_of(recovery) {
    text.add("{place_cells(origin.output)},{origin.source.name},{part_cells(origin.part)},")
    text.add("{place_cells(origin.first)},{place_cells(origin.second)}\n")
  }

  text
}
