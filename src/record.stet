// Writes the record of where each byte came from, as CSV with a line for each aligned row.
import ./origins { Origin, Part, Place, origins_of }
import ./recovery { Recovery }

const header = "offset,byte,source,block,status,first_offset,first_byte,second_offset,second_byte\n"

// The record is the header, and then a line for each origin.
pub spec fn spells(text: [u8], origins: [Origin]) -> Bool {
  text == header.bytes + origins.flat_map(origin => spelled_line(origin))
}

spec fn spelled_line(origin: Origin) -> [u8] {
  opaque
  (output, first, second) = (origin.output, origin.first, origin.second)
  offset_cell(output)
    + ","
    + byte_cell(output)
    + ","
    + origin.source.name
    + ","
    + block_cell(origin.part)
    + ","
    + status_cell(origin.part)
    + ","
    + offset_cell(first)
    + ","
    + byte_cell(first)
    + ","
    + offset_cell(second)
    + ","
    + byte_cell(second)
    + "\n"
}

spec fn offset_cell(place: Place?) -> [u8] {
  if place is some(found) { signed_decimal(found.offset) } else { [] }
}

spec fn byte_cell(place: Place?) -> [u8] {
  if place is some(found) { "0x".bytes + found.byte.hex(2).bytes } else { [] }
}

spec fn block_cell(part: Part) -> [u8] {
  if part is :block(number, _) { signed_decimal(number) } else { [] }
}

spec fn status_cell(part: Part) -> [u8] {
  match part {
    :filler => "filler"
    :stray => "unresolved:stray"
    :block(_, :intact) => "intact"
    :block(_, :recovered) => "recovered"
    :block(_, verdict) => "unresolved:".bytes + verdict.name.bytes
  }
}

// Returns the cells for a block's number and its status.
fn part_cells(part: Part) -> Text {
  claim result.bytes == block_cell(part) + "," + status_cell(part)

  match part {
    :filler => ",filler"
    :stray => ",unresolved:stray"
    :block(number, verdict) if verdict.is_resolved => "{number},{verdict.name}"
    :block(number, verdict) => "{number},unresolved:{verdict.name}"
  }
}

// Returns the cells for an offset and a byte, which are empty if the file has no such row.
fn place_cells(place: Place?) -> Text {
  claim result.bytes == offset_cell(place) + "," + byte_cell(place)

  found = place else return ","
  "{found.offset},0x{found.byte.hex(2)}"
}

fn add_line(edit text: Text, origin: Origin) {
  claim text.bytes == (old text).bytes + spelled_line(origin)

  text.add("{place_cells(origin.output)},{origin.source.name},{part_cells(origin.part)},")
  text.add("{place_cells(origin.first)},{place_cells(origin.second)}\n")
}

pub fn csv(recovery: Recovery) -> Text {
  claim spells(result, origins_of(recovery))

  var text: Text = header
  for origin in origins_of(recovery) { add_line(edit text, origin) }
  text
}
