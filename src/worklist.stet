// Chooses the rows that are worth looking at by eye.
import ./alternatives { all_passing, passes }
import ./layout { Layout }
import ./origins { Origin, origins_of }
import ./pieces { Piece }
import ./recovery { Recovery }
import ./slots { Pick, Slot }

// Returns the rows to look at, in the order of the tape.
pub fn rows_to_check(recovered: Recovery, layout: Layout) -> List<Origin> {
  is_listed = recovered.pieces.flat_map(piece => listed_rows(piece, layout))
  var listed = List<Origin>()
  for at, origin in origins_of(recovered) {
    if is_listed[at] { listed.push(origin) }
  }

  listed
}

// Returns whether each of the piece's rows is listed.
pub fn listed_rows(piece: Piece, layout: Layout) -> List<Bool> {
  claim result.size == piece.slots.size
  claim every at, slot in piece.slots {
    result[at] == match piece.verdict() {
      some(:ambiguous) => passes_differ_at(piece.slots, layout, at)
      some(:none_pass | :too_many | :unsure_ends | :unsure_order) =>
        slot.row.first != slot.row.second and not slot.is_checked
      else => false
    }
  }

  match piece.verdict() {
    some(:ambiguous) => deciding_rows(piece.slots, layout)
    some(:none_pass | :too_many | :unsure_ends | :unsure_order) =>
      piece.slots.map(slot => slot.is_open())
    some(:intact | :recovered | :wrong_size | :one_reading) | none => piece.slots.map(_ => false)
  }
}

spec fn passes_differ_at(block: [Slot], layout: Layout, at: Int) -> Bool {
  require 0 <= at < block.size

  any one: List<Pick> {
    any other: List<Pick> {
      passes(block, layout, one) and passes(block, layout, other) and one[at] != other[at]
    }
  }
}

// Once an ambiguous block's listed rows are checked, no two of the alternatives that it had pass.
pub proof fn listed_rows_decide(
  piece: Piece,
  layout: Layout,
  checked: [Slot],
  one: List<Pick>,
  other: List<Pick>,
) {
  require piece.verdict() == :ambiguous and checked.size == piece.slots.size
  require slots.is_version(piece.slots, one) and slots.is_version(piece.slots, other)
  require passes(checked, layout, one) and passes(checked, layout, other)

  claim if listed_rows(piece, layout) returns is_listed
      and (every at, slot in checked { slot.is_checked or not is_listed[at] }) {
    one == other
  }

  prove passes(piece.slots, layout, one) and passes(piece.slots, layout, other)
}

// A finding's own list won't do here. It has one alternative for each set of bytes, and the user's
// answers could fit one that it left out.
fn deciding_rows(block: [Slot], layout: Layout) -> List<Bool> {
  claim result.size == block.size
  claim every at in 0..block.size { result[at] == passes_differ_at(block, layout, at) }

  passing = all_passing(block, layout)
  List.filled_by(block.size, at => passing.any(picks => picks[at] != passing[0][at]))
}
