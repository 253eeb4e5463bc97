// Chooses the rows that are worth looking at by eye.
import ./alternatives { all_passing }
import ./layout { Layout }
import ./origins { Origin, origins_of }
import ./pieces { Piece }
import ./recovery { Recovery }
import ./slots { Slot }

// Returns the rows to look at, in the order of the tape.
pub fn rows_to_check(recovered: Recovery, layout: Layout) -> List<Origin> {
  is_listed = recovered.pieces.flat_map(piece => listed_rows(piece, layout))
  var listed = List<Origin>()
  for at, origin in origins_of(recovered) {
    if is_listed[at] { listed.push(origin) }
  }

  listed
}

// Returns whether each of the piece's rows is listed.
pub fn listed_rows(piece: Piece, layout: Layout) -> List<Bool> {
  match piece.verdict() {
    some(:ambiguous) => deciding_rows(piece.slots, layout)
    some(:none_pass | :too_many | :unsure_ends) => piece.slots.map(slot => slot.is_open())
    some(:intact | :recovered | :wrong_size | :one_reading) | none => piece.slots.map(_ => false)
  }
}

// A finding's own list won't do here. It has one alternative for each set of bytes, and the user's
// answers could fit one that it left out.
fn deciding_rows(block: [Slot], layout: Layout) -> List<Bool> {
  passing = all_passing(block, layout)
  List.filled_by(block.size, at => passing.any(picks => picks[at] != passing[0][at]))
}
