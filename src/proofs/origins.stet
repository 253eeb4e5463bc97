// Shows how the pieces' rows and picks line up, once they're joined end to end.
part of origins

proof fn pieces_line_up(settled: [Piece]) {
  claim settled.flat_map(piece => piece.picks).size == slots_of(settled).size
  claim settled.flat_map(piece => piece.picks).filter_map(pick => pick)
    == settled.flat_map(piece => piece.picks.filter_map(pick => pick))
}

proof fn piece_is_at(settled: [Piece], index: Int) {
  require 0 <= index < settled.size

  spec start = slots_of(settled[..index]).size
  spec end = start + settled[index].slots.size
  claim end <= slots_of(settled).size == settled.flat_map(piece => piece.picks).size
  claim slots_of(settled)[start..end] == settled[index].slots
  claim settled.flat_map(piece => piece.picks)[start..end] == settled[index].picks

  prove settled == settled[..index] + [settled[index]] + settled[index + 1..]
  pieces_line_up(settled)
  pieces_line_up(settled[..index])
}

proof fn columns_are_readings(aligned: [Row]) {
  claim aligned.map(row => row.first).filter_map(seen => seen) == reading(aligned, :first)
  claim aligned.map(row => row.second).filter_map(seen => seen) == reading(aligned, :second)
  decreases aligned.size

  if aligned.last() is some(row) { columns_are_readings(aligned[..aligned.size - 1]) }
}
