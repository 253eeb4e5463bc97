// Shows how the pieces' rows and picks line up, once they're joined end to end.
part of origins

proof fn pieces_line_up(settled: [Piece]) {
  claim settled.flat_map(piece => piece.picks).size == slots_of(settled).size
  claim settled.flat_map(piece => piece.picks).filter_map(pick => pick)
    == settled.flat_map(piece => piece.picks.filter_map(pick => pick))
}

proof fn piece_is_at(settled: [Piece], index: Int) {
  require 0 <= index < settled.size

  spec start = slots_of(settled[..index]).size
  spec end = start + settled[index].slots.size
  claim end <= slots_of(settled).size == settled.flat_map(piece => piece.picks).size
  claim slots_of(settled)[start..end] == settled[index].slots
  claim settled.flat_map(piece => piece.picks)[start..end] == settled[index].picks

  prove settled == settled[..index] + [settled[index]] + settled[index + 1..]
  pieces_line_up(settled)
  pieces_line_up(settled[..index])
}

proof fn columns_are_readings(aligned: [Row]) {
  claim aligned.map(row => row.first).filter_map(seen => seen) == reading(aligned, :first)
  claim aligned.map(row => row.second).filter_map(seen => seen) == reading(aligned, :second)
  decreases aligned.size

  if aligned.last() is some(row) { columns_are_readings(aligned[..aligned.size - 1]) }
}

spec fn bytes_in(column: [u8?]) -> Int { column.count(seen => seen is not none) }

proof fn columns_count_rows(aligned: [Row], at: Int) {
  require 0 <= at < aligned.size

  spec first = aligned.map(row => row.first)
  spec second = aligned.map(row => row.second)
  claim bytes_in(first[..at]) == rows_seen(aligned[..at], :first)
  claim bytes_in(second[..at]) == rows_seen(aligned[..at], :second)
  claim bytes_in(first) == bytes_in(first[..at + 1]) + rows_seen(aligned[at + 1..], :first)
  claim bytes_in(second) == bytes_in(second[..at + 1]) + rows_seen(aligned[at + 1..], :second)
}

proof fn picks_are_choices(settled: [Piece]) {
  claim slots.is_version(slots_of(settled), settled.flat_map(piece => piece.picks))
  decreases settled.size

  if settled.size > 0 { picks_are_choices(settled[..settled.size - 1]) }
}

proof fn applied_answers_show(
  origins: [Origin],
  checked: [Answer],
  tape: [Slot],
  direction: Direction,
) {
  require lies_on(origins, tape, direction)
  require are_applied(checked, tape, direction.first, direction.are_opposed)
  claim shows_answers(origins, checked)
}
