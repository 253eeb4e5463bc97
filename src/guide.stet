// Sketches roughly how two readings line up, to tell the alignment where to look.

// For each count of the first reading's rows, from none to all, returns about how many rows of the
// second cover the same length of tape. The counts start at 0 and never fall.
pub fn centers(first: [u8], second: [u8]) -> List<Int> {
  List.filled_by(first.size + 1, i => i * second.size / max(first.size, 1))
}
