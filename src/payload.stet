// Takes the data out of a recovered tape: what its blocks hold between their marks and checksums.
import ./layout { Layout }
import ./pieces { Piece }
import ./slots { kept }

// Unresolved blocks give their data too. Filler and stray rows give none.
pub fn data_of(settled: [Piece], layout: Layout) -> List<u8> {
  settled.flat_map(piece => {
    if piece.status is :block(_) { trimmed(kept(piece.picks), layout) } else { [] }
  })
}

// It cuts by position alone, since an unresolved block may have any bytes and any size.
fn trimmed(block: [u8], layout: Layout) -> List<u8> {
  (start, end) = (layout.mark.size, block.size - layout.checksum.rows)
  if start < end { block[start..end] } else { [] }
}
