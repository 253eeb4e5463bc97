// Takes the data out of a recovered tape: what its blocks hold between their marks and checksums.
import ./layout { Layout }
import ./pieces { Piece }
import ./slots { kept }

// Unresolved blocks give their data too. Filler and stray rows give none.
pub fn data_of(settled: [Piece], layout: Layout) -> List<u8> {
  // It's each block's recovered bytes, less its mark and checksum, once and in order.
  claim result == settled
    .filter(piece => piece.status is :block(_))
    .flat_map(piece => inner_bytes(piece.picks.filter_map(pick => pick), layout))

  settled.flat_map(piece => {
    if piece.status is :block(_) { trimmed(kept(piece.picks), layout) } else { [] }
  })
}

// It cuts by position alone, since an unresolved block may have any bytes and any size.
fn trimmed(block: [u8], layout: Layout) -> List<u8> {
  claim result == inner_bytes(block, layout)

  // Nothing is lost from a good block: it's the mark, then the data, and then just a checksum.
  claim if layout.accepts(block) and block.size >= layout.mark.size + checksum_size(layout) {
    block == layout.mark + result + block[block.size - checksum_size(layout)..]
  }

  (start, end) = (layout.mark.size, block.size - layout.checksum.rows)
  if start < end { block[start..end] } else { [] }
}

// What's left once the mark is cut from the front, and then the checksum from the end.
spec fn inner_bytes(block: [u8], layout: Layout) -> [u8] {
  unmarked = block[min(layout.mark.size, block.size)..]
  unmarked[..max(unmarked.size - checksum_size(layout), 0)]
}

spec fn checksum_size(layout: Layout) -> Int {
  match layout.checksum {
    :sum | :zero_sum | :xor => 1
    :crc16_arc | :crc16_xmodem => 2
  }
}
