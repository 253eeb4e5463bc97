// Takes aligned rows apart into each reader's side, with the whole blocks that it has.
import ./filler { role_of }
import ./layout { Layout }
import ./range { Range }
import ./rows { Reader, Row, Way, reading }
import ./sightings { distinct_blocks }

// One reader's side of a stretch of rows. Its blocks are ranges of `seen`.
pub data Side {
  seen: List<u8>,
  rows: List<Int>,      // The row that each byte is in.
  is_tied: List<Bool>,  // Whether each byte is punched, and is to be paired with one like it.
  blocks: List<Range>,
}

pub fn Side.new(stretch: [Row], reader: Reader, layout: Layout, way: Way) -> Side {
  var side = Side { seen: [], rows: [], is_tied: [], blocks: [] }
  for at, row in stretch {
    byte = row.seen_by(reader) else continue
    side.seen.push(byte)
    side.rows.push(at)
    side.is_tied.push(
      row.is_agreed() and role_of(byte, layout) != :blank and not is_in_leader(stretch, at, layout)
    )
  }

  side.blocks = distinct_blocks(side.seen, layout, way)
  side
}

fn is_in_leader(stretch: [Row], at: Int, layout: Layout) -> Bool {
  around = stretch[max(at - 1, 0)..min(at + 2, stretch.size)]
  stretch[at].first == layout.leader
    and Reader.all.any(reader => reading(around, reader).count(byte => byte == layout.leader) > 1)
}

pub fn Side.bytes(self, block: Range) -> [u8] { block.of(@seen) }

// Returns the offset of the first byte that's in this row or a later one.
pub fn Side.offset_at(self, row: Int) -> Int { @rows.partition_point(earlier => earlier < row) }

// Returns the blocks that have no punched row in common with the other reading.
pub fn Side.unpaired(self) -> List<Range> {
  @blocks.filter(block => not block.of(@is_tied).has(true))
}

pub fn Side.paired_count(self) -> Int { @blocks.size - @unpaired().size }

pub fn Side.block_at(self, offset: Int) -> Range? {
  block = try @blocks.get(@blocks.partition_point(earlier => earlier.end <= offset))
  if block.has(offset) { block } else { none }
}

pub fn Side.tie(edit self, block: Range, layout: Layout) {
  for at in block.start..block.end { @is_tied[at] = role_of(@seen[at], layout) != :blank }
}

pub fn Side.tied_offsets(self) -> List<Int> {
  List.filled_by(@seen.size, at => at).filter(at => @is_tied[at])
}

pub data Sides { first: Side, second: Side }

pub fn Sides.new(aligned: [Row], layout: Layout, way: Way) -> Sides {
  Sides { first: Side(aligned, :first, layout, way), second: Side(aligned, :second, layout, way) }
}
