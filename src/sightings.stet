// Searches one reading for whole blocks that pass just as they stand.
import ./filler { role_of }
import ./layout { Layout }
import ./range { Range }
import ./rows { Way }

// Returns every block, even those that overlap or are all filler.
pub fn all_blocks(seen: [u8], layout: Layout) -> List<Range> {
  claim every block in result { is_block(block, seen, layout) }
  claim every start in 0..seen.size { has_all_from(result, start, seen, layout) }

  var found = List<Range>()
  for start in 0..seen.size { found.append(blocks_at(start, seen, layout)) }
  found
}

// Returns the blocks that stand out from filler, in the reading's order. None overlaps another, and
// each is as short as it can be.
pub fn distinct_blocks(seen: [u8], layout: Layout, way: Way) -> List<Range> {
  if way == :reversed {
    return distinct_blocks(seen.reversed(), layout, :forward).reversed().map(block => {
      Range { start: seen.size - block.end, end: seen.size - block.start }
    })
  }

  var found = List<Range>(), start = 0
  while start < seen.size {
    blocks = blocks_at(start, seen, layout).filter(block => stands_out(block.of(seen), layout))
    if blocks.min_by(block => block.size()) is some(shortest) {
      found.push(shortest)
      start = shortest.end
    } else {
      start += 1
    }
  }

  found
}

fn stands_out(block: [u8], layout: Layout) -> Bool {
  block.any(byte => role_of(byte, layout) != :blank) and block.any(byte => byte != layout.leader)
}

// Returns a block for each size that passes here.
fn blocks_at(start: Size, seen: [u8], layout: Layout) -> List<Range> {
  require start < seen.size

  claim every block in result { is_block(block, seen, layout) }
  claim has_all_from(result, start, seen, layout)

  layout.sizes
    .filter(size => size <= seen.size - start and layout.accepts(seen[start..start + size]))
    .map(size => Range { start, end: start + size })
}

pub spec fn is_block(block: Range, seen: [u8], layout: Layout) -> Bool {
  0 <= block.start < block.end <= seen.size and layout.accepts(seen[block.start..block.end])
}

spec fn has_all_from(blocks: [Range], start: Int, seen: [u8], layout: Layout) -> Bool {
  require 0 <= start

  every end in start..=seen.size {
    if layout.accepts(seen[start..end]) { blocks.has(Range { start, end }) }
  }
}
