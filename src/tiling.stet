// Finds the ways in which some bytes pass as blocks, with only filler left over.
//
// Most checksums can't see a blank row at either end of a block, so there may be many ways. One is
// tight if none has fewer rows in blocks.
import ./layout { Layout }
import ./range { Range }

// Where a block lies among the bytes, and another place at which it would have other bytes, if
// there is one.
pub data Placement { tile: Range, other: Range? = none }

// Each byte before the first block, or between one block and the next, may be left over.
pub spec fn leaves_spare(blocks: [Placement], is_spare: [Bool]) -> Bool {
  every index, block in blocks {
    are_spare(is_spare, end_of(blocks[..index]), block.tile.start)
  }
}

pub spec fn end_of(blocks: [Placement]) -> Int { blocks.last()?.tile.end else 0 }

pub spec fn are_spare(is_spare: [Bool], start: Int, end: Int) -> Bool {
  every at, spare in is_spare {
    if start <= at < end { spare }
  }
}

// Only bytes that may be left over are in none of the blocks.
pub spec fn covers_data(blocks: [Placement], is_spare: [Bool]) -> Bool {
  leaves_spare(blocks, is_spare) and are_spare(is_spare, end_of(blocks), is_spare.size)
}

const no_way = 1 << 60

// The lists of numbers have an item for each position, from before the first byte to after the
// last.
pub type Tilings {
  bytes: [u8],
  pub readonly is_spare: [Bool],  // Whether each byte may be left over.
  ends: List<List<Int>>,          // The ends of the blocks that can start here, in order.
  before: List<Int>,              // The fewest rows in blocks, up to here and from here on.
  after: List<Int>,
}
  claim @is_spare.size == @bytes.size

// There has to be at least one way.
pub fn Tilings.new(bytes: [u8], is_spare: [Bool], layout: Layout) -> Tilings {
  require is_spare.size == bytes.size

  claim result.is_spare == is_spare

  sizes = layout.sizes.sorted()
  var ends = List.filled(bytes.size + 1, List<Int>()), before = List.filled(bytes.size + 1, no_way)
  before[0] = 0
  for start in 0..bytes.size {
    if before[start] == no_way { continue }
    if is_spare[start] { before[start + 1] = min(before[start + 1], before[start]) }
    for size in sizes {
      if size > bytes.size - start or not layout.accepts(bytes[start..start + size]) { continue }
      ends[start].push(start + size)
      before[start + size] = min(before[start + size], before[start] + size)
    }
  }

  var after = List.filled(bytes.size + 1, no_way)
  after[bytes.size] = 0
  for start in reverse 0..bytes.size {
    if is_spare[start] { after[start] = after[start + 1] }
    for end in ends[start] { after[start] = min(after[start], end - start + after[end]) }
  }

  Tilings { bytes, is_spare, ends, before, after }
}

// Returns the fewest rows in blocks, of the ways that have this block.
fn Tilings.rows_with(self, block: Range) -> Int {
  @before[block.start] + block.size() + @after[block.end]
}

// Returns whether some way has this block, but no tight one does.
pub fn Tilings.is_loose(self, block: Range) -> Bool {
  @ends[block.start].has(block.end) and @after[0] < @rows_with(block) < no_way
}

// Returns the blocks that start here in a tight way, from the shortest up. It leaves out any that
// also passes as several shorter ones in the same rows, since nothing can choose between those.
fn Tilings.tight_from(self, start: Int) -> List<Range> {
  claim every block in result { block.start == start }

  tight =
    @ends[start].map(end => Range { start, end }).filter(block => @rows_with(block) == @after[0])
  [_, .., longest] = tight else return tight

  // For each size, this counts the most blocks that fill so many rows.
  var parts = List.filled(longest.size() + 1, 0)
  for size in 0..longest.size() {
    if size > 0 and parts[size] == 0 { continue }
    for end in @ends[start + size] {
      if end > longest.end { break }
      parts[end - start] = max(parts[end - start], parts[size] + 1)
    }
  }

  tight.filter(block => parts[block.size()] == 1)
}

// Returns the tight way whose blocks are latest. One of the `present` blocks isn't cut up into
// shorter ones in the same rows.
pub fn Tilings.latest(self, present: [Range]) -> List<Placement> {
  claim covers_data(result, @is_spare)

  var blocks = List<Placement>(), at = 0
  while at < @bytes.size {
    invariant leaves_spare(blocks, @is_spare) and are_spare(@is_spare, end_of(blocks), at)

    if @is_spare[at] and @after[at + 1] == @after[at] {
      at += 1
    } else {
      tile = @tight_from(at).last() else panic("the bytes pass in some way")
      blocks.push(Placement { tile })
      at = tile.end
    }
  }

  @find_other_places(edit blocks)
  rejoined(blocks, present)
}

// A block is compared with the one that comes after as many rows of blocks in another tight way. So
// a blank block that would only slide along with its neighbors has no other place.
fn Tilings.find_other_places(self, edit blocks: List<Placement>) {
  claim blocks.size == (old blocks).size
  claim every index, block in blocks { block.tile == (old blocks)[index].tile }

  for start in 0..@bytes.size {
    for other in @tight_from(start) {
      first = blocks.partition_point(block => @before[block.tile.start] < @before[other.start])
      end = blocks.partition_point(block => @before[block.tile.start] < @before[other.end])
      for edit block in blocks[first..end] {
        tile = block.tile
        if other.overlaps(tile) and other.of(@bytes) != tile.of(@bytes) { block.other = other }
      }
    }
  }
}

fn rejoined(blocks: [Placement], wholes: [Range]) -> List<Placement> {
  claim every is_spare: List<Bool> {
    if covers_data(blocks, is_spare) { covers_data(result, is_spare) }
  }

  var joined = List<Placement>(), done = 0
  for whole in wholes {
    invariant 0 <= done <= blocks.size and max(end_of(joined), 0) >= end_of(blocks[..done])
    invariant every is_spare: List<Bool> {
      if covers_data(blocks, is_spare) { leaves_spare(joined, is_spare) }
    }

    first = blocks.partition_point(block => block.tile.start < whole.start)
    end = blocks.partition_point(block => block.tile.end <= whole.end)
    parts = blocks[first..max(first, end)]
    if parts.sum(part => part.tile.size()) < whole.size() { continue }
    joined.extend(blocks[done..first])
    joined.push(Placement { tile: whole, other: parts.filter_map(part => part.other).first() })
    done = end
  }

  joined + blocks[done..]
}
