// Finds the ways in which some bytes pass as blocks, with only filler left over.
//
// Most checksums can't see a blank row at either end of a block, so there may be many ways. One is
// tight if none has fewer rows in blocks.
import ./layout { Layout }

// Where a block lies among the bytes.
pub data Tile { start: Int, end: Int }

fn Tile.size(self) -> Int { @end - @start }

const no_way = 1 << 60

// The lists of numbers have an item for each position, from before the first byte to after the
// last.
pub type Ways {
  is_spare: [Bool],       // Whether each byte may be left over.
  ends: List<List<Int>>,  // The ends of the blocks that can start here, in order.
  before: List<Int>,      // The fewest rows in blocks, up to here and from here on.
  after: List<Int>,
}

// There has to be at least one way.
pub fn Ways.new(bytes: [u8], is_spare: [Bool], layout: Layout) -> Ways {
  sizes = layout.sizes.sorted()
  var ends = List.filled(bytes.size + 1, List<Int>()), before = List.filled(bytes.size + 1, no_way)
  before[0] = 0
  for start in 0..bytes.size {
    if before[start] == no_way { continue }
    if is_spare[start] { before[start + 1] = min(before[start + 1], before[start]) }
    for size in sizes {
      if size > bytes.size - start or not layout.accepts(bytes[start..start + size]) { continue }
      ends[start].push(start + size)
      before[start + size] = min(before[start + size], before[start] + size)
    }
  }

  var after = List.filled(bytes.size + 1, no_way)
  after[bytes.size] = 0
  for start in reverse 0..bytes.size {
    if is_spare[start] { after[start] = after[start + 1] }
    for end in ends[start] { after[start] = min(after[start], end - start + after[end]) }
  }

  Ways { is_spare, ends, before, after }
}

// Returns the fewest rows in blocks, of the ways that have this block.
fn Ways.rows_with(self, block: Tile) -> Int {
  @before[block.start] + block.size() + @after[block.end]
}

// Returns whether some way has this block, but no tight one does.
pub fn Ways.is_loose(self, block: Tile) -> Bool {
  @ends[block.start].has(block.end) and @after[0] < @rows_with(block) < no_way
}

// Returns the blocks that start here in a tight way, from the shortest up. It leaves out any that
// also passes as several shorter ones in the same rows, since nothing can choose between those.
fn Ways.tight_from(self, start: Int) -> List<Tile> {
  tight =
    @ends[start].map(end => Tile { start, end }).filter(block => @rows_with(block) == @after[0])
  [_, .., longest] = tight else return tight

  // For each size, this counts the most blocks that fill so many rows.
  var parts = List.filled(longest.size() + 1, 0)
  for size in 0..longest.size() {
    if size > 0 and parts[size] == 0 { continue }
    for end in @ends[start + size] {
      if end > longest.end { break }
      parts[end - start] = max(parts[end - start], parts[size] + 1)
    }
  }

  tight.filter(block => parts[block.size()] == 1)
}

// Returns the tight way whose blocks are latest. One of the `present` blocks isn't cut up into
// shorter ones in the same rows.
pub fn Ways.latest(self, present: [Tile]) -> List<Tile> {
  var blocks = List<Tile>(), at = 0
  while at < @is_spare.size {
    if @is_spare[at] and @after[at + 1] == @after[at] {
      at += 1
    } else {
      block = @tight_from(at).last() else panic("the bytes pass in some way")
      blocks.push(block)
      at = block.end
    }
  }

  rejoined(blocks, present)
}

fn rejoined(blocks: [Tile], wholes: [Tile]) -> List<Tile> {
  var joined = List<Tile>(), done = 0
  for whole in wholes {
    first = blocks.partition_point(block => block.start < whole.start)
    end = blocks.partition_point(block => block.end <= whole.end)
    if first >= end or blocks[first..end].sum(block => block.size()) < whole.size() { continue }
    joined.extend(blocks[done..first])
    joined.push(whole)
    done = end
  }

  joined + blocks[done..]
}
