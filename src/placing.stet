// Gives each block its final place, among the bytes that were recovered where it was found.
//
// The scores that find the blocks weigh the readers' faults. They can't choose between places that
// recover the same bytes, though those give different data. A block's frame is its range of aligned
// rows, and its tile is its range of recovered bytes.
import ./alternatives { judge }
import ./filler
import ./framing {
  Rival, Span, covers, end_of, has_near_rivals, hides_no_data, is_rival, may_be_filler,
}
import ./habits { Habits }
import ./layout { Layout }
import ./pieces
import ./range { Range }
import ./slots { Pick, Slot, is_version }
import ./tiling { Tilings, are_spare }

// Moves the blocks to the latest places at which they have the fewest rows. Stray rows stay where
// they are, and so does a block unless just one of its alternatives passes.
pub fn place_blocks(tape: [Slot], found: [Span], layout: Layout, limit: Int) -> List<Span> {
  proved require covers(found, tape.size)
  proved require every span in found { has_near_rivals(span) and hides_no_data(span, tape, layout) }

  claim covers(result, tape.size)
  claim every span in result { has_near_rivals(span) and hides_no_data(span, tape, layout) }

  // A blank row that a block left out is written once it's in filler, and may make room for a move.
  var spans = copy found
  loop {
    moved = move_blocks(tape, spans, layout, limit)
    if moved.map(span => span.frame) == spans.map(span => span.frame) { return moved }
    spans = moved
  }
}

fn move_blocks(tape: [Slot], found: [Span], layout: Layout, limit: Int) -> List<Span> {
  proved require covers(found, tape.size)
  proved require every span in found { has_near_rivals(span) and hides_no_data(span, tape, layout) }

  claim covers(result, tape.size)
  claim every span in result { has_near_rivals(span) and hides_no_data(span, tape, layout) }

  between_leaders = framing.between_leaders(tape, layout)
  var placed = List<Span>(), stretch = Stretch.at(0)
  for index, span in found {
    invariant covers(placed, stretch.start) and stretch.end == end_of(found[..index])

    if sure_picks(tape, span, layout, limit) is some(picks) {
      stretch.add(span, picks, tape, layout, between_leaders)
    } else {
      stretch.place(edit placed, tape, layout, limit)
      placed.push(span)
      stretch = Stretch.at(span.frame.end)
    }
  }

  stretch.place(edit placed, tape, layout, limit)
  placed
}

fn sure_picks(tape: [Slot], span: Span, layout: Layout, limit: Int) -> List<Pick>? {
  claim if result is some(picks) {
    span.kind != :stray
      and 0 <= span.frame.start <= span.frame.end <= tape.size
      and picks.size == span.frame.end - span.frame.start
      and (span.kind == :filler or is_version(span.frame.of(tape), picks))
  }

  covered = span.frame.of(tape)
  match span.kind {
    :filler => covered.map(slot => pieces.filler_pick(slot, Habits(), layout))
    :block => if judge(covered, layout, limit).passing is [only] { only } else { none }
    :stray => none
  }
}

// The bytes of some spans in a row, each of which is filler or a block that passes.
type Stretch {
  start: Int,  // The rows that it covers.
  end: Int,
  bytes: List<u8> = [],
  rows: List<Int> = [],               // The row that each byte is in.
  is_spare: List<Bool> = [],          // Whether each byte may be filler.
  omitted: Set<Int> = Set(),          // The rows that a block left out, and that aren't blank.
  frames: Map<Range, Range> = Map(),  // The rows in which each block was found, by its tile.
  close_rivals: List<Range> = [],
}
  claim @rows.size == @is_spare.size
  claim @start <= @end and every row in @rows { @start <= row < @end }
  claim every at in 0..@rows.size {
    every later in at..@rows.size { @rows[at] <= @rows[later] }
  }
  claim every tile, frame in @frames {
    tile.end <= @rows.size
      and frame.start <= @end
      and @start <= frame.end
      and holds(frame, tile, @rows)
  }

// The frame has the rows of all the tile's bytes.
spec fn holds(frame: Range, tile: Range, rows: [Int]) -> Bool {
  every at, row in rows {
    (at < tile.start or frame.start <= row) and (at >= tile.end or row < frame.end)
  }
}

fn Stretch.at(row: Int) -> Stretch { Stretch { start: row, end: row } }

// Each row that can't be filler has a byte that isn't spare.
spec fn Stretch.has_all_data(self, tape: [Slot], layout: Layout) -> Bool {
  has_data_of(@rows, @is_spare, @start, @end, tape, layout)
}

spec fn has_data_of(
  rows: [Int],
  is_spare: [Bool],
  start: Int,
  end: Int,
  tape: [Slot],
  layout: Layout,
) -> Bool {
  rows.size == is_spare.size and every row, slot in tape {
    if start <= row < end and not may_be_filler(slot, layout) {
      any at in 0..rows.size { rows[at] == row and not is_spare[at] }
    }
  }
}

fn Stretch.add(
  edit self,
  span: Span,
  picks: [Pick],
  tape: [Slot],
  layout: Layout,
  between_leaders: Range,
) {
  proved require span.frame.start == @end and @has_all_data(tape, layout)
  proved require span.kind != :stray and hides_no_data(span, tape, layout)
  proved require 0 <= span.frame.start <= span.frame.end <= tape.size
  proved require picks.size == span.frame.end - span.frame.start
  proved require span.kind == :filler or is_version(span.frame.of(tape), picks)

  claim @start == old @start and @end == span.frame.end and @has_all_data(tape, layout)

  start = @rows.size
  for offset, pick in picks {
    invariant has_data_of(@rows, @is_spare, @start, span.frame.start + offset, tape, layout)

    row = span.frame.start + offset
    if pick is some(byte) {
      is_at_an_end = not between_leaders.has(row)
      @bytes.push(byte)
      @rows.push(row)
      @is_spare.push(
        span.kind == :filler or byte == layout.gap or (is_at_an_end and byte == layout.leader)
      )
    } else if span.kind == :block and filler.choice_in(tape[row], layout) is none {
      @omitted.add(row)
    }
  }

  @end = span.frame.end
  if span.kind == :block { @frames[Range { start, end: @rows.size }] = span.frame }
  for rival in span.rivals {
    if rival is :close(frame) { @close_rivals.push(frame) }
  }
}

// Adds the stretch's blocks to `placed`, with the filler around them.
fn Stretch.place(self, edit placed: List<Span>, tape: [Slot], layout: Layout, limit: Int) {
  proved require covers(placed, @start) and @has_all_data(tape, layout)
  proved require every span in placed {
    has_near_rivals(span) and hides_no_data(span, tape, layout)
  }

  claim covers(placed, @end)
  claim every span in placed { has_near_rivals(span) and hides_no_data(span, tape, layout) }

  // A rival that only recovers the same bytes, in more rows, casts no doubt on them.
  tilings = Tilings(@bytes, @is_spare, layout)
  close = @close_rivals
    .filter(rival => {
      not tilings.is_loose(@tile_at(rival))
        or judge(rival.of(tape), layout, limit).passing.size != 1
    })
    .sorted_by(rival => rival.middle())

  blocks = tilings.latest(@frames.keys())
  var start = @start
  for index, block in blocks {
    invariant covers(placed, start) and start >= @start
    invariant every span in placed { has_near_rivals(span) and hides_no_data(span, tape, layout) }
    invariant every at, row in @rows {
      if at < tiling.end_of(blocks[..index]) { row < start }
    }

    var frame = @frames.get(block.tile) else @frame_around(block.tile)
    frame.start = max(frame.start, start)
    if start != frame.start {
      placed.push(filler_span(tape, Range { start, end: frame.start }, layout))
    }

    var rivals = List<Rival>()
    if block.other is some(tile) { rivals.push(:as_good(@frame_around(tile))) }
    rivals.append(close_rivals_of(frame, close))
    placed.push(Span { kind: :block, frame, rivals })
    start = frame.end
  }

  if start != @end {
    placed.push(filler_span(tape, Range { start, end: @end }, layout))
  }
}

// The frames are in the order of their middles.
fn close_rivals_of(block: Range, frames: [Range]) -> List<Rival> {
  claim every rival in result {
    rival is :close(place) and is_rival(place, block.start, block.end)
  }

  var rivals = List<Rival>()
  for frame in frames[frames.partition_point(earlier => earlier.middle() < block.start)..] {
    if not block.has(frame.middle()) { break }
    if frame != block { rivals.push(:close(frame)) }
  }

  rivals
}

fn Stretch.tile_at(self, frame: Range) -> Range {
  Range {
    start: @rows.partition_point(row => row < frame.start),
    end: @rows.partition_point(row => row < frame.end),
  }
}

// A row that was left out at the edge of a block, such as a repeat, is still tried with it.
fn Stretch.frame_around(self, tile: Range) -> Range {
  claim holds(result, tile, @rows) and @start <= result.end

  var frame = Range { start: @rows[tile.start], end: @rows[tile.end - 1] + 1 }
  while @omitted.has(frame.start - 1) { frame.start -= 1 }
  while @omitted.has(frame.end) { frame.end += 1 }
  frame
}

fn filler_span(tape: [Slot], frame: Range, layout: Layout) -> Span {
  proved require every at, slot in tape {
    if frame.start <= at < frame.end { may_be_filler(slot, layout) }
  }

  claim hides_no_data(result, tape, layout)

  Span { kind: :filler, frame }
}
