// Gives each block its final place, among the bytes that were recovered where it was found.
//
// The scores that find the blocks weigh the readers' faults. They can't choose between places that
// recover the same bytes, though those give different data.
import ./alternatives { judge }
import ./evidence { Frame }
import ./filler
import ./framing { Span, covers, end_of, has_near_rivals, hides_no_data, is_rival, may_be_filler }
import ./habits { Habits }
import ./layout { Layout }
import ./pieces
import ./slots { Pick, Slot }
import ./tiling { Tile, Ways }

// Moves the blocks to the latest places at which they have the fewest rows. Stray rows stay where
// they are, and so does a block unless just one of its alternatives passes.
pub fn place_blocks(tape: [Slot], found: [Span], layout: Layout, limit: Int) -> List<Span> {
  proved require every span in found { has_near_rivals(span) }

  claim covers(result, tape.size)
  claim every span in result { has_near_rivals(span) and hides_no_data(span, tape, layout) }

  // A blank row that a block left out is written once it's in filler, and may make room for a move.
  var spans = copy found
  loop {
    moved = move_blocks(tape, spans, layout, limit)
    if moved.map(span => span.frame) == spans.map(span => span.frame) { return moved }
    spans = moved
  }
}

fn move_blocks(tape: [Slot], found: [Span], layout: Layout, limit: Int) -> List<Span> {
  proved require every span in found { has_near_rivals(span) }

  claim covers(result, tape.size)
  claim every span in result { has_near_rivals(span) and hides_no_data(span, tape, layout) }

  between_leaders = framing.between_leaders(tape, layout)
  var placed = List<Span>(), stretch = Stretch {}
  for span in found {
    if sure_picks(tape, span, layout, limit) is some(picks) {
      stretch.add(span, picks, tape, layout, between_leaders)
    } else {
      placed.append(stretch.placed_blocks(tape, layout, limit))
      placed.push(span)
      stretch = Stretch {}
    }
  }

  placed.append(stretch.placed_blocks(tape, layout, limit))
  with_filler(placed, tape, layout)
}

fn sure_picks(tape: [Slot], span: Span, layout: Layout, limit: Int) -> List<Pick>? {
  covered = tape[span.frame.start..span.frame.end]
  match span.kind {
    :filler => covered.map(slot => pieces.filler_pick(slot, Habits(), layout))
    :block => if judge(covered, layout, limit).passing is [only] { only } else { none }
    :stray => none
  }
}

// The bytes of some spans in a row, each of which is filler or a block that passes.
type Stretch {
  bytes: List<u8> = [],
  rows: List<Int> = [],              // The row that each byte is in.
  is_spare: List<Bool> = [],         // Whether each byte may be filler.
  omitted: Set<Int> = Set(),         // The rows that a block left out, and that aren't blank.
  frames: Map<Tile, Frame> = Map(),  // Where each block was found.
  rivals: List<Frame> = [],
}

fn Stretch.add(
  edit self,
  span: Span,
  picks: [Pick],
  tape: [Slot],
  layout: Layout,
  between_leaders: Frame,
) {
  start = @bytes.size
  for offset, pick in picks {
    row = span.frame.start + offset
    if pick is some(byte) {
      is_at_an_end = not (between_leaders.start <= row < between_leaders.end)
      @bytes.push(byte)
      @rows.push(row)
      @is_spare.push(
        span.kind == :filler or byte == layout.gap or (is_at_an_end and byte == layout.leader)
      )
    } else if span.kind == :block and filler.pick_for(tape[row], layout) is none {
      @omitted.add(row)
    }
  }

  if span.kind == :block { @frames[Tile { start, end: @bytes.size }] = span.frame }
  @rivals.extend(span.rivals)
}

fn Stretch.placed_blocks(self, tape: [Slot], layout: Layout, limit: Int) -> List<Span> {
  claim every span in result { has_near_rivals(span) and span.kind == :block }

  // A rival that only recovers the same bytes, in more rows, casts no doubt on them.
  ways = Ways(@bytes, @is_spare, layout)
  rivals = @rivals
    .filter(rival => {
      not ways.is_loose(@tile_at(rival))
        or judge(tape[rival.start..rival.end], layout, limit).passing.size != 1
    })
    .sorted_by(rival => rival.middle())

  var placed = List<Span>()
  for block in ways.latest(@frames.keys()) {
    var frame = @frames.get(block.tile) else @frame_around(block.tile)
    if placed.last() is some(earlier) { frame.start = max(frame.start, earlier.frame.end) }
    other_place = block.other.map(other => @frame_around(other))
    placed.push(Span { kind: :block, frame, rivals: rivals_of(frame, rivals), other_place })
  }

  placed
}

// The frames are in the order of their middles.
fn rivals_of(block: Frame, frames: [Frame]) -> List<Frame> {
  claim every rival in result { is_rival(rival, block.start, block.end) }

  var rivals = List<Frame>()
  for frame in frames[frames.partition_point(earlier => earlier.middle() < block.start)..] {
    if not (block.start <= frame.middle() < block.end) { break }
    if frame != block { rivals.push(frame) }
  }

  rivals
}

fn Stretch.tile_at(self, frame: Frame) -> Tile {
  Tile {
    start: @rows.partition_point(row => row < frame.start),
    end: @rows.partition_point(row => row < frame.end),
  }
}

// A row that was left out at the edge of a block, such as a repeat, is still tried with it.
fn Stretch.frame_around(self, tile: Tile) -> Frame {
  var frame = Frame { start: @rows[tile.start], end: @rows[tile.end - 1] + 1 }
  while @omitted.has(frame.start - 1) { frame.start -= 1 }
  while @omitted.has(frame.end) { frame.end += 1 }
  frame
}

fn with_filler(placed: [Span], tape: [Slot], layout: Layout) -> List<Span> {
  proved require every span in placed { has_near_rivals(span) and span.kind != :filler }

  claim covers(result, tape.size)
  claim every span in result { has_near_rivals(span) and hides_no_data(span, tape, layout) }

  var spans = List<Span>(), start = 0
  for span in placed {
    invariant covers(spans, start)

    if start != span.frame.start {
      spans.push(filler_span(tape, start, span.frame.start, layout))
    }

    spans.push(span)
    start = span.frame.end
  }

  if start != tape.size { spans.push(filler_span(tape, start, tape.size, layout)) }
  spans
}

fn filler_span(tape: [Slot], start: Int, end: Int, layout: Layout) -> Span {
  proved require every at, slot in tape {
    if start <= at < end { may_be_filler(slot, layout) }
  }

  claim hides_no_data(result, tape, layout)

  Span { kind: :filler, frame: Frame { start, end } }
}
