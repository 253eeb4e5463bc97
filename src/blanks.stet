// Pairs up blocks that are too nearly blank for the alignment to notice.
//
// If the blank rows around such a block were read at different lengths, it costs less to take each
// reader's mark for a speck than to line the two up. Only the layout shows that it's a block.
// specks.stet says which of those pairs could as well be specks.
import ./align { Anchor, Pairing, is_all_agreed }
import ./answers { Answer }
import ./filler { agreed_role, role_of }
import ./layout { Layout }
import ./parting
import ./range { Range }
import ./rows { Reader, Row, Way, reading }
import ./sightings { distinct_blocks }
import ./specks { Mark }

// Aligns the readings, and then lines up the blocks that both have whole. `given` is the way
// that the first ran, if the user knows it.
pub fn pair_up(
  first: [u8],
  second: [u8],
  layout: Layout,
  given: Way?,
  checked: [Answer] = [],
) -> Pairing {
  claim reading(result.rows, :first) == first
  claim reading(result.rows, :second) == if result.are_opposed { second.reversed() } else { second }
  claim if first == second { not result.are_opposed and is_all_agreed(result.rows) }

  // Without a mark, any two specks that cancel out would pass.
  plain = align.pair_up(first, second)
  if layout.mark.is_empty() or plain.rows.all(row => row.is_agreed()) { return plain }
  confirmed = parting.confirmed(checked, first, second, plain.are_opposed)
  paired = Pairing { ..plain, rows: pair_blocks(plain.rows, layout, given, confirmed) }
  if paired.rows.any(row => agreed_role(row, layout) == :data) { return paired }

  // With no data to line up, only the blocks show whether the readings run opposite ways.
  turned = if plain.are_opposed { copy second } else { second.reversed() }
  if_turned = parting.confirmed(checked, first, second, not plain.are_opposed)
  other = pair_blocks(align.pair_through(first, turned, []), layout, given, if_turned)
  if paired_blocks(other, layout, given) > paired_blocks(paired.rows, layout, given) {
    Pairing { rows: other, are_opposed: not plain.are_opposed }
  } else {
    paired
  }
}

fn pair_blocks(
  aligned: [Row],
  layout: Layout,
  given: Way?,
  confirmed: Set<Mark> = Set(),
) -> List<Row> {
  claim reading(result, :first) == reading(aligned, :first)
  claim reading(result, :second) == reading(aligned, :second)

  // Only a pairing shows which marks are out of place, so it's then made again without them.
  ways = possible_ways(aligned, layout, given)
  (first, second) = (reading(aligned, :first), reading(aligned, :second))
  var paired = pair_twins(aligned, layout, ways), refused = Set<Mark>()
  loop {
    marks = specks.out_of_place(paired, layout, ways, refused)
    if marks.is_empty() { break }
    refused.extend(marks)
    shape = pair_twins(parting.without(refused, aligned, layout), layout, ways)
    paired = parting.unpaired(refused, shape, first, second)
  }

  if refused.is_empty() { return paired }
  for way in ways {
    cleared = parting.clear_of_neighbors(paired, layout, way)
    paired = parting.unpaired(refused, cleared, first, second)
    twinned = parting.beside_twins(confirmed, paired, layout, way)
    paired = parting.unpaired(refused, twinned, first, second)
  }

  paired
}

fn pair_twins(aligned: [Row], layout: Layout, ways: [Way]) -> List<Row> {
  claim reading(result, :first) == reading(aligned, :first)
  claim reading(result, :second) == reading(aligned, :second)

  var paired = copy aligned
  for way in ways { paired = pair_between_data(paired, layout, way) }
  paired
}

// Counts the blocks that both readings have, first with those that were refused and then without.
fn paired_blocks(aligned: [Row], layout: Layout, given: Way?) -> (Int, Int) {
  counts = possible_ways(aligned, layout, given).map(way => {
    first = Side(aligned, :first, layout, way)
    second = Side(aligned, :second, layout, way)
    (
      min(first.matched_count(aligned), second.matched_count(aligned)),
      min(first.paired_count(), second.paired_count()),
    )
  })

  (counts.sum(count => count.0), counts.sum(count => count.1))
}

// Returns the way that the rows run, or both ways if no block shows it. The wrong one would take
// a speck just before a block for a blank block.
fn possible_ways(aligned: [Row], layout: Layout, given: Way?) -> List<Way> {
  if given is some(way) { return [way] }
  lead = blocks_with_data(aligned.reversed(), layout) - blocks_with_data(aligned, layout)
  if lead == 0 { [:forward, :reversed] } else if lead > 0 { [:reversed] } else { [:forward] }
}

fn blocks_with_data(aligned: [Row], layout: Layout) -> Int {
  Reader.all.sum(reader => {
    seen = reading(aligned, reader)
    distinct_blocks(seen, layout, :forward)
      .count(block => block.of(seen).count(byte => role_of(byte, layout) != :blank) >= 2)
  })
}

// Takes each stretch from one row of agreed data to the next by itself, so that no data is moved.
// A mark doesn't end a stretch, since a run of blank blocks may have been paired a whole block out.
fn pair_between_data(aligned: [Row], layout: Layout, way: Way) -> List<Row> {
  claim reading(result, :first) == reading(aligned, :first)
  claim reading(result, :second) == reading(aligned, :second)

  var paired = List<Row>(), start = 0
  while start < aligned.size {
    invariant 0 <= start <= aligned.size
    invariant reading(paired, :first) == reading(aligned[..start], :first)
    invariant reading(paired, :second) == reading(aligned[..start], :second)

    later = aligned[start + 1..]
    end = start + 1 + (later.find_where(row => agreed_role(row, layout) == :data) else later.size)
    paired.append(pair_stretch(aligned[start..end], layout, way))
    start = end
  }

  paired
}

fn is_in_leader(stretch: [Row], at: Int, layout: Layout) -> Bool {
  around = stretch[max(at - 1, 0)..min(at + 2, stretch.size)]
  stretch[at].first == layout.leader
    and Reader.all.any(reader => reading(around, reader).count(byte => byte == layout.leader) > 1)
}

// One reader's side of a stretch.
pub data Side {
  seen: List<u8>,
  rows: List<Int>,      // The row that each byte is in.
  is_tied: List<Bool>,  // Whether each byte is punched, and is to be paired with one like it.
  blocks: List<Range>,
}

pub fn Side.new(stretch: [Row], reader: Reader, layout: Layout, way: Way) -> Side {
  var side = Side { seen: [], rows: [], is_tied: [], blocks: [] }
  for at, row in stretch {
    byte = row.seen_by(reader) else continue
    side.seen.push(byte)
    side.rows.push(at)
    side.is_tied.push(
      row.is_agreed() and role_of(byte, layout) != :blank and not is_in_leader(stretch, at, layout)
    )
  }

  side.blocks = distinct_blocks(side.seen, layout, way)
  side
}

pub fn Side.bytes(self, block: Range) -> [u8] { block.of(@seen) }

// Returns the offset of the first byte that's in this row or a later one.
pub fn Side.offset_at(self, row: Int) -> Int { @rows.partition_point(earlier => earlier < row) }

// Returns the blocks that have no punched row in common with the other reading.
fn Side.unpaired(self) -> List<Range> { @blocks.filter(block => not block.of(@is_tied).has(true)) }

fn Side.paired_count(self) -> Int { @blocks.size - @unpaired().size }

fn Side.matched_count(self, stretch: [Row]) -> Int {
  @paired_count() + @unpaired().count(block => {
    block.of(@rows).any(at => stretch[at].refused_mark is not none)
  })
}

fn Side.tie(edit self, block: Range, layout: Layout) {
  for at in block.start..block.end { @is_tied[at] = role_of(@seen[at], layout) != :blank }
}

fn Side.tied_offsets(self) -> List<Int> {
  List.filled_by(@seen.size, at => at).filter(at => @is_tied[at])
}

pub fn Side.block_at(self, offset: Int) -> Range? {
  block = try @blocks.get(@blocks.partition_point(earlier => earlier.end <= offset))
  if block.has(offset) { block } else { none }
}

// Returns the offset of the mark that comes before the next data, if that's how the stretch ends.
fn Side.next_mark(self, layout: Layout, way: Way) -> Int? {
  is_mark = @seen.map(byte => layout.mark.has(byte) and role_of(byte, layout) != :blank)
  at = try if way == :reversed {
    is_mark.find(true)
  } else {
    is_mark.find_last_where(found => found)
  }

  if @block_at(at) is none { at } else { none }
}

fn Side.move_tie_to(edit self, mark: Int) {
  alike = @tied_offsets().filter(at => @seen[at] == @seen[mark])
  speck = alike.min_by(at => (at - mark).abs()) else return
  if @block_at(speck) is none { return }
  @is_tied[speck] = false
  @is_tied[mark] = true
}

// The rows stay as they are unless each reading has an unpaired block with the same bytes.
fn pair_stretch(stretch: [Row], layout: Layout, way: Way) -> List<Row> {
  claim reading(result, :first) == reading(stretch, :first)
  claim reading(result, :second) == reading(stretch, :second)

  if stretch.all(row => row.is_agreed()) { return stretch }
  var first = Side(stretch, :first, layout, way)
  var second = Side(stretch, :second, layout, way)
  tie_next_marks(edit first, edit second, layout, way)
  has_twins = if first.unpaired().size <= second.unpaired().size {
    tie_twins(edit first, edit second, layout)
  } else {
    tie_twins(edit second, edit first, layout)
  }

  if not has_twins { return stretch }
  align.pair_through(reading(stretch, :first), reading(stretch, :second), anchors(first, second))
}

// If a gap was read long, it can cost the same to pair a speck in it with the other's next mark.
fn tie_next_marks(edit first: Side, edit second: Side, layout: Layout, way: Way) {
  ours = first.next_mark(layout, way) else return
  theirs = second.next_mark(layout, way) else return
  if first.seen[ours] != second.seen[theirs] { return }
  if first.is_tied[ours] { second.move_tie_to(theirs) }
  if second.is_tied[theirs] { first.move_tie_to(ours) }
}

// Ties each unpaired block of `fewer` to the nearest like it in `more`, whose others may be specks.
// Returns whether it tied any.
fn tie_twins(edit fewer: Side, edit more: Side, layout: Layout) -> Bool {
  var left = more.unpaired(), has_twins = false
  for block in fewer.unpaired() {
    twin = left
        .filter(other => more.bytes(other) == fewer.bytes(block))
        .min_by(other => (more.rows[other.start] - fewer.rows[block.start]).abs())
      else continue
    left.retain(other => other != twin)
    fewer.tie(block, layout)
    more.tie(twin, layout)
    has_twins = true
  }

  has_twins
}

// Pairs the tied bytes in their order. Where both are in a whole block, all its rows are paired.
fn anchors(first: Side, second: Side) -> List<Anchor> {
  var found = List<Anchor>()
  partners = second.tied_offsets()
  for index, i in first.tied_offsets() {
    j = partners[index]
    anchor = match (first.block_at(i), second.block_at(j)) {
      (some(ours), some(theirs))
        if first.bytes(ours) == second.bytes(theirs)
          and i - ours.start == j - theirs.start => Anchor {
            first: ours.start,
            second: theirs.start,
            rows: ours.size(),
          }
      else => Anchor { first: i, second: j, rows: 1 }
    }

    is_behind = found.last() is some(last)
      and (anchor.first < last.first + last.rows or anchor.second < last.second + last.rows)
    if first.seen[i] == second.seen[j] and not is_behind { found.push(anchor) }
  }

  found
}
