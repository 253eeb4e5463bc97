// Lines up twins, which are blocks that both readings have whole, with the same bytes.
import ./align { Anchor }
import ./filler { agreed_role, role_of }
import ./layout { Layout }
import ./rows { Row, Way, reading }
import ./sides { Side }

// `ways` has each way that the rows may run.
pub fn pair_twins(aligned: [Row], layout: Layout, ways: [Way]) -> List<Row> {
  claim reading(result, :first) == reading(aligned, :first)
  claim reading(result, :second) == reading(aligned, :second)

  var paired = copy aligned
  for way in ways { paired = pair_between_data(paired, layout, way) }
  paired
}

// Takes each stretch from one row of agreed data to the next by itself, so that no data is moved.
// A mark doesn't end a stretch, since a run of blank blocks may have been paired a whole block out.
fn pair_between_data(aligned: [Row], layout: Layout, way: Way) -> List<Row> {
  claim reading(result, :first) == reading(aligned, :first)
  claim reading(result, :second) == reading(aligned, :second)

  var paired = List<Row>(), start = 0
  while start < aligned.size {
    invariant 0 <= start <= aligned.size
    invariant reading(paired, :first) == reading(aligned[..start], :first)
    invariant reading(paired, :second) == reading(aligned[..start], :second)

    later = aligned[start + 1..]
    end = start + 1 + (later.find_where(row => agreed_role(row, layout) == :data) else later.size)
    paired.append(pair_stretch(aligned[start..end], layout, way))
    start = end
  }

  paired
}

// The rows stay as they are unless each reading has an unpaired block with the same bytes.
fn pair_stretch(stretch: [Row], layout: Layout, way: Way) -> List<Row> {
  claim reading(result, :first) == reading(stretch, :first)
  claim reading(result, :second) == reading(stretch, :second)

  if stretch.all(row => row.is_agreed()) { return stretch }
  var first = Side(stretch, :first, layout, way)
  var second = Side(stretch, :second, layout, way)
  tie_next_marks(edit first, edit second, layout, way)
  has_twins = if first.unpaired().size <= second.unpaired().size {
    tie_twins(edit first, edit second, layout)
  } else {
    tie_twins(edit second, edit first, layout)
  }

  if not has_twins { return stretch }
  align.pair_through(reading(stretch, :first), reading(stretch, :second), anchors(first, second))
}

// If a gap was read long, it can cost the same to pair a speck in it with the other's next mark.
fn tie_next_marks(edit first: Side, edit second: Side, layout: Layout, way: Way) {
  ours = next_mark(first, layout, way) else return
  theirs = next_mark(second, layout, way) else return
  if first.seen[ours] != second.seen[theirs] { return }
  if first.is_tied[ours] { move_tie_to(edit second, theirs) }
  if second.is_tied[theirs] { move_tie_to(edit first, ours) }
}

// Returns the offset of the mark that comes before the next data, if that's how the stretch ends.
fn next_mark(side: Side, layout: Layout, way: Way) -> Int? {
  is_mark = side.seen.map(byte => layout.mark.has(byte) and role_of(byte, layout) != :blank)
  at = try if way == :reversed {
    is_mark.find(true)
  } else {
    is_mark.find_last_where(found => found)
  }

  if side.block_at(at) is none { at } else { none }
}

fn move_tie_to(edit side: Side, offset: Int) {
  alike = side.tied_offsets().filter(at => side.seen[at] == side.seen[offset])
  speck = alike.min_by(at => (at - offset).abs()) else return
  if side.block_at(speck) is none { return }
  side.is_tied[speck] = false
  side.is_tied[offset] = true
}

// Ties each unpaired block of `fewer` to the nearest like it in `more`, whose others may be specks.
// Returns whether it tied any.
fn tie_twins(edit fewer: Side, edit more: Side, layout: Layout) -> Bool {
  var left = more.unpaired(), has_twins = false
  for block in fewer.unpaired() {
    twin = left
        .filter(other => more.bytes(other) == fewer.bytes(block))
        .min_by(other => (more.rows[other.start] - fewer.rows[block.start]).abs())
      else continue
    left.retain(other => other != twin)
    fewer.tie(block, layout)
    more.tie(twin, layout)
    has_twins = true
  }

  has_twins
}

// Pairs the tied bytes in their order. Where both are in a whole block, all its rows are paired.
fn anchors(first: Side, second: Side) -> List<Anchor> {
  var found = List<Anchor>()
  partners = second.tied_offsets()
  for index, i in first.tied_offsets() {
    j = partners[index]
    anchor = match (first.block_at(i), second.block_at(j)) {
      (some(ours), some(theirs))
        if first.bytes(ours) == second.bytes(theirs)
          and i - ours.start == j - theirs.start => Anchor {
            first: ours.start,
            second: theirs.start,
            rows: ours.size(),
          }
      else => Anchor { first: i, second: j, rows: 1 }
    }

    is_behind = found.last() is some(last)
      and (anchor.first < last.first + last.rows or anchor.second < last.second + last.rows)
    if first.seen[i] == second.seen[j] and not is_behind { found.push(anchor) }
  }

  found
}
