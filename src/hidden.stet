// Tells specks in a leader, trailer or gap from data that only one of the readers saw.
//
// No checksum covers filler, so any data that's taken for it is lost without a warning.
import ./filler { role_of }
import ./layout { Layout }
import ./range { Range }
import ./rows { Reader }
import ./slots { Pick, Slot, kept }

// A speck or a stuck hole is wrong at one hole, and two may coincide. Data soon uses more.
const max_wrong_holes = 2
const nearby_rows = 8

// Returns whether the readers saw more in these rows than filler and its usual faults. A checked
// row hides nothing.
pub fn holds_data(span: [Slot], layout: Layout) -> Bool {
  wrong = span.map(slot => {
    wrong_holes(slot.corrected(:first), layout) | wrong_holes(slot.corrected(:second), layout)
  })

  for at, holes in wrong {
    if holes == 0 { continue }

    // A garbled row by itself is harmless if the other reader saw filler there.
    if holes.count_ones() > max_wrong_holes and filler.choice_in(span[at], layout) is none {
      return true
    }

    nearby = wrong[at + 1..].first_items(nearby_rows)
    if nearby.any(other => other != 0 and (holes | other).count_ones() > max_wrong_holes) {
      return true
    }
  }

  false
}

// The tape has a mark, and one reading of these rows has a whole block in it. If that's blank but
// for one row, it could be a speck, so the other reading has to have a block too, and the answers
// have to leave both.
pub spec fn hides_a_block(span: [Slot], layout: Layout) -> Bool {
  not layout.mark.is_empty()
    and (saw_block(:first, span, layout, 2)
      or saw_block(:second, span, layout, 2)
      or (keeps_block(:first, span, layout, 1) and keeps_block(:second, span, layout, 1)))
}

// The reading has a block, either as it stands or with the answers put in.
spec fn saw_block(reader: Reader, span: [Slot], layout: Layout, min_punched: Int) -> Bool {
  has_block(span.filter_map(slot => slot.row.seen_by(reader)), layout, min_punched)
    or keeps_block(reader, span, layout, min_punched)
}

// The reading has a block with the answers put in.
spec fn keeps_block(reader: Reader, span: [Slot], layout: Layout, min_punched: Int) -> Bool {
  has_block(span.filter_map(slot => slot.corrected(reader)), layout, min_punched)
}

// Some stretch passes, and has at least `min_punched` rows that aren't filler.
spec fn has_block(seen: [u8], layout: Layout, min_punched: Int) -> Bool {
  any start in 0..seen.size {
    any end in start..=seen.size {
      layout.accepts(seen[start..end])
        and seen[start..end].count(byte => byte != layout.leader and byte != layout.gap)
          >= min_punched
    }
  }
}

// The rows in which one reader saw a block, counted from the start of their span.
pub data HiddenBlock { reader: Reader, rows: Range }

// Finds blocks, which may be too nearly blank for `holds_data`. The first reader's come first.
pub fn hidden_blocks(span: [Slot], layout: Layout) -> List<HiddenBlock> {
  claim result.is_empty() == not hides_a_block(span, layout)

  // Without a mark, any two specks that cancel out would pass.
  if layout.mark.is_empty() { return [] }
  has_twins = Reader.all.all(reader => not blocks_kept_by(reader, span, layout, 1).is_empty())
  min_punched = if has_twins { 1 } else { 2 }
  blocks_seen_by(:first, span, layout, min_punched)
    + blocks_seen_by(:second, span, layout, min_punched)
}

fn blocks_seen_by(
  reader: Reader,
  span: [Slot],
  layout: Layout,
  min_punched: Int,
) -> List<HiddenBlock> {
  claim result.is_empty() == not saw_block(reader, span, layout, min_punched)

  as_seen = span.map(slot => slot.row.seen_by(reader))
  prove kept(as_seen) == span.filter_map(slot => slot.row.seen_by(reader))
  corrected = blocks_kept_by(reader, span, layout, min_punched)
  if span.any(slot => slot.is_checked) {
    blocks_in_rows(reader, as_seen, layout, min_punched) + corrected
  } else {
    corrected
  }
}

fn blocks_kept_by(
  reader: Reader,
  span: [Slot],
  layout: Layout,
  min_punched: Int,
) -> List<HiddenBlock> {
  claim result.is_empty() == not keeps_block(reader, span, layout, min_punched)

  corrected = span.map(slot => slot.corrected(reader))
  prove kept(corrected) == span.filter_map(slot => slot.corrected(reader))
  blocks_in_rows(reader, corrected, layout, min_punched)
}

fn blocks_in_rows(
  reader: Reader,
  picks: [Pick],
  layout: Layout,
  min_punched: Int,
) -> List<HiddenBlock> {
  claim result.is_empty() == not has_block(kept(picks), layout, min_punched)

  var places = List<Int>()
  for at, pick in picks {
    if pick is not none { places.push(at) }
  }

  blocks_in(kept(picks), layout, min_punched).map(block => {
    HiddenBlock {
      reader,
      rows: Range { start: places[block.start], end: places[block.end - 1] + 1 },
    }
  })
}

fn blocks_in(seen: [u8], layout: Layout, min_punched: Int) -> List<Range> {
  claim result.is_empty() == not has_block(seen, layout, min_punched)

  var found = List<Range>()
  for start in 0..seen.size {
    invariant if not found.is_empty() { has_block(seen, layout, min_punched) }
    invariant if found.is_empty() {
      every earlier in 0..start {
        every end in earlier..=seen.size { not is_block(seen[earlier..end], layout, min_punched) }
      }
    }

    sizes = layout.sizes.filter(size => {
      size <= seen.size - start and is_block(seen[start..start + size], layout, min_punched)
    })

    found.append(sizes.map(size => Range { start, end: start + size }))
  }

  found
}

fn is_block(bytes: [u8], layout: Layout, min_punched: Int) -> Bool {
  layout.accepts(bytes)
    and bytes.count(byte => not role_of(byte, layout).may_be_filler) >= min_punched
}

// An unchecked row that only one reader saw is kept if it's the leader's or the gap's byte, and
// else left out.
pub spec fn omits_lone_specks(span: [Slot], picks: [Pick], layout: Layout) -> Bool {
  picks.size == span.size and every at, slot in span {
    if not slot.is_checked
        and (slot.row.first, slot.row.second) is (some(byte), none) | (none, some(byte)) {
      if byte == layout.leader or byte == layout.gap {
        picks[at] == byte
      } else {
        picks[at] is none
      }
    }
  }
}

// Returns the byte that one reader saw in this row, if the other saw filler in its place.
pub fn hidden_byte(slot: Slot, layout: Layout) -> u8? {
  claim result is none or slot.choices.has(result)

  (some(first), some(second)) = (slot.corrected(:first), slot.corrected(:second)) else return none
  match (role_of(first, layout).may_be_filler, role_of(second, layout).may_be_filler) {
    (true, false) => second
    (false, true) => first
    else => none
  }
}

// Returns the holes by which a byte differs from the filler that it's most like.
fn wrong_holes(seen: Pick, layout: Layout) -> u8 {
  byte = seen else return 0
  differences = [layout.leader, layout.gap].filter_map(filler => filler.map(known => known ^ byte))
  differences.min_by(holes => holes.count_ones()) else 0
}
