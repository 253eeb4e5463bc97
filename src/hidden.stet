// Tells specks in a leader, trailer or gap from data that only one of the readers saw.
//
// No checksum covers filler, so any data that's taken for it is lost without a warning.
import ./filler { role_of }
import ./layout { Layout }
import ./range { Range }
import ./rows { Reader }
import ./sightings
import ./slots { Pick, Slot, kept }

// A speck or a stuck hole is wrong at one hole, and two may coincide. Data soon uses more.
const max_wrong_holes = 2
const nearby_rows = 8

// Returns whether the readers saw more in these rows than filler and its usual faults. A checked
// row hides nothing.
pub fn holds_data(span: [Slot], layout: Layout) -> Bool {
  wrong = span.map(slot => {
    wrong_holes(slot.corrected(:first), layout) | wrong_holes(slot.corrected(:second), layout)
  })

  for at, holes in wrong {
    if holes == 0 { continue }

    // A garbled row by itself is harmless if the other reader saw filler there.
    if holes.count_ones() > max_wrong_holes and filler.choice_in(span[at], layout) is none {
      return true
    }

    nearby = wrong[at + 1..].first_items(nearby_rows)
    if nearby.any(other => other != 0 and (holes | other).count_ones() > max_wrong_holes) {
      return true
    }
  }

  false
}

// How many of the readings have a block in some filler. That decides how many of a block's rows
// have to differ from filler, since one reader's word for a single punched row could be a speck.
table Support   | min_punched: Int {
  one_reading   | 2
  both_readings | 1
}

// The tape has a mark, and one reading of these rows has a whole block in it. If that's blank but
// for one row, it could be a speck, so the other reading has to have a block too, and the answers
// have to leave both.
pub spec fn hides_a_block(span: [Slot], layout: Layout) -> Bool {
  not layout.mark.is_empty()
    and (saw_block(:first, span, layout, :one_reading)
      or saw_block(:second, span, layout, :one_reading)
      or (keeps_block(:first, span, layout, :both_readings)
        and keeps_block(:second, span, layout, :both_readings)))
}

// The reading has a block, either as it stands or with the answers put in.
spec fn saw_block(reader: Reader, span: [Slot], layout: Layout, support: Support) -> Bool {
  has_block(span.filter_map(slot => slot.row.seen_by(reader)), layout, support)
    or keeps_block(reader, span, layout, support)
}

// The reading has a block with the answers put in.
spec fn keeps_block(reader: Reader, span: [Slot], layout: Layout, support: Support) -> Bool {
  has_block(span.filter_map(slot => slot.corrected(reader)), layout, support)
}

// Some stretch passes, and has enough punched rows.
spec fn has_block(seen: [u8], layout: Layout, support: Support) -> Bool {
  any start in 0..seen.size {
    any end in start..=seen.size {
      layout.accepts(seen[start..end]) and has_punched_rows(seen[start..end], layout, support)
    }
  }
}

// Two rows aren't filler, or one if both readings have a block.
spec fn has_punched_rows(block: [u8], layout: Layout, support: Support) -> Bool {
  block.count(byte => byte != layout.leader and byte != layout.gap)
    >= if support == :both_readings { 1 } else { 2 }
}

// The rows in which one reader saw a block, counted from the start of their span.
pub data HiddenBlock { reader: Reader, rows: Range }

// Finds blocks, which may be too nearly blank for `holds_data`. The first reader's come first.
pub fn hidden_blocks(span: [Slot], layout: Layout) -> List<HiddenBlock> {
  claim result.is_empty() == not hides_a_block(span, layout)

  // Without a mark, any two specks that cancel out would pass.
  if layout.mark.is_empty() { return [] }
  has_twins =
    Reader.all.all(reader => not blocks_kept_by(reader, span, layout, :both_readings).is_empty())
  support: Support = if has_twins { :both_readings } else { :one_reading }
  blocks_seen_by(:first, span, layout, support) + blocks_seen_by(:second, span, layout, support)
}

fn blocks_seen_by(
  reader: Reader,
  span: [Slot],
  layout: Layout,
  support: Support,
) -> List<HiddenBlock> {
  claim result.is_empty() == not saw_block(reader, span, layout, support)

  as_seen = span.map(slot => slot.row.seen_by(reader))
  prove kept(as_seen) == span.filter_map(slot => slot.row.seen_by(reader))
  corrected = blocks_kept_by(reader, span, layout, support)
  if span.any(slot => slot.is_checked) {
    blocks_in_rows(reader, as_seen, layout, support) + corrected
  } else {
    corrected
  }
}

fn blocks_kept_by(
  reader: Reader,
  span: [Slot],
  layout: Layout,
  support: Support,
) -> List<HiddenBlock> {
  claim result.is_empty() == not keeps_block(reader, span, layout, support)

  corrected = span.map(slot => slot.corrected(reader))
  prove kept(corrected) == span.filter_map(slot => slot.corrected(reader))
  blocks_in_rows(reader, corrected, layout, support)
}

fn blocks_in_rows(
  reader: Reader,
  picks: [Pick],
  layout: Layout,
  support: Support,
) -> List<HiddenBlock> {
  claim result.is_empty() == not has_block(kept(picks), layout, support)

  var places = List<Int>()
  for at, pick in picks {
    if pick is not none { places.push(at) }
  }

  punched_blocks(kept(picks), layout, support).map(block => {
    rows = Range { start: places[block.start], end: places[block.end - 1] + 1 }
    HiddenBlock { reader, rows }
  })
}

fn punched_blocks(seen: [u8], layout: Layout, support: Support) -> List<Range> {
  claim result.is_empty() == not has_block(seen, layout, support)

  punched =
    sightings.all_blocks(seen, layout).filter(block => is_punched(block.of(seen), layout, support))
  prove every start in 0..seen.size {
    every end in start..=seen.size {
      if layout.accepts(seen[start..end]) and has_punched_rows(seen[start..end], layout, support) {
        punched.has(Range { start, end })
      }
    }
  }

  prove every block in punched {
    sightings.is_block(block, seen, layout)
      and has_punched_rows(seen[block.start..block.end], layout, support)
  }

  punched
}

fn is_punched(block: [u8], layout: Layout, support: Support) -> Bool {
  claim result == has_punched_rows(block, layout, support)

  block.count(byte => not role_of(byte, layout).may_be_filler) >= support.min_punched
}

// An unchecked row that only one reader saw is kept if it's the leader's or the gap's byte, and
// else left out.
pub spec fn omits_lone_specks(span: [Slot], picks: [Pick], layout: Layout) -> Bool {
  picks.size == span.size and every at, slot in span {
    if not slot.is_checked
        and (slot.row.first, slot.row.second) is (some(byte), none) | (none, some(byte)) {
      if byte == layout.leader or byte == layout.gap {
        picks[at] == byte
      } else {
        picks[at] is none
      }
    }
  }
}

// Returns the byte that one reader saw in this row, if the other saw filler in its place.
pub fn hidden_byte(slot: Slot, layout: Layout) -> u8? {
  claim result is none or slot.choices.has(result)

  (some(first), some(second)) = (slot.corrected(:first), slot.corrected(:second)) else return none
  match (role_of(first, layout).may_be_filler, role_of(second, layout).may_be_filler) {
    (true, false) => second
    (false, true) => first
    else => none
  }
}

// Returns the holes by which a byte differs from the filler that it's most like.
fn wrong_holes(seen: Pick, layout: Layout) -> u8 {
  byte = seen else return 0
  differences = [layout.leader, layout.gap].filter_map(filler => filler.map(known => known ^ byte))
  differences.min_by(holes => holes.count_ones()) else 0
}
