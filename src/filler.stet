// Tells specks in a leader, trailer or gap from data that only one of the readers saw.
//
// No checksum covers filler, so any data that's taken for it is lost without a warning.
import ./layout { Layout }
import ./rows { Reader }
import ./slots { Pick, Slot }

// A speck or a stuck hole is wrong at one hole, and two may coincide. Data soon uses more.
const max_wrong_holes = 2
const nearby_rows = 8

// Returns whether the readers saw more in these rows than filler and its usual faults.
pub fn holds_data(span: [Slot], layout: Layout) -> Bool {
  wrong =
    span.map(slot => wrong_holes(slot.row.first, layout) | wrong_holes(slot.row.second, layout))
  for at, holes in wrong {
    if holes == 0 { continue }

    // A garbled row by itself is harmless if the other reader saw filler there.
    if holes.count_ones() > max_wrong_holes and pick_for(span[at], layout) is none { return true }
    nearby = wrong[at + 1..].first_items(nearby_rows)
    if nearby.any(other => other != 0 and (holes | other).count_ones() > max_wrong_holes) {
      return true
    }
  }

  false
}

// The tape has a mark, and one reading of these rows has a whole block in it that passes, with at
// least two rows that aren't filler.
pub spec fn hides_a_block(span: [Slot], layout: Layout) -> Bool {
  not layout.mark.is_empty() and any reader: Reader {
    seen = span.filter_map(slot => slot.row.seen_by(reader))
    any start in 0..seen.size {
      any end in start..=seen.size {
        layout.accepts(seen[start..end])
          and seen[start..end].count(byte => byte != layout.leader and byte != layout.gap) >= 2
      }
    }
  }
}

// Returns the leader's or the gap's byte, if the row could be that.
pub fn pick_for(slot: Slot, layout: Layout) -> u8? {
  claim result is none or slot.choices.has(result)

  for byte in [layout.leader, layout.gap] {
    if byte is not none and slot.choices.has(byte) { return byte }
  }

  none
}

// Returns the byte that one reader saw in this row, if the other saw filler in its place.
pub fn hidden_byte(slot: Slot, layout: Layout) -> u8? {
  claim result is none or slot.choices.has(result)

  (some(first), some(second)) = (slot.row.first, slot.row.second) else return none
  match (layout.is_filler(first), layout.is_filler(second)) {
    (true, false) => second
    (false, true) => first
    else => none
  }
}

// Returns the holes by which a byte differs from the filler that it's most like.
fn wrong_holes(seen: Pick, layout: Layout) -> u8 {
  byte = seen else return 0
  differences = [layout.leader, layout.gap].filter_map(filler => filler.map(known => known ^ byte))
  differences.min_by(holes => holes.count_ones()) else 0
}
