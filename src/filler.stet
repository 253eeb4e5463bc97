// Says whether a row is filler, which is the leader, the trailer or a gap. Ask by what you have:
// - `role_of`, for a byte that one reader saw.
// - `agreed_role`, for an aligned row, if it only counts when both readers saw the same.
// - `choice_in`, for a slot, if it's enough that either reader or the user saw filler.
import ./layout { Layout }
import ./rows { Row }
import ./slots { Slot }

// What a byte may be on this tape. Every role but :blank stands out from the rows around a block.
pub table Role   | may_be_filler: Bool {
  blank          | true   // It's the gap's byte, or the leader's.
  leader_or_mark | true   // It's the leader's byte, but the mark has it too, and the gaps don't.
  mark           | false  // It's one of the mark's bytes, though data may have those too.
  data           | false
}

pub fn role_of(byte: u8, layout: Layout) -> Role {
  if byte == layout.gap { return :blank }
  if byte == layout.leader {
    return if layout.gap is not none and layout.mark.has(byte) { :leader_or_mark } else { :blank }
  }

  if layout.mark.has(byte) { :mark } else { :data }
}

// Returns none if the readings don't agree on the row.
pub fn agreed_role(row: Row, layout: Layout) -> Role? {
  if row.is_agreed() { role_of(try row.first, layout) } else { none }
}

// Returns the leader's byte or else the gap's, if that's one of the slot's choices.
pub fn choice_in(slot: Slot, layout: Layout) -> u8? {
  claim result is none or slot.choices.has(result)

  for byte in [layout.leader, layout.gap] {
    if byte is not none and slot.choices.has(byte) { return byte }
  }

  none
}
