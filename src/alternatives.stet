// Tries the alternatives of one block, and gives the verdict on it.
//
// An alternative takes one choice for each row, and keeps as many bytes as a block may have.
import ./layout { Layout }
import ./slots { Pick, Slot, kept }

pub table Verdict | is_resolved: Bool {
  intact          | true   // The readings agree, and pass the checksum.
  recovered       | true   // They disagree, and exactly one alternative passes.
  ambiguous       | false  // Several pass.
  none_pass       | false
  too_many        | false  // There are more alternatives than the limit, so none was tried.
  wrong_size      | false  // No choices give a block's size, as when both readers dropped a row.
  one_reading     | false  // The other reading has none of its rows.
  unsure_ends     | false  // One passes, but the block could lie a little elsewhere.
}

pub data Finding {
  verdict: Verdict,
  tried: Int = 0,
  passing: List<List<Pick>> = [],  // Alternatives that give the same bytes are listed once.
}

pub fn judge(block: [Slot], layout: Layout, limit: Int) -> Finding {
  if block.all(slot => slot.row.is_lone()) { return Finding { verdict: :one_reading } }
  tried = count_within(block, layout, limit) else return Finding { verdict: :too_many }
  if tried == 0 { return Finding { verdict: :wrong_size } }

  passing = try_all(block, layout)
  verdict: Verdict = match passing.size {
    0 => :none_pass
    1 if block.all(slot => slot.row.is_agreed()) => :intact
    1 => :recovered
    else => :ambiguous
  }

  Finding { verdict, tried, passing }
}

// Counts the alternatives without listing them. Returns none if there are more than `limit`.
pub fn count_within(block: [Slot], layout: Layout, limit: Int) -> Int? {
  lone = block.count(slot => slot.row.is_lone())
  var count = 0
  for size in layout.sizes {
    count = try count.checked_add(try binomial(lone, block.size - size))
  }

  for slot in block {
    if not slot.row.is_lone() { count = try count.checked_mul(slot.choices.size) }
  }

  if count <= limit { count } else { none }
}

// Returns none if the answer doesn't fit in an Int.
fn binomial(items: Int, chosen: Int) -> Int? {
  if chosen < 0 or chosen > items { return 0 }
  var ways = 1
  for done in 0..min(chosen, items - chosen) {
    ways = try ways.mul_div(items - done, done + 1, :down)
  }

  ways
}

// Returns the alternatives that pass, leaving out any that give the same bytes as an earlier one.
pub fn try_all(block: [Slot], layout: Layout) -> List<List<Pick>> {
  var passing = List<List<Pick>>(), seen = Set<List<u8>>()

  // Every alternative that hasn't been tried yet begins with one of these.
  var pending: List<List<Pick>> = [[]]
  while pending.pop() is some(start) {
    picks = complete(start, block, layout, edit pending) else continue
    bytes = kept(picks)
    if layout.accepts(bytes) and not seen.has(bytes) {
      seen.add(bytes)
      passing.push(picks)
    }
  }

  passing
}

// Takes `picks` on to the end of the block, and adds each turning that it passes to `pending`.
// Returns none if it can't reach a block's size.
fn complete(
  take picks: List<Pick>,
  block: [Slot],
  layout: Layout,
  edit pending: List<List<Pick>>,
) -> List<Pick>? {
  var left_out = picks.count(pick => pick is none)
  var lone_ahead = block[picks.size..].count(slot => slot.row.is_lone())
  for at in picks.size..block.size {
    slot = block[at]
    if slot.choices is [only] {
      picks.push(only)
      continue
    }

    lone_ahead -= Int(slot.row.is_lone())
    var viable = slot.choices.filter(choice => {
      most = block.size - left_out - Int(choice is none)
      layout.sizes.any(size => most - lone_ahead <= size <= most)
    })

    pick = try viable.pop()
    for other in viable { pending.push(picks + [other]) }
    picks.push(pick)
    left_out += Int(pick is none)
  }

  picks
}
