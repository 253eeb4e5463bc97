// Tries the alternatives of one block against its checksum.
//
// An alternative takes one choice for each row, and keeps as many bytes as a block may have.
import ./counting { count_of_alternatives, count_within }
import ./layout { Layout }
import ./slots { Pick, Slot, is_version, kept }

// What came of trying a block's alternatives, in the rows where it was placed.
pub type Outcome =
  | intact     // The readings agree, and pass the checksum.
  | recovered  // They disagree, and exactly one alternative passes.
  | ambiguous  // Several pass.
  | none_pass
  | too_many     // There are more alternatives than the limit, so none was tried.
  | wrong_size   // No choices give a block's size, as when both readers dropped a row.
  | one_reading  // The other reading has none of its rows.

pub data Trial {
  outcome: Outcome,
  tried: Int = 0,
  passing: List<List<Pick>> = [],  // Alternatives that give the same bytes are listed once.
}

pub spec fn passes(block: [Slot], layout: Layout, picks: [Pick]) -> Bool {
  is_version(block, picks) and layout.accepts(kept(picks))
}

// These picks pass, and no version of the block that passes has other bytes.
pub spec fn is_sole_pass(block: [Slot], layout: Layout, picks: [Pick]) -> Bool {
  passes(block, layout, picks) and every other: List<Pick> {
    if passes(block, layout, other) { kept(other) == kept(picks) }
  }
}

spec fn is_start(block: [Slot], start: [Pick]) -> Bool {
  start.size <= block.size and is_version(block[..start.size], start)
}

spec fn begins(start: [Pick], picks: [Pick]) -> Bool {
  start.size <= picks.size and every at in 0..start.size { start[at] == picks[at] }
}

pub spec fn is_disputed(block: [Slot]) -> Bool {
  any slot in block { slot.row.first != slot.row.second }
}

pub spec fn is_in_both_readings(block: [Slot]) -> Bool {
  any slot in block { slot.row.first is not none and slot.row.second is not none }
}

// What each outcome says of its block is true.
pub spec fn is_fair(trial: Trial, block: [Slot], layout: Layout, limit: Int) -> Bool {
  count = count_of_alternatives(block, layout)
  passing = trial.passing
  was_tried = is_in_both_readings(block) and trial.tried == count <= limit

  (every picks in passing { passes(block, layout, picks) }) and match trial.outcome {
    :intact | :recovered => was_tried
      and passing.size == 1
      and is_sole_pass(block, layout, passing[0])
      and (trial.outcome == :recovered) == is_disputed(block)
    :ambiguous => was_tried and passing.size > 1 and kept(passing[0]) != kept(passing[1])
    :none_pass | :wrong_size => was_tried
      and (every picks: List<Pick> { not passes(block, layout, picks) })
      and (trial.outcome == :wrong_size) == (count == 0)
    :too_many => is_in_both_readings(block) and count > limit
    :one_reading => not is_in_both_readings(block)
  }
}

// Both readings have the block, it's within the limit, and it has just one answer.
pub spec fn has_one_answer(block: [Slot], layout: Layout, limit: Int) -> Bool {
  is_in_both_readings(block)
    and count_of_alternatives(block, layout) <= limit
    and any picks: List<Pick> { is_sole_pass(block, layout, picks) }
}

pub fn judge(block: [Slot], layout: Layout, limit: Int) -> Trial {
  claim is_fair(result, block, layout, limit)

  // A block that could be resolved isn't given up on.
  claim if has_one_answer(block, layout, limit) { result.outcome is :intact | :recovered }

  if block.all(slot => slot.row.is_lone()) { return Trial { outcome: :one_reading } }
  tried = count_within(block, layout, limit) else return Trial { outcome: :too_many }
  passing = try_all(block, layout)
  outcome: Outcome = match passing.size {
    0 if tried == 0 => :wrong_size
    0 => :none_pass
    1 if block.all(slot => slot.row.is_agreed()) => :intact
    1 => :recovered
    else => :ambiguous
  }

  Trial { outcome, tried, passing }
}

// Returns the alternatives that pass, leaving out any that give the same bytes as an earlier one.
pub fn try_all(block: [Slot], layout: Layout) -> List<List<Pick>> {
  claim every picks in result { passes(block, layout, picks) }
  claim if result.size > 1 { kept(result[0]) != kept(result[1]) }
  claim every other: List<Pick> {
    if passes(block, layout, other) {
      any picks in result { kept(picks) == kept(other) }
    }
  }

  found = all_passing(block, layout)
  var passing = List<List<Pick>>(), seen = Set<List<u8>>()
  for at, next in found {
    invariant every picks in passing { found.has(picks) and seen.has(kept(picks)) }
    invariant every picks in found[..at] { seen.has(kept(picks)) }
    invariant every bytes in seen {
      any picks in passing { kept(picks) == bytes }
    }

    bytes = kept(next)
    if not seen.has(bytes) {
      seen.add(bytes)
      passing.push(next)
    }
  }

  passing
}

// Returns every alternative that passes, even those that give the same bytes.
pub fn all_passing(block: [Slot], layout: Layout) -> List<List<Pick>> {
  claim every picks in result { passes(block, layout, picks) }
  claim every other: List<Pick> {
    if passes(block, layout, other) { result.has(other) }
  }

  var passing = List<List<Pick>>()

  // Every alternative that hasn't been tried yet begins with one of these.
  var pending: List<List<Pick>> = [[]]
  while pending.pop() is some(start) {
    invariant every picks in passing { passes(block, layout, picks) }
    invariant every other: List<Pick> {
      if passes(block, layout, other) {
        passing.has(other) or any begun in pending { begins(begun, other) }
      }
    }

    picks = complete(start, block, layout, edit pending) else continue
    if layout.accepts(kept(picks)) { passing.push(picks) }
  }

  passing
}

// Takes `picks` on to the end of the block, and adds each turning that it passes to `pending`.
// Returns none if it can't reach a block's size.
fn complete(
  take picks: List<Pick>,
  block: [Slot],
  layout: Layout,
  edit pending: List<List<Pick>>,
) -> List<Pick>? {
  proved require is_start(block, picks)
  proved require every begun in pending { is_start(block, begun) }

  claim every begun in pending { is_start(block, begun) }

  claim if result is some(whole) { is_version(block, whole) }
  claim every begun in old pending { pending.has(begun) }
  claim every other: List<Pick> {
    if passes(block, layout, other) and begins(old picks, other) {
      result == other or any begun in pending { begins(begun, other) }
    }
  }

  // Absent rows are counted from the start, so that no turning is taken that can't reach a size.
  var left_out =
    picks.count(pick => pick is none) + block[picks.size..].count(slot => slot.is_absent())
  var optional_ahead = block[picks.size..].count(slot => slot.is_optional())
  for at in picks.size..block.size {
    invariant picks.size == at and is_start(block, picks)
    invariant left_out
      == picks.count(pick => pick is none) + block[at..].count(slot => slot.is_absent())
    invariant optional_ahead == block[at..].count(slot => slot.is_optional())
    invariant every begun in pending { is_start(block, begun) }

    invariant every begun in old pending { pending.has(begun) }
    invariant every other: List<Pick> {
      if passes(block, layout, other) and begins(old picks, other) {
        begins(picks, other) or any begun in pending { begins(begun, other) }
      }
    }

    slot = block[at]
    if slot.choices is [only] {
      picks.push(only)
      continue
    }

    optional_ahead -= Int(slot.is_optional())
    var viable = slot.choices.filter(choice => {
      most = block.size - left_out - Int(choice is none)
      layout.sizes.any(size => most - optional_ahead <= size <= most)
    })

    prove every other: List<Pick> {
      if passes(block, layout, other) and begins(picks, other) { viable.has(other[at]) }
    } by {
      prove other[..at + 1] == picks + [other[at]]
      size_is_bounded(block, other, at + 1)
    }

    pick = try viable.pop()
    spec earlier = pending
    for index, choice in viable {
      invariant every begun in pending { is_start(block, begun) }
      invariant every begun in earlier { pending.has(begun) }
      invariant every done in viable[..index] { pending.has(picks + [done]) }

      pending.push(picks + [choice])
    }

    prove every other: List<Pick> {
      if passes(block, layout, other) and begins(picks, other) {
        begins(picks + [other[at]], other)
          and (other[at] == pick or pending.has(picks + [other[at]]))
      }
    }

    picks.push(pick)
    left_out += Int(pick is none)
  }

  picks
}

// Past any point, a version leaves out the absent rows, and can only leave out optional ones too.
proof fn size_is_bounded(block: [Slot], picks: [Pick], at: Int) {
  require is_version(block, picks) and 0 <= at <= block.size

  spec left_out =
    picks[..at].count(pick => pick is none) + block[at..].count(slot => slot.is_absent())
  claim kept(picks).size <= block.size - left_out
  claim kept(picks).size + block[at..].count(slot => slot.is_optional()) >= block.size - left_out

  decreases block.size - at

  if at < block.size { size_is_bounded(block, picks, at + 1) }
}
