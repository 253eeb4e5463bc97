// Counts the alternatives of a block, to tell whether there are too many to try.
part proofs/counting

import ./layout { Layout }
import ./slots { Pick, Slot, is_version }

// Lists every way of taking one choice for each row.
spec fn versions(block: [Slot]) -> [[Pick]] {
  last = block.last() else return [[]]
  extended(versions(block[..block.size - 1]), last.choices)
}

// Lists each of the starts, followed by each of the choices.
spec fn extended(starts: [[Pick]], choices: [Pick]) -> [[Pick]] {
  last = choices.last() else return []
  extended(starts, choices[..choices.size - 1]) + starts.map(start => start + [last])
}

// The list has every version once, and nothing else.
pub proof fn versions_are_listed_once(block: [Slot], picks: [Pick]) {
  claim versions(block).count_of(picks) == Int(is_version(block, picks))
  decreases block.size

  if block.last() is some(slot) {
    earlier = block[..block.size - 1]
    extended_once(versions(earlier), slot.choices, picks)
    if picks.size > 0 { versions_are_listed_once(earlier, picks[..picks.size - 1]) }
  }
}

spec fn bytes_in(picks: [Pick]) -> Int { picks.count(pick => pick is not none) }

// An alternative is a version that keeps as many bytes as a block may have.
pub spec fn count_of_alternatives(block: [Slot], layout: Layout) -> Int {
  opaque
  versions(block).count(picks => layout.sizes.any(size => size == bytes_in(picks)))
}

// Counts the alternatives without listing them. Returns none if there are more than `limit`.
pub fn count_within(block: [Slot], layout: Layout, limit: Int) -> Int? {
  claim (result is none) == (count_of_alternatives(block, layout) > limit)
  claim if result is some(count) { count == count_of_alternatives(block, layout) }

  proof formula_counts_alternatives(block, layout)
  optional = block.count(slot => slot.is_optional())
  possible = block.count(slot => not slot.is_absent())
  var count = 0
  for at, size in layout.sizes {
    invariant count == ways_to_fit(block, layout.sizes[..at])

    proof fewer_sizes_fit_fewer(block, layout.sizes, at + 1)
    count = try count.checked_add(try binomial(optional, possible - size))
  }

  for at, slot in block {
    invariant count == ways_to_fit(block, layout.sizes) * paired_ways(block[..at])

    proof fewer_rows_have_fewer(block, at + 1, ways_to_fit(block, layout.sizes))
    if not slot.is_optional() { count = try count.checked_mul(slot.choices.size) }
  }

  if count <= limit { count } else { none }
}

// Returns none if the answer doesn't fit in an Int.
fn binomial(items: Int, chosen: Int) -> Int? {
  claim if result is some(ways) {
    ways == choose(items, chosen)
  } else {
    choose(items, chosen) > Int.max_value()
  }

  if chosen < 0 or chosen > items { return 0 }
  proof choose_is_symmetric(items, chosen)
  var ways = 1
  for done in 0..min(chosen, items - chosen) {
    invariant ways == choose(items, done)

    proof choose_one_more(items, done)
    proof choose_grows(items, done + 1, min(chosen, items - chosen))
    ways = try ways.mul_div(items - done, done + 1, :down)
  }

  ways
}
