// Shows that the formula in count_within gives the number of alternatives.
part of counting

// Pascal's triangle.
spec fn choose(items: Int, chosen: Int) -> Int {
  claim result >= 0
  decreases items

  if chosen < 0 or chosen > items { return 0 }
  if chosen == 0 { 1 } else { choose(items - 1, chosen - 1) + choose(items - 1, chosen) }
}

proof fn choose_is_symmetric(items: Int, chosen: Int) {
  claim choose(items, chosen) == choose(items, items - chosen)
  decreases items

  if items > 0 {
    choose_is_symmetric(items - 1, chosen)
    choose_is_symmetric(items - 1, chosen - 1)
  }
}

proof fn choose_one_more(items: Int, chosen: Int) {
  require items >= 0
  claim choose(items, chosen + 1) * (chosen + 1) == choose(items, chosen) * (items - chosen)
  decreases items

  if items > 0 {
    choose_one_more(items - 1, chosen)
    choose_one_more(items - 1, chosen - 1)
  }
}

// A row of the triangle grows as far as its middle, so an overflow on the way is one at the end.
proof fn choose_grows(items: Int, fewer: Int, more: Int) {
  require 0 <= fewer <= more and 2 * more <= items
  claim choose(items, fewer) <= choose(items, more)
  decreases more - fewer

  if fewer < more {
    choose_one_more(items, fewer)
    choose_grows(items, fewer + 1, more)
  }
}

spec fn optional_rows(block: [Slot]) -> Int { block.count(slot => slot.is_optional()) }

spec fn possible_rows(block: [Slot]) -> Int { block.count(slot => not slot.is_absent()) }

// The ways to leave out optional rows, so that the block has one of these sizes.
spec fn ways_to_fit(block: [Slot], sizes: [Size]) -> Int {
  claim result >= 0

  size = sizes.last() else return 0
  ways_to_fit(block, sizes[..sizes.size - 1])
    + choose(optional_rows(block), possible_rows(block) - size)
}

// The ways to choose for the other rows.
spec fn paired_ways(block: [Slot]) -> Int {
  claim result >= 1

  slot = block.last() else return 1
  paired_ways(block[..block.size - 1]) * if slot.is_optional() { 1 } else { slot.choices.size }
}

proof fn fewer_sizes_fit_fewer(block: [Slot], sizes: [Size], some_sizes: Int) {
  require 0 <= some_sizes <= sizes.size
  claim ways_to_fit(block, sizes[..some_sizes]) <= ways_to_fit(block, sizes)
  claim ways_to_fit(block, sizes) <= ways_to_fit(block, sizes) * paired_ways(block)
}

proof fn fewer_rows_have_fewer(block: [Slot], rows: Int, factor: Int) {
  require 0 <= rows <= block.size and factor >= 0
  claim factor * paired_ways(block[..rows]) <= factor * paired_ways(block)
  decreases block.size

  if rows < block.size {
    earlier = block[..block.size - 1]
    fewer_rows_have_fewer(earlier, rows, factor)
  }
}

proof fn followed_once(starts: [[Pick]], last: Pick, picks: [Pick]) {
  claim starts.map(start => start + [last]).count_of(picks)
    == if picks.size > 0 and picks[picks.size - 1] == last {
      starts.count_of(picks[..picks.size - 1])
    } else {
      0
    }
}

proof fn extended_once(starts: [[Pick]], choices: [Pick], picks: [Pick]) {
  claim extended(starts, choices).count_of(picks)
    == if picks.size > 0 {
      starts.count_of(picks[..picks.size - 1]) * choices.count_of(picks[picks.size - 1])
    } else {
      0
    }

  decreases choices.size

  if choices.last() is some(last) {
    extended_once(starts, choices[..choices.size - 1], picks)
    followed_once(starts, last, picks)
  }
}

spec fn of_size(listed: [[Pick]], size: Int) -> Int {
  listed.count(picks => bytes_in(picks) == size)
}

proof fn followed_by_size(starts: [[Pick]], last: Pick, size: Int) {
  claim of_size(starts.map(start => start + [last]), size)
    == of_size(starts, size - Int(last is not none))
}

proof fn extended_by_size(starts: [[Pick]], choices: [Pick], size: Int) {
  claim of_size(extended(starts, choices), size)
    == choices.count_of(none) * of_size(starts, size)
      + (choices.size - choices.count_of(none)) * of_size(starts, size - 1)
  decreases choices.size

  if choices.last() is some(last) {
    extended_by_size(starts, choices[..choices.size - 1], size)
    followed_by_size(starts, last, size)
  }
}

proof fn which_rows_are_left_out(slot: Slot) {
  claim slot.choices.count_of(none) == Int(slot.is_optional() or slot.is_absent())
  claim if slot.is_optional() { slot.choices.size == 2 }

  if slot.is_optional() {
    prove slot.choices.size
      == slot.choices.count_of(slot.row.first) + slot.choices.count_of(slot.row.second)
  }
}

proof fn versions_by_size(block: [Slot], size: Int) {
  claim of_size(versions(block), size)
    == choose(optional_rows(block), possible_rows(block) - size) * paired_ways(block)
  decreases block.size

  if block.last() is some(slot) {
    earlier = block[..block.size - 1]
    versions_by_size(earlier, size)
    versions_by_size(earlier, size - 1)
    extended_by_size(versions(earlier), slot.choices, size)
    which_rows_are_left_out(slot)
    if slot.is_optional() {
      prove choose(optional_rows(block), possible_rows(block) - size)
        == choose(optional_rows(earlier), possible_rows(earlier) - size)
          + choose(optional_rows(earlier), possible_rows(block) - size)
    }
  }
}

spec fn of_sizes(listed: [[Pick]], sizes: [Size]) -> Int {
  listed.count(picks => sizes.any(size => size == bytes_in(picks)))
}

proof fn one_more_size(listed: [[Pick]], sizes: [Size]) {
  require sizes.size > 0 and not sizes[..sizes.size - 1].has(sizes[sizes.size - 1])
  claim of_sizes(listed, sizes)
    == of_sizes(listed, sizes[..sizes.size - 1]) + of_size(listed, sizes[sizes.size - 1])
}

proof fn versions_by_sizes(block: [Slot], sizes: [Size]) {
  require every at in 0..sizes.size { not sizes[..at].has(sizes[at]) }
  claim of_sizes(versions(block), sizes) == ways_to_fit(block, sizes) * paired_ways(block)
  decreases sizes.size

  if sizes.last() is some(size) {
    versions_by_sizes(block, sizes[..sizes.size - 1])
    versions_by_size(block, size)
    one_more_size(versions(block), sizes)
  }
}

proof fn formula_counts_alternatives(block: [Slot], layout: Layout) {
  claim count_of_alternatives(block, layout)
    == ways_to_fit(block, layout.sizes) * paired_ways(block)

  versions_by_sizes(block, layout.sizes)
}
