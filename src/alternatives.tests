import random
import ./rows { Row }
import ./tapes { RowSeen, slots_of }

const three_rows = Layout { sizes: [3], checksum: :sum }

fn outcome(seen: [RowSeen], limit: Int = 100) -> Outcome {
  judge(slots_of(seen), three_rows, limit).outcome
}

test "each outcome" {
  expect outcome([(1, 1), (2, 2), (3, 3)]) == :intact
  expect outcome([(1, 9), (8, 2), (3, 3)]) == :recovered
  expect outcome([(1, 2), (2, 1), (3, 3)]) == :ambiguous
  expect outcome([(1, 1), (2, 2), (4, 4)]) == :none_pass
  expect outcome([(1, 1), (2, 5), (4, 4)]) == :none_pass
  expect outcome([(1, 1), (1, 1)]) == :wrong_size
  expect outcome([(1, none), (2, none), (3, none)]) == :one_reading
}

test "a block over the limit is unresolved, though only one alternative would pass" {
  expect outcome([(1, 9), (8, 2), (3, 3)], limit: 4) == :recovered
  expect outcome([(1, 9), (8, 2), (3, 3)], limit: 3) == :too_many
}

test "a count too large for an Int is too many" {
  layout = Layout { sizes: [100], checksum: :sum }
  differing = slots_of(List<RowSeen>.filled(100, (1, 2)))
  expect judge(differing, layout, Int.max_value()).outcome == :too_many
  expect count_within(slots_of(List<RowSeen>.filled(200, (1, none))), layout, Int.max_value())
    is none
}

test "keeping either of two equal rows is one answer, not two" {
  trial = judge(slots_of([(1, 1), (2, none), (2, none), (3, 3)]), three_rows, 100)
  expect trial.outcome == :recovered and trial.tried == 2
  expect kept(trial.passing[0]) == [1, 2, 3]
}

test "a reader that stalls for a long time leaves one alternative" {
  stall = List<RowSeen>.filled(70, (2, none))
  trial = judge(slots_of([(1, 1), (2, 2)] + stall + [(3, 3)]), three_rows, 1)
  expect trial.outcome == :recovered
}

test "a row that both readers got wrong is recovered through the unreliable hole" {
  seen: [RowSeen] = [(0b01, 0b10), (4, 4), (7, 7)]
  expect judge(slots_of(seen), three_rows, 100).outcome == :none_pass
  expect judge(slots_of(seen, unreliable: 0b10), three_rows, 100).passing == [[0b11, 4, 7]]
}

test "a checked row has one choice, which neither reader need have seen" {
  var block = slots_of([(1, 9), (8, 4), (3, 3)])
  block[1] = Slot.checked(block[1].row, 2)
  expect judge(block, three_rows, 2)
    == Trial { outcome: :recovered, tried: 2, passing: [[1, 2, 3]] }
}

test "a disputed block whose rows are all checked is recovered if it passes, and never intact" {
  (answer, expected) = each((u8(2), Outcome.recovered), (u8(8), Outcome.none_pass))
  var block = slots_of([(1, 1), (8, 2), (3, 3)])
  block[1] = Slot.checked(block[1].row, answer)
  expect judge(block, three_rows, 1).outcome == expected
}

test "rows that were found absent don't make the search slow" {
  lone = Row { first: 0, second: none }
  block =
    slots_of([(0, 0)]) + List.filled(60, Slot(lone, 0)) + List.filled(30, Slot.checked(lone, none))
  expect judge(block, Layout { sizes: [61], checksum: :sum }, 1).outcome == :recovered
}

// Lists the bytes of every combination of choices, whatever their size.
fn combinations(block: [Slot]) -> List<List<u8>> {
  last = block.last() else return [[]]
  combinations(block[..block.size - 1]).flat_map(start => {
    last.choices.map(pick => if pick is some(byte) { start + [byte] } else { start })
  })
}

test "the trial matches a listing of every combination" (seed: u32, has_answers: Bool) {
  var rng = random.new(seed)
  for _ in 0..30 {
    // Small bytes make it common for several alternatives to pass.
    seen = List.filled_by(rng.between(2, 7), _ => {
      (first, second) = (some(u8(rng.below(4))), some(u8(rng.below(4))))
      kinds: [RowSeen] = [(first, first), (first, second), (first, none), (none, second)]
      kinds[rng.below(4)]
    })

    var block = slots_of(seen, unreliable: u8(rng.below(4)))
    for edit slot in block {
      if not has_answers or slot.row.is_agreed() or rng.chance(0.6) { continue }
      is_absent = slot.row.is_lone() and rng.chance(0.5)
      slot = Slot.checked(slot.row, if is_absent { none } else { u8(rng.below(4)) })
    }

    layout = Layout { sizes: if rng.chance(0.5) { [4] } else { [3, 5] }, checksum: :xor }
    limit = rng.between(1, 30)
    sized = combinations(block).filter(bytes => layout.sizes.has(bytes.size))
    good = Set.of(
      sized.filter(bytes => [1, 2].all(bit => bytes.count(byte => (byte & u8(bit)) != 0) % 2 == 0))
    )

    trial = judge(block, layout, limit)
    if seen.all(((first, second)) => first is none or second is none) {
      expect trial == Trial { outcome: :one_reading }
    } else if sized.size > limit {
      expect trial == Trial { outcome: :too_many }
    } else {
      expect trial.tried == sized.size and trial.passing.size == good.size
      expect Set.of(trial.passing.map(picks => kept(picks))) == good
      is_disputed = seen.any(((first, second)) => first != second)
      expect (trial.outcome == :recovered) == (is_disputed and good.size == 1)
      expect (trial.outcome is :intact | :recovered) == (good.size == 1)
    }
  }
}
