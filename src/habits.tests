fn slot(first: u8?, second: u8?, is_repeat: Bool = false) -> Slot {
  Slot(Row { first, second, is_repeat }, 0)
}

// The first reader misses hole 2, and the second drops rows.
fn learned() -> Habits {
  var habits = Habits()
  for _ in 0..3 {
    habits.learn([slot(0b001, 0b101), slot(9, none), slot(1, 1)], [0b101, 9, 1])
  }

  habits
}

test "each kind of fault is charged to the reader who made it" {
  var habits = Habits()
  block = [slot(0b011, 0b110), slot(7, none), slot(none, 7, is_repeat: true), slot(8, none)]
  habits.learn(block, [0b110, 7, none, none])
  expect habits.rows_checked == 4
  expect habits.counts == Map<(Reader, Fault), Int>.of_pairs([
    ((:first, :false_hole(0)), 1),
    ((:first, :missed_hole(2)), 1),
    ((:second, :dropped_row), 1),
    ((:second, :repeated_row), 1),
    ((:first, :invented_row), 1),
  ])
}

test "with nothing learned, a repeat is left out, a lone row is kept and the first reader wins" {
  expect Habits().likeliest_pick(slot(5, none, is_repeat: true)) is none
  expect Habits().likeliest_pick(slot(none, 5)) == 5
  expect Habits().likeliest_pick(slot(0b001, 0b101)) == 0b001
}

test "guesses follow the habits" {
  expect learned().likeliest_pick(slot(0b010, 0b110)) == 0b110
  expect learned().likeliest_pick(slot(5, none, is_repeat: true)) == 5

  block = [slot(0b001, 0b101), slot(0b110, 0b010)]
  expect learned().likeliest_version(block, [[0b001, 0b010], [0b101, 0b110]]) == [0b101, 0b110]
  expect learned().likeliest_version(block, []) is none
}
