import random

// Draws an agreed row as its letter, a row that differs as (ab), a lone one as (a-) or (-b), and a
// repeat with a star.
fn drawn(first: Str, second: Str) -> Text {
  align(first, second).rows
    .map(row => {
      (a, b) = (Char(row.first else '-'), Char(row.second else '-'))
      if row.is_agreed() { "{a}" } else { "({a}{b}){if row.is_repeat { "*" } else { "" }}" }
    })
    .join("")
}

test "misread, dropped and repeated rows" {
  expect drawn("paper tape", "paper tape") == "paper tape"
  expect drawn("paper tape", "paper tepe") == "paper t(ae)pe"
  expect drawn("paper tape", "papr tape") == "pap(e-)r tape"
  expect drawn("paper tape", "paper tttape") == "paper t(-t)*(-t)*ape"
  expect drawn("", "") == "" and drawn("ab", "") == "(a-)(b-)"
}

test "a dropped row goes where it leaves the fewest wrong holes" {
  expect drawn("punched 0z tape", "punched 1 tape") == "punched (01)(z-) tape"
  expect drawn("punched z0 tape", "punched 1 tape") == "punched (z-)(01) tape"
}

test "a missed stretch stays in one piece, and its equal rows aren't repeats" {
  expect drawn("fragile book keeper", "fragile keeper") == "fragile( -)(b-)(o-)(o-)(k-) keeper"
}

test "leaders of different lengths don't pull the data apart" {
  (long, short) = (".".repeat(200), "..")
  expect drawn("{long}data{short}", "{short}data{long}").contains("..data..")
}

test "both readings can be read back from the rows" (first: List<u8>, second: List<u8>) {
  aligned = align(first, second).rows
  expect aligned.filter_map(row => row.first) == first
  expect aligned.filter_map(row => row.second) == second
}

test "readings of very different lengths are aligned" {
  var rng = random.new(1)
  (first, second) = (rng.bytes(each(0, 1, 2000)), rng.bytes(each(0, 1, 700)))
  aligned = align(first, second).rows
  expect reading(aligned, :first) == first and reading(aligned, :second) == second
}

// Returns what a move from the cell (i, j) costs.
fn move_cost(first: [u8], second: [u8], i: Int, j: Int, move: Move, previous: Move) -> Int {
  if move == :both { return pair_cost(first[i], second[j]) }
  is_beyond = if move == :first { j == 0 or j == second.size } else { i == 0 or i == first.size }
  start = if is_beyond or move == previous { 0 } else { run_cost }
  start
    + if move == :first {
      lone_cost(first, guide.data_extent(first), i, is_beyond)
    } else {
      lone_cost(second, guide.data_extent(second), j, is_beyond)
    }
}

// Tries every path from the cell (i, j).
fn least_cost(first: [u8], second: [u8], i: Int, j: Int, previous: Move) -> Int {
  Move.all
      .filter_map(move => {
        (next_i, next_j) = (i + Int(move != :second), j + Int(move != :first))
        if next_i > first.size or next_j > second.size { return none }
        move_cost(first, second, i, j, move, previous)
          + least_cost(first, second, next_i, next_j, move)
      })
      .min()
    else 0
}

test "no path is cheaper than the one that's taken" (seed: u32) {
  var rng = random.new(seed)
  alphabet: [u8] = [0x00, 0x01, 0x0f, 0xff]
  first = List.filled_by(rng.below(7), _ => alphabet[rng.below(4)])
  second = List.filled_by(rng.below(7), _ => alphabet[rng.below(4)])
  (moves, cost) = cheapest_path(first, second)
  expect cost == least_cost(first, second, 0, 0, :both)

  var i = 0, j = 0, previous = Move.both, paid = 0
  for move in moves.reversed() {
    paid += move_cost(first, second, i, j, move, previous)
    i += Int(move != :second)
    j += Int(move != :first)
    previous = move
  }

  expect paid == cost
}

test "readings that cover different parts of a long tape are aligned where they overlap" {
  var rng = random.new(2)
  tape = rng.bytes(4000)
  aligned = align(tape[..3000], tape[1000..1500] + tape[2100..]).rows
  expect aligned.size == 4000 and aligned.count(row => row.is_agreed()) == 500 + 900
}

test "a reading that runs the other way is turned around, despite its faults" {
  pairing = pair_up("a fragile punched tape", "epat dehhcnup elgarg a")
  expect pairing.are_opposed
  expect reading(pairing.rows, :second) == "a gragle punchhed tape".bytes
  expect not pair_up("a fragile punched tape", "a gragle punchhed tape").are_opposed
}

test "a palindrome isn't turned around" { expect not pair_up("level", "level").are_opposed }

test "leaders that match when reversed don't outvote the data" {
  (long, short) = (".".repeat(3000), ".".repeat(1000))
  data = "a short program with a long leader"
  expect not pair_up("{long}{data}{short}", "{short}{data}{long}").are_opposed
}
