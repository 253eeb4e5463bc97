import random
import ./guide
import ./models { lone_cost, run_cost }
import ./tapes { blank_rows, with_flip, with_repeat, without }

// Draws an agreed row as its letter, a row that differs as (ab), a lone one as (a-) or (-b), and a
// repeat with a star.
fn drawn(first: Str, second: Str) -> Text {
  align(first, second).rows
    .map(row => {
      (a, b) = (Char(row.first else '-'), Char(row.second else '-'))
      if row.is_agreed() { "{a}" } else { "({a}{b}){if row.is_repeat { "*" } else { "" }}" }
    })
    .join("")
}

test "misread, dropped and repeated rows" {
  expect drawn("paper tape", "paper tape") == "paper tape"
  expect drawn("paper tape", "paper tepe") == "paper t(ae)pe"
  expect drawn("paper tape", "papr tape") == "pap(e-)r tape"
  expect drawn("paper tape", "paper tttape") == "paper t(-t)*(-t)*ape"
  expect drawn("", "") == "" and drawn("ab", "") == "(a-)(b-)"
}

test "a dropped row goes where it leaves the fewest wrong holes" {
  expect drawn("punched 0z tape", "punched 1 tape") == "punched (01)(z-) tape"
  expect drawn("punched z0 tape", "punched 1 tape") == "punched (z-)(01) tape"
}

test "a missed stretch stays in one piece, and its equal rows aren't repeats" {
  expect drawn("fragile book keeper", "fragile keeper") == "fragile( -)(b-)(o-)(o-)(k-) keeper"
}

test "leaders of different lengths don't pull the data apart" {
  (long, short) = (".".repeat(200), "..")
  expect drawn("{long}data{short}", "{short}data{long}").contains("..data..")
}

test "both readings can be read back from the rows" (first: List<u8>, second: List<u8>) {
  aligned = align(first, second).rows
  expect aligned.filter_map(row => row.first) == first
  expect aligned.filter_map(row => row.second) == second
}

test "readings of very different lengths are aligned" {
  var rng = random.new(1)
  (first, second) = (rng.bytes(each(0, 1, 2000)), rng.bytes(each(0, 1, 700)))
  aligned = align(first, second).rows
  expect reading(aligned, :first) == first and reading(aligned, :second) == second
}

// Returns what a move from the cell (i, j) costs.
fn move_cost(first: [u8], second: [u8], i: Int, j: Int, move: Move, previous: Move) -> Int {
  if move == :both { return pair_cost(first[i], second[j]) }
  is_beyond = if move == :first { j == 0 or j == second.size } else { i == 0 or i == first.size }
  start = if is_beyond or move == previous { 0 } else { run_cost }
  start
    + if move == :first {
      lone_cost(first, guide.data_extent(first), i, is_beyond, :loose)
    } else {
      lone_cost(second, guide.data_extent(second), j, is_beyond, :loose)
    }
}

// Tries every path from the cell (i, j).
fn least_cost(first: [u8], second: [u8], i: Int, j: Int, previous: Move) -> Int {
  Move.all
      .filter_map(move => {
        (next_i, next_j) = (i + Int(move != :second), j + Int(move != :first))
        if next_i > first.size or next_j > second.size { return none }
        move_cost(first, second, i, j, move, previous)
          + least_cost(first, second, next_i, next_j, move)
      })
      .min()
    else 0
}

test "no path is cheaper than the one that's taken" (seed: u32) {
  var rng = random.new(seed)
  alphabet: [u8] = [0x00, 0x01, 0x0f, 0xff]
  first = List.filled_by(rng.below(7), _ => alphabet[rng.below(4)])
  second = List.filled_by(rng.below(7), _ => alphabet[rng.below(4)])
  (moves, cost) = cheapest_path(first, second)
  expect cost == least_cost(first, second, 0, 0, :both)

  var i = 0, j = 0, previous = Move.both, paid = 0
  for move in moves.reversed() {
    paid += move_cost(first, second, i, j, move, previous)
    i += Int(move != :second)
    j += Int(move != :first)
    previous = move
  }

  expect paid == cost
}

test "readings that cover different parts of a long tape are aligned where they overlap" {
  var rng = random.new(2)
  tape = rng.bytes(4000)
  aligned = align(tape[..3000], tape[1000..1500] + tape[2100..]).rows
  expect aligned.size == 4000 and aligned.count(row => row.is_agreed()) == 500 + 900
}

test "a reading that runs the other way is turned around, despite its faults" {
  pairing = pair_up("a fragile punched tape", "epat dehhcnup elgarg a")
  expect pairing.are_opposed
  expect reading(pairing.rows, :second) == "a gragle punchhed tape".bytes
  expect not pair_up("a fragile punched tape", "a gragle punchhed tape").are_opposed
}

test "a palindrome isn't turned around" { expect not pair_up("level", "level").are_opposed }

test "leaders that match when reversed don't outvote the data" {
  (long, short) = (".".repeat(3000), ".".repeat(1000))
  data = "a short program with a long leader"
  expect not pair_up("{long}{data}{short}", "{short}{data}{long}").are_opposed
}

type Fault = misread | dropped | repeated

// Returns the rows that one row of the tape should become, if one reader has this fault there.
fn faulty_rows(byte: u8, fault: Fault, reader: Reader, wrong_holes: u8) -> List<Row> {
  seen: List<(u8?, u8?)> = match fault {
    :misread => [(byte ^ wrong_holes, byte)]
    :dropped => [(none, byte)]
    :repeated => [(byte, byte), (byte, none)]
  }

  seen.map(((faulty, sound)) => {
    (first, second) = if reader == :first { (faulty, sound) } else { (sound, faulty) }
    Row { first, second, is_repeat: sound is none }
  })
}

// Returns the true alignment of two readings of the tape, with a fault at each of these places.
fn read_twice(tape: [u8], places: [Int], edit rng: random.Rng) -> List<Row> {
  var truth = List<Row>()
  for at, byte in tape {
    if places.has(at) {
      (fault, reader) = (Fault.all[rng.below(3)], Reader.all[rng.below(2)])
      truth.extend(faulty_rows(byte, fault, reader, wrong_holes: u8(rng.between(1, 255))))
    } else {
      truth.push(Row { first: byte, second: byte })
    }
  }

  truth
}

test "readings with scattered faults are paired exactly as they were read" (
  seed: u16,
  is_opposed: Bool,
) {
  var rng = random.new(seed), tape = List<u8>()
  size = rng.between(40, if seed % 8 == 0 { 800 } else { 100 })

  // With no two rows alike near each other, there's only one good way to explain a fault.
  while tape.size < size {
    byte = u8(rng.below(256))
    if not tape.last_items(16).has(byte) { tape.push(byte) }
  }

  places = List.filled_by(size / 20, stretch => 20 * stretch + rng.between(5, 14))
  truth = read_twice(tape, places, edit rng)
  second = reading(truth, :second)
  expect pair_up(reading(truth, :first), if is_opposed { second.reversed() } else { second })
    == Pairing { rows: truth, are_opposed: is_opposed }
}

type Texture = noise | letters | long_runs | sparse | one_block_repeated | blank_blocks | blank

fn textured(texture: Texture, size: Size, edit rng: random.Rng) -> List<u8> {
  (noise, period) = (rng.bytes(size), rng.between(8, 64))
  List.filled_by(size, at => match texture {
    :noise => noise[at]
    :letters => "eta o"[noise[at] % 5]
    :long_runs => noise[at / period]
    :sparse => if at % period == 0 { noise[at] } else { 0 }
    :one_block_repeated => noise[at % period]
    :blank_blocks => if at % period < 2 { noise[at % period] } else { 0x20 }
    :blank => 0
  })
}

test "on any kind of tape, a few faults leave only a few rows in dispute" (
  seed: u16,
  texture: Texture,
  is_opposed: Bool,
) {
  var rng = random.new(seed)
  tape = textured(texture, rng.between(40, if seed % 8 == 0 { 800 } else { 150 }), edit rng)
  places = List.filled_by(rng.below(6), _ => rng.below(tape.size))
  truth = read_twice(tape, places, edit rng)
  first = reading(truth, :first)
  second = reading(if is_opposed { truth.reversed() } else { truth }, :second)
  pairing = pair_up(first, second)
  (end_to_end, _) = pair_either_way(first, second, :together)

  // A dropped row costs up to 11 and a disputed one at least 3, so one may be taken for several.
  most_disputed = 11 * places.size / 3
  expect end_to_end.disputed_rows() <= most_disputed

  // With little data, faults can make the readings fit better when one is slid along, as when both
  // readers make up the same byte. Nothing can tell that from leaders of different lengths.
  has_little_data = texture is not :noise | :letters | :one_block_repeated
  expect pairing.disputed_rows() <= most_disputed
    or (has_little_data and pairing.agreed_changes() > end_to_end.agreed_changes())
}

test "a few faults don't slide the readings of a nearly blank tape past each other" {
  tape = copy "z{" ".repeat(63)}".repeat(2).bytes
  first = with_flip(without(without(tape, 100), 30), 80, holes: 0x1c)
  expect pair_up(with_flip(first, 10, holes: 0x07), tape).disputed_rows() == 4

  blank = blank_rows(400)
  twice_misread = with_flip(with_flip(blank, 100, holes: 0x07), 200, holes: 0x70)
  expect pair_up(twice_misread, blank).disputed_rows() == 2
  expect pair_up(twice_misread, with_flip(blank, 50, holes: 0x1c)).disputed_rows() == 3
}

test "a fault near either end of a blank tape isn't taken for a longer leader" {
  blank = blank_rows(40)
  expect pair_up(with_flip(blank, each(1, 2, 37, 38), holes: 0x07), blank).disputed_rows() <= 3
}

test "two faults that look like the only data on a long tape don't mislead the alignment" {
  tape = copy "ab{" ".repeat(38)}".repeat(20).bytes
  pairing = pair_up(with_flip(tape, 44, holes: 0x07), with_flip(tape, 724, holes: 0x70))
  expect pairing.disputed_rows() == 2
}

test "a tape of like blocks isn't paired a block out, though that would line up its ends" {
  (data, blank) = ("ab......".repeat(6), ".".repeat(8))
  pairing = pair_up("..{blank}{data}..", "..{data}{blank}..")
  expect pairing.rows.count(row => row == Row { first: 'a', second: 'a' }) == 6
}

test "a few bytes of data aren't taken for faults, though the leaders add up to the same length" {
  (long, short) = (".".repeat(200), "..")
  pairing = pair_up("{long}ab{short}", "{short}ab{long}")
  expect pairing.rows.has(Row { first: 'a', second: 'a' }) and not pairing.are_opposed
}

test "the copies of a long program are paired in their order, despite faults and a tear" (
  seed: u16,
  is_torn: Bool,
) {
  var rng = random.new(seed)
  program = rng.bytes(rng.between(700, 1000))
  tape = List.filled(rng.between(2, 4), program).join([])
  places = List.filled_by(tape.size / 50, _ => rng.below(tape.size))
  var truth = read_twice(tape, places, edit rng)
  if is_torn {
    in_copy = rng.between(50, program.size - 450)
    at = if rng.chance(0.5) { in_copy } else { tape.size - 400 - in_copy }
    for edit row in truth[at..at + 400] {
      if row.second is not none { row.first = none }
    }
  }

  // Faults that are close together can be explained in other ways, which are as good.
  aligned = pair_up(reading(truth, :first), reading(truth, :second)).rows
  expect (aligned.size - truth.size).abs() <= places.size
  expect aligned.count(row => row.is_agreed()) >= truth.count(row => row.is_agreed()) - places.size
}

test "whatever stretch one reading lacks, all its other rows are paired" (
  seed: u16,
  torn_reader: Reader,
  has_leader: Bool,
) {
  var rng = random.new(seed)

  // A stretch has to be 16 rows long to be a landmark.
  before = rng.bytes(rng.between(16, 200))
  lost = rng.bytes(rng.between(1, 700))
  after = rng.bytes(rng.between(16, 200))
  leader = blank_rows(if has_leader { rng.between(1, 100) } else { 0 })
  (whole, torn) = (leader + before + lost + after + leader, leader + before + after + leader)
  pairing = if torn_reader == :first { pair_up(torn, whole) } else { pair_up(whole, torn) }
  expect pairing.rows.count(row => row.is_agreed()) == torn.size
}

test "a long stall doesn't let specks in the two leaders be paired with each other" {
  var rng = random.new(4)
  (leader, gap) = (blank_rows(250), blank_rows(10))
  (start, end) = (rng.bytes(16), rng.bytes(16))
  first = with_flip(with_flip(leader, 40), 60) + start + gap + leader[..100] + end + leader
  second = with_flip(with_flip(leader, 100), 120) + start + gap + end + leader
  aligned = pair_up(first, second).rows
  expect aligned.count(row => row.is_agreed() and row.first != 0)
    == (start + end).count(byte => byte != 0)
}
