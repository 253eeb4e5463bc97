// Lines two readings up around their dropped and repeated rows.
//
// This is Gotoh's algorithm. A cell (i, j) stands for having used i rows of the first reading and j
// of the second, and an alignment is the cheapest path from one corner to the other. Only the cells
// in a narrow band are visited, so that time and memory grow in proportion to the tape's length.
// models.stet gives that band, and the cost of each step.
import ./models { Model, Tolls, few_faults, max_fault_cost, pair_cost }
import ./rows { Reader, Row, reading }

data Alignment { rows: List<Row>, cost: Int }

const unreachable = 1 << 60

// Which readings supply the next row.
type Move = both | first | second

// The bits of a cell's trace: the move that reaches it most cheaply, if that isn't :both, and
// whether a lone row that reaches it would continue a run.
const by_first: u8 = 1
const by_second: u8 = 2
const first_continues: u8 = 4
const second_continues: u8 = 8

// The traces of the cells that have one value of i, starting where j is `low`.
data Strip { low: Int, traces: List<u8> }

// The rows are in the first reading's order.
pub data Pairing { rows: List<Row>, are_opposed: Bool }

// Aligns the readings with the second one turned whichever way fits better, or as it is in a tie.
pub fn pair_up(first: [u8], second: [u8]) -> Pairing {
  claim reading(result.rows, :first) == first
  claim reading(result.rows, :second) == if result.are_opposed { second.reversed() } else { second }

  // Readings that are the same are paired row for row.
  claim if first == second { not result.are_opposed and is_all_agreed(result.rows) }

  loose = pair_loosely(first, second)
  if (first.size - second.size).abs() > few_faults { return loose }

  // A nearly blank tape looks like leader and misleads the guide, so a few faults can slide the
  // readings past each other. That's undone, unless it lines up more of their data.
  (close, close_cost) = pair_either_way(first, second, :together)
  is_better = close_cost <= few_faults * max_fault_cost
    and close.disputed_rows() < loose.disputed_rows()
    and close.agreed_changes() >= loose.agreed_changes()
  if is_better { close } else { loose }
}

// A long stall or tear, or copies of a program, can leave data unpaired or wrongly paired. The
// bold model copes with those, but misreads some other tapes, so it has to line up more data.
fn pair_loosely(first: [u8], second: [u8]) -> Pairing {
  (plain, _) = pair_either_way(first, second, :loose)
  (bold, _) = pair_either_way(first, second, :bold)

  // A row of data has a change on each side. A speck has too, but of only one hole.
  gained = bold.agreed_changes(min_holes: 2) - plain.agreed_changes(min_holes: 2)
  if gained >= 2 { bold } else { plain }
}

pub spec fn is_all_agreed(aligned: [Row]) -> Bool {
  every row in aligned { row.first == row.second }
}

fn Pairing.disputed_rows(self) -> Int { @rows.count(row => not row.is_agreed()) }

// Counts the places where both readings go from one byte to another in the same way.
fn Pairing.agreed_changes(self, min_holes: Int = 1) -> Int {
  var changes = 0
  for at in 1..@rows.size {
    (previous, row) = (@rows[at - 1], @rows[at])
    if not previous.is_agreed() or not row.is_agreed() { continue }
    (some(from), some(to)) = (previous.first, row.first) else panic("both saw an agreed row")
    changes += Int((from ^ to).count_ones() >= min_holes)
  }

  changes
}

// Returns the cheaper pairing, and its cost.
fn pair_either_way(first: [u8], second: [u8], model: Model) -> (Pairing, Int) {
  (along, against) = (align(first, second, model), align(first, second.reversed(), model))
  are_opposed = against.cost < along.cost
  best = if are_opposed { against } else { along }
  (Pairing { rows: best.rows, are_opposed }, best.cost)
}

fn align(first: [u8], second: [u8], model: Model = :loose) -> Alignment {
  // No row of either reading is lost, changed or moved.
  claim reading(result.rows, :first) == first and reading(result.rows, :second) == second
  claim result.cost >= 0
  claim if first == second { result.cost == 0 and is_all_agreed(result.rows) }

  (moves, cost) = cheapest_path(first, second, model)
  Alignment { rows: rows_along(moves, first, second), cost }
}

// Some rows that are known to pair, with the offset at which they start in each reading.
pub data Anchor { first: Int, second: Int, rows: Int }

// Pairs the anchors' rows, and aligns what lies around them. They have to be in order.
pub fn pair_through(first: [u8], second: [u8], anchors: [Anchor]) -> List<Row> {
  claim reading(result, :first) == first and reading(result, :second) == second

  var moves = List<Move>(), i = first.size, j = second.size
  for anchor in reverse anchors {
    after = (first[anchor.first + anchor.rows..i], second[anchor.second + anchor.rows..j])
    moves.append(cheapest_path(after.0, after.1, :pinned).0)
    moves.grow_by(anchor.rows, :both)
    i = anchor.first
    j = anchor.second
  }

  moves.append(cheapest_path(first[..i], second[..j], :pinned).0)
  rows_along(moves, first, second)
}

// Pairs the readings just as those of `shape` are paired, which have to be of the same lengths.
pub fn pair_like(shape: [Row], first: [u8], second: [u8]) -> List<Row> {
  claim reading(result, :first) == first and reading(result, :second) == second

  moves = shape.reversed().map(row => {
    if row.second is none { Move.first } else if row.first is none { :second } else { :both }
  })

  rows_along(moves, first, second)
}

// Returns the moves from last to first, and their cost.
fn cheapest_path(first: [u8], second: [u8], model: Model = :loose) -> (List<Move>, Int) {
  claim result.1 >= 0
  claim if first == second {
    result.1 == 0 and every move in result.0 { move == :both }
  }

  band = models.band(first, second, model)
  (first_tolls, second_tolls) = (Tolls(first, model), Tolls(second, model))
  var strips = List<Strip>()

  // For each j, the cost of the latest cell, and its cost if it ends in a lone row of the first.
  var costs = List.filled(second.size + 1, unreachable)
  var first_runs = List.filled(second.size + 1, unreachable)
  for i in 0..=first.size {
    invariant strips.size == i and are_costs(costs) and are_costs(first_runs)
    invariant if first == second { runs_straight(strips) and (i == 0 or costs[i - 1] == 0) }

    low = band[i].start
    var traces = List.filled(band[i].size(), u8(0))
    var diagonal = if i > 0 and low > strips[i - 1].low { costs[low - 1] } else { unreachable }
    var second_run = unreachable
    for j in low..band[i].end {
      invariant are_costs(costs) and are_costs(first_runs) and diagonal >= 0 and second_run >= 0
      invariant if first == second {
        if j < i {
          costs[i - 1] == 0
        } else if j == i {
          i == 0 or diagonal == 0
        } else {
          costs[i] == 0 and cheapest_move(traces[i - low]) == :both
        }
      }

      var cost = if i == 0 and j == 0 { 0 } else { unreachable }, trace: u8 = 0
      if i > 0 and j > 0 { cost = diagonal + pair_cost(first[i - 1], second[j - 1]) }

      if i > 0 {
        toll = first_tolls.at(i - 1, second, j)
        started = costs[j] + toll.run
        if first_runs[j] <= started { trace |= first_continues }
        first_runs[j] = min(first_runs[j], started) + toll.row
        if first_runs[j] < cost {
          cost = first_runs[j]
          trace |= by_first
        }
      }

      if j > low {
        toll = second_tolls.at(j - 1, first, i)
        started = costs[j - 1] + toll.run
        if second_run <= started { trace |= second_continues }
        second_run = min(second_run, started) + toll.row
        if second_run < cost {
          cost = second_run
          trace |= by_second
        }
      }

      diagonal = costs[j]
      costs[j] = cost
      traces[j - low] = trace
    }

    strips.push(Strip { low, traces })
  }

  (trace_back(strips, second.size), costs[second.size])
}

spec fn are_costs(costs: [Int]) -> Bool {
  every cost in costs { cost >= 0 }
}

// Each cell (i, i) is reached most cheaply by a row of both readings.
spec fn runs_straight(strips: [Strip]) -> Bool {
  every i, strip in strips {
    0 <= i - strip.low < strip.traces.size and cheapest_move(strip.traces[i - strip.low]) == :both
  }
}

fn trace_back(strips: [Strip], second_size: Int) -> List<Move> {
  spec is_straight = runs_straight(strips) and second_size == strips.size - 1
  claim if is_straight {
    every move in result { move == :both }
  }

  var moves = List<Move>(), i = strips.size - 1, j = second_size, run: Move? = none
  while i > 0 or j > 0 {
    invariant if is_straight {
      i == j and run is none and every done in moves { done == :both }
    }

    trace = strips[i].traces[j - strips[i].low]
    move = run else cheapest_move(trace)
    moves.push(move)
    if move != :second { i -= 1 }
    if move != :first { j -= 1 }
    run = if continues_run(trace, move) { move } else { none }
  }

  moves
}

fn cheapest_move(trace: u8) -> Move {
  if (trace & by_second) != 0 { :second } else if (trace & by_first) != 0 { :first } else { :both }
}

fn continues_run(trace: u8, move: Move) -> Bool {
  match move {
    :both => false
    :first => (trace & first_continues) != 0
    :second => (trace & second_continues) != 0
  }
}

fn rows_along(take moves: List<Move>, first: [u8], second: [u8]) -> List<Row> {
  claim reading(result, :first) == first and reading(result, :second) == second
  spec is_straight = first == second and every move in old moves { move == :both }
  claim if is_straight { is_all_agreed(result) }

  var aligned = List<Row>(), i = 0, j = 0
  while i < first.size or j < second.size {
    invariant 0 <= i <= first.size and reading(aligned, :first) == first[..i]
    invariant 0 <= j <= second.size and reading(aligned, :second) == second[..j]

    move = moves.pop() else panic("a path covers both readings")
    var row = Row {
      first: if move == :second { none } else { first[i] },
      second: if move == :first { none } else { second[j] },
    }

    row.is_repeat = aligned.last() is some(previous) and repeats(previous, row)
    aligned.push(row)
    if move != :second { i += 1 }
    if move != :first { j += 1 }
  }

  aligned
}

// Equal rows inside a stretch that the other reader missed altogether aren't a sign of stalling.
fn repeats(previous: Row, row: Row) -> Bool {
  reader: Reader = if row.first is none { :second } else { :first }
  row.is_lone()
    and (previous.is_repeat or not previous.is_lone())
    and row.seen_by(reader) == previous.seen_by(reader)
}
