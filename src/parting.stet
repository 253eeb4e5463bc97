// Keeps refused marks apart in the alignment, and out of the way of the blocks around them.
//
// Any new line-up of the rows may pair those marks again, and loses the notes on their rows. So
// each step here ends with `keep_apart`.
import ./align { Anchor, Pairing }
import ./answers { Answer }
import ./filler { agreed_role }
import ./layout { Layout }
import ./range { Range }
import ./rows { Reader, Row, Way, reading }
import ./sides { Side, Sides }
import ./specks { Mark }
import ./twins { pair_twins }

// Lines the twins up as if the refused marks weren't there.
pub fn pair_twins_without(
  refused: Set<Mark>,
  aligned: [Row],
  layout: Layout,
  ways: [Way],
) -> List<Row> {
  claim reading(result, :first) == reading(aligned, :first)
  claim reading(result, :second) == reading(aligned, :second)

  shape = pair_twins(without(refused, aligned, layout), layout, ways)
  keep_apart(refused, shape, aligned)
}

// Returns the rows with filler in place of the marks, so that nothing tries to line those up.
fn without(marks: Set<Mark>, aligned: [Row], layout: Layout) -> List<Row> {
  blank = layout.gap else layout.leader else panic("a mark's block has filler")
  readings = Reader.all.map(reader => {
    seen = reading(aligned, reader)
    List.filled_by(seen.size, offset => {
      if marks.has(Mark { reader, offset }) { blank } else { seen[offset] }
    })
  })

  align.pair_like(aligned, readings[0], readings[1])
}

// Lines the readings of `aligned` up like `shape`, and notes the marks in their rows. One that
// would agree with the other reading gets a row to itself.
fn keep_apart(marks: Set<Mark>, shape: [Row], aligned: [Row]) -> List<Row> {
  claim reading(result, :first) == reading(aligned, :first)
  claim reading(result, :second) == reading(aligned, :second)

  (first, second) = (reading(aligned, :first), reading(aligned, :second))
  lined_up = align.pair_like(shape, first, second)
  var parted = List<Row>()
  for at, readers in readers_of(marks, lined_up) {
    row = lined_up[at]
    if row.is_agreed() and not readers.is_empty() {
      parted.extend([Row { ..row, second: none }, Row { ..row, first: none }])
    } else {
      parted.push(row)
    }
  }

  var noted = align.pair_like(parted, first, second)
  for at, readers in readers_of(marks, noted) { noted[at].refused_mark = readers.first() }
  noted
}

// Returns the readers that have one of these marks, for each row.
fn readers_of(marks: Set<Mark>, aligned: [Row]) -> List<List<Reader>> {
  var readers = List.filled(aligned.size, List<Reader>())
  for reader in Reader.all {
    var offset = 0
    for at, row in aligned {
      if row.seen_by(reader) is none { continue }
      if marks.has(Mark { reader, offset }) { readers[at].push(reader) }
      offset += 1
    }
  }

  readers
}

// Returns the refused marks that the user found just as their reader saw them.
pub fn confirmed(refused: Set<Mark>, pairing: Pairing, checked: [Answer]) -> Set<Mark> {
  readings = Reader.all.map(reader => reading(pairing.rows, reader))
  Set.of(checked.filter_map(answer => {
    seen = readings[Int(answer.reader)]
    is_turned = answer.reader == :second and pairing.are_opposed
    offset = if is_turned { seen.size - 1 - answer.offset } else { answer.offset }
    mark = Mark { reader: answer.reader, offset }
    if refused.has(mark) and seen[offset] == answer.pick { mark } else { none }
  }))
}

// A block in each reading, with the same bytes, and the aligned rows that take in both.
data Pin { first: Range, second: Range, rows: Range }

fn pin_of(sides: Sides, first: Range, second: Range) -> Pin? {
  if sides.first.bytes(first) != sides.second.bytes(second) { return none }
  start = min(sides.first.rows[first.start], sides.second.rows[second.start])
  end = max(sides.first.rows[first.end - 1], sides.second.rows[second.end - 1]) + 1
  Pin { first, second, rows: Range { start, end } }
}

// Pairs each pin's blocks row for row, unless it overlaps an earlier one.
fn pinned(sides: Sides, pins: [Pin], aligned: [Row]) -> List<Row> {
  var shape = List<Row>(), done = 0
  for pin in pins.sorted_by(each => each.rows.start) {
    if pin.rows.start < done { continue }
    around = pin.rows.of(aligned)
    anchor = Anchor {
      first: pin.first.start - sides.first.offset_at(pin.rows.start),
      second: pin.second.start - sides.second.offset_at(pin.rows.start),
      rows: pin.first.size(),
    }

    shape.extend(aligned[done..pin.rows.start])
    shape.append(align.pair_through(reading(around, :first), reading(around, :second), [anchor]))
    done = pin.rows.end
  }

  shape + aligned[done..]
}

// If a block ends in blank rows, the rest of a longer gap may have been put among them. A refused
// mark there would be taken for a fault in that block, so this pairs the block row for row.
pub fn clear_of_neighbors(
  refused: Set<Mark>,
  aligned: [Row],
  layout: Layout,
  way: Way,
) -> List<Row> {
  claim reading(result, :first) == reading(aligned, :first)
  claim reading(result, :second) == reading(aligned, :second)

  sides = Sides(aligned, layout, way)
  pins = sides.first.blocks.filter_map(ours => {
    tied = ours.start + try ours.of(sides.first.is_tied).find(true)
    theirs = try sides.second.block_at(sides.second.offset_at(sides.first.rows[tied]))
    pin_of(sides, ours, theirs)
  })

  crowded = pins.filter(pin => pin.rows.of(aligned).any(row => row.refused_mark is not none))
  keep_apart(refused, pinned(sides, crowded, aligned), aligned)
}

// A block that's partly in one reading may not be recovered, even if its mark is confirmed. So this
// lines such a block up with the other reading's nearest refused one, for the sake of its blank
// rows.
pub fn beside_twins(
  refused: Set<Mark>,
  confirmed: Set<Mark>,
  aligned: [Row],
  layout: Layout,
  way: Way,
) -> List<Row> {
  claim reading(result, :first) == reading(aligned, :first)
  claim reading(result, :second) == reading(aligned, :second)

  sides = Sides(aligned, layout, way)
  ours = refused_blocks(:first, sides.first, aligned, confirmed)
  theirs = refused_blocks(:second, sides.second, aligned, confirmed)
  for_ours = ours.patchy.filter_map(block => {
    nearest(theirs.unconfirmed.filter_map(twin => pin_of(sides, block, twin)), aligned, layout)
  })

  for_theirs = theirs.patchy.filter_map(block => {
    nearest(ours.unconfirmed.filter_map(twin => pin_of(sides, twin, block)), aligned, layout)
  })

  keep_apart(refused, pinned(sides, for_ours + for_theirs, aligned), aligned)
}

// Returns the pin with the fewest rows, of those that would move no agreed row but a blank one.
fn nearest(pins: [Pin], aligned: [Row], layout: Layout) -> Pin? {
  pins
    .filter(pin => pin.rows.of(aligned).all(row => agreed_role(row, layout) is none | some(:blank)))
    .min_by(pin => pin.rows.size())
}

// A patchy block's mark is confirmed, and it has rows that are in only one reading.
data Refused { patchy: List<Range> = [], unconfirmed: List<Range> = [] }

fn refused_blocks(reader: Reader, side: Side, aligned: [Row], confirmed: Set<Mark>) -> Refused {
  var found = Refused {}
  for block in side.blocks {
    rows = block.of(side.rows)
    at = rows.find_where(row => aligned[row].refused_mark == reader) else continue
    if not confirmed.has(Mark { reader, offset: block.start + at }) {
      found.unconfirmed.push(block)
    } else if aligned[rows[0]..rows[rows.size - 1] + 1].any(row => row.is_lone()) {
      found.patchy.push(block)
    }
  }

  found
}
