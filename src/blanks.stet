// Pairs up blocks that are too nearly blank for the alignment to notice.
//
// If the blank rows around such a block were read at different lengths, it costs less to take each
// reader's mark for a speck than to line the two up. Only the layout shows that it's a block.
// specks.stet says which of those pairs could as well be specks.
import ./align { Pairing, is_all_agreed }
import ./answers { Answer }
import ./filler { agreed_role, role_of }
import ./layout { Layout }
import ./parting
import ./rows { Reader, Row, Way, reading }
import ./sides { Side }
import ./sightings { distinct_blocks }
import ./specks { Mark }
import ./twins { pair_twins }

// Aligns the readings, and then lines up the blocks that both have whole. `given` is the way
// that the first ran, if the user knows it.
pub fn pair_up(
  first: [u8],
  second: [u8],
  layout: Layout,
  given: Way?,
  checked: [Answer] = [],
) -> Pairing {
  claim reading(result.rows, :first) == first
  claim reading(result.rows, :second) == if result.are_opposed { second.reversed() } else { second }
  claim if first == second { not result.are_opposed and is_all_agreed(result.rows) }

  // Without a mark, any two specks that cancel out would pass.
  plain = align.pair_up(first, second)
  if layout.mark.is_empty() or plain.rows.all(row => row.is_agreed()) { return plain }
  confirmed = parting.confirmed(checked, first, second, plain.are_opposed)
  paired = Pairing { ..plain, rows: pair_blocks(plain.rows, layout, given, confirmed) }
  if paired.rows.any(row => agreed_role(row, layout) == :data) { return paired }

  // With no data to line up, only the blocks show whether the readings run opposite ways.
  turned = if plain.are_opposed { copy second } else { second.reversed() }
  if_turned = parting.confirmed(checked, first, second, not plain.are_opposed)
  other = pair_blocks(align.pair_through(first, turned, []), layout, given, if_turned)
  if paired_blocks(other, layout, given) > paired_blocks(paired.rows, layout, given) {
    Pairing { rows: other, are_opposed: not plain.are_opposed }
  } else {
    paired
  }
}

fn pair_blocks(
  aligned: [Row],
  layout: Layout,
  given: Way?,
  confirmed: Set<Mark> = Set(),
) -> List<Row> {
  claim reading(result, :first) == reading(aligned, :first)
  claim reading(result, :second) == reading(aligned, :second)

  // Only a pairing shows which marks are out of place, so it's then made again without them.
  ways = possible_ways(aligned, layout, given)
  (first, second) = (reading(aligned, :first), reading(aligned, :second))
  var paired = pair_twins(aligned, layout, ways), refused = Set<Mark>()
  loop {
    marks = specks.out_of_place(paired, layout, ways, refused)
    if marks.is_empty() { break }
    refused.extend(marks)
    shape = pair_twins(parting.without(refused, aligned, layout), layout, ways)
    paired = parting.unpaired(refused, shape, first, second)
  }

  if refused.is_empty() { return paired }
  for way in ways {
    cleared = parting.clear_of_neighbors(paired, layout, way)
    paired = parting.unpaired(refused, cleared, first, second)
    twinned = parting.beside_twins(confirmed, paired, layout, way)
    paired = parting.unpaired(refused, twinned, first, second)
  }

  paired
}

// Counts the blocks that both readings have, first with those that were refused and then without.
fn paired_blocks(aligned: [Row], layout: Layout, given: Way?) -> (Int, Int) {
  counts = possible_ways(aligned, layout, given).map(way => {
    first = Side(aligned, :first, layout, way)
    second = Side(aligned, :second, layout, way)
    (
      min(matched_count(first, aligned), matched_count(second, aligned)),
      min(first.paired_count(), second.paired_count()),
    )
  })

  (counts.sum(count => count.0), counts.sum(count => count.1))
}

fn matched_count(side: Side, aligned: [Row]) -> Int {
  side.paired_count() + side.unpaired().count(block => {
    block.of(side.rows).any(at => aligned[at].refused_mark is not none)
  })
}

// Returns the way that the rows run, or both ways if no block shows it. The wrong one would take
// a speck just before a block for a blank block.
fn possible_ways(aligned: [Row], layout: Layout, given: Way?) -> List<Way> {
  if given is some(way) { return [way] }
  lead = blocks_with_data(aligned.reversed(), layout) - blocks_with_data(aligned, layout)
  if lead == 0 { [:forward, :reversed] } else if lead > 0 { [:reversed] } else { [:forward] }
}

fn blocks_with_data(aligned: [Row], layout: Layout) -> Int {
  Reader.all.sum(reader => {
    seen = reading(aligned, reader)
    distinct_blocks(seen, layout, :forward)
      .count(block => block.of(seen).count(byte => role_of(byte, layout) != :blank) >= 2)
  })
}
