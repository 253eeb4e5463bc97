// Pairs up blocks that are too nearly blank for the alignment to notice.
//
// If the blank rows around such a block were read at different lengths, it costs less to take each
// reader's mark for a speck than to line the two up. Only the layout shows that it's a block.
//
// twins.stet lines such blocks up, specks.stet refuses the pairs that could as well be specks, and
// parting.stet keeps those apart.
import ./align { Pairing, is_all_agreed }
import ./answers { Answer }
import ./filler { agreed_role, role_of }
import ./layout { Layout }
import ./parting
import ./rows { Reader, Row, Way, reading }
import ./sides { Side }
import ./sightings { distinct_blocks }
import ./specks { Mark }
import ./twins { pair_twins }

// Aligns the readings, and then lines up the blocks that both have whole. `given` is the way
// that the first ran, if the user knows it.
pub fn pair_up(
  first: [u8],
  second: [u8],
  layout: Layout,
  given: Way?,
  checked: [Answer] = [],
) -> Pairing {
  claim reading(result.rows, :first) == first
  claim reading(result.rows, :second) == if result.are_opposed { second.reversed() } else { second }
  claim if first == second { not result.are_opposed and is_all_agreed(result.rows) }

  // Without a mark, any two specks that cancel out would pass.
  plain = align.pair_up(first, second)
  if layout.mark.is_empty() or plain.rows.all(row => row.is_agreed()) { return plain }
  paired = pair_blocks(plain, layout, given, checked)
  if paired.rows.any(row => agreed_role(row, layout) == :data) { return paired }

  // With no data to line up, only the blocks show whether the readings run opposite ways.
  turned = if plain.are_opposed { copy second } else { second.reversed() }
  opposite = Pairing {
    rows: align.pair_through(first, turned, []),
    are_opposed: not plain.are_opposed,
  }

  other = pair_blocks(opposite, layout, given, checked)
  if paired_blocks(other.rows, layout, given) > paired_blocks(paired.rows, layout, given) {
    other
  } else {
    paired
  }
}

fn pair_blocks(plain: Pairing, layout: Layout, given: Way?, checked: [Answer] = []) -> Pairing {
  claim reading(result.rows, :first) == reading(plain.rows, :first)
  claim reading(result.rows, :second) == reading(plain.rows, :second)
  claim result.are_opposed == plain.are_opposed

  // Only a pairing shows which marks are out of place, so it's then made again without them.
  ways = possible_ways(plain.rows, layout, given)
  var paired = pair_twins(plain.rows, layout, ways), refused = Set<Mark>()
  loop {
    marks = specks.out_of_place(paired, layout, ways, refused)
    if marks.is_empty() { break }
    refused.extend(marks)
    paired = parting.pair_twins_without(refused, plain.rows, layout, ways)
  }

  // That took no notice of the refused marks, so the blocks around them may need lining up again.
  if not refused.is_empty() {
    confirmed = parting.confirmed(refused, plain, checked)
    for way in ways {
      paired = parting.clear_of_neighbors(refused, paired, layout, way)
      paired = parting.beside_twins(refused, confirmed, paired, layout, way)
    }
  }

  Pairing { rows: paired, are_opposed: plain.are_opposed }
}

// Counts the blocks that both readings have, first with those that were refused and then without.
fn paired_blocks(aligned: [Row], layout: Layout, given: Way?) -> (Int, Int) {
  counts = possible_ways(aligned, layout, given).map(way => {
    (first, second) = (Side(aligned, :first, layout, way), Side(aligned, :second, layout, way))
    (ours, theirs) = (first.paired_count(), second.paired_count())
    with_refused =
      min(ours + refused_count(first, aligned), theirs + refused_count(second, aligned))
    (with_refused, min(ours, theirs))
  })

  (counts.sum(count => count.0), counts.sum(count => count.1))
}

fn refused_count(side: Side, aligned: [Row]) -> Int {
  side.unpaired()
    .count(block => block.of(side.rows).any(at => aligned[at].refused_mark is not none))
}

// Returns the way that the rows run, or both ways if no block shows it. The wrong one would take
// a speck just before a block for a blank block.
fn possible_ways(aligned: [Row], layout: Layout, given: Way?) -> List<Way> {
  if given is some(way) { return [way] }
  lead = blocks_with_data(aligned.reversed(), layout) - blocks_with_data(aligned, layout)
  if lead == 0 { [:forward, :reversed] } else if lead > 0 { [:reversed] } else { [:forward] }
}

fn blocks_with_data(aligned: [Row], layout: Layout) -> Int {
  Reader.all.sum(reader => {
    seen = reading(aligned, reader)
    distinct_blocks(seen, layout, :forward)
      .count(block => block.of(seen).count(byte => role_of(byte, layout) != :blank) >= 2)
  })
}
