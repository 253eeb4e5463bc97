// Tells two specks, one from each reader, from a block that's blank but for one hole.
//
// Such a block is just a mark and some filler. All that shows it to be real is that both readings
// put it at about the same distance from a block beside it.
import ./filler { agreed_role, role_of }
import ./layout { Layout }
import ./range { Range }
import ./rows { Reader, Row, Way, reading }
import ./sightings { distinct_blocks }
import ./slots { Slot }

// How many rows the readings may differ by, in the distance between two blocks.
const max_drift = 8

// The one punched row of a block, in one reading. Its offset is in the order of the aligned rows.
pub data Mark { reader: Reader, offset: Int }

// A punched row of a block that both readings have, by its offset in each.
data Post { first: Int, second: Int, could_be_specks: Bool = false }

// What the distance test needs to know of the tape. The arrays have an item for each reader.
type Survey {
  readings: [List<u8>; 2],
  places: [List<Int>; 2],         // How far along the tape each byte is.
  marks: Map<Mark, List<Range>>,  // The one-hole blocks that have each mark.
  has_other_blocks: Bool,
}

// `ways` has each way that the rows may run.
fn Survey.new(aligned: [Row], layout: Layout, ways: [Way]) -> Survey {
  readings = [reading(aligned, :first), reading(aligned, :second)]
  var marks = Map<Mark, List<Range>>(), has_other_blocks = false
  for reader in Reader.all {
    seen = readings[Int(reader)]
    for block in ways.flat_map(way => distinct_blocks(seen, layout, way)) {
      at = only_hole(block.of(seen), layout) else {
        has_other_blocks = true
        continue
      }

      offset = block.start + at
      if is_end_of_leader(seen, offset, layout) { continue }
      marks.get_or_insert(Mark { reader, offset }, []).push(block)
    }
  }

  places = [places_of(readings[0], layout), places_of(readings[1], layout)]
  Survey { readings, places, marks, has_other_blocks }
}

// A stall on data takes the reader no further along the tape.
fn places_of(seen: [u8], layout: Layout) -> List<Int> {
  var places = List<Int>(), place = 0
  for at, byte in seen {
    place += Int(seen.get(at - 1) != byte or role_of(byte, layout).may_be_filler)
    places.push(place)
  }

  places
}

// That passes as a block too, if the mark is the leader's byte.
fn is_end_of_leader(seen: [u8], at: Int, layout: Layout) -> Bool {
  seen[at] == layout.leader
    and (seen.get(at - 1) == layout.leader or seen.get(at + 1) == layout.leader)
}

// Returns the row that has the block's one hole, if it's blank but for that.
fn only_hole(block: [u8], layout: Layout) -> Int? {
  at = try block.find_where(byte => role_of(byte, layout) != :blank)
  is_alone = block[at + 1..].all(byte => role_of(byte, layout) == :blank)
  if is_alone and block.any(byte => (byte ^ block[at]).count_ones() == 1) { at } else { none }
}

// Returns whether this is a mark, and the other reading has just specks in its block's rows. `twin`
// is the row that it's paired with.
fn Survey.could_be_speck(self, mark: Mark, twin: Mark, layout: Layout) -> Bool {
  (other, shift) = (@readings[Int(twin.reader)][..], twin.offset - mark.offset)
  @marks.get(mark) is some(blocks) and blocks.any(block => {
    rows = other[max(block.start + shift, 0)..min(block.end + shift, other.size)]
    rows.all(byte => [layout.leader, layout.gap].any(filler => {
      filler is some(blank) and (blank ^ byte).count_ones() <= 1
    }))
  })
}

fn Survey.drift(self, from: Post, to: Post) -> Int {
  in_first = @places[0][to.first] - @places[0][from.first]
  in_second = @places[1][to.second] - @places[1][from.second]
  (in_first - in_second).abs()
}

fn Survey.posts(self, paired: [Row], layout: Layout, ways: [Way]) -> List<Post> {
  in_blocks = ways.map(way => rows_in_blocks(paired, layout, way))
  var posts = List<Post>(), i = 0, j = 0
  for at, row in paired {
    if agreed_role(row, layout) is some(role) {
      (ours, theirs) = (Mark { reader: :first, offset: i }, Mark { reader: :second, offset: j })

      // No mark is blank, so most rows of a blank tape needn't be looked up.
      could_be_specks = role != :blank
        and (@could_be_speck(ours, theirs, layout) or @could_be_speck(theirs, ours, layout))
      is_data = not role.may_be_filler and in_blocks.any(rows => rows[at])
      if could_be_specks or is_data { posts.push(Post { first: i, second: j, could_be_specks }) }
    }

    i += Int(row.first is not none)
    j += Int(row.second is not none)
  }

  posts
}

// Returns whether each row is near enough after a mark to be in a block, as a title isn't.
fn rows_in_blocks(paired: [Row], layout: Layout, way: Way) -> List<Bool> {
  longest = layout.sizes.max() else panic("a block has a size")
  var is_in_block = List.filled(paired.size, false), rows_left = 0
  for step in 0..paired.size {
    at = if way == :reversed { paired.size - 1 - step } else { step }
    row = paired[at]
    if row.first == layout.mark[0] or row.second == layout.mark[0] { rows_left = longest }
    is_in_block[at] = rows_left > 0
    rows_left -= Int(not row.is_lone())
  }

  is_in_block
}

// Returns the marks that mustn't be paired, if any that are paired are out of place. Those that are
// `refused` already aren't paired, and aren't returned.
pub fn out_of_place(paired: [Row], layout: Layout, ways: [Way], refused: Set<Mark>) -> List<Mark> {
  survey = Survey(paired, layout, ways)
  posts = survey.posts(paired, layout, ways)

  // A tape's only block has no neighbor to be measured from.
  if posts.size == 1 and not survey.has_other_blocks { return [] }

  // Each run of posts that are out of place ends at one that isn't, or at the end of the tape.
  var found = List<Mark>(), start = 0
  for end in 0..=posts.size {
    if end < posts.size and not survey.is_in_place(posts, end) { continue }
    if start < end {
      found += survey.left_over(posts.get(start - 1), posts[start..end], posts.get(end), refused)
    }

    start = end + 1
  }

  found
}

fn Survey.is_in_place(self, posts: [Post], at: Int) -> Bool {
  not posts[at].could_be_specks or [at - 1, at + 1].any(beside => {
    posts.get(beside) is some(neighbor) and @drift(neighbor, posts[at]) <= max_drift
  })
}

// A real block may have been paired with a speck, or have two for its neighbor. So this pairs the
// marks between two posts again, working in from each, and returns those that are left.
fn Survey.left_over(
  self,
  before: Post?,
  misplaced: [Post],
  after: Post?,
  refused: Set<Mark>,
) -> List<Mark> {
  ours = @marks_between(:first, before?.first, after?.first, refused)
  theirs = @marks_between(:second, before?.second, after?.second, refused)
  early = @chain(before, ours, theirs)
  reached = early.last() else Post { first: -1, second: -1 }
  late = @chain(
    after,
    ours.filter(offset => offset > reached.first).reversed(),
    theirs.filter(offset => offset > reached.second).reversed(),
  )

  kept = Set.of((early + late).flat_map(post => post.marks()))
  suspects = misplaced.flat_map(post => post.marks())
  all = suspects
    + ours.map(offset => Mark { reader: :first, offset })
    + theirs.map(offset => Mark { reader: :second, offset })
  left = all.filter(mark => not kept.has(mark))

  // Something has to be refused, or the next pairing would be the same.
  if left.is_empty() { suspects } else { left }
}

fn Post.marks(self) -> List<Mark> {
  [Mark { reader: :first, offset: @first }, Mark { reader: :second, offset: @second }]
}

// Returns the offsets of a reader's marks between two others, or the reading's ends.
fn Survey.marks_between(
  self,
  reader: Reader,
  low: Int?,
  high: Int?,
  refused: Set<Mark>,
) -> List<Int> {
  var offsets = List<Int>()
  for offset in (low else -1) + 1..(high else @readings[Int(reader)].size) {
    mark = Mark { reader, offset }
    if @marks.has(mark) and not refused.has(mark) { offsets.push(offset) }
  }

  offsets
}

// Pairs each mark that's in place after the last that was paired. The offsets lead away from
// `from`.
fn Survey.chain(self, from: Post?, ours: [Int], theirs: [Int]) -> List<Post> {
  var last = from else return []
  var chained = List<Post>(), used = 0
  for first in ours {
    nearest = theirs[used..].find_min_by(second => @drift(last, Post { first, second })) else break
    next = Post { first, second: theirs[used + nearest] }
    if @drift(last, next) > max_drift { continue }
    chained.push(next)
    last = next
    used += nearest + 1
  }

  chained
}

// Returns whether each row has a refused mark that may still be a block. It may if the other
// reading has one too, with no agreed data between them, and the user has checked neither.
pub fn doubted_rows(tape: [Slot], layout: Layout) -> List<Bool> {
  var is_doubted = List<Bool>(), readers = List<Reader?>()
  for at, slot in tape {
    readers.push(if slot.is_open() { slot.row.refused_mark } else { none })
    if at == tape.size - 1 or agreed_role(slot.row, layout) == :data {
      has_both = Reader.all.all(reader => readers.has(reader))
      is_doubted += readers.map(reader => has_both and reader is not none)
      readers.clear()
    }
  }

  is_doubted
}
