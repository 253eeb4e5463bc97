const marked = Layout { sizes: [4], checksum: :sum, mark: ['A'], skip: 1, leader: 0, gap: 0 }

// A dot is a blank row, and a dash is a row that the reading doesn't have. It takes the readings as
// they're drawn, and draws them again as they're paired.
fn paired(first: Str, second: Str, given: Way? = :forward) -> (Text, Text) {
  aligned =
    List.filled_by(first.size, at => Row { first: read(first[at]), second: read(second[at]) })
  after = pair_blocks(Pairing { rows: aligned, are_opposed: false }, marked, given).rows
  (drawn(after, :first), drawn(after, :second))
}

fn read(symbol: u8) -> u8? {
  match symbol {
    '-' => none
    '.' => 0
    else => symbol
  }
}

fn drawn(aligned: [Row], reader: Reader) -> Text {
  aligned.map(row => "{Char(row.seen_by(reader) else '-')}").join("").replace("\0", ".")
}

test "a blank block is paired row for row, whichever way it runs" {
  expect paired("x...A.....y", "x..A......y") == ("x...A....-.y", "x.-.A......y")
  expect paired("x.....A...y", "x......A..y", :reversed) == ("x.-....A...y", "x......A.-.y")
}

test "a run of blank blocks that was paired a block out is moved back, even if one is damaged" {
  expect paired("xA...A.s.A.......y", "x....A...A...A...y")
    == ("x----A...A.s.A.......y", "x....A...A...A...----y")
}

test "a block is paired with the nearest, if one reader saw a speck like it too" {
  expect paired("xA........A....y", "x........A.....y")
    == ("xA........A....-y", "x-........A.....y")
}

test "marks stay apart unless both begin whole blocks, with no agreed data between them" {
  (first, second) =
    each(("x.A....y", "x....A.y"), ("x.A..s...y", "x..A.....y"), ("xA...y....z", "x....yA...z"))

  expect paired(first, second) == ("{first}", "{second}")
}

test "if no block shows the direction, both are tried" {
  expect paired("x.....A.y", "x....A..y", none) == ("x.....A.-y", "x.-...A..y")
}

test "with nothing but blank blocks, they show whether the readings run opposite ways" {
  (first, second) = ("..A....A.....".bytes.filter_map(read), "..A......A...".bytes.filter_map(read))
  expect not pair_up(first, second, marked, :forward).are_opposed
  expect pair_up(first, second.reversed(), marked, :forward).are_opposed
}

test "a mark that's the leader's byte isn't left paired with the other reading's trailer" {
  layout = Layout { ..marked, leader: 'A' }
  first = "AAAAxyk.A....AAAAAAAA".bytes.filter_map(read)
  second = "AAAAxyk.......A...AAA".bytes.filter_map(read)
  aligned = pair_up(first, second, layout, :forward).rows
  expect aligned.count(row => row.is_agreed()) == 4 + 3 + 1 + 4 + 3
}
