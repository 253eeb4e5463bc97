import random
import ./tapes { blank_rows }

fn noise(size: Size) -> List<u8> {
  var rng = random.new(7)
  rng.bytes(size)
}

test "the guide steps over a long stretch that one reading missed" {
  tape = noise(3000)
  torn = tape[..1000] + tape[2000..]
  expect centers(torn, tape)[500] == 500 and centers(torn, tape)[1500] == 2500
  expect centers(tape, torn)[2500] == 1500
}

test "a stuck hole doesn't hide the landmarks" {
  tape = noise(2000)
  hole = u8(1) << each(0..8)
  expect centers(tape[1000..].map(byte => byte | hole), tape)[500] == 1500
}

test "the same fault in two copies of a block isn't a landmark" {
  var first = List.filled_by(3000, at => u8(at % 30)), second = copy first
  first[305] = 0xff
  second[2705] = 0xff
  expect centers(first, second) == List.filled_by(3001, at => at)
}

test "the counts start at 0, never fall and stay inside the second reading" (cuts: List<u8>) {
  tape = noise(300)
  shuffled = cuts.first_items(10).flat_map(cut => copy tape[cut..][..40])
  counts = centers(tape, shuffled)
  expect counts.size == 301 and counts[0] == 0
  expect counts.is_sorted() and counts[300] <= shuffled.size
}

test "a tape that repeats itself is lined up by where its leader ends" {
  (blank, data) = (blank_rows(1000), List.filled_by(3000, at => u8(at % 30)))
  margin = blank[..10]
  counts = centers(blank + data + margin, margin + data + blank)
  expect counts[1000] == 10 and counts[3900] == 2910
}
