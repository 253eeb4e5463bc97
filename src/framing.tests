import random
import ./align
import ./tapes { blank_rows, punch, sealed, with_flip, with_repeat, without }

const plain = Layout { sizes: [10], checksum: :sum }

fn framed(first: [u8], second: [u8], layout: Layout) -> List<Span> {
  find_blocks(align.pair_up(first, second).rows.map(row => Slot(row, 0)), layout, 4096).spans
}

// Gives the number of rows in each span, after its kind unless it's a block.
fn sketch(first: [u8], second: [u8], layout: Layout = plain) -> Text {
  framed(first, second, layout)
    .map(span => {
      "{if span.kind == :block { "" } else { span.kind.name }}{span.frame.size()}"
    })
    .join(" ")
}

test "blocks are found between leaders and gaps" {
  layout = Layout { ..plain, leader: 0x80, gap: 0 }
  tape = punch(layout, 2)
  expect sketch(tape, tape, layout) == "filler20 10 filler3 10 filler20"
  expect sketch(with_flip(tape, 3), tape[9..], layout) == "filler20 10 filler3 10 filler20"
}

test "a block takes in its repeated rows and keeps its dropped ones" {
  tape = punch(plain, 3)
  expect sketch(with_repeat(tape, 9), without(tape, 20)) == "11 10 10"
}

test "a block that fails in both readings keeps its place" {
  tape = with_flip(punch(plain, 3), each(0, 15, 29))
  expect sketch(tape, tape) == "10 10 10"
}

test "the blocks are found again after both readers lose or repeat the same rows" {
  tape = punch(plain, 7)
  expect sketch(without(tape, 34), without(tape, 34)) == "10 10 10 9 10 10 10"
  expect sketch(with_repeat(tape, 34), with_repeat(tape, 34)) == "10 10 10 11 10 10 10"
  expect sketch(without(tape, 32, 5), without(tape, 32, 5)) == "10 10 10 stray5 10 10 10"
}

test "a title in the leader is stray" {
  // Without a mark, a title this short can't be told from a damaged block and two blank ones.
  layout = Layout { ..plain, leader: 0, mark: [2] }
  tape = blank_rows(5) + "FOCAL-69".bytes + punch(layout, 3)
  expect sketch(tape, tape, layout) == "filler5 stray28 10 10 10 filler20"
}

test "blank blocks in the middle of a tape are blocks" {
  layout = Layout { ..plain, leader: 0 }
  tape = punch(plain, 2) + blank_rows(300) + punch(plain, 2, seed: 2)
  expect sketch(tape, tape, layout) == List.filled(34, "10").join(" ")
}

test "blocks may have several sizes" {
  layout = Layout { ..plain, sizes: [10, 4] }
  tape = punch(layout, 2) + sealed([1, 2, 3], layout)
  expect sketch(tape, without(tape, 21), layout) == "10 10 4"
}

test "chance passes in junk aren't blocks" {
  var rng = random.new(3)
  junk = rng.bytes(3000)
  expect sketch(junk, junk) == "stray3000"
}

test "a block has rivals only if it could lie elsewhere" {
  layout = Layout { sizes: [4], checksum: :xor, leader: 0 }
  firm: [u8] = [0, 0, 1, 2, 4, 7, 0, 0]
  expect framed(firm, firm, layout)[1].rivals == []

  loose: [u8] = [0, 0, 0, 2, 4, 6, 0, 0]
  expect framed(loose, loose, layout)[1] == Span {
    kind: :block,
    frame: Range { start: 2, end: 6 },
    rivals: [:close(Range { start: 3, end: 7 })],
  }
}

test "the spans cover any rows once each" (first: List<u8>, second: List<u8>, gap: u8?) {
  layout = Layout { sizes: [2, 5], checksum: :xor, leader: 0, gap }
  var covered = 0
  for span in framed(first, second, layout) {
    expect covered == span.frame.start < span.frame.end
    covered = span.frame.end
  }

  expect covered == align.pair_up(first, second).rows.size
}

test "a reader that's stuck on one row doesn't make the search slow" {
  layout = Layout { sizes: [2, 5], checksum: :xor, leader: 0, gap: 0 }
  (first, second) = ("every node on the best path was reached", "a".repeat(4223))
  expect framed(first, second, layout).last()?.frame.end == align.pair_up(first, second).rows.size
}

test "a reader that stalls between blocks for a long time doesn't hide them" {
  tape = punch(plain, 3)
  expect sketch(tape[..10] + List.filled(200, tape[9]) + tape[10..], tape) == "210 10 10"
}
