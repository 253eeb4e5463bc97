# Two Reads of Paper Tape

`tworeads` recovers a punched tape from two faulty readings of it. It lines the readings up around
their dropped and repeated rows, and turns one around if it ran backward. Where they disagree, it
tries each alternative against the block's checksum. It writes the recovered tape, and a record of
where each byte came from.

## Recovering a tape
You need the two readings, and a short description of the tape. A reading is a file with one byte
for each row, in which hole 1 is the least significant bit. To try the example, run these commands
in the project's folder:

    stet build -o tmp/tworeads
    tmp/tworeads example/first.bin example/second.bin example/tape.txt --out tmp/tape.bin --record tmp/tape.csv

The second one prints this summary:

    Direction: the second reading is reversed
    Rows: 162 the same, 10 different, 11 in only one reading
    Unreliable holes: hole 3 (differs in 9 rows)
    Faults in the 129 rows that could be checked:
                      first reader  second reader
      missed hole 3              9              0
      dropped a row              1              1
      repeated a row             0              1
      missed hole 7              0              1
    Blocks: 1 intact, 3 recovered, 1 unresolved
      block 1, 32 bytes at 12: recovered, 1 of 64 alternatives passed
      block 2, 32 bytes at 44: recovered, 1 of 1 alternative passed
      block 3, 32 bytes at 76: recovered, 1 of 16 alternatives passed
      block 5, 32 bytes at 140: unresolved, it fails its checksum
    Wrote 182 bytes. Disputed bytes in the unresolved parts are guesses.

It exits with 1, because block 5 is unresolved.

| Exit code | Meaning |
|-|-|
| 0 | Every block passes its checksum. The data can still be wrong in the ways that "Limits" lists. |
| 1 | Something is unresolved, no block was found, or the readings run opposite ways and the direction is only assumed. |
| 2 | The input is bad, and nothing was written. |
| 3 | An output couldn't be written. |

| Option | What it does |
|-|-|
| `--data FILE` | It also saves just the blocks' data, without their marks and checksums. That file doesn't show what's unresolved or left out, so read the summary if the exit code is 1. |
| `--direction forward` or `reversed` | It says which way the first reading ran, and is followed even against the checksums. The second's direction is still found from how the two line up. |
| `--max-alternatives N` | It leaves a block unresolved if it has more alternatives than this. The default is 4,096. |
| `--worklist` and `--checked FILE` | They let you finish a tape by eye, as described below. |

## Describing the tape
The example's description says that each block has 32 rows, starts with `02` and ends with a CRC:

    size 32
    mark 02
    checksum crc16-xmodem
    leader 00

Write one setting on each line. Only `size` and `checksum` are required, and `#` starts a comment.

| Setting | Meaning |
|-|-|
| `size 64` | The rows in a block, with its mark and checksum. List several if they vary, as in `size 64 20`, since a length that a block states isn't read. |
| `checksum sum` | What ends each block. See below. |
| `holes 5` | The holes in a row, from 5 to 8. The default is 8. |
| `mark 01 00` | The bytes, in hex, that every block starts with. |
| `skip 2` | How many of a block's first rows the checksum leaves out. By default it covers the mark too. |
| `leader 00` | The byte that fills the tape before the first block and after the last. |
| `gap 00` | The byte that fills the tape between blocks. |

`sum` is one row that holds the sum of the others, `zero-sum` one that brings the total to zero, and
`xor` one that holds their exclusive or. Sums wrap at the width of a row. `crc16-arc` is two rows
with the low byte first, and `crc16-xmodem` two with the high byte first. Both CRCs need 8 holes.

The leader, the trailer and the gaps are called *filler*, and no checksum covers them. A *speck* is
a hole that a reader saw there by mistake.

## Reading the record
The record is a CSV file with a line for each aligned row. It gives the `offset` and `byte` in the
output, that byte's `source`, `block` and `status`, and the offset and byte in each reading's file.

The source is `both`, `first`, `second`, `mixed` (some holes from each), `omitted` (only one reader
saw the row, and it was left out) or `checked` (your answer). The status is one of these:

| Status | Meaning |
|-|-|
| `intact` | The readings agree, and pass the checksum. |
| `recovered` | They disagree, and exactly one alternative passes. |
| `filler` | The row is in the leader, the trailer or a gap. |
| `unresolved:ambiguous` | Several alternatives pass. |
| `unresolved:none_pass` | None passes. |
| `unresolved:too_many` | There are too many to try. |
| `unresolved:wrong_size` | None has a block's size, as when both readers dropped the same row. |
| `unresolved:one_reading` | Each of the block's rows is in only one reading. |
| `unresolved:unsure_ends` | One passes, but the block could start or end elsewhere, with another answer or other data. |
| `unresolved:unsure_order` | One passes, but so do other bytes if the readings are lined up another way, with no more disputed rows. |
| `unresolved:stray` | No block could be placed here. It may be a title, a tear, heavy damage, or something that a reader saw in filler and that may be data. |

## Checking rows by eye
`--worklist` adds the rows that are worth looking at under each unresolved block:

      block 2, 8 bytes at 14: unresolved, 2 of 8 alternatives passed
        look at first 15: 55 or 54
        look at second 17: none or 50

Each line names a row by its offset in one reading's file, and gives what the first and second
readers saw. An `ambiguous` block lists the rows on which its passing alternatives differ. One
that's `none_pass`, `too_many`, `unsure_ends` or `unsure_order` lists its disputed rows that you
haven't checked.

Look at those rows on the tape, write what you find in a file, and run again with `--checked FILE`:

    first 15 54
    second 20 none  # The reader stalled here, so this row is an extra one.

Each answer has a reading, an offset and the true byte in hex, or `none` if the tape has no such
row. It's written even if neither reader saw that byte, but the checksum still decides whether the
block is recovered. An answer can't change a byte on which the readings agree, or remove a row that
both readers saw.

A block that's blank but for one hole looks just like a speck. If the readings put such a mark in
places more than 8 rows apart, the filler there is stray. The record has both marks' offsets, and
your answer for either of them settles it.

## Limits
**These can give wrong data with an exit code of 0.**
- A wrong alternative can be the only one to pass, if both readers made the same mistake in a block.
  With a checksum of eight holes, each one that's tried has 1 chance in 256. In simulated blocks of
  128, with each reader wrong in 1 row in 70, 2 of 703 recovered blocks were wrong. At 1 row in 25,
  3 of 36 were. A lower `--max-alternatives` takes less of that risk.
- Two reversed readings stay backward if their blocks pass both ways. That's common with `xor` or
  `zero-sum` and no mark, so give `--direction` for such a tape. Holes that are mirrored from left
  to right aren't detected.
- With no mark, a blank block beside filler is missing from the data.
- A nearly blank block can be taken for specks, and lost. That happens if the tape has no mark, or
  if a reader misread the block and only one of its rows differs from filler. It also happens if the
  block ends in the mark's first byte and touches the next block, and one reader dropped that row.
- A zero that both readers dropped can go unnoticed, even with a mark. One that both repeated can
  too, and either may be blamed on another block. A block that both readers skipped leaves no trace.
- If one reader dropped a zero and the other saw a speck among the same zeros, the block may pass
  with a row of filler in it.
- Two specks like the mark, one from each reader, make an intact block if they're within 8 rows of
  the same distance from another block, or if the tape has no other. An answer that the row is blank
  is then refused. The other block may be specks too, so four with the same spacing make two blocks.
- If you confirm both of two marks that are too far apart, the data gets two blocks. So confirm just
  one if they're the same hole in the tape.
- Blocks with only about three punched rows can be lined up wrongly, if their gaps were read a whole
  block longer or shorter. One can then be written twice, and a blank one lost.
- With several sizes, a block that ends in filler's byte can be taken for a shorter one. With no
  mark, so can one that starts with it. A block can also be taken for several shorter ones that
  pass in the same rows. `--out` is then right, but `--data` loses some bytes.
- Between a repeat and a drop, a worklist's offset can name either of two rows, so an answer can go
  to the wrong one.
- Two readings that each have only part of the tape, and share just a few blocks, may be paired
  wrongly.
- In `--out`, filler may be a few rows too long or short, or have a speck in a row that both readers
  misread.

**These leave some of the tape unresolved.**
- A short title can be taken for a failing block, and go into the data.
- Even faultless readings can give `unsure_ends`, mostly if the tape has no mark and a block starts
  or ends with filler's byte. No answer clears that.
- Two repeats or drops close together can leave a block that true answers can't finish.
- The worklist has nothing for stray rows, or for a block that's `wrong_size` or `one_reading`. No
  answer can add a row that both readers dropped, or mend one that they misread alike.
- An answer that's none of its row's choices gives the block new alternatives, so it may need
  another worklist.
- A gap stays stray if one reader saw a passing block in it with two or more punched rows, even if
  you find all its rows blank.
- A confirmed mark's block can be `unsure_ends` until the other mark is checked. Confirming one can
  also get a nearby `none` refused.
- A confirmed mark's block can stay `one_reading` among other blank blocks, though it's in the data.

**Some tapes are slow.** A full reel of 120,000 rows, in blocks of 128, takes 2 to 8 seconds. Each
size that's listed adds to that, and with 250 sizes it takes over two minutes and 4 GB. Long blocks
beside long leaders or gaps can take minutes.

## What's proved
**It isn't proved that the readings are lined up rightly, or that the blocks are found in the right
places.** The proofs are about the rows as they were paired and the blocks as they were placed, so
they leave room for the limits above. They hold for every input that isn't refused, but don't say
that a run ends or never panics.

- Every row of both readings is used once and in order, and identical readings are paired row for
  row.
- `--direction` is followed. With `xor` or `zero-sum` and no `mark` or `skip`, the checksums are
  never said to show the direction.
- A byte on which the aligned readings agree is never changed. Nothing is made up: each hole is as
  a reader saw it or as you answered, and a row is only left out if a reader didn't see it.
- An unchecked row's choices are what each reader saw, and those bytes with any of their unreliable
  holes as the other reader saw them.
- A block is only intact or recovered if what's written passes, no alternative with other bytes
  does, and it's within `--max-alternatives`. It's only intact if the readings agree on all of it.
- A block that both readings have, with one passing answer within that limit, is resolved unless
  it's `unsure_ends` or `unsure_order`. The first needs an overlapping place with other bytes or too
  many alternatives, and the second needs a disputed row that you haven't checked. Each other status
  of a block means what the table says.
- Filler holds no data that the readings agree on or that you checked, and no unchecked speck in a
  row that only one reader saw. On a tape with a mark, it hides no passing block that either reader
  saw with two punched rows, or that both saw with one once your answers are put in.
- Each answer is written as you gave it, and the record calls just those rows checked.
- The worklist chooses the rows described above. Once you've checked those of an ambiguous block,
  at most one of the alternatives that it had passes.
- The record lists every byte of both readings and of the output once, with its true offset, source,
  block and status.
- The data is each block's recovered bytes, less its mark and checksum, once and in order. Asking
  for it changes no other file, and only adds to the end of the summary.
- The outputs are made from the files and options that you gave, and nothing else is saved. An exit
  code of 0 or 1 means what the table says, and that every output was saved before the summary was
  printed, unless you asked for `--help`. With 2, nothing was saved.

One rule is checked on every run: no file is saved until the system has said that it isn't an input
or an earlier output. That can't cover a file that another program moves or links in the meantime.

## What's only tested
- The test of a block's size, mark and checksum is compared with checksums that are worked out
  separately. The proofs take it as given.
- The alignment, the direction and the blocks' places are tested on many kinds of damaged tape. The
  proofs would allow a whole tape to be stray, so tests require a lightly damaged one to be
  resolved.
- Finding every block that's `unsure_ends` or `unsure_order` is tested against slow searches that
  list every way to cut the bytes, and every line-up.
- Pairing blank blocks, telling them from specks, and settling them by your answers are tested on
  generated tapes.
- Examples test the readers' habits, the guesses in unresolved parts and in filler, reading the
  description and the answers, and refusing bad input. They also test the record's header, the
  summary's words and counts, and how the worklist names its rows.
- Simulations test that each output is whole, and the inputs unharmed, after a kill, a power cut or
  a failing disk.

NOTES.md has the rules that must always hold, and the finer ones that this page leaves out.
