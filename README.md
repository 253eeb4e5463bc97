# Two Reads of Paper Tape

`tworeads` recovers a punched tape from two faulty readings. It turns a reversed reading around,
aligns the two around dropped and repeated rows, finds each reader's habits, and tries the disputed
alternatives of each block against its checksum.

    stet build -o tmp/tworeads
    tmp/tworeads example/first.bin example/second.bin example/tape.txt --out tmp/tape.bin --record tmp/tape.csv

That prints:

    Direction: the second reading is reversed
    Rows: 162 the same, 10 different, 11 in only one reading
    Unreliable holes: hole 3 (differs in 9 rows)
    Faults in the 129 rows that could be checked:
                      first reader  second reader
      missed hole 3              9              0
      dropped a row              1              1
      repeated a row             0              1
      missed hole 7              0              1
    Blocks: 1 intact, 3 recovered, 1 unresolved
      block 1, 32 bytes at 12: recovered, 1 of 64 alternatives passed
      block 2, 32 bytes at 44: recovered, 1 of 1 alternative passed
      block 3, 32 bytes at 76: recovered, 1 of 16 alternatives passed
      block 5, 32 bytes at 140: unresolved, it fails its checksum
    Wrote 182 bytes. Disputed bytes in the unresolved parts are guesses.

A reading has one byte for each row, and hole 1 is the least significant bit. A block with more than
4,096 alternatives is left unresolved, and `--max-alternatives N` changes that. A full reel of
120,000 rows, in blocks of 128, takes 2 to 8 seconds. Each size that's listed adds to that, and with
250 sizes it takes over two minutes and 4 GB.

`--direction forward` or `--direction reversed` says which way the first reading ran. It's followed
even if the checksums point the other way. The second's is still found from how the two line up.

The exit code is 0 if every block passes, 2 for bad input and 3 if an output couldn't be written.
It's 1 if anything is unresolved, if no block was found, or if the readings run opposite ways and
the direction is assumed.

No checksum covers the leader, the trailer and the gaps. A row there that only one reader saw is
left out, unless it's the leader's or the gap's byte. But if one of them may hide data, it's
reported as stray, and what the reader saw is written.

A block that's blank but for one hole looks just like a speck. So it's intact only if both readings
put it the same distance, within 8 rows, from the block before it or from the block after it. A
tape's only block needs no such test. Otherwise the two marks aren't paired, and that leader,
trailer or gap is stray, with an exit code of 1 and nothing in the data. `--checked` settles it. If
you find either mark blank, the other is judged as any speck is. If you find one punched, its block
is recovered. The record has the marks' offsets.

Where the recovered bytes pass as blocks in several ways, with only filler left over, the way with
the fewest rows in blocks is taken. That's a guess, and "Limits" says when it's wrong. If blocks
could as well lie earlier or later, they're taken at the latest place, and each whose data would
differ is `unsure_ends`. That can happen even to faultless readings, mostly on a tape with no `mark`
where a block starts or ends with filler's byte. No answer clears it.

## Saving the data alone
`--data FILE` also writes just the data: each block's bytes as they are in `--out`, in tape order,
with nothing between them. A block loses as many of its first bytes as the `mark` has, and the
checksum's one or two at its end. `skip` makes no difference. An unresolved block is cut the same
way, whatever its bytes and its size, and counts even if nothing is left. Filler and stray rows give
nothing, so with no block the file is empty. The summary gets a last line:

    Data: 29 bytes from 5 blocks, 2 unresolved

The file doesn't show where a block is unresolved, or where stray rows were left out, so read the
summary if the exit code is 1. It's written after the other two outputs. If it can't be, they stay,
there's no summary and the exit code is 3. Naming an input or another output is bad input.

## Checking rows by eye
`--worklist` adds the rows that are worth looking at under each unresolved block:

      block 2, 8 bytes at 14: unresolved, 2 of 8 alternatives passed
        look at first 15: 55 or 54
        look at second 17: none or 50

Each is named by its offset in the first reading's own file, or the second's if the first lacks it.
Then comes what the first and second readers saw. An `ambiguous` block lists the rows on which its
passing alternatives differ. One that's `none_pass`, `too_many`, `unsure_ends` or `unsure_order`
lists its disputed rows that you haven't checked.

`--checked FILE` takes your answers, one on each line. `#` starts a comment.

    first 15 54
    second 20 none

That's a reading, an offset in its own file, and the true byte in hex, or `none` if the tape has no
such row. An answer is its row's only choice, and is written wherever the row lies, even if neither
reader saw that byte. The checksum still decides whether a block is recovered. You may confirm a row
on which the readings agree, or give the same answer twice. If a reader stalled, the extra row's
answer is `none`, so count the equal rows there.

These are bad input: a malformed line, an offset past the reading's end, a byte that needs more
holes than the tape has, `none` for a row that both readers saw, another byte for a row on which
they agree, and a second, different answer for a row.

## Limits
- A nearly blank block can look like specks. It can still be lost, with an exit code of 0, if the
  tape has no `mark`, or if a reader misread it and only one of its rows is neither the leader's nor
  the gap's byte. NOTES.md has a rarer case, in which it touches the next block.
- Two specks like the mark, one from each reader, still make an intact block if they're within 8
  rows of the same distance from a block, or the tape has no other. The readings then agree on that
  row, so an answer that it's blank is refused. The block that they're measured from may be two more
  specks.
- If you find both of two unpaired marks punched, the data gets two blocks. So confirm just one if
  they're the same hole in the tape.
- A mark that you find punched can give a block that's `one_reading`, though it's in the data. That
  takes rows that the other reading lacks, and another blank block between it and the other's mark,
  or two confirmed marks with only one in the other reading's gap.
- Blocks with only about three punched rows can be lined up wrongly, if their gaps were read a whole
  block longer or shorter. One can then be written twice and a blank one lost, with an exit code
  of 0.
- With several sizes, a longer block that ends in filler's byte can be taken for a shorter one, with
  an exit code of 0. `--out` is right, but `--data` loses that block's last bytes. With no `mark`,
  the same goes for one that starts with filler's byte.
- A block that also passes as several shorter ones, in the same rows, stays as it was found. That's
  usually as the shorter ones, with an exit code of 0, so `--data` loses the bytes that are taken
  for their marks and checksums.
- If one reader dropped a zero in a block and the other saw a speck among the same zeros, the speck
  can be taken for the extra row. The block may then pass with a row of filler, and exit with 0.
- The leader and the gaps may be a few rows too long or short, or have a speck in a row that both
  readers misread.
- Two reversed readings aren't turned around if their blocks pass both ways, so they can exit with 0
  and be backward. Blocks often do with `xor` or `zero-sum` and no `mark`, so give `--direction` for
  such a tape.
- The worklist has nothing for stray rows, or for a block that's `wrong_size` or `one_reading`. No
  answer can add a row that both readers dropped, or mend one that they misread alike.
- Answers don't clear a passing block that one reader saw in a gap, if it has two punched rows or
  more. The gap stays stray, with an exit code of 1, even if all its rows are checked and found
  blank. The answers are still written.
- An answer that's none of its row's choices may need another worklist. It gives the block new
  alternatives, and two of those can pass by differing in rows that weren't listed. The block is
  then ambiguous again, and the next worklist has those rows.
- Two readings that each have only part of the tape, and share just a few blocks, may be paired
  wrongly.

## Describing the tape
Write one setting on each line. `#` starts a comment. Only the first two are required.

| Setting | Meaning |
|-|-|
| `size 64` | The rows in a block, with its mark and checksum. List several if they vary, as in `size 64 20`. |
| `checksum sum` | What ends each block. See below. |
| `holes 5` | The holes in a row, from 5 to 8. The default is 8. |
| `mark 01 00` | The bytes, in hex, that every block starts with. |
| `skip 2` | How many of a block's first rows the checksum leaves out. By default it covers the mark too. |
| `leader 00` | The byte that fills the tape before the first block and after the last. |
| `gap 00` | The byte that fills the tape between blocks. |

`sum` is one row that holds the sum of the others, `zero-sum` one that brings the total to zero, and
`xor` one that holds their exclusive or. Sums wrap at the width of a row. `crc16-arc` is two rows
with the low byte first, and `crc16-xmodem` two with the high byte first.

## The record
The CSV has a line for each aligned row. It gives the `offset` and `byte` in the output, the
`source` of that byte, its `block` and `status`, and the offset and byte in each reading's own file.

The source is `both`, `first`, `second`, `mixed` (some holes from each), `omitted` (a row that only
one reader saw, and that was left out) or `checked` (your answer, with no offset or byte if that was
`none`). The status is one of these:

| Status | Meaning |
|-|-|
| `intact` | The readings agree, and pass the checksum. |
| `recovered` | They disagree, and exactly one alternative passes. |
| `filler` | Leader, trailer or a gap, which no checksum covers. |
| `unresolved:ambiguous` | Several alternatives pass. |
| `unresolved:none_pass` | None passes. |
| `unresolved:too_many` | There are too many to try. |
| `unresolved:wrong_size` | None has a block's size, as when both readers dropped the same row. |
| `unresolved:one_reading` | Each of the block's rows is in only one reading. |
| `unresolved:unsure_ends` | One passes, but the block could start or end elsewhere, with another answer or other data. |
| `unresolved:unsure_order` | One passes, and is written. But other bytes pass and fit your answers if the readings are lined up another way, with no more disputed rows. Once all its disputed rows are checked, the checksum decides. |
| `unresolved:stray` | No block could be placed here. It may be a title, a tear, very heavy damage, data that one reader saw in a leader or gap, or two marks that are out of place. |

## What's proved
These hold for all readings, descriptions, limits and answers, unless the input is refused. They
don't say that a run ends, or never panics.

**It isn't proved that the readings are lined up rightly, or that the blocks are found in the right
places.** The rules below are about the rows as they were paired, and the blocks as they were
placed. So a run can keep them all, exit with 0, and still lose a block or give the wrong data.
"Limits" and NOTES.md say when.

**The rows**
- Every row of both readings is in the recovery, once and in order, after any reversal.
- `--direction` is followed, and without it the direction is never called given. With `xor` or
  `zero-sum` and no `mark` or `skip`, it's then always called assumed.
- Readings that are the same are paired row for row.
- A byte on which the aligned readings agree is kept as it is, whatever the answers. Any other that
  isn't checked has each hole as one of the readers saw it. A row is left out only if one of them
  didn't see it.
- The choices for an unchecked row are what each reader saw, and those bytes with any of their
  unreliable holes as the other reader saw them. None is counted twice. The unreliable holes are
  those that the rule in NOTES.md gives.

**Checking by eye**
- Each answer is the only choice of the row at its offset, and is written as it was given. The
  record calls just those rows checked. Reading the answers' file, and which answers are refused,
  are only tested.
- The worklist chooses the rows that "Checking rows by eye" says it does, and no others. Naming and
  printing them is only tested.
- Once the rows listed for an ambiguous block are checked, at most one of the alternatives that it
  had passes. An answer that's none of its row's choices makes new ones, which that doesn't cover.

**The blocks.** An alternative takes one choice for each row, and has a block's size.
- A block is called recovered or intact only if what's written passes, no alternative with other
  bytes does, and its alternatives, counted exactly, are within `--max-alternatives`.
- It's called intact only if the readings agree on all of it, and recovered only if they don't.
- If both readings have a block, it's within that limit and only one set of bytes passes, it's
  intact, recovered, `unsure_ends` or `unsure_order`.
- A block is only `unsure_order` while it has a disputed row that you haven't checked. The search
  for other line-ups is only tested, against a slow one that lists them all.
- A block is only `unsure_ends` if at an overlapping place it would pass with other bytes, or have
  too many alternatives. That every block which could as well lie elsewhere is flagged is only
  tested.
- Each other status of a block means what the table above says.
- Filler holds no byte that the aligned readings agree on or that you checked, other than the
  leader's or the gap's.
- In filler, an unchecked row that only one reader saw is written if it's one of those bytes, and
  else left out.
- On a tape with a mark, a leader, trailer or gap isn't called filler if either reading has a whole
  passing block in it, with or without your answers. The block needs two rows that are neither the
  leader's nor the gap's byte, or just one if both readings have such a block there once your
  answers are put in. Pairing the two readings of a blank block, writing a block that's found in
  filler, and telling specks from other data are only tested.

**The files**
- The recovery is made from the files, the limit and the direction that the command line
  gives.
- `--record` gets the recovery's record, then `--out` its bytes, and then `--data`, if it's given,
  its data. Nothing else is saved.
- The data is each block's recovered bytes, less its mark and checksum, once and in order, and
  nothing else. Those are cut by position, so a misplaced block can lose data, and put leader or
  its real checksum in the file.
- Asking for the data doesn't change the recovery, its bytes or its record, and only adds to the end
  of the summary. The summary isn't printed until every output is saved. The wording of the data's
  line, and its counts of blocks, are only tested.
- The record has a line for each aligned row. It lists every byte of both readings and of the output
  once, at its true offset, with its true source, block and status.
- With an exit code of 0 or 1, every output was saved, unless you asked for `--help`. It's 1 rather
  than 0 in just three cases: no block was found, something is unresolved, or the readings run
  opposite ways and the direction is assumed. With 2, nothing was saved.

**Checked on every run.** The program asks the system whether any output is one of the inputs, and
whether two outputs are one file. It's proved that no file is saved until the system has said that
it's none of the inputs, and none of the outputs that were saved before it. That can't cover a file
that another program moves or links in the meantime.

**Only tested**
- Whether some bytes pass: the size, the mark and the checksums' arithmetic. The proofs take that as
  given, and tests compare it with checksums that are worked out separately.
- That a direction that's found, and the alignment of readings that differ, are the right ones.
  Tests make faults in many kinds of tape, and compare the alignment with those faults. They include
  long stalls and tears, and tapes that hold several copies of a program. Others read the gaps
  around blank blocks at different lengths, and require all the data or an exit code of 1.
- The distance test for a block with one hole, and that your answers settle it. Tests put the two
  marks at any distances in a leader, trailer or gap, and require a block just when the test passes.
- Where the blocks lie. The proofs would allow a whole tape to be called stray, so tests require
  every block of a lightly damaged tape to be resolved. Others list every way to cut the recovered
  bytes into blocks, and check the fewest rows, the latest places and which ends are in doubt.
- The readers' habits, the guesses in unresolved parts, and the choice for a row of filler that the
  readers saw differently.
- Reading the description, refusing bad input, the record's header and the printed summary.
- That data which can't be saved leaves the other outputs, with an exit code of 3.
- That each output is whole, and the inputs unharmed, after a kill, a power cut or a failing disk.

Passing a checksum doesn't prove that a block is what was punched. NOTES.md says when it may not be.
