# Two Reads of Paper Tape

`tworeads` recovers a punched tape from two faulty readings. It turns a reversed reading around,
aligns the two around dropped and repeated rows, finds each reader's habits, and tries the disputed
alternatives of each block against its checksum.

    stet build -o tmp/tworeads
    tmp/tworeads example/first.bin example/second.bin example/tape.txt --out tmp/tape.bin --record tmp/tape.csv

That prints:

    Direction: the second reading is reversed
    Rows: 162 the same, 10 different, 11 in only one reading
    Unreliable holes: hole 3 (differs in 9 rows)
    Faults in the 129 rows that could be checked:
                      first reader  second reader
      missed hole 3              9              0
      dropped a row              1              1
      repeated a row             0              1
      missed hole 7              0              1
    Blocks: 1 intact, 3 recovered, 1 unresolved
      block 1, 32 bytes at 12: recovered, 1 of 64 alternatives passed
      block 2, 32 bytes at 44: recovered, 1 of 1 alternative passed
      block 3, 32 bytes at 76: recovered, 1 of 16 alternatives passed
      block 5, 32 bytes at 140: unresolved, it fails its checksum
    Wrote 182 bytes. Disputed bytes in the unresolved parts are guesses.

A reading has one byte for each row, and hole 1 is the least significant bit. A block with more than
4,096 alternatives is left unresolved, and `--max-alternatives N` changes that. The exit code is 0
if every block passes, 1 if anything is unresolved or no block was found, 2 for bad input and 3 if
an output couldn't be written. A full reel of 120,000 rows, in blocks of 128, takes 1 to 4 seconds.

## Describing the tape
Write one setting on each line. `#` starts a comment. Only the first two are required.

| Setting | Meaning |
|-|-|
| `size 64` | The rows in a block, with its mark and checksum. List several if they vary, as in `size 64 20`. |
| `checksum sum` | What ends each block. See below. |
| `holes 5` | The holes in a row, from 5 to 8. The default is 8. |
| `mark 01 00` | The bytes, in hex, that every block starts with. |
| `skip 2` | How many of a block's first rows the checksum leaves out. By default it covers the mark too. |
| `leader 00` | The byte that fills the tape before the first block and after the last. |
| `gap 00` | The byte that fills the tape between blocks. |

`sum` is one row that holds the sum of the others, `zero-sum` one that brings the total to zero, and
`xor` one that holds their exclusive or. Sums wrap at the width of a row. `crc16-arc` is two rows
with the low byte first, and `crc16-xmodem` two with the high byte first.

## The record
The CSV has a line for each aligned row. It gives the `offset` and `byte` in the output, the `source`
of that byte, its `block` and `status`, and the offset and byte in each reading's own file.

The source is `both`, `first`, `second`, `mixed` (some holes from each) or `omitted` (a row that only
one reader saw, and that was left out). The status is one of these:

| Status | Meaning |
|-|-|
| `intact` | The readings agree, and pass the checksum. |
| `recovered` | They disagree, and exactly one alternative passes. |
| `filler` | Leader, trailer or a gap, which no checksum covers. |
| `unresolved:ambiguous` | Several alternatives pass. |
| `unresolved:none_pass` | None passes. |
| `unresolved:too_many` | There are too many to try. |
| `unresolved:wrong_size` | None has a block's size, as when both readers dropped the same row. |
| `unresolved:one_reading` | Only one reading has the block. |
| `unresolved:unsure_ends` | One passes, but the block could start or end elsewhere, with another answer. |
| `unresolved:stray` | No block could be placed here. It may be a title, a tear or very heavy damage. |

## What's proved
These hold of the recovery for all readings, descriptions and limits:
- Every row of both readings is in it, once and in order, after any reversal.
- A byte on which the aligned readings agree is kept as it is. Any other has each hole as one of the
  readers saw it, and a row is left out only if one of them didn't see it.
- A block is called recovered or intact only if its bytes pass, and no alternative with other bytes
  does. The alternatives include every way of taking each row from one reading or the other.
- A block that's counted as having more alternatives than the limit is never called either.

The rest is only tested:
- The checksums' arithmetic, the counting of alternatives, and which mixes of holes are tried.
- That the alignment, the direction and the places of the blocks are the right ones.
- The diagnosis, and the guesses in unresolved parts.
- Reading the description, and writing the bytes, the record and the summary.

Before anything is saved, each run checks that no output is one of its inputs.

Passing a checksum doesn't prove that a block is what was punched. NOTES.md says when it may not be.
