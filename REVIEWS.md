# Reviews

## 2027-01-09, at fa34d45: four bugs
Bytes are in hex, and `00×10` is ten rows of `00`. A `/` separates the lines of a description. Each
run is `tworeads a b tape.txt --out out --record record --data data`.

### 1. A block is cut in two, and the data is wrong with an exit code of 0
- **Input:** `size 8 / checksum xor / leader 00`. Both readings are
  `00×10 4c 4c 41 4d 41 20 31 5c 00×10`, which is one block, `LLAMA 1`, read without a fault.
- **Right answer:** one block, and the data `LLAMA 1`. The data is to hold no leader and no checksum
  (TICKET.md), and that one block explains every punched row. At the least, the run should warn.
- **What it did:** `Blocks: 2 intact`, `Data: 14 bytes from 2 blocks` and exit code 0. The data is
  `00×6 4c 41 4d 41 20 31 5c 00`. An `L` is lost, and the checksum and seven rows of leader and
  trailer are in it. `--out` is right. It's the same with `--direction forward`, or with every row
  checked.

It takes a tape with no mark, and a block between blank rows whose first few bytes cancel out. With
`xor`, two leading spaces or CR LF CR LF will do, and `zero-sum` has the bug too. Of 200 faultless
tapes of 50 random blocks (`size 64 / leader 00 / gap 00`, with gaps of 10), the data had the wrong
size in 14 with `xor`, and in 8 with `zero-sum`.

### 2. A block whose checksum ends in `00` is placed a row early, again with an exit code of 0
- **Input:** `size 11 / checksum crc16-xmodem / leader 00`. Both readings are
  `00×10 4c 49 4e 45 20 30 30 33 38 85 00 00×10`, which is `LINE 0038` and its CRC, `85 00`.
- **Right answer:** the data `LINE 0038`, or else a warning and exit code 1. The block passes at
  both places, so the program can't know which is right, and they give different data. For a
  disputed block, it calls that `unsure_ends`. README.md and NOTES.md only warn of zeros that both
  readers dropped or repeated, and here neither made a mistake.
- **What it did:** `Blocks: 1 intact` and exit code 0. The data is `00` and then `LINE 003`, so the
  last byte is lost and the rest are out of place. `--out` is right.

I saw it with all five checksums, on tapes with no mark. With `crc16-xmodem`, 45 of 200 tapes like
those under bug 1 had wrong data and an exit code of 0. With `sum`, none of them did. Blocks that
were called `recovered` were also placed too late, when they began with `00`.

A mark doesn't always prevent it. Take `size 16 8 / checksum sum / mark 02 / skip 1 / leader 00 /
gap 00`, and two readings of `00×10 02 50 41 50 45 52 20 98 00×4 02 00×15 00×10`. The second block
has 14 zeros, but passes at either size. The data gets 6 of them, and the exit code is 0.

### 3. One dropped row erases a block that both readers read perfectly
- **Input:** `size 8 / checksum sum / mark 02 / skip 1 / leader 00 / gap 00`. The tape has a block
  `PAPER ` and a block of six zeros. The second reader dropped a row of the gap, and read five more
  rows of trailer.

      a: 00×10  02 50 41 50 45 52 20 98  00×4  02 00×7  00×10
      b: 00×10  02 50 41 50 45 52 20 98  00×3  02 00×7  00×15

- **Right answer:** two blocks and 12 bytes of data, as either reading gives when it's paired with
  itself, or else exit code 1. Both readings have the whole block, and it passes in both. The limit
  in README.md is only for a block "that only one reader saw", and SPEC.md asks for the readings to
  be aligned around a dropped row.
- **What it did:** `Blocks: 1 intact, 0 recovered, 0 unresolved`, `Every block passes its checksum`
  and exit code 0. The second `02` is gone from `--out`, and the data is just `PAPER `.

It's the same with `crc16-xmodem`. In the middle of a tape, it takes a dropped row in the gap before
the block and a repeated one in the gap after it, and all the later data then moves up by a block.

### 4. A tape with one checksum takes two minutes, and a second without its leader
- **Input:** `size 32768 / checksum crc16-xmodem / leader 00`, and these readings, which are about a
  quarter of a reel:

      import binascii, random
      data = random.Random(1).randbytes(32766)
      tape = bytes(600) + data + binascii.crc_hqx(data, 0).to_bytes(2, "big") + bytes(600)
      misread = bytearray(tape)
      for i in range(11): misread[1000 + 2900 * i] ^= 1 << i % 8
      open("a", "wb").write(tape); open("b", "wb").write(misread)

- **Right answer:** the block, in seconds. It has 2,048 alternatives, and with the 600 rows cut from
  each end of both files, the run takes 0.7 s. README.md only warns of listing many sizes.
- **What it did:** it recovered the block after 128 s. Seven blocks of 16,384, with 70 disputed rows
  in all, took 142 s.

### Known gaps that could hurt a user, for the owner to decide
README.md or NOTES.md names each of these. All gave wrong data with an exit code of 0.
- **Blank blocks beside a leader or gap are filler.** That cost nothing in `--out`, but `--data` now
  loses them. With `size 8 / checksum sum / leader 00 / gap 00`, the blocks `PAPER 1`, seven zeros
  and `PAPER 2` give `PAPER 1PAPER 2`.
- **A zero that both readers dropped goes unnoticed, even with a mark,** though NOTES.md only says
  so of tapes with none. With `size 8 / checksum xor / mark 02 / leader 00`, the block
  `02 41 42 00 43 44 45 43` less its zero takes one from the trailer. It's intact, and its data is
  `ABCDEC`.
- **Two reversed readings stay backward** with `xor` and no mark. `PAPER 1PAPER 2` comes out as
  `D2 REPAG1 REPA`, with the checksums in it. The summary does say that the direction is assumed.
  Two readings with their holes mirrored pass as well.
- **A nearly blank block that only one reader saw is lost.** I tried `00 00 01 00 00 00 00 01`, with
  `sum` and no mark.
- **A lone pass is trusted.** With `size 8 / checksum sum / mark 02 / skip 1`, the block
  `02 6a 1a 22 1a 20 4d 2d` is recovered wrongly if both read `6a` as `6b`, and one also reads the
  next row as `19`.

### What else I tried, and found sound
- About 70,000 runs on generated tapes, with every checksum, marks, skips, one or two sizes, 5, 7 or
  8 holes and up to 12 faults, each compared with the data that was punched. The wrong ones that I
  looked into were the bugs and gaps above.
- 4,000 pairs of junk, tiny, stalled or torn readings, with and without answers. None panicked, and
  the data and its line in the summary always matched the record.
- Full reels with heavy damage, a stuck hole, the wrong description, or an unrelated or short second
  reading took under 15 s, in blocks of up to 8,192. A blank one took 24 s. I stopped one with 250
  sizes after 200 s, which README.md warns of.
- One reading cut short or doubled, two partial readings, long stalls at an end of the data, and one
  mirrored reading all exit with 1 or give the right data. I couldn't lose a block in the way that
  NOTES.md gives for one that touches the next.
- `--data` as a device, a pipe, a folder, another output or an odd spelling of an input; `--out` fed
  back in; and a description with a BOM or CR LF. A reading given as `<(cat a)` is refused, with
  "access is denied".

## 2027-01-09, at 802b7f1: five more bugs
The program is the same as in the review above, so these are numbered on from it. The notation and
the command are the same too, and text in quotes stands for its bytes.

### 5. A repeated row and a dropped one turn `10500` into `15000`, with an exit code of 0
- **Input:** `size 11 / checksum sum / mark 02 / leader 00`. The tape says `PAY 10500`. The first
  reader repeated the last `0`, and the second dropped the `5`.

      a: 00×10  02 "PAY 105000" 02  00×10
      b: 00×10  02 "PAY 1000"   02  00×10

- **Right answer:** `PAY 10500`, or else an unresolved block and exit code 1. SPEC.md asks for the
  readings to be aligned around dropped and repeated rows, and here there's just one of each.
  NOTES.md only warns of a wrong lone pass when both readers made the same mistake.
- **What it did:** `recovered, 1 of 2 alternatives passed` and exit code 0, with `PAY 15000` in both
  `--out` and `--data`. It leaves out a real `0`, keeps the repeated one, and says that the first
  reader "invented a row". `--worklist` lists nothing.

It's the same with `xor` and `zero-sum`. It isn't a 1 in 256 chance, since those three checksums
pass the right bytes in any order. A dropped row beside a misread one does it too: for
`02 "THE QUICK FOX" 8d` (`size 15`), the readings `THE UICK FOX` and `THE QQICK FOX` are recovered
as `THE UQICK FOX`. I made 1,000 tapes of ten 64-row blocks of numbers in columns, with `sum`, a
mark and gaps, and each reader wrong in 1 row in 250. Four had a wrong block in `--out` and an exit
code of 0, three of them near a repeated row. None of 1,000 with prose did.

### 6. A zero that only one reader dropped is lost, even with a CRC and a mark
- **Input:** `size 10 / checksum crc16-arc / mark 02 / skip 1 / leader 00`. The data is
  `00 00 00 "ABCD"`. The first reader saw a speck in one of the zeros, and the second dropped one.

      a: 00×10  02 00 04 00 "ABCD" 85 2b  00×10
      b: 00×10  02 00 00    "ABCD" 85 2b  00×10

- **Right answer:** the block with its three zeros, or else exit code 1. The first reader saw three
  rows there. NOTES.md and the review above only warn of a zero that both readers dropped.
- **What it did:** `recovered, 1 of 1 alternative passed` and exit code 0. The block in `--out` has
  two zeros, and takes a row of trailer. The data is `00 00 "ABCD" 85`, with half the CRC in it.

With a CRC, I only saw it in zeros at the start of what the checksum covers. With `xor` they can be
anywhere: for `02 "AB" 00 00 00 "CD" 06` (`size 9`, no `skip`), the same two faults give the data
`"AB" 00 00 "CD" 06`.

### 7. With several sizes, a block gets the wrong one, and the data is wrong with an exit code of 0
- **Input:** `size 13 14 / checksum crc16-arc / mark 02 / leader 00`. The tape has one block of 13,
  `PAPER TAPE`. The first reader repeated a row, and the second missed a hole.

      a: 00×10  02 "PAPPER TAPE" 14 f0  00×10
      b: 00×10  02 "PAPER TAPD"  14 f0  00×10

- **Right answer:** the data `PAPER TAPE`, as it is if the second reading has no fault, or else
  `unsure_ends`. TICKET.md allows no checksum in the data.
- **What it did:** `block 1, 14 bytes at 10: recovered` and exit code 0. Both faults are mended and
  `--out` is right, but the data is `"PAPER TAPE" 14`.

Unlike bug 2, this needs no special checksum or data. NOTES.md suggests listing the sizes of blocks
that state their own length, so I made 500 tapes of ten blocks of text, in eight consecutive sizes,
with a mark, gaps of `00` and each reader wrong in 1 row in 125. With `crc16-arc`, 37 exited with 0
and had extra bytes in the data. With `zero-sum`, 34 did.

A block can also be cut into two smaller ones, with no fault and, unlike bug 1, no blank row. With
`size 8 4 / checksum xor`, two readings of `"NOONTAP" 45` give `2 intact`, the data `NOOTAP` and
exit code 0. With `size 64 32 / checksum zero-sum`, 37 of 200 faultless tapes of 51 random blocks
had wrong data and an exit code of 0.

### 8. The true answer for a repeated row is refused, so its block can't be recovered
- **Input:** `size 13 / checksum crc16-arc / mark 02 / leader 00`. Each reader repeated a different
  row of `PAPER TAPE`. The file for `--checked` has `first 14 none`.

      a: 00×10  02 "PAPPER TAPE" 14 f0  00×10
      b: 00×10  02 "PAPERR TAPE" 14 f0  00×10

- **Right answer:** `PAPER TAPE`, recovered. Both readers read every row rightly, and SPEC.md asks
  for alignment around repeated rows. Failing that, the answer should be taken: README.md says that
  a stalled reader's extra row is answered with `none`, and only the first reader has this one.
- **What it did:** without the answer, `no alternative has the size of a block`, an empty worklist,
  `PAPPER TAPE` in the outputs and exit code 1. With it, `both readers saw this row` and exit code
  2. `none` is refused for every row of the block, in either reading.

Of 408 tries with one repeat in each reading, 324 were unresolved when the repeats were one row
apart, 302 at two rows, 109 at three and 12 at four. Two dropped rows fare much the same. Bug 5's
readings end here too if the tape has `crc16-arc` (`size 12`, ending `20 8e`). The worklist asks for
two real rows, confirming them leaves the block the wrong size, and `first 20 none` is refused.

### 9. Gaps between blocks of 512 make a reel take over two minutes
This may be bug 4 again, but it needs no leader and no huge block, and the tape has a mark.
- **Input:** `size 512 / checksum crc16-xmodem / mark 02 / gap 00`, and these readings, which are a
  full reel with each reader wrong in 1 row in 100:

      import binascii, random
      rng = random.Random(1)
      blocks = [b"\x02" + rng.randbytes(509) for _ in range(200)]
      tape = bytes(80).join(b + binascii.crc_hqx(b, 0).to_bytes(2, "big") for b in blocks)
      for name in "ab":
          open(name, "wb").write(b"".join(
              bytes([row ^ (rng.random() < .008) << rng.randrange(8)])
              * rng.choices([0, 1, 2], [1, 998, 1])[0] for row in tape))

- **Right answer:** the same in seconds. With `bytes(0)` for the gaps, it takes 10 s.
- **What it did:** it took 135 s. A reel in blocks of 256, with gaps of 30 and each reader wrong in
  about 1 row in 50, took 57 s.

### For the owner to decide
- **Bug 2 also hits a tape whose mark is its leader's byte,** though README.md only warns of tapes
  with no mark and a filler of `00`. With `size 8 / checksum xor / mark ff / leader ff`, two
  readings of `ff×11 "BBBBBB" ff×11` give the data `ff "BBBBB"` and exit code 0.
- **A block that both readers skipped whole leaves no trace,** and the exit code is 0. No checksum
  could show it, but README.md's limits don't say so.
- **A worklist's offset can name either of two rows.** If one reader repeats a space before `-----`
  and drops one after it, the worklist shows two misread rows and no extra one. I answered with the
  rows that this reader really read at those offsets. With `sum`, its shifted version was then
  recovered, with exit code 0, though the other reading was right. Counting rows on the tape itself
  gives other answers, and README.md doesn't say how to find a row.

### What else I tried, and found sound
- 16,000 tapes with leaders of `00`, `80` or `ff`, other bytes as gaps, identical or nearly
  identical blocks, and stalls, answering each worklist truthfully for up to three rounds. Then
  about 80,000 with up to four faults close together, or scattered ones. I saw no panic. The wrong
  ones that I looked into were the bugs and gaps in these two reviews, or a lone pass where both
  readers misread the same row, each in its own way.
- A hole stuck on or off, an inverted, blank or one-byte reading, a stretch that was read twice,
  `ff` after the trailer, and two programs on one tape all exit with 1.
- Full reels in blocks of 128 with many stalls, drops or ambiguous blocks took under 20 s, with
  `--worklist` on two of them.
- Options in any order and spelling, names that aren't UTF-8 or that start with `-`, a reading from
  a named pipe or `/dev/stdin`, outputs through links, a full standard output, numbers too big to
  hold, and answers with a BOM.
