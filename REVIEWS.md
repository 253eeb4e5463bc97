# Reviews

## 2027-01-09, at fa34d45: four bugs
Bytes are in hex, and `00×10` is ten rows of `00`. A `/` separates the lines of a description. Each
run is `tworeads a b tape.txt --out out --record record --data data`.

### 1. A block is cut in two, and the data is wrong with an exit code of 0
- **Input:** `size 8 / checksum xor / leader 00`. Both readings are
  `00×10 4c 4c 41 4d 41 20 31 5c 00×10`, which is one block, `LLAMA 1`, read without a fault.
- **Right answer:** one block, and the data `LLAMA 1`. The data is to hold no leader and no checksum
  (TICKET.md), and that one block explains every punched row. At the least, the run should warn.
- **What it did:** `Blocks: 2 intact`, `Data: 14 bytes from 2 blocks` and exit code 0. The data is
  `00×6 4c 41 4d 41 20 31 5c 00`. An `L` is lost, and the checksum and seven rows of leader and
  trailer are in it. `--out` is right. It's the same with `--direction forward`, or with every row
  checked.

It takes a tape with no mark, and a block between blank rows whose first few bytes cancel out. With
`xor`, two leading spaces or CR LF CR LF will do, and `zero-sum` has the bug too. Of 200 faultless
tapes of 50 random blocks (`size 64 / leader 00 / gap 00`, with gaps of 10), the data had the wrong
size in 14 with `xor`, and in 8 with `zero-sum`.

### 2. A block whose checksum ends in `00` is placed a row early, again with an exit code of 0
- **Input:** `size 11 / checksum crc16-xmodem / leader 00`. Both readings are
  `00×10 4c 49 4e 45 20 30 30 33 38 85 00 00×10`, which is `LINE 0038` and its CRC, `85 00`.
- **Right answer:** the data `LINE 0038`, or else a warning and exit code 1. The block passes at
  both places, so the program can't know which is right, and they give different data. For a
  disputed block, it calls that `unsure_ends`. README.md and NOTES.md only warn of zeros that both
  readers dropped or repeated, and here neither made a mistake.
- **What it did:** `Blocks: 1 intact` and exit code 0. The data is `00` and then `LINE 003`, so the
  last byte is lost and the rest are out of place. `--out` is right.

I saw it with all five checksums, on tapes with no mark. With `crc16-xmodem`, 45 of 200 tapes like
those under bug 1 had wrong data and an exit code of 0. With `sum`, none of them did. Blocks that
were called `recovered` were also placed too late, when they began with `00`.

A mark doesn't always prevent it. Take `size 16 8 / checksum sum / mark 02 / skip 1 / leader 00 /
gap 00`, and two readings of `00×10 02 50 41 50 45 52 20 98 00×4 02 00×15 00×10`. The second block
has 14 zeros, but passes at either size. The data gets 6 of them, and the exit code is 0.

### 3. One dropped row erases a block that both readers read perfectly
- **Input:** `size 8 / checksum sum / mark 02 / skip 1 / leader 00 / gap 00`. The tape has a block
  `PAPER ` and a block of six zeros. The second reader dropped a row of the gap, and read five more
  rows of trailer.

      a: 00×10  02 50 41 50 45 52 20 98  00×4  02 00×7  00×10
      b: 00×10  02 50 41 50 45 52 20 98  00×3  02 00×7  00×15

- **Right answer:** two blocks and 12 bytes of data, as either reading gives when it's paired with
  itself, or else exit code 1. Both readings have the whole block, and it passes in both. The limit
  in README.md is only for a block "that only one reader saw", and SPEC.md asks for the readings to
  be aligned around a dropped row.
- **What it did:** `Blocks: 1 intact, 0 recovered, 0 unresolved`, `Every block passes its checksum`
  and exit code 0. The second `02` is gone from `--out`, and the data is just `PAPER `.

It's the same with `crc16-xmodem`. In the middle of a tape, it takes a dropped row in the gap before
the block and a repeated one in the gap after it, and all the later data then moves up by a block.

### 4. A tape with one checksum takes two minutes, and a second without its leader
- **Input:** `size 32768 / checksum crc16-xmodem / leader 00`, and these readings, which are about a
  quarter of a reel:

      import binascii, random
      data = random.Random(1).randbytes(32766)
      tape = bytes(600) + data + binascii.crc_hqx(data, 0).to_bytes(2, "big") + bytes(600)
      misread = bytearray(tape)
      for i in range(11): misread[1000 + 2900 * i] ^= 1 << i % 8
      open("a", "wb").write(tape); open("b", "wb").write(misread)

- **Right answer:** the block, in seconds. It has 2,048 alternatives, and with the 600 rows cut from
  each end of both files, the run takes 0.7 s. README.md only warns of listing many sizes.
- **What it did:** it recovered the block after 128 s. Seven blocks of 16,384, with 70 disputed rows
  in all, took 142 s.

### Known gaps that could hurt a user, for the owner to decide
README.md or NOTES.md names each of these. All gave wrong data with an exit code of 0.
- **Blank blocks beside a leader or gap are filler.** That cost nothing in `--out`, but `--data` now
  loses them. With `size 8 / checksum sum / leader 00 / gap 00`, the blocks `PAPER 1`, seven zeros
  and `PAPER 2` give `PAPER 1PAPER 2`.
- **A zero that both readers dropped goes unnoticed, even with a mark,** though NOTES.md only says
  so of tapes with none. With `size 8 / checksum xor / mark 02 / leader 00`, the block
  `02 41 42 00 43 44 45 43` less its zero takes one from the trailer. It's intact, and its data is
  `ABCDEC`.
- **Two reversed readings stay backward** with `xor` and no mark. `PAPER 1PAPER 2` comes out as
  `D2 REPAG1 REPA`, with the checksums in it. The summary does say that the direction is assumed.
  Two readings with their holes mirrored pass as well.
- **A nearly blank block that only one reader saw is lost.** I tried `00 00 01 00 00 00 00 01`, with
  `sum` and no mark.
- **A lone pass is trusted.** With `size 8 / checksum sum / mark 02 / skip 1`, the block
  `02 6a 1a 22 1a 20 4d 2d` is recovered wrongly if both read `6a` as `6b`, and one also reads the
  next row as `19`.

### What else I tried, and found sound
- About 70,000 runs on generated tapes, with every checksum, marks, skips, one or two sizes, 5, 7 or
  8 holes and up to 12 faults, each compared with the data that was punched. The wrong ones that I
  looked into were the bugs and gaps above.
- 4,000 pairs of junk, tiny, stalled or torn readings, with and without answers. None panicked, and
  the data and its line in the summary always matched the record.
- Full reels with heavy damage, a stuck hole, the wrong description, or an unrelated or short second
  reading took under 15 s, in blocks of up to 8,192. A blank one took 24 s. I stopped one with 250
  sizes after 200 s, which README.md warns of.
- One reading cut short or doubled, two partial readings, long stalls at an end of the data, and one
  mirrored reading all exit with 1 or give the right data. I couldn't lose a block in the way that
  NOTES.md gives for one that touches the next.
- `--data` as a device, a pipe, a folder, another output or an odd spelling of an input; `--out` fed
  back in; and a description with a BOM or CR LF. A reading given as `<(cat a)` is refused, with
  "access is denied".
