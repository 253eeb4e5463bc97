# Notes

## Open questions about the spec
- If two marks are out of place and you find both punched, each is a block. But they may be one
  block that the readers put in different places, and then the data has it twice, with an exit code
  of 0. Should that be refused?
- "The block before it or after it" is taken to include another one-hole block. So a run of them is
  intact if they're in place beside each other, however far the whole run has moved. But then four
  specks with the same spacing in both readings make two blocks. Should a run need a block with data
  at the same distance too?
- Rule 16 isn't kept if the readings' data is lined up wrongly. That can happen to blocks with about
  three punched rows, if their gaps were read a whole block longer or shorter. With `size 8`,
  `checksum sum`, `mark 02`, `skip 1`, `leader 00` and `gap 00`, the readings
  `00×8 02 68 98 00×5 02 00×10 02 00×8` and `02 68 98 00×8 02 00×16 02 00×8` give the first
  block twice and lose the second, with an exit code of 0. Should the alignment follow whole blocks?

## Rules that must always hold
1. A byte on which both aligned readings agree is never changed or left out, even by an answer.
2. A disputed block is called recovered only if all its alternatives were tried and exactly one
   passed its checksum, and that one is what's written. It's never called intact, even if all its
   rows were checked.
3. A block with too many alternatives stays marked as unresolved.
4. Nothing is made up: every hole that's written, or left blank, was seen so by one of the readers,
   or is in a row that the user checked.
5. The record accounts for every row of both readings, and says truly where each byte came from.
6. The readings, the description and the answers are never overwritten.
7. A recovery only exits with 0 if every output that was asked for was saved, there's a block, and
   all that isn't filler is intact or recovered. Data that both readers agree on, or that the user
   checked, is never called filler.
8. On a tape with a mark, a leader, trailer or gap isn't called filler if either reading, as it
   stands, has a whole block inside it that passes, with at least two rows that are neither the
   leader's nor the gap's byte.
9. Readings that run opposite ways only exit with 0 if the checksums or the user said which is
   forward.
10. In filler, a row that only one reader saw is left out, unless it's the leader's or the gap's
    byte, or was checked.
11. A checked row is written as the user gave it, or the run is refused.
12. The record calls a row checked only if the user gave it.
13. Once every row that's listed for an ambiguous block has been checked, at most one of the
    alternatives that it had passes.
14. The data is each block's recovered bytes, less its mark and checksum, once and in order, and
    nothing else.
15. Asking for the data changes nothing in the recovered tape, the record or the summary's other
    lines.
16. On a tape with a mark, a block that both readers read whole and rightly is never dropped as
    filler.
17. A block is never called recovered if its readings, lined up another way with no more disputed
    rows, pass with other bytes, unless the user's answers settle it.
18. A run never exits with 0 if a block could as well lie earlier or later, with other data.
19. Two specks that fail the distance test in README.md never put a block in the data, unless the
    user confirms one.

## Other rules
- Blocks that state their own length aren't read as such, though their sizes can be listed.
- A reversed reading ran from the tape's last row to its first. Holes that are mirrored from left to
  right aren't detected.
- A lone pass is trusted, however weak the checksum. If both readers made the same mistake in a
  block, a wrong alternative can be the only one to pass. With a checksum of eight holes, each one
  that's tried has 1 chance in 256. In a simulation with such a checksum, blocks of 128 and each
  reader wrong in about 1 row in 70, 2 of 703 recovered blocks were wrong. At 1 row in 25, 3 of 36
  were. A lower `--max-alternatives` than the usual 4,096 takes less of that risk.
- Checksums that can't see zeros are trusted too. `zero-sum`, `xor` and the CRCs still pass when a
  zero moves from one end of a block to the other. So on a tape with many zeros and no mark, a zero
  that both readers dropped or repeated may go unnoticed, or be blamed on another block.
- An alternative takes one choice for each row, and has a block's size. A row that differs is either
  reader's byte, or that byte with some unreliable holes from the other. A row that only one reader
  saw is kept or left out. A checked row has its answer as its only choice. Alternatives that give
  the same bytes pass as one, but the worklist also has the rows in which they differ.
- Where a reading may pass "as it stands" below, the user's answers are put into it first.
- A block is also `unsure_ends` if its disputes would come out otherwise at a place that's nearly as
  likely, but only while it has a disputed row that isn't checked. One that only one reading has
  stays `one_reading`, whatever is checked.
- A block could "as well" lie elsewhere only in a way with as few rows in blocks. Two blocks that
  could trade a row both have unsure ends, and the earlier one is given it.
- Other line-ups of a block are made from just the bytes that each reader has in it, and their rows
  have the usual choices. `--max-alternatives` doesn't limit them. Checked rows count as disputed if
  the readings differ there. A block whose ends and order are both in doubt is `unsure_ends`.
- In another line-up, an answer stays with the byte that it names, in that reading. The line-up
  doesn't fit if the answer would be refused there. So confirming an agreed row can settle an order.
- A row that's checked as `none` may be in a block or in filler. Between the two, it goes with the
  block if it's a repeat of data.
- A hole is unreliable if the readings differ there in at least 3m + 5 rows, where m is the median
  for all the holes, or the lower of the middle two. That adds alternatives. Habits never remove
  one, or resolve a block.
- Faults are counted in intact and recovered blocks, and in blocks with several passes or too many
  alternatives in which just one reading passes as it stands.
- An unresolved block is still written. It's the likeliest alternative that passed, by the readers'
  habits, or else a reading that passes as it stands, or else the likeliest choice for each row.
- Leader, trailer and gaps are written too. A disputed row there is written as filler if either
  reader saw it so. A block that can't be told from the leader or gap beside it counts as filler.
- A leader, trailer or gap is reported as stray if it may hide data: two rows up to eight apart have
  three wrong holes between them, a row that no reader saw as filler has three by itself, or it
  holds a block as in rule 8. What a reader saw there is then written in place of the other's
  filler. Such a block is written just as its reader saw it, or as the first did if two overlap,
  apart from its checked rows. A checked row has no wrong holes, and a reading is searched for such
  blocks both with and without the answers.
- If each reading has the same whole block, and they agree on no data in between, the two are paired
  row for row, unless they fail the distance test. If one reading has more of them, the nearest are
  paired, or else those that pass the test, and the rest may be specks. Filler in which both
  readings still have a block, with the answers put in, is reported as stray, however blank the
  blocks.
- The distance test is only for tapes with a mark. "Blank but for one hole" means that the block
  differs from its filler by one hole in all, so a mark of `3a` needs no test.
- A distance is counted from the neighbor's nearest punched row that both readings agree on, without
  any stall on data. A title isn't a neighbor, unless it's within a block's size after a mark, and
  nor is a block whose mark neither reader saw.
- Marks that fail the test keep their filler stray as long as each reading has one that isn't
  checked, with no agreed data between them. So two gaps can be stray, with a blank block between.
- A tape's only block does need the test if each reader saw a speck like it too. Finding the specks
  blank doesn't recover it then, but finding its mark punched does.
- If a mark is found punched where the other reading lacks some of its block's rows, that block is
  lined up with the other mark's, so that it can be recovered.
- If the readings agree on nothing but marks and filler, the second is turned whichever way pairs
  more whole blocks, and in a tie, whichever way leaves more of them in place.
- A nearly blank block is lost if it touches the next block, ends in that block's first byte, and
  the other reader dropped that row. That looks like a stall on the start mark, and what's left is
  no block by rule 8.
- Blocks are only moved or resized among filler and other blocks in which just one alternative
  passes. Other blocks stay where they were found, and so do rows that can't be filler or a block,
  such as a title. A block that's moved is judged again in its new rows.
- Without `--direction`, the checksums decide which end of the tape is its start. If they can't, as
  with `xor` or `zero-sum` and no `mark` or `skip`, the first reading is taken to run forward.
  Whenever the evidence is weak, the summary says that the direction is assumed. It does so too if
  the readings run opposite ways, and every block would pass in the direction that wasn't taken.
- Readings that run the same way aren't turned around if every block can pass forward. If backward
  would have been chosen, the direction is called assumed, which doesn't prevent an exit code of 0.
  A block can pass if an alternative that's tried does, or a reading as it stands. Stray rows, such
  as a title, don't count against that unless they hold a block that can pass backward, with at
  least two rows that aren't filler.
- Readings that differ by up to five faults are paired from end to end, even on a nearly blank tape,
  unless sliding one along lines up more of their data. With more faults, such a tape may be
  taken for two leaders of different lengths, and then its blocks are left unresolved.
- A long stall is aligned as one fault if that lines up more data. Within about four rows of either
  end of the data it may be taken for a leader, and then some rows are written twice.
- Rows between a tear of more than 256 rows and an end of the data may be left unpaired, if there
  are fewer than 16.
- If a tape holds several copies of a program, they're paired in their order, unless another
  pairing lines up as much data.
- A long run of blocks that fail, or have too many alternatives to confirm their places, is reported
  as stray rows. So is a block with more than 256 repeated rows.
- An empty reading is refused, and so is one with a byte that needs more holes than the tape has.
- Existing outputs are replaced, the record first, then the bytes and then the data, each of them
  whole.
- No two outputs can be one file, and naming one twice is bad input. If that only shows once the
  earlier one exists, as with a link to a new file, that one is kept, the later ones aren't written
  and the exit code is 3.
- A `--data` path that the system can't even look up, such as one that goes through a plain file,
  counts as one that can't be written. So the other outputs are saved, and the exit code is 3. For
  `--out` or `--record`, such a path is bad input.
