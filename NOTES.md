# Notes

## Rules that must always hold
1. A byte on which both aligned readings agree is never changed or left out, even by an answer.
2. A disputed block is called recovered only if all its alternatives were tried and exactly one
   passed its checksum, and that one is what's written. So one with too many stays unresolved. Nor
   is it recovered if its readings, lined up another way with no more disputed rows, pass with other
   bytes, unless the user's answers settle it. It's never called intact, even if all its rows were
   checked.
3. Nothing is made up: every hole that's written, or left blank, was seen so by one of the readers,
   or is in a row that the user checked.
4. The record accounts for every row of both readings, and says truly where each byte came from.
5. The readings, the description and the answers are never overwritten.
6. A recovery only exits with 0 if every output that was asked for was saved, there's a block, and
   all that isn't filler is intact or recovered.
7. Readings that run opposite ways only exit with 0 if the checksums or the user said which is
   forward.
8. A run never exits with 0 if a block could as well lie earlier or later, with other data.
9. A checked row is written as the user gave it, or the run is refused. The record calls no other
   row checked.
10. Once every row that's listed for an ambiguous block has been checked, at most one of the
    alternatives that it had passes.
11. The data is each block's recovered bytes, less its mark and checksum, once and in order, and
    nothing else.
12. Asking for the data changes nothing in the recovered tape, the record or the summary's other
    lines.
13. Two specks that fail the distance test below never put a block in the data, unless the user
    confirms one.
14. In filler, a row that only one reader saw is left out, unless it's the leader's or the gap's
    byte, or was checked.
15. Data that both readers agree on, or that the user checked, is never called filler. On a tape
    with a mark, nor is a leader, trailer or gap in which either reading, as it stands, has a whole
    block that passes, with at least two rows that are neither the leader's nor the gap's byte.
16. On a tape with a mark, a block that both readers read whole and rightly is never dropped as
    filler.

    **Known break:** this fails if the readings' data is lined up wrongly. With `size 8`,
    `checksum sum`, `mark 02`, `skip 1`, `leader 00` and `gap 00`, the readings
    `00×8 02 68 98 00×5 02 00×10 02 00×8` and `02 68 98 00×8 02 00×16 02 00×8` give the first block
    twice and lose the second, with an exit code of 0. It needs `--direction forward`.

## Other rules
Where a reading may pass "as it stands" below, the user's answers are put into it first.

### Lining up the readings
- Readings that differ by up to five faults are paired from end to end, even on a nearly blank tape,
  unless sliding one along lines up more of their data. With more faults, such a tape may be
  taken for two leaders of different lengths, and then its blocks are left unresolved.
- A long stall is aligned as one fault if that lines up more data. Within about four rows of either
  end of the data it may be taken for a leader, and then some rows are written twice.
- Rows between a tear of more than 256 rows and an end of the data may be left unpaired, if there
  are fewer than 16.
- If a tape holds several copies of a program, they're paired in their order, unless another
  pairing lines up as much data.

### The direction
- Without `--direction`, the checksums decide which end of the tape is its start. If they can't, as
  with `xor` or `zero-sum` and no `mark` or `skip`, the first reading is taken to run forward.
  Whenever the evidence is weak, the summary says that the direction is assumed. It does so too if
  the readings run opposite ways, and every block would pass in the direction that wasn't taken.
- Readings that run the same way aren't turned around if every block can pass forward. If backward
  would have been chosen, the direction is called assumed. A block can pass if an alternative that's
  tried does, or a reading as it stands. Stray rows, such as a title, don't count against that
  unless they hold a block that can pass backward, with at least two rows that aren't filler.
- If the readings agree on nothing but marks and filler, the second is turned whichever way pairs
  more whole blocks, and in a tie, whichever way leaves more of them in place.

### Alternatives and habits
- An alternative takes one choice for each row, and has a block's size. A row that only one reader
  saw is kept or left out, and a checked row has its answer as its only choice. Alternatives that
  give the same bytes pass as one, but the worklist also has the rows in which they differ.
- A hole is unreliable if the readings differ there in at least 3m + 5 rows, where m is the median
  for all the holes, or the lower of the middle two. That adds alternatives. Habits never remove
  one, or resolve a block.
- Faults are counted in intact and recovered blocks, and in blocks with several passes or too many
  alternatives in which just one reading passes as it stands.
- An unresolved block is still written. It's the likeliest alternative that passed, by the readers'
  habits, or else a reading that passes as it stands, or else the likeliest choice for each row.
- Other line-ups of a block are made from just the bytes that each reader has in it, and their rows
  have the usual choices. `--max-alternatives` doesn't limit them. Checked rows count as disputed if
  the readings differ there, but once all the disputed rows are checked, the checksum decides.
- In another line-up, an answer stays with the byte that it names, in that reading. The line-up
  doesn't fit if the answer would be refused there. So confirming an agreed row can settle an order.

### Where the blocks lie
- If the recovered bytes pass as blocks in several ways, with only filler left over, the way with
  the fewest rows in blocks is taken. If blocks could lie earlier or later in as few rows, they're
  taken at the latest place, and each whose data would differ is `unsure_ends`. Two blocks that
  could trade a row both are, and the earlier one is given it.
- A block is also `unsure_ends` if its disputes would come out otherwise at a place that's nearly as
  likely, but only while it has a disputed row that isn't checked. If its order is in doubt too,
  it's still `unsure_ends`. One that only one reading has stays `one_reading`, whatever is checked.
- Blocks are only moved or resized among filler and other blocks in which just one alternative
  passes. Other blocks stay where they were found, and so do rows that can't be filler or a block,
  such as a title, and a block that also passes as several shorter ones in the same rows. A block
  that's moved is judged again in its new rows.
- A row that's checked as `none` may be in a block or in filler. Between the two, it goes with the
  block if it's a repeat of data.
- A long run of blocks that fail, or have too many alternatives to confirm their places, is reported
  as stray rows. So is a block with more than 256 repeated rows.

### Filler
- Leader, trailer and gaps are written too. A disputed row there is written as filler if either
  reader saw it so. A block that can't be told from the leader or gap beside it counts as filler.
- Filler is reported as stray if it may hide data: two rows up to eight apart have three wrong holes
  between them, a row that no reader saw as filler has three by itself, or it holds a block. That's
  a block as in rule 15, with or without the answers, or one in each reading with the answers put
  in, however blank. A checked row has no wrong holes.
- In such filler, what a reader saw is written in place of the other's filler. A block is written
  just as its reader saw it, or as the first did if two overlap, apart from its checked rows.

### Blank blocks and the distance test
These rules are only for a tape with a mark.
- If each reading has the same whole block, and they agree on no data in between, the two are paired
  row for row, unless they fail the distance test. If one reading has more of them, the nearest are
  paired, or else those that pass the test, and the rest may be specks.
- The test is for a block that differs from its filler by one hole in all, so a mark of `3a` needs
  none. Both readings have to put it the same distance, within 8 rows, from the block before it or
  from the block after it, which may be another such block.
- A distance is counted from the neighbor's nearest punched row that both readings agree on, without
  any stall on data. A title isn't a neighbor, unless it's within a block's size after a mark, and
  nor is a block whose mark neither reader saw.
- A tape's only block needs no test, unless each reader saw a speck like it too. Finding the specks
  blank doesn't recover it then, but finding its mark punched does.
- Marks that fail the test aren't paired. They keep their filler stray as long as each reading has
  one that isn't checked, with no agreed data between them. So two gaps can be stray, with a blank
  block between. If one mark is found blank, the other is judged as any speck is.
- If a mark is found punched, its block is recovered. Where the other reading lacks some of its
  rows, it's lined up with the other mark's block. It can stay `one_reading` if another blank block
  lies between them, or if two confirmed marks have only one in the other reading's gap.

### Input and output
- An empty reading is refused, and so is one with a byte that needs more holes than the tape has.
- An answer is refused if its line is malformed, its offset is past the reading's end, its byte
  needs more holes than the tape has, or its row already has a different answer. The user may
  confirm an agreed row, or give the same answer twice.
- The worklist names a row by the first reading, or by the second if the first lacks it. In the
  record, a row that's checked as `none` has no offset or byte in the output.
- For the data, a block loses as many of its first bytes as the `mark` has, and the checksum's one
  or two at its end. `skip` makes no difference. An unresolved block is cut the same way, whatever
  its bytes and its size, and counts even if nothing is left. With no block, the file is empty. The
  summary gets a last line, such as `Data: 29 bytes from 5 blocks, 2 unresolved`.
- Existing outputs are replaced, the record first, then the bytes and then the data, each of them
  whole. If one can't be saved, the earlier ones stay, there's no summary and the exit code is 3.
- An output that names an input or another output is bad input. If two outputs only show as one
  file once the earlier exists, as with a link to a new file, the later one counts as one that can't
  be saved. So does a `--data` path that the system can't even look up, such as one that goes
  through a plain file. For `--out` or `--record`, such a path is bad input.
