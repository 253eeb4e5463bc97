# Notes

## Open questions about the spec
- **What does the description of a tape look like?** The spec only says that it's simple. Here it
  gives the sizes that a block may have, its checksum, and any start mark, leader and gaps. Blocks
  that state their own length aren't read as such, though their sizes can be listed.
- **What does "reversed" cover?** Here it's a tape that was read from its last row to its first.
  Holes that are mirrored from left to right aren't detected.
- **How many alternatives are too many?** More than 4,096 in a block, unless the user says otherwise.
- **Should a lone pass be trusted when the checksum is weak?** The spec says so, and so it's called
  recovered. But if both readers made the same mistake in a block, a wrong alternative can be the
  only one to pass. With a checksum of eight holes, each one that's tried has 1 chance in 256.

## Rules that must always hold
1. A byte on which both aligned readings agree is never changed or left out.
2. A disputed block is called recovered only if all its alternatives were tried and exactly one
   passed its checksum, and that one is what's written.
3. A block with too many alternatives stays marked as unresolved.
4. Nothing is made up: every hole that's written, or left blank, was seen so by one of the readers.
5. The record accounts for every row of both readings, and says truly where each byte came from.
6. The readings and the description are never overwritten.
