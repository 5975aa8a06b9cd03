# Notes

## Open questions
SPEC.md leaves the machine to be invented. Each choice below takes the side on which more sequences
are unsafe, and the owner should compare them with the hardware that they care about.

- **When does an entry count as stale?** Every update has a moment when cores still use the old
  entry, so that alone can't be a violation. Here it's one once the kernel relies on the update: at
  the end of the sequence, and at each `check` in it.
- **How weak is the ordering?** Writes become visible in any order until a `barrier`, and cores carry
  out flushes in any order until a `wait`. Neither instruction does the other's job.
- **How much may a core remember?** All that it has read, until a flush drops it. So a safe sequence
  is safe for caches of any size, but a trace may need a cache that some hardware doesn't have.
- **Do walks write?** No: there are no accessed or dirty bits. The search's shortcuts depend on
  that, so adding them would mean searching all the cores together.

**May the breadth-first search take states in groups?** SPEC.md calls for packed states and a
breadth-first search. This one goes depth by depth, but packs a whole group of states into the bits
of one, and counts them without visiting each. Its answers are those of a search that visits each.

**Should the limit be on the search's work, and not on states?** A limit on groups and on the work of
counting would deal with all three of these, but would change what `--max-states` means and which
files are inconclusive, and the printed count would no longer be exact.
- Filling a table of 512 entries before one barrier is inconclusive at every limit, though the
  search has little to do. The report still says to raise the limit.
- At a raised limit, the exact count can take minutes on a file of under 100 instructions.
- At the default limit, tables whose entries all lead to one table can take over 4 GB.

**Should a file have to mark its end?** Today it needn't. So a file that's cut short between two
lines, as when the program that pipes it dies, is checked as far as it goes, and may be called safe.

## Rules that must always hold
1. Every trace that's reported replays, step by step, to the violation that it names.
2. No shorter trace reaches any violation.
3. A sequence is called safe only if the search finished, and no interleaving reaches a violation.
4. Reaching the state limit is always reported as inconclusive.
5. A file with a mistake in it gets no verdict, so a typo is never called safe.

## Other rules
- A search that finds exactly as many states as the limit has reached it, and is inconclusive.
- If several traces are shortest, the same one is printed on every run.
- Writing to a table after freeing it, or freeing a page twice, is a mistake in the file. A freed page
  is never used again.
- Lines end with LF or CR LF. Any other line break inside a line, such as a lone CR, is a mistake in the
  file, even in a comment.
- Declarations may come anywhere, but a table has to come after some table of the level above it.
- Tables may differ in size, and several entries may lead to the same table or frame.
- Each index of a flush's address has to fit the largest table at its level.
- A file with no instructions is checked as it stands, so junk that a walk can reach is unsafe.
