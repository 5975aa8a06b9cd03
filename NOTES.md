# Notes

## Open questions
None.

## Rules that must always hold
1. Every trace that's reported replays, step by step, to the violation that it names.
2. No shorter trace reaches any violation.
3. A sequence is called safe only if the search finished, and no interleaving reaches a violation, in
   any of its tables or at any of its checks.
4. Reaching the state limit is always reported as inconclusive.
5. A file with a mistake in it gets no verdict, so a typo is never called safe.
6. If a search finishes with a count of N, it's inconclusive at every limit up to N, and gives the same
   report at every higher one.
7. "Any trace has more than N steps" is always true, of traces to conflicts too.
8. A file is called safe only if no interleaving lets a core hold a pair of translations that it forbids.
9. A trace to a conflict ends with both of its translations remembered.
10. Adding a `forbid` line at a file's end changes its verdict or trace only if a conflict has a strictly
    shorter trace, or the limit is reached.
11. Deleting any one line that `--needless` lists as needless leaves the update safe.
12. "Every barrier, flush and wait is needed" is only said if deleting each makes the update unsafe.
13. Without `--needless`, no line is tried, so the option costs nothing and changes no report or count.
14. A faster search never loses a verdict: one that's given in full at some limit stays the same, byte
    for byte, at that limit. So counts may fall, but not rise.

## Other rules
- An entry is stale only at a `check` or at the end of the sequence.
- Ordering is weak. Writes show in any order until a `barrier`, and flushes are carried out in any order
  until a `wait`. Neither instruction does the other's job.
- A core may remember all that it reads. So a safe sequence is safe for caches of any size, but a trace
  may need a cache that some hardware doesn't have.
- Walks don't write: there are no accessed or dirty bits. The search's shortcuts depend on that.
- The search may go by groups of states, so long as its verdicts and traces are those of a search that
  visits each state.
- A machine has at most 64 cores, and an address at most 64 bits.
- A file needn't mark its end. One that's cut between lines is checked as far as it goes.
- Filling, splitting, unmapping or write-protecting the 512 entries of a table, on up to 64 cores, gets
  its verdict at the default limit within 10 seconds. So does the trace, if a barrier, a flush or a wait
  is left out. That holds with a `check` after each page, and however many untouched tables are mapped.
- With both kinds of conflict forbidden, the same goes for moving 512 pages to new frames, in one batch
  or page by page, for splitting a large page into 512, and for collapsing 512 into one.
- Those two promises don't cover a `flush all` after every page, pages that are spread over dozens of
  tables, a write to an entry above many tables, or a collapse with waits after only some of its
  one-core flushes. README.md says when each needs a higher limit.
- Two larger updates get their traces within 10 seconds too: a large page that's put over 64 tables with
  no break, after one table's pages are protected with one wait, and 4,096 pages that are protected and
  then unmapped with no barrier. Other traces of that size may take longer.
- The count of states is the same on every run, and is only printed with `--stats`.
- With `--needless`, each search has the whole limit to itself, as it would if the line were deleted by
  hand. The 10 seconds above are for one search, and the option takes one for each line that it tries.
- `--needless` takes at most twice as long with 64 tables mapped as with just the one that's updated.
- If the update's own search is inconclusive, `--needless` adds nothing to its report.
- If several traces are shortest, the same one is printed on every run. A conflict loses a tie to any
  other violation, on any core. Among conflicts, it's the lowest core, reading as early as it can, and
  the lower address first. An address is lower than the longer ones that it begins. If two tables can
  be read for one address, the one that's declared first is read first.
- A `forbid` line with no word, or with an unknown or repeated one, is a mistake in the file. So is a
  second `forbid` line.
- Writing to a table after freeing it, or freeing a page twice, is a mistake in the file. A freed page
  is never used again.
- Lines end with LF or CR LF. Any other line break inside a line, such as a lone CR, is a mistake in the
  file, even in a comment.
- Declarations may come anywhere, but a table has to come after some table of the level above it.
- Tables may differ in size, and several entries may lead to the same table or frame.
- Each index of a flush's address has to fit the largest table at its level.
- A file with no instructions is checked as it stands, so junk that a walk can reach is unsafe.
