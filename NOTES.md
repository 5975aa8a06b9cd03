# Notes

## Open questions
None.

## Rules that must always hold
1. Every trace that's reported replays, step by step, to the violation that it names. A trace to a
   conflict ends with both of its translations remembered.
2. No trace to any violation, a conflict included, is shorter than the one that's reported. Likewise,
   "Any trace has more than N steps" is always true.
3. An update is called safe only if the search finished, and no interleaving reaches a violation in any
   of its tables or at any of its checks, or lets a core hold a pair of translations that the file
   forbids.
4. Reaching the state limit is always reported as inconclusive. A search that finishes with a count of N
   is inconclusive at every limit up to N, and gives the same report at every higher one.
5. A file with a mistake in it gets no verdict, so a typo is never called safe.
6. Adding a `forbid` line at a file's end changes its verdict or trace only if a conflict has a strictly
   shorter trace, or the limit is reached.
7. Deleting any one line that `--needless` lists as needless leaves the update safe. "Every barrier,
   flush and wait is needed" is only said if deleting each makes the update unsafe.

## Other rules

### The file
- Lines end with LF or CR LF. Any other line break inside a line, such as a lone CR, is a mistake in the
  file, even in a comment.
- Declarations may come anywhere, but a table has to come after some table of the level above it.
- Tables may differ in size, and several entries may lead to the same table or frame.
- Each index of a flush's address has to fit the largest table at its level.
- A `forbid` line with no word, or with an unknown or repeated one, is a mistake in the file. So is a
  second `forbid` line.
- Writing to a table after freeing it, or freeing a page twice, is a mistake in the file. A freed page
  is never used again.
- A file with no instructions is checked as it stands, so junk that a walk can reach is unsafe.

### Walks and traces
- Walks don't write: there are no accessed or dirty bits. The search's shortcuts depend on that.
- If several traces are shortest, the same one is printed on every run. It's the one that a search of
  single states gives, although this search goes by groups of them.
- Among conflicts whose traces are equally short, it's the lowest core's, reading as early as it can, and
  the lower address first. An address is lower than the longer ones that it begins. If two tables can be
  read for one address, the one that's declared first is read first.

### Time
- These updates of a table's 512 entries, on up to 64 cores, get their verdicts at the default limit
  within 10 seconds: filling, splitting, unmapping and write-protecting. With both kinds of conflict
  forbidden, so do moving the pages to new frames, in one batch or page by page, splitting a large page,
  and collapsing the pages into one.
- That includes the trace, if a barrier, a flush or a wait is left out. It holds with a `check` after
  each page, and however many untouched tables are mapped. It's for one search, and doesn't cover the
  kinds of update that README.md says can need a higher limit.
- Two larger updates get their traces within 10 seconds too: a large page that's put over 64 tables with
  no break, after one table's pages are protected with one wait, and 4,096 pages that are protected and
  then unmapped with no barrier. Other traces of that size may take longer.
- `--needless` takes at most twice as long with 64 tables mapped as with just the one that's updated.
