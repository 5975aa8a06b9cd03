# Notes

## Open questions
There are none.

## Rules that must always hold
1. Every trace that's reported replays, step by step, to the violation that it names.
2. No shorter trace reaches any violation.
3. A sequence is called safe only if the search finished, and no interleaving reaches a violation.
4. Reaching the state limit is always reported as inconclusive.
5. A file with a mistake in it gets no verdict, so a typo is never called safe.
6. If a search finishes with a count of N, it's inconclusive at every limit up to N, and gives the same
   report at every higher one.
7. "Any trace has more than N steps" is always true.

## Other rules
- An entry is stale only at a `check` or at the end of the sequence.
- Ordering is weak. Writes show in any order until a `barrier`, and flushes are carried out in any order
  until a `wait`. Neither instruction does the other's job.
- A core may remember all that it reads. So a safe sequence is safe for caches of any size, but a trace
  may need a cache that some hardware doesn't have.
- Walks don't write: there are no accessed or dirty bits. The search's shortcuts depend on that.
- The search may go by groups of states, so long as its verdicts and traces are those of a search that
  visits each state.
- A machine has at most 64 cores, and an address at most 64 bits.
- A file needn't mark its end. One that's cut between lines is checked as far as it goes.
- Filling, splitting, unmapping or write-protecting 512 entries, on up to 64 cores, gets its verdict at
  the default limit within 10 seconds. So does the trace, if a barrier, a flush or a wait is left out.
  The exception is a `flush all` after every page, and README.md says when that needs a higher limit.
- The count of states is the same on every run, and is only printed with `--stats`.
- If several traces are shortest, the same one is printed on every run.
- Writing to a table after freeing it, or freeing a page twice, is a mistake in the file. A freed page
  is never used again.
- Lines end with LF or CR LF. Any other line break inside a line, such as a lone CR, is a mistake in the
  file, even in a comment.
- Declarations may come anywhere, but a table has to come after some table of the level above it.
- Tables may differ in size, and several entries may lead to the same table or frame.
- Each index of a flush's address has to fit the largest table at its level.
- A file with no instructions is checked as it stands, so junk that a walk can reach is unsafe.
