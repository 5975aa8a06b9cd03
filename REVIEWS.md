# Reviews

## 2027-01-07, second review, of 34759bb
No wrong verdict, wrong trace or crash was found. The three bugs are about time and the limit, on files
with more than two tables of pages, and with no `forbid` or `check` line. The code hasn't changed since
the review below, so its findings stand too.

### What was tried
- Whole reports, byte for byte, against a new model: every step, its words, and NOTES.md's choice among
  shortest traces. The model may hold any two links, but lets one core walk at a time. The files were bred
  from those with new kinds of trace, and from safe ones. All 745,000 agreed, and a quarter were conflicts.
- 397,000 more, bred with runs of up to 200 idle writes and flushes, so that states can take several
  words. With such a run, only the verdict, the trace's length and whether it's a conflict were compared.
  Rules 6 and 7 of NOTES.md were tried on 35,000 of them, and held.
- 23,000 more whole reports, with addresses of exactly 64 bits and tables of up to 65,536 entries.
- For time and the limit: 4,000 updates of 512 entries that are scattered, share a table or a frame, or
  lead to tables. About 27,000 more runs of updates that were bred to be slow, and a file of 262,144 tables.
- Bad and repeated options, odd file names, a folder, and closed input and output.

### Bugs, worst first
The inputs use `machine` from the review below, and this:

```sh
pages() {  # prints $2 for each page of the first $1 tables. T is its table, I its index and P its frame
  awk -v n=$1 -v s="$2" 'BEGIN { for (p = 0; p < n * 512; p++) {
    l = s; gsub("T", int(p / 512), l); gsub("I", p % 512, l); gsub("P", "p" p, l); print l } }'
}
```

**1. The trace to a plain stale entry takes 8 minutes, after a search of 0.2 s.** This write-protects
4,096 pages, and then unmaps them with the barrier left out:

```sh
{ machine 2 8; pages 8 'write tT[I] = P:ro\nbarrier\nflush 0.0.T.I'; echo wait
  pages 8 'write tT[I] = empty'; printf 'flush all\nwait\n'; } | walkcheck -
```

- Right: the trace, within seconds. With the barrier, the file is called safe in 0.2 s. Without it, and
  with `--max-states 11101611`, which is its count, the search gets to "more than 28,679 steps" in 0.2 s,
  and the trace has 28,683. This is more than the 512 entries that NOTES.md promises a time for, and
  README.md says that the limit doesn't bound a trace. But it's only 16 MB of pages, and the user waits
  just when the update is wrong.
- Seen: it prints nothing for 493 s, and then the trace. With 1, 2 and 4 tables in place of 8, it takes
  1.3, 6 and 46 s. Unlike bug 1 below, it has nothing to do with conflicts.

**2. Unmapping 512 pages is inconclusive by default if 23 tables are mapped.** Each page is flushed on one
core at a time, with one barrier and one wait in all, and the other 22 tables aren't touched:

```sh
{ machine 64 23; pages 1 'write tT[I] = empty'; echo barrier
  pages 1 "$(seq -f 'flush 0.0.T.I on %g' -s '\n' 64)"; echo wait; } | walkcheck -
```

- Right: `safe:`. NOTES.md promises a verdict at the default limit for 512 entries on 64 cores. Both it
  and README.md only make an exception of more tables for `flush all`, and this has none.
- Seen: `inconclusive:` and exit code 3, after 0.2 s. With 22 tables it's safe. If the only pages mapped are
  the 512, each in a table of its own, it takes 138,178,578 states, though just 0.3 s. Write-protecting or
  moving those, or unlinking their tables, is inconclusive too, as it is with a barrier or a wait left out.

**3. `--needless` takes over two minutes on 512 entries if 64 tables are mapped.**

```sh
{ machine 64 64; pages 1 'write tT[I] = P:ro\nbarrier\nflush 0.0.T.I\nwait'; } | walkcheck --needless -
```

- Right: seconds. README.md gives "up to 8 seconds with a flush for each page" for 512 entries on 64
  cores, and doesn't say that tables which the update never touches add to it.
- Seen: 137 s, and then the list. With 2 and 16 tables it takes 7 and 36 s.

### For the owner to decide
- **A file can't say that a small page is part of a large one.** So freeing a part while the large page is
  still mapped is called safe, even with both conflicts forbidden. To see it, replace `write fresh[0] = low`
  in examples/split-block.txt with `write fresh[0] = empty` and `free low`. That follows the rules, since
  no two frames overlap, but it's a real slip in unmapping part of a large page, and README.md doesn't
  warn of it.
- **A table that no walk can ever reach gets no warning.** If `leaf` is left out of the root's entries in
  examples/free-table.txt, by writing `empty` there, the file is called safe. That's true of the file, but
  a slip in the declarations then hides the slip in the update.

## 2027-01-07, of 205d761
No wrong verdict, wrong trace length or crash was found. The three bugs are about time and the limit.

### What was tried
- 288,000 random files, with up to 5 levels and 64 cores, against a new model written for this review.
  It lets one core walk at a time, as the program does. They agreed on the verdict, the trace's length,
  the core, and whether it's a conflict. So did 21,000 `--needless` lists. Rules 6, 7 and 10 of NOTES.md
  held on a tenth of the files.
- 10,000 ways to fill, split, unmap, protect, move or collapse 512 entries, and 19,000 random updates of
  several phases, for time and crashes.
- A byte-order mark, CR LF, tabs, control characters, huge numbers, keywords as names, a file given twice,
  one cut at every byte, links, pipes, a report as input, and the smallest and largest limits.

### Bugs, worst first
The inputs use these shell functions.

```sh
machine() {  # $1 cores, and $2 full tables of 512 pages
  echo cores $1; echo frames big $(seq -f p%g 0 $(($2 * 512 - 1)))
  echo 'table root level 1 = upper'; echo 'table upper level 2 = mid'
  echo table mid level 3 = $(seq -f t%g 0 $(($2 - 1)))
  for t in $(seq 0 $(($2 - 1))); do
    echo table t$t level 4 = $(seq -f p%g $((t * 512)) $((t * 512 + 511)))
  done
}
protect() {  # write-protects t0's pages, and runs $1 after each. @ is the page's index
  for i in $(seq 0 511); do printf "write t0[@] = p@:ro\nbarrier\n$1" | sed "s/@/$i/g"; done
}
```

**1. A trace to a conflict takes minutes, after a search of under a second.** This write-protects 512
pages, and then puts a large page over their tables with no break:

```sh
{ machine 2 16; protect 'flush 0.0.0.@\n'
  printf 'wait\nwrite upper[0] = big\nbarrier\nflush all\nwait\nforbid resize\n'; } | walkcheck -
```

- Right: the trace, within seconds. With `--max-states 1983870`, which is its count, the search gets as
  far as "more than 3,079 steps" in 0.3 s, and the trace has 3,080. README.md says that the limit doesn't
  bound making a trace, but that the slowest among thousands of updates of 512 entries took 6 seconds.
- Seen: it prints nothing for 68 s, and then the trace. With 1, 2 and 64 tables in place of 16, it takes
  9, 14 and 288 s. It's as slow if the break is there and only its wait is left out, or if the pages are
  protected in one batch. Three of the random updates took over a minute too, one of them for a remap.

**2. With a `check` after each page, `--needless` takes two minutes.**

```sh
{ machine 64 2; protect 'flush 0.0.0.@\nwait\ncheck\n'; } | walkcheck --needless -
```

- Right: seconds. README.md gives "up to 8 seconds with a flush for each page" for 512 entries on 64
  cores, and tells users to put in their `check` lines first.
- Seen: 129 s, and then `Every barrier, flush and wait is needed.` Without the checks it took 11 s on the
  same machine.

**3. With a `check` after each page, write-protecting 512 pages can be inconclusive by default.** This
flushes each page on one core at a time, and waits for each:

```sh
{ machine 64 2; protect "$(seq -f 'flush 0.0.0.@ on %g\nwait' 64)\ncheck\n"; } | walkcheck -
```

- Right: `safe:`. NOTES.md promises a verdict at the default limit for 512 entries on 64 cores. Its only
  exception is a `flush all` after every page, and this has none.
- Seen: `inconclusive:` and exit code 3. It takes 34,800,832 states, and 1,082,560 without the checks.
  Unmapping and moving pages in that way are inconclusive too. So is a file with just two flushes and
  waits for each page, one for a core that changes from page to page and one for the rest.

### For the owner to decide
- **`--needless` lists the lines that make a new mapping take effect, even before a `check`.** It lists the
  barrier of `write r[0] = d`, `barrier`, `check` if the entry was empty. If it was `d:ro`, it lists a flush
  and a wait there too. That follows the rules, since finding an empty or read-only entry does no harm. But
  a kernel that can't take a spurious fault needs those lines, no `check` or `forbid` can say so, and the
  section on `--needless` doesn't warn of it.
- **With no `forbid` line, the break of a break-before-make can be listed as needless.** README.md warns of
  that, and the report doesn't.
- **A file that's cut short can be called safe,** as README.md says. The first 6 lines of
  examples/free-table.txt exit with 0, and the whole file with 1.
- **A report can begin with `safe:` and exit with 3,** if `--needless` reaches the limit for some line.
  That's the open question in NOTES.md.
- **README.md's list of when a `flush all` for each page needs a higher limit isn't complete.** Sending it to
  8 of the 64 cores at a time, with no wait between pages, takes 34,578,570 states.
