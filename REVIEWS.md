# Reviews

## 2027-01-07, of 205d761
No wrong verdict, wrong trace length or crash was found. The three bugs are about time and the limit.

### What was tried
- 288,000 random files, with up to 5 levels and 64 cores, against a new model written for this review.
  It lets one core walk at a time, as the program does. They agreed on the verdict, the trace's length,
  the core, and whether it's a conflict. So did 21,000 `--needless` lists. Rules 6, 7 and 10 of NOTES.md
  held on a tenth of the files.
- 10,000 ways to fill, split, unmap, protect, move or collapse 512 entries, and 19,000 random updates of
  several phases, for time and crashes.
- A byte-order mark, CR LF, tabs, control characters, huge numbers, keywords as names, a file given twice,
  one cut at every byte, links, pipes, a report as input, and the smallest and largest limits.

### Bugs, worst first
The inputs use these shell functions.

```sh
machine() {  # $1 cores, and $2 full tables of 512 pages
  echo cores $1; echo frames big $(seq -f p%g 0 $(($2 * 512 - 1)))
  echo 'table root level 1 = upper'; echo 'table upper level 2 = mid'
  echo table mid level 3 = $(seq -f t%g 0 $(($2 - 1)))
  for t in $(seq 0 $(($2 - 1))); do
    echo table t$t level 4 = $(seq -f p%g $((t * 512)) $((t * 512 + 511)))
  done
}
protect() {  # write-protects t0's pages, and runs $1 after each. @ is the page's index
  for i in $(seq 0 511); do printf "write t0[@] = p@:ro\nbarrier\n$1" | sed "s/@/$i/g"; done
}
```

**1. A trace to a conflict takes minutes, after a search of under a second.** This write-protects 512
pages, and then puts a large page over their tables with no break:

```sh
{ machine 2 16; protect 'flush 0.0.0.@\n'
  printf 'wait\nwrite upper[0] = big\nbarrier\nflush all\nwait\nforbid resize\n'; } | walkcheck -
```

- Right: the trace, within seconds. With `--max-states 1983870`, which is its count, the search gets as
  far as "more than 3,079 steps" in 0.3 s, and the trace has 3,080. README.md says that the limit doesn't
  bound making a trace, but that the slowest among thousands of updates of 512 entries took 6 seconds.
- Seen: it prints nothing for 68 s, and then the trace. With 1, 2 and 64 tables in place of 16, it takes
  9, 14 and 288 s. It's as slow if the break is there and only its wait is left out, or if the pages are
  protected in one batch. Three of the random updates took over a minute too, one of them for a remap.

**2. With a `check` after each page, `--needless` takes two minutes.**

```sh
{ machine 64 2; protect 'flush 0.0.0.@\nwait\ncheck\n'; } | walkcheck --needless -
```

- Right: seconds. README.md gives "up to 8 seconds with a flush for each page" for 512 entries on 64
  cores, and tells users to put in their `check` lines first.
- Seen: 129 s, and then `Every barrier, flush and wait is needed.` Without the checks it took 11 s on the
  same machine.

**3. With a `check` after each page, write-protecting 512 pages can be inconclusive by default.** This
flushes each page on one core at a time, and waits for each:

```sh
{ machine 64 2; protect "$(seq -f 'flush 0.0.0.@ on %g\nwait' 64)\ncheck\n"; } | walkcheck -
```

- Right: `safe:`. NOTES.md promises a verdict at the default limit for 512 entries on 64 cores. Its only
  exception is a `flush all` after every page, and this has none.
- Seen: `inconclusive:` and exit code 3. It takes 34,800,832 states, and 1,082,560 without the checks.
  Unmapping and moving pages in that way are inconclusive too. So is a file with just two flushes and
  waits for each page, one for a core that changes from page to page and one for the rest.

### For the owner to decide
- **`--needless` lists the lines that make a new mapping take effect, even before a `check`.** It lists the
  barrier of `write r[0] = d`, `barrier`, `check` if the entry was empty. If it was `d:ro`, it lists a flush
  and a wait there too. That follows the rules, since finding an empty or read-only entry does no harm. But
  a kernel that can't take a spurious fault needs those lines, no `check` or `forbid` can say so, and the
  section on `--needless` doesn't warn of it.
- **With no `forbid` line, the break of a break-before-make can be listed as needless.** README.md warns of
  that, and the report doesn't.
- **A file that's cut short can be called safe,** as README.md says. The first 6 lines of
  examples/free-table.txt exit with 0, and the whole file with 1.
- **A report can begin with `safe:` and exit with 3,** if `--needless` reaches the limit for some line.
  That's the open question in NOTES.md.
- **README.md's list of when a `flush all` for each page needs a higher limit isn't complete.** Sending it to
  8 of the 64 cores at a time, with no wait between pages, takes 34,578,570 states.
