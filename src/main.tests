// These tests run the real main on a simulated machine.
import server/scenarios { CommandResult, run_command }
import ./fixtures { file_with }

const collapse_table: [u8] = embed "../examples/collapse-table.txt"
const copy_on_write: [u8] = embed "../examples/copy-on-write.txt"
const free_table: [u8] = embed "../examples/free-table.txt"
const new_table: [u8] = embed "../examples/new-table.txt"
const split_block: [u8] = embed "../examples/split-block.txt"
const unmap: [u8] = embed "../examples/unmap.txt"
const write_protect: [u8] = embed "../examples/write-protect.txt"

const safe_report = "safe: no interleaving reaches forbidden memory\nThe search finished.\n"

fn with_file(contents: [u8], scene: fn()) {
  scenarios.run(main, autostart: false, files: [("in", contents)], scene)
}

fn refusal(message: Str) -> CommandResult {
  CommandResult { exit_code: 2, stderr: "walkcheck: {message}\n" }
}

// The report's last line break is left off, as a string of several lines leaves it.
fn reported(exit_code: u8, report: Str) -> CommandResult {
  CommandResult { exit_code, stdout: "{report}\n" }
}

fn expect_safe(input: [u8]) {
  with_file(input, () => {
    expect run_command("in") == CommandResult { stdout: safe_report }
  })
}

fn expect_unsafe(input: [u8], report: Str, command: Str = "in") {
  with_file(input, () => { expect run_command(command) == reported(1, report) })
}

fn headline(input: [u8]) -> Text { run_command("-", input: input).stdout.cut('\n').0 }

// Reading the file and the command line.

test "a file that can't be read gets no verdict" with scenarios {
  with_file([0xff], () => {
    expect run_command("x") == refusal("x: no such file or folder")
    expect run_command("in") == refusal("in: the file isn't UTF-8")
  })
}

test "a mistake is reported with its place, and gets no verdict" with scenarios {
  with_file("cores 1\ntable root level 1 = empty\nbarier\n", () => {
    expect run_command("in") == refusal("in:3: a line can't begin with 'barier'")
    expect run_command("-", input: "cores 1") == refusal("-: there's no table")
  })
}

test "an instruction that follows a lone CR isn't passed over" with scenarios {
  tables = "cores 2\ntable root level 1 = data\n"
  message = "a line break has to be LF or CR LF"
  with_file("{tables}frames data\n# Give it back.\rfree data\r", () => {
    expect run_command("in") == refusal("in:4: {message}")
    expect run_command("-", input: "{tables}frames data\rcheck\n") == refusal("-:3: {message}")
  })
}

test "a misspelled kind of conflict gets no verdict" with scenarios {
  with_file("cores 1\nforbid remap resise\nframes data\ntable root level 1 = data\n", () => {
    expect run_command("in") == refusal("in:2: expected 'remap' or 'resize', not 'resise'")
  })
}

test "a write to a freed table is a mistake" with scenarios {
  input = """
    cores 2
    frames data
    table root level 1 = leaf
    table leaf level 2 = data

    write root[0] = empty
    free leaf
    write leaf[0] = empty
    """
  with_file(input, () => {
    expect run_command("in") == refusal("in:8: 'leaf' is written after it's freed")
  })
}

test "tabs, CR LF and declarations that come last change no line's number or words" with scenarios {
  input = "write\troot[0]  =  data:ro   # The declarations come last.\r\nbarrier\r\n\r\n"
    + "flush\t0  on 2\r\nwait\r\ntable root level 1 = data\r\nframes data\r\ncores 2\r\n"
  expect_unsafe(input, """
    unsafe: core 1 uses a stale entry, which leads from 0 to data
       1. core 1 reads root[0] for 0, and finds data
       2. kernel runs line 1: write root[0] = data:ro
       3. memory shows line 1: write root[0] = data:ro
       4. kernel runs line 2: barrier
       5. kernel runs line 4: flush 0 on 2
       6. core 2 carries out line 4: flush 0 on 2
       7. kernel runs line 5: wait
       8. core 1 accesses data at 0
    No trace is shorter.
    """)
}

test "a file that's cut between lines is checked as far as it goes" with scenarios {
  input = "cores 2\nframes data\ntable root level 1 = data\nwrite root[0] = empty\nbarrier\nflush 0\nwait\n"
  with_file("", () => {
    expect run_command("-", input: input) == CommandResult { stdout: safe_report }
    expect run_command("-", input: "{input}free root\n").exit_code == 1
  })
}

test "--help names --needless" with scenarios {
  with_file("", () => { expect run_command("--help").stdout.contains("--needless") })
}

// Verdicts and traces.

test "a safe sequence exits with 0" with scenarios {
  with_file(unmap, () => {
    stdout = safe_report
    expect run_command("in") == CommandResult { stdout }
    expect run_command("in --max-states {Int.max_value()}") == CommandResult { stdout }
    expect run_command("-", input: split_block).exit_code == 0
  })
}

test "an unsafe sequence prints its trace, and exits with 1" with scenarios {
  expect_unsafe(free_table, """
    unsafe: core 1 walks through the freed table leaf
       1. core 1 reads root[0] for 0, and finds leaf
       2. kernel runs line 7: write root[0] = empty
       3. memory shows line 7: write root[0] = empty
       4. kernel runs line 8: barrier
       5. kernel runs line 9: flush 0 leaves
       6. core 1 carries out line 9: flush 0 leaves
       7. core 2 carries out line 9: flush 0 leaves
       8. kernel runs line 10: wait
       9. kernel runs line 11: free leaf
      10. core 1 reads leaf[0] for 0.0, and finds data
    No trace is shorter.
    """)
}

test "each kind of violation is named" with scenarios {
  with_file("", () => {
    expect headline(new_table) == "unsafe: core 1 follows junk in fresh[0]"
    expect headline(write_protect)
      == "unsafe: core 3 uses a stale entry, which leads from 0.1 to data"
    expect headline(unmap.replace("wait\n", "")) == "unsafe: core 1 accesses the freed frame data"
  })
}

test "a frame that's freed is found through a table that isn't written" with scenarios {
  input = """
    # Frees a frame that a second table still maps.
    cores 2
    frames data other
    table root level 1 = near far
    table near level 2 = data
    table far level 2 = other data:ro

    write near[0] = empty
    barrier
    flush all
    wait
    free data
    """
  expect_unsafe(input, """
    unsafe: core 1 accesses the freed frame data
       1. kernel runs line 8: write near[0] = empty
       2. memory shows line 8: write near[0] = empty
       3. kernel runs line 9: barrier
       4. kernel runs line 10: flush all
       5. core 1 carries out line 10: flush all
       6. core 1 reads root[1] for 1, and finds far
       7. core 1 reads far[1] for 1.1, and finds data:ro
       8. core 2 carries out line 10: flush all
       9. kernel runs line 11: wait
      10. kernel runs line 12: free data
      11. core 1 accesses data:ro at 1.1
    No trace is shorter.
    """)
}

test "junk is found in a table that isn't written" with scenarios {
  input = """
    # The update is right, but a table beside it holds junk.
    cores 2
    frames data other
    table root level 1 = near far
    table near level 2 = data
    table far level 2 = other junk

    write near[0] = data:ro
    barrier
    flush 0.0
    wait
    """
  expect_unsafe(
    input,
    """
      unsafe: core 1 follows junk in far[1]
         1. core 1 reads root[1] for 1, and finds far
         2. core 1 reads far[1] for 1.1, and finds junk
      No trace is shorter.
      """,
    command: "--needless in",
  )
}

test "a stale entry is found at a later check than the first" with scenarios {
  input = """
    # A table is unlinked, and only one of its two pages is flushed before the second check.
    cores 1
    frames low high other
    table root level 1 = other leaf
    table leaf level 2 = low high

    write root[0] = other:ro
    barrier
    flush 0
    wait
    check
    write root[1] = empty
    barrier
    flush 1.0
    wait
    check
    flush all
    wait
    """
  expect_unsafe(input, """
    unsafe: core 1 uses a stale entry, which leads from 1.1 to high
       1. core 1 reads root[1] for 1, and finds leaf
       2. core 1 reads leaf[1] for 1.1, and finds high
       3. kernel runs line 7: write root[0] = other:ro
       4. memory shows line 7: write root[0] = other:ro
       5. kernel runs line 8: barrier
       6. kernel runs line 9: flush 0
       7. core 1 carries out line 9: flush 0
       8. kernel runs line 10: wait
       9. kernel runs line 11: check
      10. kernel runs line 12: write root[1] = empty
      11. memory shows line 12: write root[1] = empty
      12. kernel runs line 13: barrier
      13. kernel runs line 14: flush 1.0
      14. core 1 carries out line 14: flush 1.0
      15. kernel runs line 15: wait
      16. core 1 accesses high at 1.1
    No trace is shorter.
    """)
}

test "a table that's mapped twice has to be flushed at both addresses" with scenarios {
  input = """
    # One table is mapped at two addresses, and only one of them is flushed.
    cores 1
    frames data
    table root level 1 = leaf leaf
    table leaf level 2 = data

    write leaf[0] = empty
    barrier
    flush 0.0
    wait
    """
  expect_unsafe(input, """
    unsafe: core 1 uses a stale entry, which leads from 1.0 to data
       1. core 1 reads root[1] for 1, and finds leaf
       2. core 1 reads leaf[0] for 1.0, and finds data
       3. kernel runs line 7: write leaf[0] = empty
       4. memory shows line 7: write leaf[0] = empty
       5. kernel runs line 8: barrier
       6. kernel runs line 9: flush 0.0
       7. core 1 carries out line 9: flush 0.0
       8. kernel runs line 10: wait
       9. core 1 accesses data at 1.0
    No trace is shorter.
    """)
}

test "a flush can overtake an earlier one" with scenarios {
  input = """
    # The second flush can overtake the first, so the table is read again between them.
    cores 1
    frames low high
    table root level 1 = leaf
    table leaf level 2 = low high

    write root[0] = empty
    barrier
    flush 0.0
    flush 0.1 leaves
    wait
    """
  expect_unsafe(input, """
    unsafe: core 1 uses a stale entry, which leads from 0.1 to high
       1. core 1 reads root[0] for 0, and finds leaf
       2. kernel runs line 7: write root[0] = empty
       3. memory shows line 7: write root[0] = empty
       4. kernel runs line 8: barrier
       5. kernel runs line 9: flush 0.0
       6. kernel runs line 10: flush 0.1 leaves
       7. core 1 carries out line 10: flush 0.1 leaves
       8. core 1 reads leaf[1] for 0.1, and finds high
       9. core 1 carries out line 9: flush 0.0
      10. kernel runs line 11: wait
      11. core 1 accesses high at 0.1
    No trace is shorter.
    """)
}

test "no two frames overlap, so a part of a large page can be freed" with scenarios {
  input = """
    # Frees a part of a large page that's still mapped. No two frames overlap, so this is safe.
    cores 2
    forbid remap resize
    frames large part
    table root level 1 = large

    free part
    """
  expect_safe(input)
}

test "a table that no walk can reach does no harm" with scenarios {
  input = """
    # The root never leads to the table, so neither its junk nor freeing it can do harm.
    cores 2
    frames data
    table root level 1 = empty
    table leaf level 2 = data junk

    write leaf[0] = empty
    free leaf
    free data
    """
  expect_safe(input)
}

// Conflicts.

test "a copy that takes a page's place with no break is a remap" with scenarios {
  input = """
    # Copy on write: the copy takes the page's place with no break.
    cores 2
    frames shared copy
    table root level 1 = leaf empty
    table leaf level 2 = empty shared:ro
    forbid remap

    write leaf[1] = copy
    barrier
    flush 0.1 leaves
    wait
    """
  expect_unsafe(input, """
    unsafe: core 1 holds conflicting translations, from 0.1 to shared:ro and from 0.1 to copy
       1. core 1 reads root[0] for 0, and finds leaf
       2. core 1 reads leaf[1] for 0.1, and finds shared:ro
       3. kernel runs line 8: write leaf[1] = copy
       4. memory shows line 8: write leaf[1] = copy
       5. core 1 reads leaf[1] for 0.1, and finds copy
    No trace is shorter.
    """)
}

test "a core that's left out of the break holds both frames" with scenarios {
  input = """
    # Moves a page, but the first flush leaves out core 3.
    forbid resize remap
    cores 3
    frames old new
    table root level 1 = old

    write root[0] = empty
    barrier
    flush 0 on 1 2
    wait
    write root[0] = new
    barrier
    flush all
    wait
    free old
    """
  expect_unsafe(input, """
    unsafe: core 3 holds conflicting translations, from 0 to old and from 0 to new
       1. core 3 reads root[0] for 0, and finds old
       2. kernel runs line 7: write root[0] = empty
       3. memory shows line 7: write root[0] = empty
       4. kernel runs line 8: barrier
       5. kernel runs line 9: flush 0 on 1 2
       6. core 1 carries out line 9: flush 0 on 1 2
       7. core 2 carries out line 9: flush 0 on 1 2
       8. kernel runs line 10: wait
       9. kernel runs line 11: write root[0] = new
      10. memory shows line 11: write root[0] = new
      11. core 3 reads root[0] for 0, and finds new
    No trace is shorter.
    """)
}

test "splitting a large page with no break is a resize" with scenarios {
  input = """
    # Splits a large page with no break.
    cores 2
    frames large low high
    table root level 1 = empty large
    table fresh level 2 = junk junk
    forbid resize

    write fresh[0] = low
    write fresh[1] = high
    barrier
    write root[1] = fresh
    barrier
    flush 1
    wait
    """
  expect_unsafe(input, """
    unsafe: core 1 holds conflicting translations, from 1 to large and from 1.0 to low
       1. core 1 reads root[1] for 1, and finds large
       2. kernel runs line 8: write fresh[0] = low
       3. memory shows line 8: write fresh[0] = low
       4. kernel runs line 9: write fresh[1] = high
       5. memory shows line 9: write fresh[1] = high
       6. kernel runs line 10: barrier
       7. kernel runs line 11: write root[1] = fresh
       8. memory shows line 11: write root[1] = fresh
       9. core 1 reads root[1] for 1, and finds fresh
      10. core 1 reads fresh[0] for 1.0, and finds low
    No trace is shorter.
    """)
}

test "neither a split nor a new permission is a remap" with scenarios {
  input = """
    # Splits a page and write-protects another, with no break. Neither is a remap.
    cores 2
    frames large low high data
    table root level 1 = data large
    table fresh level 2 = junk junk
    forbid remap

    write fresh[0] = low
    write fresh[1] = high
    barrier
    write root[1] = fresh
    write root[0] = data:ro
    barrier
    flush all
    wait
    """
  expect_safe(input)
}

test "a partial result that outlasts the break leads to a conflict" with scenarios {
  input = """
    # Collapses a table into a large page, but the first flush spares partial results.
    cores 1
    frames small large
    table root level 1 = leaf
    table leaf level 2 = empty small
    forbid remap resize

    write root[0] = empty
    barrier
    flush 0 leaves
    wait
    write root[0] = large
    barrier
    flush 0
    wait
    free leaf
    """
  expect_unsafe(input, """
    unsafe: core 1 holds conflicting translations, from 0.1 to small and from 0 to large
       1. core 1 reads root[0] for 0, and finds leaf
       2. kernel runs line 8: write root[0] = empty
       3. memory shows line 8: write root[0] = empty
       4. kernel runs line 9: barrier
       5. kernel runs line 10: flush 0 leaves
       6. core 1 carries out line 10: flush 0 leaves
       7. core 1 reads leaf[1] for 0.1, and finds small
       8. kernel runs line 11: wait
       9. kernel runs line 12: write root[0] = large
      10. memory shows line 12: write root[0] = large
      11. core 1 reads root[0] for 0, and finds large
    No trace is shorter.
    """)
}

test "a conflict loses a tie to another violation" with scenarios {
  input = """
    # A conflict and a freed frame both take four steps.
    cores 1
    frames old new
    table root level 1 = old
    forbid remap

    write root[0] = new
    free old
    """
  expect_unsafe(input, """
    unsafe: core 1 accesses the freed frame old
       1. core 1 reads root[0] for 0, and finds old
       2. kernel runs line 7: write root[0] = new
       3. kernel runs line 8: free old
       4. core 1 accesses old at 0
    No trace is shorter.
    """)
}

test "the examples' conflicts are only found with their forbid lines" with scenarios {
  slipped = collapse_table.replace("flush 0  #", "flush 0 leaves #")
  conflict = "unsafe: core 1 holds conflicting translations"
  with_file(collapse_table, () => {
    expect run_command("in") == CommandResult { stdout: safe_report }
    expect headline(copy_on_write) == "{conflict}, from 0.1 to shared:ro and from 0.1 to copy"
    expect headline(slipped) == "{conflict}, from 0.0 to low and from 0 to large"
    for input in [copy copy_on_write, slipped] {
      expect run_command("-", input: input.replace("forbid", "#")).stdout == safe_report
    }
  })
}

// Updates of a whole table.

// Returns a line for each number below `count`.
fn numbered(count: Size, line: fn(Int) -> Text) -> Text {
  List.filled_by(count, number => "{line(number)}\n").join("")
}

fn filling(entries: Size, barrier: Str) -> Text {
  "cores 2\nframes data\ntable root level 1 = empty\ntable fresh level 2 ={" junk".repeat(entries)}\n"
    + numbered(entries, index => "write fresh[{index}] = data")
    + "{barrier}write root[0] = fresh\n"
}

test "filling a table of 512 entries is safe" with scenarios {
  expect_safe(filling(512, "barrier\n"))
}

test "filling a table of 64 entries with no barrier has its trace" with scenarios {
  writes = numbered(64, index => {
    "{"{index + 1}".pad_start(4)}. kernel runs line {index + 5}: write fresh[{index}] = data"
  })

  expect_unsafe(filling(64, ""), """
    unsafe: core 1 follows junk in fresh[0]
    {writes}  65. kernel runs line 69: write root[0] = fresh
      66. memory shows line 69: write root[0] = fresh
      67. core 1 reads root[0] for 0, and finds fresh
      68. core 1 reads fresh[0] for 0.0, and finds junk
    No trace is shorter.
    """)
}

// Returns 512 names, such as p0 to p511.
fn names(stem: Str) -> Text { List.filled_by(512, index => "{stem}{index}").join(" ") }

// Returns the declarations of a machine with 64 cores and four levels, which maps 512 pages.
fn large_machine() -> Text {
  """
    cores 64
    frames big {names("p")}
    table pgd level 1 = pud{" empty".repeat(511)}
    table pud level 2 = pmd{" empty".repeat(511)}
    table pmd level 3 = pte big{" empty".repeat(510)}
    table pte level 4 = {names("p")}
    """
}

test "unmapping 512 pages on 64 cores is safe" with scenarios {
  input = """
    {large_machine()}
    {numbered(512, index => "write pte[{index}] = empty")}barrier
    {numbered(512, index => "flush 0.0.0.{index} leaves")}wait
    {numbered(512, index => "free p{index}")}
    """
  expect_safe(input)
}

test "moving 512 pages in one batch, on 64 cores, is safe" with scenarios {
  input = """
    {large_machine()}
    frames {names("q")}
    forbid remap resize
    {numbered(512, index => "write pte[{index}] = empty")}barrier
    {numbered(512, index => "flush 0.0.0.{index} leaves")}wait
    {numbered(512, index => "write pte[{index}] = q{index}")}barrier
    flush all
    wait
    {numbered(512, index => "free p{index}")}
    """
  expect_safe(input)
}

// The limit and --stats.

test "reaching the state limit is inconclusive, and exits with 3" with scenarios {
  with_file(unmap, () => {
    stdout = "inconclusive: the search reached its limit of 9 states\n"
      + "Any trace has more than 6 steps. To go on, raise --max-states.\n"
    expect run_command("in --max-states 9") == CommandResult { exit_code: 3, stdout }
    expect run_command("in --max-states 10").exit_code == 0
    expect run_command("in --max-states 0")
      == refusal("--max-states must be at least 1 (see --help)")
  })
}

test "a limit of one state is reached at once" with scenarios {
  stdout = """
    inconclusive: the search reached its limit of 1 state
    Any trace has more than 0 steps. To go on, raise --max-states.
    The search took 1 state of 12 bits.
    """
  with_file(free_table, () => {
    expect run_command("--stats --max-states 1 in") == reported(3, stdout)
  })
}

test "--stats adds a last line to each kind of report" with scenarios {
  (input, options, states) = each(
    (unmap, "", "9 states"),
    (free_table, "", "10 states"),
    (unmap, " --max-states 9", "9 states"),
  )

  with_file(input, () => {
    usual = run_command("in{options}")
    stdout = "{usual.stdout}The search took {states} of 12 bits.\n"
    expect run_command("in --stats{options}") == CommandResult { ..usual, stdout }
  })
}

// Needless instructions.

// The first instruction after these is on line 6.
const two_pages = """
  cores 2
  frames data other
  table root level 1 = leaf empty
  table leaf level 2 = data other
  """

fn update(sequence: Str) -> Text { file_with("{two_pages}\n", sequence) }

fn expect_listed(sequence: Str, lines: [Str]) {
  listed = CommandResult { stdout: "{safe_report}{lines.join("\n")}\n" }
  with_file(update(sequence), () => {
    expect run_command("--needless in") == listed
    expect run_command("--needless -", input: update(sequence)) == listed
    expect run_command("in") == CommandResult { stdout: safe_report }
  })
}

test "two barriers in a row are both needless" with scenarios {
  expect_listed("write leaf[0] = empty; barrier; barrier; flush 0.0 leaves; wait; free data", [
    "needless: line 7: barrier",
    "needless: line 8: barrier",
  ])
}

test "an update with nothing to spare, or nothing to try, says that all is needed" with scenarios {
  expect_listed(
    each("write root[0] = empty; barrier; flush 0; wait; free leaf", "write root[1] = other", ""),
    ["Every barrier, flush and wait is needed."],
  )
}

test "a needless line is quoted as in a trace, and a write or a check is never listed"
    with scenarios {
  expect_listed(
    "write leaf[0] = data:ro; write root[1] = empty; barrier; # Core 1 is flushed twice.; "
      + "flush   0.0 leaves  on 1   # to be sure; wait; flush 1; flush 0; wait; check",
    [
      "needless: line 10: flush 0.0 leaves on 1",
      "needless: line 11: wait",
      "needless: line 12: flush 1",
    ],
  )
}

test "a break is only needed if the file forbids the conflict" with scenarios {
  shootdown = "barrier; flush 0.0 leaves; wait"
  move = "write leaf[0] = empty; {shootdown}; write leaf[0] = other; {shootdown}"
  lines: [Str; 6] = [
    "needless: line 7: barrier",
    "needless: line 8: flush 0.0 leaves",
    "needless: line 9: wait",
    "needless: line 11: barrier",
    "needless: line 12: flush 0.0 leaves",
    "needless: line 13: wait",
  ]
  if each(false, true) {
    expect_listed("{move}; forbid remap", lines[3..])
  } else {
    expect_listed(move, lines)
  }
}

test "the lines that make a new or wider mapping take effect are needless" with scenarios {
  input = """
    # Makes a page writable, and maps another. An empty or read-only entry does no harm.
    cores 2
    frames data other
    table root level 1 = data:ro empty

    write root[0] = data
    write root[1] = other
    barrier
    flush 0
    wait
    check
    """
  stdout = """
    {safe_report}needless: line 8: barrier
    needless: line 9: flush 0
    needless: line 10: wait
    """
  with_file(input, () => { expect run_command("--needless in") == reported(0, stdout) })
}

test "--needless lists the lines that the collapse's example says it does" with scenarios {
  stdout = """
    {safe_report}needless: line 13: barrier
    needless: line 14: flush 0
    needless: line 15: wait
    """
  with_file(collapse_table, () => { expect run_command("--needless in") == reported(0, stdout) })
}

test "a wait is needed before a check, and not between two cores' flushes" with scenarios {
  expect_listed(
    "write leaf[0] = data:ro; barrier; flush 0.0 leaves; wait; check; write leaf[1] = other:ro; "
      + "barrier; flush 0.1 leaves on 1; wait; flush 0.1 leaves on 2; wait",
    ["needless: line 14: wait"],
  )
}

test "--needless adds nothing unless the update is safe" with scenarios {
  stdout = """
    unsafe: core 2 accesses the freed frame data
       1. core 2 reads root[0] for 0, and finds leaf
       2. core 2 reads leaf[0] for 0.0, and finds data
       3. kernel runs line 6: write leaf[0] = empty
       4. memory shows line 6: write leaf[0] = empty
       5. kernel runs line 7: barrier
       6. kernel runs line 8: barrier
       7. kernel runs line 9: flush 0.0 leaves on 1
       8. core 1 carries out line 9: flush 0.0 leaves on 1
       9. kernel runs line 10: wait
      10. kernel runs line 11: free data
      11. core 2 accesses data at 0.0
    No trace is shorter.
    """
  input = update("write leaf[0] = empty; barrier; barrier; flush 0.0 leaves on 1; wait; free data")
  with_file(input, () => {
    expect run_command("--needless in") == reported(1, stdout)
    expect run_command("--needless --stats in") == run_command("--stats in")
    expect run_command("--needless -", input: update("barier"))
      == refusal("-:6: a line can't begin with 'barier'")

    stopped = run_command("--max-states 9 -", input: unmap)
    expect stopped.exit_code == 3
    expect run_command("--needless --max-states 9 -", input: unmap) == stopped
  })
}

test "a line whose search reaches the limit is inconclusive, and the rest are judged"
    with scenarios {
  stdout = """
    {safe_report}needless: line 7: barrier
    needless: line 8: barrier
    inconclusive: line 10: wait
    Without each inconclusive line, the search reached its limit of 10 states. To go on, raise --max-states.
    The search took 10 states of 12 bits.
    """
  input = update("write leaf[0] = empty; barrier; barrier; flush 0.0 leaves; wait; free data")
  with_file(input, () => {
    expect run_command("--needless --max-states 10 --stats in") == reported(3, stdout)
  })
}

test "a doubled barrier can leave its wait inconclusive" with scenarios {
  input = """
    # Unmaps a page, with its barrier doubled.
    cores 2
    frames data
    table root level 1 = leaf empty
    table leaf level 2 = data empty

    write leaf[0] = empty
    barrier
    barrier
    flush 0.0
    wait
    free data
    """
  stdout = """
    {safe_report}needless: line 8: barrier
    needless: line 9: barrier
    inconclusive: line 11: wait
    Without each inconclusive line, the search reached its limit of 10 states. To go on, raise --max-states.
    The search took 10 states of 12 bits.
    """
  with_file("", () => {
    expect run_command("--needless --stats --max-states 10 -", input: input) == reported(3, stdout)
  })
}

test "with --needless, the count is the highest limit that leaves anything open" with scenarios {
  all_needed = "Every barrier, flush and wait is needed.\n"
  whole = CommandResult {
    stdout: "{safe_report}{all_needed}The search took 14 states of 12 bits.\n",
  }

  with_file(update("write root[0] = empty; barrier; flush 0; wait; free leaf"), () => {
    expect run_command("--stats in").stdout == "{safe_report}The search took 8 states of 12 bits.\n"
    for limit in 1..=14 {
      stopped = run_command("--needless --max-states {limit} in")
      expect stopped.exit_code == 3 and stopped.stdout.contains("inconclusive: ")
      expect not stopped.stdout.contains(all_needed) and not stopped.stdout.contains("needless")
    }

    for limit in [15, Int.max_value()] {
      expect run_command("--needless --stats --max-states {limit} in") == whole
    }
  })
}
