import ./fixtures { scenario_with }
import ./machine { Violation }
import ./parse
import ./plain
import ./swaps
import ./tangles
import ./updates
import ./worlds

const leaf = 1
const frame = 3

const declarations = """
  cores 2
  frames data other
  table root level 1 = leaf empty
  table leaf level 2 = data other:ro
  table fresh level 2 = junk
  """

// Returns the violation and the length of its trace, or none if the sequence is safe.
fn shortest(sequence: Str) -> (Violation, Size)? {
  match explore(scenario_with(declarations, sequence), 100_000).verdict {
    :safe => none
    :violated(trace) => (trace.violation, trace.steps.size)
    :inconclusive(_) => panic("the limit is far above these searches")
  }
}

test "unmapping a frame needs a barrier, a flush on every core and a wait" {
  unmap = "write leaf[0] = empty"
  freed = Violation.freed_frame(frame)
  expect shortest("{unmap}; barrier; flush 0.0; wait; free data") is none
  expect shortest("{unmap}; flush 0.0; wait; free data") == (freed, 9)
  expect shortest("{unmap}; barrier; wait; free data") == (freed, 8)
  expect shortest("{unmap}; barrier; flush 0.0; free data") == (freed, 8)
  expect shortest("{unmap}; barrier; flush 0.0 on {each(1, 2)}; wait; free data") == (freed, 10)
  expect shortest("{unmap}; barrier; flush 0.1; wait; free data") == (freed, 11)
}

test "freeing a table needs a flush of its partial results, and of all its translations" {
  unlink = "write root[0] = empty; barrier"
  expect shortest("{unlink}; flush 0; wait; free leaf") is none
  expect shortest("{unlink}; flush 0 leaves; wait; free leaf") == (:freed_table(leaf), 10)
  expect shortest("{unlink}; flush 0.0; wait; free leaf") == (:stale_entry, 11)
}

test "flushes can overtake each other unless a wait is between them" {
  start = "write root[0] = empty; barrier; flush 0.0"
  expect shortest("{start}; flush 0.1 leaves; wait") == (:stale_entry, 13)
  expect shortest("{start}; wait; flush 0.1 leaves; wait") is none
}

test "a new table has to be filled before it's linked" {
  expect shortest("write fresh[0] = data; barrier; write root[1] = fresh") is none
  expect shortest("write fresh[0] = data; write root[1] = fresh") == (:junk_entry, 5)
}

test "taking a right away needs a flush, and giving one doesn't" {
  expect shortest("write leaf[0] = data:ro") == (:stale_entry, 4)
  expect shortest("write leaf[1] = other") is none
}

test "a check finds an entry that's flushed too late" {
  expect shortest("write leaf[0] = empty; barrier; flush all; wait") is none
  expect shortest("write leaf[0] = empty; barrier; flush all; check; wait") == (:stale_entry, 7)
}

test "an empty sequence is safe, and freeing the root isn't" {
  expect shortest("") is none
  expect shortest("free root") == (:freed_table(0), 2)
}

// `whole` is the finding of a search that finished, with a count of `limit` or more.
fn expect_limit_reached(given: Scenario, whole: Finding, limit: StateLimit) {
  stopped = explore(given, limit)
  :inconclusive(cleared) = stopped.verdict else panic("a limit of {limit} is reached")
  expect stopped.state_count == limit
  if whole.verdict is :violated(trace) { expect cleared < trace.steps.size }
}

test "every limit that the search reaches makes it inconclusive, and no other changes anything" {
  given = scenario_with(
    declarations,
    "write leaf[0] = empty; {each("", "barrier")}; flush 0; wait; free data",
  )
  whole = explore(given, 100_000)
  expect whole.verdict is not :inconclusive(_)
  for limit in 1..=whole.state_count { expect_limit_reached(given, whole, limit) }
  expect explore(given, whole.state_count + 1) == whole
}

// The walker has no need to leave the root, and leaps from the start to
// the end. After n writes to an unlinked table, any of the 2^n sets of them may have landed.
test "a group counts once for each 64 bits, however many states it stands for" {
  (writes, words) = each((13, 1), (40, 1), (60, 2), (200, 4))
  var sequence = "table spare level 2 = {"empty ".repeat(writes)}"
  for index in 0..writes { sequence.add("; write spare[{index}] = data") }
  finding = explore(scenario_with(declarations, sequence), 100_000)
  expect finding.verdict == :safe and finding.state_count == 2 * words
  expect finding.state_bits.ceil_div(64) == words
}

test "a state can take several words" {
  writes = "write fresh[0] = data; ".repeat(70)
  expect explore(scenario_with(declarations, writes), 1).state_bits > 64
  expect shortest("{writes} barrier; write root[1] = fresh") is none
  expect shortest("{writes} write root[1] = fresh") == (:junk_entry, 74)
}

test "an address is stale if the table that replaces its own is too small to have it" {
  switch = "write fresh[0] = data; barrier; write root[0] = fresh; barrier"
  expect shortest("{switch}; flush 0.0; wait") == (:stale_entry, 13)
  expect shortest("{switch}; flush 0; wait") is none
}

test "each of an address's 64 bits decides whether a flush drops its link" {
  var text = "cores 64\nframes t65\nwrite t64[1] = empty\nbarrier\n"
  for level in 1..=64 {
    text.add("table t{level} level {level} = empty t{level + 1}\n")
  }

  wrong_bit = each(0..=64)
  address = List.filled_by(64, bit => "{Int(bit != wrong_bit)}").join(".")
  verdict = explore(parse.scenario_from("{text}flush {address}\nwait"), 100_000).verdict
  if wrong_bit == 64 {
    expect verdict == :safe
  } else {
    // There are 64 reads and 64 flushes, four instructions, a landing and the access.
    expect verdict is :violated(trace) and trace.steps.size == 134
  }
}

// Returns the plain search's verdict, once the program's has agreed with it as far as it got.
fn verdict_as_plain(given: Scenario, plain_limit: Int) -> Verdict {
  verdict = explore(given, Int.max_value()).verdict
  expected = plain.verdict(given, plain_limit)
  if expected is :inconclusive(cleared) {
    expect verdict is :safe or (verdict is :violated(trace) and trace.steps.size > cleared)
  } else {
    expect verdict == expected
  }

  expected
}

test "the verdict is the plain search's, at any limit that isn't reached" (seed: u64, cut: u16) {
  set_time_limit(120s)
  given = each(
    tangles.random_scenario(seed),
    tangles.random_shootdown(seed),
    parse.scenario_from(worlds.random_world(seed).text()),
  )
  _ = verdict_as_plain(given, 3000)

  whole = explore(given, Int.max_value())
  for limit in [Int(cut) % whole.state_count + 1, whole.state_count] {
    expect_limit_reached(given, whole, limit)
  }

  for more in [0, Int(cut)] { expect explore(given, whole.state_count + 1 + more) == whole }
}

test "the verdict is the plain search's on tangles that come to every verdict, often" {
  set_time_limit(120s)
  verdicts = List.filled_by(400, seed => verdict_as_plain(tangles.random_scenario(u64(seed)), 3000))

  expect verdicts.count(verdict => verdict is :safe) >= 20
  expect verdicts.count(verdict => verdict is :inconclusive(_)) >= 10
  violations = verdicts.filter_map(verdict => {
    if verdict is :violated(trace) { trace.violation } else { none }
  })

  expect violations.count(violation => violation is :freed_table(_)) >= 5
  expect violations.count(violation => violation is :freed_frame(_)) >= 5
  expect violations.count(violation => violation is :stale_entry) >= 5
  expect violations.count(violation => violation is :junk_entry) >= 5
}

test "a trace through hundreds of writes to a few entries is made in time" (seed: u64) {
  set_time_limit(120s)
  pile = tangles.random_pile(seed, most_writes: 1000)
  verdict = explore(pile.scenario, Int.max_value()).verdict
  expect verdict is :violated(trace) and trace.steps.size == pile.trace_size
}

const examples = embed "../examples/"

test "the verdict is the plain search's on the examples" {
  for (_, bytes) in examples {
    given = parse.scenario_from(bytes.utf8() else panic("it's text"))
    usual = verdict_as_plain(Scenario { ..given, forbidden: [] }, 100_000)
    if given.forbidden.is_empty() { continue }

    // Conflicts are all that's wrong with the examples that forbid them.
    verdict = explore(given, 100_000).verdict
    expect usual == :safe
    if plain.first_conflicts(Space.new(given)) is some((steps, _)) {
      expect verdict is :violated(trace) and trace.steps.size == steps
    } else {
      expect verdict == :safe
    }
  }
}

const knot: [u8] = embed "../test/knot.txt"

test "a link with dozens of overlapping groups is searched in time" {
  set_time_limit(120s)
  finding = explore(parse.scenario_from(knot.utf8() else panic("it's text")), Int.max_value())
  expect finding.verdict == :safe
}

test "switching one entry among 28 subtrees is safe at the largest limit" {
  var tables = "table root level 1 = empty\n", writes = ""
  for i in 0..28 {
    tables.add("table a{i} level 2 = empty\ntable b{i} level 3 = empty\n")
    writes.add("write b{i}[0] = data\nwrite a{i}[0] = b{i}\nwrite root[0] = a{i}\n")
  }

  given = parse.scenario_from("cores 2\nframes data\n{tables}{writes}barrier\nflush all\nwait")
  expect explore(given, Int.max_value()).verdict == :safe
}

test "a search with a few dozen ways to a link finishes in time, at the largest limit" (seed: u64) {
  given = tangles.random_maze(seed, most_tables: 40, most_levels: 4, forks: 1)
  expect explore(given, Int.max_value()).verdict == :safe
}

test "the limit stops a search in time, however many ways there are to a link" (seed: u64) {
  given = tangles.random_maze(seed, most_tables: 4, most_levels: 30, forks: 2)
  expect explore(given, 50_000).verdict is :safe | :inconclusive(_)
}

test "with conflicts too, each limit that's reached is inconclusive, and clears no trace" (
  seed: u64,
) {
  set_time_limit(120s)
  given = parse.scenario_from(swaps.random_swaps(seed).text())
  whole = explore(given, Int.max_value())
  for limit in 1..=whole.state_count { expect_limit_reached(given, whole, limit) }
  expect explore(given, whole.state_count + 1) == whole
}

test "a summary has all of the finding but its trace, at any limit" (seed: u64, cut: u16) {
  set_time_limit(120s)
  given = each(tangles.random_scenario(seed), parse.scenario_from(swaps.random_swaps(seed).text()))
  count = explore(given, Int.max_value()).state_count
  for limit in [Int(cut) % count + 1, count, count + 1] {
    Finding { verdict, state_count, state_bits } = explore(given, limit)
    safety: Safety = match verdict {
      :safe => :safe
      :violated(_) => :unsafe
      :inconclusive(_) => :inconclusive
    }

    expect summarize(given, Chart.new(given), limit) == Summary { safety, state_count, state_bits }
  }
}

test "checks multiply a search's count by a little, however many pages each comes after" (
  seed: u64,
) {
  set_time_limit(240s)
  checked = parse.scenario_from(updates.random_checked_update(seed).text())
  sequence = checked.sequence.filter(instruction => instruction.action != :check)
  plain_count = explore(Scenario { ..checked, sequence }, Int.max_value()).state_count
  expect explore(checked, 4 * plain_count).verdict == :safe
}

test "a slip is found at its own check, among any number of others" (seed: u64, choice: u16) {
  set_time_limit(240s)
  var given = parse.scenario_from(updates.random_checked_update(seed).text())
  flushes = List
    .filled_by(given.sequence.size, position => position)
    .filter(position => given.sequence[position].action is :flush(_))
  slip = flushes[Int(choice) % flushes.size]
  _ = given.sequence.remove(slip)

  // The page is freed or checked before the next is begun, and the trace ends there.
  end = given.sequence[slip..].find_where(line => line.action is :check | :free(_))
    else panic("each page has a check")
  :violated(trace) = explore(given, Int.max_value()).verdict else panic("a core keeps the page")
  expect trace.steps.count(step => step is :run(_))
    == slip + end + Int(given.sequence[slip + end].action is :free(_))
}

// Both machines declare the same tables and entries, but only the first can reach the full table.
test "a table that the update has nothing to do with changes no finding or count" (seed: u64) {
  set_time_limit(120s)
  var world = each(worlds.random_world(seed), swaps.random_swaps(seed), updates.random_update(seed))
  world.tables[0].entries.push("side")
  world.frames.push("idle")
  findings = ["full", "empty"].map(entry => {
    tables = """
      table side level 2 = {entry} idle
      table unlinked level 2 = full empty
      table full level 3 ={" idle idle:ro".repeat(8)}
      """
    explore(parse.scenario_from(world.text() + tables), Int.max_value())
  })

  expect findings[0] == findings[1]
}
