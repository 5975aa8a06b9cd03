// These tests take a scenario's text to the report's, and hold that against the models.
import random
import ./coverage
import ./frontier { Sighting }
import ./model
import ./parse
import ./plain
import ./route
import ./space { Space }
import ./swaps
import ./sweep
import ./updates
import ./worlds

// Returns the report's first line, once both models have agreed with all of it.
fn checked_headline(world: model.World) -> Text {
  given = parse.scenario_from(world.text())
  printed = text(given, search.explore(given, 1_000_000))
  lines = printed.lines()
  steps = lines[1..lines.size - 1].map(line => line.cut_text(". ").1 else panic("it's numbered"))
  swept = sweep.answer(world).shortest
  if lines[0].starts_with("safe:") {
    expect model.shortest_trace(world) is none and swept is none
  } else {
    expect model.replay_printed(world, steps) == lines[0]
    expect model.shortest_trace(world) == steps.size
    expect swept is some(traces) and traces.length == steps.size and traces.headlines.has(lines[0])
  }

  lines[0]
}

test "the model agrees with the verdict, and replays the trace, and has none shorter" (seed: u64) {
  set_time_limit(120s)
  _ = checked_headline(worlds.random_world(seed))
}

test "the random worlds come to every verdict, often" {
  set_time_limit(480s)
  headlines = List.filled_by(500, seed => checked_headline(worlds.random_world(u64(seed))))
  kinds = ["no interleaving", "freed table", "freed frame", "stale", "junk", "core 2", "core 3"]
  for kind in kinds { expect headlines.count(line => line.contains(kind)) >= 5 }
}

// The plain machine is all that vouches for a printed trace, so it has to refuse a wrong one.
test "the plain machine and the model judge a damaged trace alike" (seed: u64) {
  set_time_limit(120s)
  world = each(worlds.random_world(seed), random_world_with_conflicts(seed))
  given = parse.scenario_from(world.text())
  :violated(trace) = search.explore(given, 1_000_000).verdict else return
  for position in 0..trace.steps.size {
    for steps in damaged(trace.steps, position) {
      headline = machine.replay(given, steps)
        .map(violation => "unsafe: {violation_text(given, Trace { steps, violation })}")
      lines = steps.map(step => "{actor(step)} {step_text(given, step)}")
      expect headline == model.replay_printed(world, lines.map(line => line[..]))
    }
  }
}

// Returns the steps with one of them left out, or moved or repeated anywhere.
fn damaged(steps: [Step], position: Size) -> List<List<Step>> {
  without = steps[..position] + steps[position + 1..]
  var versions: List<List<Step>> = [without]
  for at in 0..steps.size {
    versions.push(without[..at] + [steps[position]] + without[at..])
    versions.push(steps[..at] + [steps[position]] + steps[at..])
  }

  versions
}

// Tables that nothing leads to make an address some 60 bits long, and change nothing else.
test "a state of several words gives the same verdict as one of a single word" (seed: u64) {
  world = worlds.random_world(seed)
  var padded = world.text()
  deepest = world.tables.map(each_table => each_table.level).max() else panic("there's a root")
  for level in deepest + 1..=60 { padded.add("table pad{level} level {level} = empty empty\n") }

  narrow = search.explore(parse.scenario_from(world.text()), 1_000_000)
  wide_scenario = parse.scenario_from(padded)
  wide = search.explore(wide_scenario, 1_000_000)
  expect narrow.state_bits <= 64 < wide.state_bits
    and wide.state_count == wide.state_bits.ceil_div(64) * narrow.state_count
  expect text(wide_scenario, wide) == text(parse.scenario_from(world.text()), narrow)
}

// A scenario's finding, the first line of its report, and what the sweep says of it.
type Swept { given: Scenario, whole: Finding, headline: Text, answer: sweep.Answer }

// Holds a search's verdict, its violation and its trace's length against the sweep's.
fn swept_verdict(world: model.World) -> Swept {
  given = parse.scenario_from(world.text())
  answer = sweep.answer(world)
  whole = search.explore(given, Int.max_value())
  headline = copy text(given, whole).cut('\n').0
  if answer.shortest is some(traces) {
    expect whole.verdict is :violated(trace) and trace.steps.size == traces.length
    expect traces.headlines.has(headline)
  } else {
    expect whole.verdict == :safe
  }

  Swept { given, whole, headline, answer }
}

// Holds the ways to each link against the sweep's too, which it only has for single walks, and
// returns the report's first line. `cut` chooses a limit for a second search, which reaches it.
fn swept_headline(world: model.World, cut: u8) -> Text {
  Swept { given, whole, headline, answer } = swept_verdict(world)
  end = Size(answer.shortest?.length else 1_000_000)
  coverage.expect_swept_ways(given, answer, end)

  limit = max(whole.state_count >> (cut % 4 * 2), 1)
  stopped = search.explore(given, limit)
  expect stopped.verdict is :inconclusive(cleared) and cleared < end
  expect stopped.state_count == limit
  headline
}

test "the sweep agrees with the finding on updates of a real size" (seed: u64, cut: u8) {
  set_time_limit(120s)
  _ = swept_headline(updates.random_update(seed), cut)
}

// A check at the start or after a wait is often passed, so the walks have several to leap over.
test "the sweep agrees with the finding on updates that are full of checks" (seed: u64, cut: u8) {
  set_time_limit(120s)
  var rng = random.new(~seed)
  var world = each(updates.random_update(seed), updates.random_tangle(seed))
  var ops: List<model.Op> = [:check]
  for op in world.ops {
    ops.push(op)
    if rng.chance(if op is :wait { 0.9 } else { 0.02 }) { ops.grow_by(rng.between(1, 3), :check) }
  }

  _ = swept_headline(model.World { ..world, ops }, cut)
}

test "the sweep agrees with the finding on tangles of a real size" (seed: u64, cut: u8) {
  set_time_limit(120s)
  _ = swept_headline(updates.random_tangle(seed), cut)
}

test "updates of a real size come to every verdict, with dozens of steps under way" {
  set_time_limit(120s)
  var headlines = List<Text>()
  for seed in 0..200 {
    world = updates.random_update(u64(seed))
    headline = swept_headline(world, u8(seed))
    if world.ops.count(op => op is :write(_, _, _)) > 30
        or world.ops.count(op => op is :flush(_, _, _)) > 30 {
      headlines.push(headline)
    }
  }

  for kind in ["no interleaving", "freed table", "freed frame", "stale", "junk", "core 64"] {
    expect headlines.any(headline => headline.contains(kind))
  }
}

test "the route to the plain search's conflicts is the model's first trace" (seed: u64) {
  set_time_limit(120s)
  world = swaps.random_swaps(seed)
  given = parse.scenario_from(world.text())
  space = Space.new(given)
  (steps, states) = plain.first_conflicts(space) else return
  walker = space.walker.get(states[0])
  groups = states.filter(state => space.walker.get(state) == walker).flat_map(state => copy state)
  sighting = Sighting { depth: steps - 1, walker: Size(walker), groups, is_conflict: true }
  expect printed(given, route.trace_to(space, sighting)) == model.first_conflict(world)
}

fn printed(given: Scenario, trace: Trace) -> model.Printed {
  model.Printed {
    headline: "unsafe: {violation_text(given, trace)}",
    steps: trace.steps.map(step => "{actor(step)} {step_text(given, step)}"),
  }
}

// Returns the report's first line. The report has to be that of the same file with no `forbid`
// line, unless the model has a conflict with a shorter trace.
fn headline_with_conflicts(world: model.World) -> Text {
  given = parse.scenario_from(world.text())
  whole = search.explore(given, Int.max_value())
  usual = search.explore(
    parse.scenario_from(model.World { ..world, forbidden: [] }.text()),
    Int.max_value(),
  )
  usual_size = if usual.verdict is :violated(trace) { trace.steps.size } else { Int.max_value() }
  if model.first_conflict(world) is some(expected) and expected.steps.size < usual_size {
    expect whole.verdict is :violated(trace) and printed(given, trace) == expected
  } else {
    expect whole.verdict == usual.verdict
  }

  text(given, whole).cut('\n').0
}

test "a forbid line only changes the report to the model's first trace to a conflict" (seed: u64) {
  set_time_limit(120s)
  _ = headline_with_conflicts(swaps.random_swaps(seed))
}

test "the random swaps come to every verdict, often" {
  set_time_limit(240s)
  headlines = List.filled_by(300, seed => headline_with_conflicts(swaps.random_swaps(u64(seed))))
  for kind in ["no interleaving", "freed", "stale", "conflicting", "core 2 holds", "from 0.0.0"] {
    expect headlines.count(line => line.contains(kind)) >= 3
  }
}

fn random_world_with_conflicts(seed: u64) -> model.World {
  var rng = random.new(~seed)
  model.World { ..worlds.random_world(seed), forbidden: swaps.random_forbidden(edit rng) }
}

test "with conflicts too, no interleaving of all the cores has a shorter trace" (seed: u64) {
  set_time_limit(120s)
  world = random_world_with_conflicts(seed)
  given = parse.scenario_from(world.text())
  verdict = search.explore(given, Int.max_value()).verdict
  swept = sweep.answer(world).shortest
  if verdict is :violated(trace) {
    shown = printed(given, trace)
    expect model.replay_printed(world, shown.steps.map(line => line[..])) == shown.headline
    expect model.shortest_trace(world) == trace.steps.size
    expect swept is some(traces)
      and traces.length == trace.steps.size
      and traces.headlines.has(shown.headline)
  } else {
    expect verdict == :safe and model.shortest_trace(world) is none and swept is none
  }
}

test "the sweep agrees about conflicts, on swaps and on updates of a real size" (seed: u64) {
  set_time_limit(120s)
  _ = swept_verdict(swaps.random_swaps(seed))
  _ = swept_verdict(updates.random_replacement(seed))
}

test "replacements of a real size are often safe, and often have a conflict" {
  set_time_limit(240s)
  headlines = List.filled_by(300, seed => {
    swept_verdict(updates.random_replacement(u64(seed))).headline
  })

  for kind in ["no interleaving", "core 1 holds", "core 64 holds"] {
    expect headlines.any(headline => headline.contains(kind))
  }

  expect 75 <= headlines.count(headline => headline.contains("conflicting")) <= 225
}
