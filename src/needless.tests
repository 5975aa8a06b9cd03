// These tests delete each line as a user would, and ask a model whether what's left is safe.
import ./model { World }
import ./parse
import ./search { Safety }
import ./swaps
import ./sweep
import ./updates
import ./worlds

// Returns what came of each trial, once a model has agreed with them all.
fn checked_trials(world: World, is_safe: fn(World) -> Bool) -> List<Safety> {
  var expected = List<(Size, Safety)>()
  for position, op in world.ops {
    if op is :write(_, _, _) | :free(_) | :check { continue }
    shorter = World { ..world, ops: world.ops[..position] + world.ops[position + 1..] }
    expected.push((position, if is_safe(shorter) { :safe } else { :unsafe }))
  }

  tried = trials(parse.scenario_from(world.text()), Int.max_value())
  expect tried.map(trial => (trial.instruction, trial.summary.safety)) == expected
  tried.map(trial => trial.summary.safety)
}

fn is_safe_by_sweep(world: World) -> Bool { sweep.answer(world).shortest is none }

test "a trial is safe just if no interleaving of all the cores has a violation" (seed: u64) {
  set_time_limit(240s)
  _ = checked_trials(worlds.random_world(seed), world => model.shortest_trace(world) is none)
}

test "the sweep agrees with each trial, where conflicts are forbidden" (seed: u64) {
  set_time_limit(120s)
  _ = checked_trials(swaps.random_swaps(seed), is_safe_by_sweep)
}

test "safe updates of a real size have needed and needless lines, and the sweep agrees on each" {
  set_time_limit(240s)
  make: fn(u64) -> World = each(updates.random_update, updates.random_replacement)
  var verdicts = List<Safety>()
  for seed in 0..60 {
    world = make(u64(seed))
    if is_safe_by_sweep(world) { verdicts.append(checked_trials(world, is_safe_by_sweep)) }
  }

  expect verdicts.count(safety => safety is :safe) >= 10
  expect verdicts.count(safety => safety is :unsafe) >= 100
}

test "each trial has the whole limit, and is what a search of the shorter file gives" (
  seed: u64,
  cut: u8,
) {
  set_time_limit(120s)
  text = swaps.random_swaps(seed).text()
  (given, limit) = (parse.scenario_from(text), Int(cut) + 1)
  for trial in trials(given, limit) {
    var lines = text.lines()
    _ = lines.remove(given.sequence[trial.instruction].line_number - 1)
    shorter = parse.scenario_from(lines.join("\n"))
    expect trial.summary == search.summarize(shorter, Chart.new(shorter), limit)
  }
}
