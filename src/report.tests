// These tests take a scenario's text to the report's, and hold that against the models.
import ./model
import ./parse
import ./sweep
import ./worlds

// Returns the report's first line, once both models have agreed with all of it.
fn checked_headline(world: model.World) -> Text {
  given = parse.scenario_from(world.text())
  printed = text(given, search.explore(given, 1_000_000))
  lines = printed.lines()
  steps = lines[1..lines.size - 1].map(line => line.cut_text(". ").1 else panic("it's numbered"))
  swept = sweep.shortest_traces(world)
  if lines[0].starts_with("safe:") {
    expect model.shortest_trace(world) is none and swept is none
  } else {
    expect model.replay_printed(world, steps) == lines[0]
    expect model.shortest_trace(world) == steps.size
    expect swept is some(traces) and traces.length == steps.size and traces.headlines.has(lines[0])
  }

  lines[0]
}

test "the model agrees with the verdict, and replays the trace, and has none shorter" (seed: u64) {
  set_time_limit(120s)
  _ = checked_headline(worlds.random_world(seed))
}

test "the random worlds come to every verdict, often" {
  set_time_limit(120s)
  headlines = List.filled_by(500, seed => checked_headline(worlds.random_world(u64(seed))))
  kinds = ["no interleaving", "freed table", "freed frame", "stale", "junk", "core 2", "core 3"]
  for kind in kinds { expect headlines.count(line => line.contains(kind)) >= 5 }
}

// Tables that nothing leads to make an address some 60 bits long, and change nothing else.
test "a state of several words gives the same verdict as one of a single word" (seed: u64) {
  world = worlds.random_world(seed)
  var padded = world.text()
  deepest = world.tables.map(each_table => each_table.level).max() else panic("there's a root")
  for level in deepest + 1..=60 { padded.add("table pad{level} level {level} = empty empty\n") }

  narrow = search.explore(parse.scenario_from(world.text()), 1_000_000)
  wide_scenario = parse.scenario_from(padded)
  wide = search.explore(wide_scenario, 1_000_000)
  expect narrow.state_bits <= 64 < wide.state_bits and wide.state_count == narrow.state_count
  expect text(wide_scenario, Finding { ..wide, state_bits: 1 })
    == text(parse.scenario_from(world.text()), Finding { ..narrow, state_bits: 1 })
}
