import ./coverage
import ./fixtures { scenario_with }
import ./parse
import ./plain
import ./scenario { Conflict, Scenario }
import ./tangles

// Returns each stage and link that any of the states has.
fn links_of(space: Space, states: [plain.State]) -> Set<[u64; 3]> {
  Set.of(states.map(state => [
    space.next.get(state),
    space.prefix.get(state),
    space.target.get(state),
  ]))
}

// Goes on until a layer is empty or has a violation, or until some thousands of states are found.
fn expect_plain_layers(given: Scenario) {
  space = Space.new(given)
  var frontier = Frontier.new(space, space.first_states())
  var states = plain.first_layer(space)
  var total = 0
  var layers: List<List<plain.State>> = [states]
  while not states.is_empty() and total < 5000 {
    if states.first_where(state => space.violation(state) is not none) is some(state) {
      walker = Size(space.walker.get(state))
      violating = states.filter(
        other => space.walker.get(other) == walker and space.violation(other) is not none
      )
      sighting = frontier.nearest else panic("there's a violation")
      expect sighting.depth == frontier.depth and sighting.walker == walker
      expect links_of(space, plain.split(space, sighting.groups)) == links_of(space, violating)
      break
    }

    expect frontier.nearest?.depth != frontier.depth
    total += states.size
    states = plain.next_layer(space, states)
    frontier.advance(space, Int.max_value())
    layers.push(states)
  }

  coverage.expect_plain_states(space, layers)
}

test "each layer has the plain search's states, and its violation" (seed: u64) {
  set_time_limit(120s)
  expect_plain_layers(tangles.random_scenario(seed))
}

test "groups that overlap have the plain search's states between them" {
  ways = each(
    // A frame is found through either of two tables, each of which needs its own write.
    "write root[0] = a; write a[0] = y; write root[0] = b; write b[0] = y; write root[0] = c",
    // It's found either before the flushes, which are then stuck, or after them and two writes.
    "write c[0] = empty; barrier; flush 0; write c[0] = y; flush 0.0 leaves; write c[0] = x",
    // Its cell is written again and again, on both sides of a flush.
    "write c[0] = y; flush all; write root[0] = b; write b[0] = y; write b[0] = x; write c[0] = x",
    // The first way to it needs the first of three writes to one cell, and the second needs none.
    "write root[0] = a; write a[0] = y; write a[0] = x; write a[0] = x; write root[0] = b; "
      + "write b[0] = y; write root[0] = empty",
  )

  ending = each("", "wait", "flush 0 on 2; wait; write a[0] = y; barrier")
  declarations = """
    cores 3
    frames x y
    table root level 1 = c
    table a level 2 = empty
    table b level 2 = empty
    table c level 2 = x
    """
  expect_plain_layers(scenario_with(declarations, "{ways}; {ending}; barrier; flush all; wait"))
}

test "a link that's read from a new write opens the flushes that spare it" {
  expect_plain_layers(parse.scenario_from("""
    cores 1
    frames x
    table root level 1 = a
    table a level 2 = empty empty
    write root[0] = empty
    barrier
    flush 0.0
    write a[1] = x
    wait
    """))
}

test "junk is sighted after the fewest landings that show it" {
  expect_plain_layers(parse.scenario_from("""
    cores 1
    table root level 1 = empty
    table a level 2 = empty
    write a[0] = junk
    write a[0] = junk
    write root[0] = a
    """))
}

test "a layer that's far larger than the room for it is cut short" {
  var text = "cores 1\nframes t3\n"
  for level in 1..=2 {
    text.add("table t{level} level {level} ={" t{level + 1}".repeat(1000)}\n")
  }

  space = Space.new(parse.scenario_from("{text}free t3"))
  var frontier = Frontier.new(space, space.first_states())
  frontier.advance(space, 5000)
  expect frontier.state_count == 1002
  frontier.advance(space, 5000)
  expect frontier.state_count == 5000 and frontier.groups.is_empty()
}

test "an empty layer doesn't finish the search while anything is left" {
  space = Space.new(parse.scenario_from("cores 1\ntable root level 1 = empty"))
  var frontier = Frontier.new(space, space.first_states())
  expect not frontier.is_finished()
  frontier.advance(space, 10)
  expect frontier.is_finished()
  match each(0..3) {
    0 => frontier.groups = space.first_states()
    1 => frontier.later.push_back(space.first_states())
    else => note(edit frontier.nearest, 5, 0, space.first_states())
  }

  expect not frontier.is_finished()
}

fn Frontier.word_count(self) -> Int {
  @groups.size
    + @later.map(groups => groups.size).sum()
    + @seen.map((_, set) => set.word_count()).sum()
}

// At the default limit, six words for each state come to 960 MB.
fn expect_memory_within_limit(given: Scenario, limit: Int) {
  space = Space.new(given)
  var frontier = Frontier.new(space, space.first_states())
  while frontier.state_count < limit and not frontier.is_finished() {
    frontier.advance(space, limit)
    expect frontier.word_count() <= 6 * limit
  }
}

test "tables that all lead to the next, with 512 writes under way, take no more than the limit allows" {
  var text = "cores 2\nframes t6\ntable t1 level 1 = empty\n"
  for level in 2..=5 {
    text.add("table t{level} level {level} ={" t{level + 1}".repeat(512)}\n")
  }

  text.add("{"write t5[0] = t6\n".repeat(512)}write t1[0] = t2")
  expect_memory_within_limit(parse.scenario_from(text), 100_000)
}

test "the limit bounds the memory, however wide the states are and however many links" (seed: u64) {
  set_time_limit(120s)
  expect_memory_within_limit(tangles.random_funnel(seed), 5000)
}

// Returns the depth of the nearest violation.
fn nearest_from(space: Space, first: [u64]) -> Size? {
  var frontier = Frontier.new(space, first)
  while not frontier.is_finished() {
    if frontier.nearest is some(sighting) and sighting.depth <= frontier.depth { break }
    frontier.advance(space, Int.max_value())
  }

  frontier.nearest?.depth
}

test "a walker that's left out has just the nearest violation that an earlier one has" {
  set_time_limit(120s)
  forbidden: List<Conflict> = if each(false, true) { [:remap, :resize] } else { [] }
  var left_out = 0
  for seed in 0..1000 {
    space = Space.new(Scenario { ..tangles.random_shootdown(u64(seed)), forbidden })
    kept = plain.split(space, leap.first_groups(space))
    var depths = List<Size?>()
    for state in plain.first_layer(space) {
      depth = nearest_from(space, state)
      if kept.has(state) {
        depths.push(depth)
      } else {
        expect depths.has(depth)
        left_out += 1
      }
    }
  }

  expect left_out >= 300
}

// Each table has a twin with the same frames, so there are a great many pairs and no conflict.
test "the limit bounds the memory, however many pairs of walks there are" {
  var text = "cores 2\nforbid remap resize\nframes x\ntable root level 1 = a2\n"
  for level in 2..=4 {
    for name in ["a", "b"] {
      entry: Text = if level == 4 { " x" } else { " {name}{level + 1}" }
      text.add("table {name}{level} level {level} ={entry.repeat(20)}\n")
    }
  }

  text.add("write root[0] = b2\nbarrier\nflush all\nwait")
  expect_memory_within_limit(parse.scenario_from(text), each(20_000, 60_000))
}
