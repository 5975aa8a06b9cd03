import ./fixtures { scenario_with }
import ./frontier { Frontier }
import ./parse
import ./plain
import ./scenario { Scenario }
import ./tangles

fn expect_plain_trace(given: Scenario) {
  :violated(expected) = plain.verdict(given, 5000) else return
  space = Space.new(given)
  var layer = Frontier.new(space, space.first_states())
  for _ in 1..expected.steps.size { layer.advance(space, Int.max_value()) }
  expect trace_to(space, layer.nearest else panic("there's a violation")) == expected
}

test "the trace is the plain search's" (seed: u64) {
  set_time_limit(120s)
  expect_plain_trace(tangles.random_scenario(seed))
}

// The frame is freed before the wait, and the root after it, and both traces have 8 steps. The
// first to be found reads the frame, and could carry out the flush but mustn't.
test "a flush is only carried out on the way to a wait" {
  given = parse.scenario_from("""
    cores 1
    frames data
    table root level 1 = a empty
    table a level 2 = b
    table b level 3 = c
    table c level 4 = data
    flush 1
    check
    free data
    wait
    check
    free root
    """)

  expect plain.verdict(given, 5000) is :violated(trace) and trace.steps.size == 8
  expect_plain_trace(given)
}

// Both traces have 7 steps. This time the flush comes first, which leaves no step to spare for the
// write's landing, although the kernel has run more instructions since.
test "a flush that has been carried out rules out a violation before the wait" {
  given = parse.scenario_from("""
    cores 1
    frames data
    table root level 1 = empty
    table leaf level 2 = data
    flush all
    write root[0] = leaf
    free data
    wait
    free root
    """)

  expect plain.verdict(given, 5000) is :violated(trace) and trace.steps.size == 7
  expect_plain_trace(given)
}

// If the flush weren't stuck, a walk could keep the table, and save the landing that links it
// again.
test "a trace is found though a stuck flush is all that rules out a shorter one" {
  given = parse.scenario_from("""
    cores 1
    frames data
    table root level 1 = leaf
    table leaf level 2 = data
    write root[0] = empty
    barrier
    flush all
    wait
    write root[0] = leaf
    write leaf[0] = empty
    """)

  expect plain.verdict(given, 5000) is :violated(trace) and trace.steps.size == 12
  expect_plain_trace(given)
}

// Only the last two pages go stale, and a walk that leaves the root has every later flush stuck
// until it's past that flush's address.
test "a read that's turned down after some flushes is made after the one that was to blame" {
  flushes = each("0.0 0.1 0.2 0.3", "0.3 0.2 0.1 0.0", "0.0 0.3 0.1 0.2", "0.2 0 0.3 0.2")
  after_each = each("", "write leaf[3] = data; barrier; ", "wait; ")
  flushing = flushes.words().map(address => "flush {address}; {after_each}").join("")
  sequence = "{flushing}wait; write leaf[2] = empty; write leaf[3] = empty"
  declarations = """
    cores 1
    frames data
    table root level 1 = leaf
    table leaf level 2 = data data data data
    """
  expect_plain_trace(scenario_with(declarations, sequence))
}
