// The breadth-first search. A state is only ever found at one depth, so the search goes a layer at
// a time.
import ./chart { Chart }
import ./frontier { Frontier }
import ./leap
import ./machine
import ./plan { Plan }
import ./route { Trace }
import ./scenario { Scenario }
import ./space { Space }

pub type StateLimit = Int where it >= 1

// An inconclusive search has still shown that no trace of up to `steps_cleared` steps exists.
pub type Verdict = safe | violated(Trace) | inconclusive(steps_cleared: Size)

// `state_count` is of the packed states that the search handled, each of which is a whole group.
// One that takes several words counts once for each.
pub data Finding { verdict: Verdict, state_count: Int, state_bits: Size }

pub fn explore(given: Scenario, limit: StateLimit) -> Finding {
  // A search that reaches the limit is inconclusive, whatever it might have found next.
  claim (result.verdict is :inconclusive(_)) == (result.state_count >= limit)
  claim if result.verdict is :violated(trace) {
    machine.replay(given, trace.steps) == trace.violation
  }

  // The finding is that of a search of this scenario, with this limit.
  claim last search returned ending and result == ending.finding
  claim before search(searched, most) {
    most == limit and last Space.new(given) returned made and made == searched
  }

  space = Space.new(given)
  finding = search(space, limit).finding
  if finding.verdict is :violated(trace) and machine.replay(given, trace.steps) != trace.violation {
    panic("the search found a trace that doesn't replay")
  }

  finding
}

pub type Safety = safe | unsafe | inconclusive

// A finding without its trace, which can take far longer to make than the search does.
pub data Summary { safety: Safety, state_count: Int, state_bits: Size }

pub fn summarize(given: Scenario, chart: Chart, limit: StateLimit) -> Summary {
  proved require identical(chart, Chart.new(given))

  // Leaving out the trace changes nothing else.
  claim if explore(given, limit) returns whole {
    (result.safety is :safe) == (whole.verdict is :safe)
      and (result.safety is :inconclusive) == (whole.verdict is :inconclusive(_))
      and result.state_count == whole.state_count
  }

  space = Space.of(given.cores, Plan.of(given, chart))
  frontier = last_frontier(space, limit)
  Summary {
    safety: safety_at(frontier, limit),
    state_count: min(frontier.state_count, limit),
    state_bits: space.layout.bit_count,
  }
}

// A finding, and the layer at which the search came to it.
type Ending { finding: Finding, frontier: Frontier }

fn search(space: Space, limit: StateLimit) -> Ending {
  spec verdict = result.finding.verdict
  spec layers = result.frontier.layers

  // It gives up just if the states that it has counted come to the limit.
  claim (verdict is :inconclusive(_)) == (result.frontier.state_count >= limit)
  claim result.finding.state_count == min(result.frontier.state_count, limit)

  // The count leaves out no word of any group that it kept, however wide they are.
  claim result.frontier.words_kept() <= result.frontier.state_count

  // A safe search has finished, and no group in any of its layers has a violation.
  claim if verdict is :safe {
    result.frontier.has_nothing_left()
      and layers.size == result.frontier.depth + 1
      and result.frontier.is_clear(space, none)
  }

  // A violation at depth n takes n + 1 steps. Every layer that could have a shorter trace than the
  // verdict allows was looked at whole, and none of them has one. A conflict shows a layer late.
  claim if verdict is :violated(trace) {
    0 <= layers.size - trace.steps.size <= space.lag()
      and result.frontier.is_clear(space, trace.steps.size - 1)
  }

  claim if verdict is :inconclusive(cleared) {
    layers.size >= cleared + space.lag() and result.frontier.is_clear(space, cleared)
  }

  frontier = last_frontier(space, limit)
  ending: Verdict = match safety_at(frontier, limit) {
    :safe => :safe
    :unsafe => :violated(route.trace_to(space, frontier.nearest else panic("it was sighted")))
    :inconclusive => :inconclusive(max(frontier.depth - space.lag(), 0))
  }

  (state_count, state_bits) = (min(frontier.state_count, limit), space.layout.bit_count)
  Ending { finding: Finding { verdict: ending, state_count, state_bits }, frontier }
}

// Goes on until it comes to a violation, finishes or reaches the limit.
fn last_frontier(space: Space, limit: StateLimit) -> Frontier {
  var frontier = Frontier.new(space, leap.first_groups(space))
  while frontier.state_count < limit {
    invariant frontier.is_clear(space, frontier.nearest?.depth)
    invariant if frontier.nearest is some(known) { known.depth >= frontier.depth - space.lag() }
    invariant if frontier.state_count < limit { frontier.layers.size == frontier.depth + 1 }

    // A whole layer is looked at before the next is begun, so the first trace is a shortest one.
    if frontier.nearest is some(sighting) and sighting.depth <= frontier.depth { break }
    if frontier.is_finished() { break }
    frontier.advance(space, limit)
  }

  frontier
}

fn safety_at(last: Frontier, limit: StateLimit) -> Safety {
  if last.state_count >= limit {
    :inconclusive
  } else if last.is_finished() {
    :safe
  } else {
    :unsafe
  }
}
