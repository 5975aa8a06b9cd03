// The breadth-first search. A state is only ever found at one depth, so the search goes a layer at
// a time, and adds up their sizes.
import ./frontier { Frontier }
import ./machine
import ./route { Trace }
import ./scenario { Scenario }
import ./space { Space }

pub type StateLimit = Int where it >= 1

// An inconclusive search has still shown that no trace of up to `steps_cleared` steps exists.
pub type Verdict = safe | violated(Trace) | inconclusive(steps_cleared: Size)

// A raised limit can let a search count more states than any list could hold.
pub data Finding { verdict: Verdict, state_count: Int, state_bits: Size }

pub fn explore(given: Scenario, limit: StateLimit) -> Finding {
  // A search that reaches the limit is inconclusive, whatever it might have found next, and a safe
  // one ran out of states.
  claim (result.verdict is :inconclusive(_)) == (result.state_count >= limit)
  claim if result.verdict is :safe { last Frontier.advance returned 0 }
  claim if result.verdict is :violated(trace) {
    machine.replay(given, trace.steps) == trace.violation
  }

  packed = Space.new(given)
  var layer = Frontier.new(packed)
  var state_count = layer.size(limit)
  state_bits = packed.layout.bit_count

  while state_count < limit {
    // A whole layer is looked at before the next is begun, so the first trace is a shortest one.
    if layer.nearest is some(sighting) and sighting.depth == layer.depth {
      trace = route.trace_to(packed, sighting)
      if machine.replay(given, trace.steps) != trace.violation {
        panic("the search found a trace that doesn't replay")
      }

      return Finding { verdict: :violated(trace), state_count, state_bits }
    }

    found = layer.advance(packed, limit - state_count)
    if found == 0 { return Finding { verdict: :safe, state_count, state_bits } }
    state_count += found
  }

  Finding { verdict: :inconclusive(layer.depth), state_count: limit, state_bits }
}
