// The breadth-first search. A state is only ever found at one depth, so duplicates are looked for
// within a layer, and a finished layer keeps nothing but its states.
import ./layer { Layer }
import ./machine { Step }
import ./route { Trace }
import ./scenario { Scenario }
import ./space { Move, Space }

// Successors are added in batches, so that the hash table can fetch several slots at once.
const batch_words = 2048

pub type StateLimit = Int where it >= 1

// An inconclusive search has still shown that no trace of up to `steps_cleared` steps exists.
pub type Verdict = safe | violated(Trace) | inconclusive(steps_cleared: Size)

pub data Finding { verdict: Verdict, state_count: Size, state_bits: Size }

pub fn explore(given: Scenario, limit: StateLimit) -> Finding {
  // A search that reaches the limit is inconclusive, whatever it might have found next, and a safe
  // one ran out of states.
  claim (result.verdict is :inconclusive(_)) == (result.state_count >= limit)
  claim if result.verdict is :safe { last next_layer returned states and states.is_empty() }
  claim if result.verdict is :violated(trace) {
    machine.replay(given, trace.steps) == trace.violation
  }

  packed = Space.new(given)
  width = packed.layout.word_count()
  var layers = List<List<u64>>(), frontier = packed.first_states()
  var state_count = frontier.size / width
  state_bits = packed.layout.bit_count

  while state_count < limit {
    // A whole layer is looked at before the next is begun, so the first trace is a shortest one.
    if find_trace(packed, layers, frontier) is some(trace) {
      if machine.replay(given, trace.steps) != trace.violation {
        panic("the search found a trace that doesn't replay")
      }

      return Finding { verdict: :violated(trace), state_count, state_bits }
    }

    next = next_layer(packed, frontier, limit - state_count)
    if next.is_empty() { return Finding { verdict: :safe, state_count, state_bits } }
    state_count += next.size / width
    layers.push(replace(edit frontier, next))
  }

  Finding { verdict: :inconclusive(layers.size), state_count: limit, state_bits }
}

// Returns all the states that are one step further on, or else at least `room` of them.
fn next_layer(packed: Space, frontier: [u64], room: Int) -> List<u64> {
  width = packed.layout.word_count()
  var found = Layer.new(width, min(frontier.size / width, room)), batch = List<u64>()
  for state in frontier.chunks(width) {
    packed.expand(state, edit batch, _ => {})
    if batch.size < batch_words { continue }
    found.add_all(batch)
    batch.clear()
    if found.size >= room { break }
  }

  found.add_all(batch)
  found.finish()
}

// Returns a trace through the layers to a violation in the frontier, if it has one.
fn find_trace(packed: Space, layers: [List<u64>], frontier: [u64]) -> Trace? {
  for state in frontier.chunks(packed.layout.word_count()) {
    (move, violation) = packed.violation(state) else continue
    var steps: List<Step> = [packed.step(state, move)], later = copy state
    for earlier_layer in reverse layers { steps.push(step_back(packed, earlier_layer, edit later)) }
    steps.reverse()
    return Trace { steps, violation }
  }

  none
}

// Replaces a state with one in the layer before that leads to it, and returns the step between
// them. Expanding the layer again takes no longer than it did the first time, and it saves storing
// a parent with every state.
fn step_back(packed: Space, earlier_layer: [u64], edit state: [u64]) -> Step {
  width = state.size
  var successors = List<u64>(), moves = List<Move>()
  for earlier in earlier_layer.chunks(width) {
    successors.clear()
    moves.clear()
    packed.expand(earlier, edit successors, move => moves.push(move))
    for position, move in moves {
      if successors[position * width..(position + 1) * width] != state { continue }
      state.copy_from(earlier)
      return packed.step(earlier, move)
    }
  }

  panic("every state came from one in the layer before")
}
