// The plain search, for tests. It visits every state, one at a time, and keeps them all. The
// program's search has to give the same verdict and the same trace.
import ./machine { Step }
import ./route { Trace }
import ./scenario { Scenario }
import ./search { Verdict }
import ./space { Move, Space, Untried }

pub type State = List<u64>

// It gives up once it has found `limit` states.
pub fn verdict(given: Scenario, limit: Int) -> Verdict {
  space = Space.new(given)
  var layers = List<List<State>>(), frontier = first_layer(space)
  var state_count = frontier.size

  while state_count < limit {
    if find_trace(space, layers, frontier) is some(trace) { return :violated(trace) }

    next = next_layer(space, frontier)
    if next.is_empty() { return :safe }
    state_count += next.size
    layers.push(replace(edit frontier, next))
  }

  :inconclusive(layers.size)
}

pub fn first_layer(space: Space) -> List<State> { split(space, space.first_states()) }

// Returns the states that are one step further on, in the order that they're found.
pub fn next_layer(space: Space, frontier: [State]) -> List<State> {
  var reached = Set<State>()
  for state in frontier {
    reached.extend(moves(space, state).map(((_, after)) => copy after))
  }

  reached.keys()
}

// Returns each move that can be made from a state, with the state that it leads to.
pub fn moves(space: Space, state: [u64]) -> List<(Move, State)> {
  var made = space.reads(state), untried = Untried {}
  while space.next_delayed_move(state, edit untried) is some(move) { made.push(move) }
  if space.last_move(state) is some(move) { made.push(move) }
  made.map(move => (move, space.after(state, move)))
}

// Returns how few steps it takes to have a conflict, and the states that do after so few.
pub fn first_conflicts(space: Space) -> (Size, List<State>)? {
  var frontier = List<State>(), steps: Size = 0
  for first in first_layer(space) {
    for shared in 0..space.plan.chart.levels.size {
      var state = copy first
      space.shared.set(edit state, u64(shared))
      frontier.push(state)
    }
  }

  while not frontier.is_empty() {
    conflicts = frontier.filter(state => space.has_conflict(state))
    if not conflicts.is_empty() { return (steps, conflicts) }

    var reached = Set<State>()
    for state in frontier {
      var made = space.pair_reads(state), untried = Untried {}
      while space.next_delayed_move(state, edit untried) is some(move) { made.push(move) }
      if space.last_move(state) is some(move) { made.push(move) }
      reached.extend(made.map(move => space.after(state, move)))
    }

    frontier = reached.keys()
    steps += 1
  }

  none
}

pub fn split(space: Space, words: [u64]) -> List<State> {
  words.chunks(space.layout.word_count()).map(state => copy state)
}

// Returns a trace through the layers to the first violation in the frontier, if it has one.
fn find_trace(space: Space, layers: [List<State>], frontier: [State]) -> Trace? {
  for state in frontier {
    (move, violation) = space.violation(state) else continue
    var steps: List<Step> = [space.step(state, move)], later = copy state
    for earlier_layer in reverse layers { steps.push(step_back(space, earlier_layer, edit later)) }
    steps.reverse()
    return Trace { steps, violation }
  }

  none
}

// Replaces a state with the first in the layer before that leads to it, and returns the step
// between them.
fn step_back(space: Space, earlier_layer: [State], edit state: State) -> Step {
  for earlier in earlier_layer {
    (move, _) =
      copy (moves(space, earlier).first_where(((_, after)) => after == state) else continue)
    state = earlier
    return space.step(earlier, move)
  }

  panic("every state came from one in the layer before")
}
