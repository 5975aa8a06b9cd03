// Shows that the search loses no state at a touched address and makes none up, by spelling out what
// its groups stand for.
import ./frontier { Frontier }
import ./group { first_depth }
import ./leap
import ./plain { State }
import ./scenario { Scenario }
import ./space { Move, Space }
import ./sweep { Link, Situation, Way }

// Returns the groups that the search takes in before the depth `end`, and those that they pass on
// the way to their stops.
fn groups_before(space: Space, end: Size) -> List<State> {
  var frontier = Frontier.new(space, space.first_states()), groups = List<State>()
  while frontier.depth < end and not frontier.is_finished() {
    for group in plain.split(space, frontier.groups) {
      var words = copy group
      for stage in Size(space.next.get(group)) + 1..(leap.next_stop(space, group) else 0) {
        leap.add_run(space, group, stage, edit words)
      }

      groups.append(plain.split(space, words))
    }

    frontier.advance(space, Int.max_value())
  }

  groups
}

// Holds the groups' states against all of the plain search's, which come in layers.
pub fn expect_plain_states(space: Space, layers: [List<State>]) {
  var covered = List.filled(layers.size, Set<State>())
  for group in groups_before(space, layers.size) {
    var states: List<State> = [first_state(space, group)]
    for depth in first_depth(space, group)..layers.size {
      covered[depth].extend(states)
      states = after_open_steps(space, group, states)
    }
  }

  for depth, states in layers {
    touched = states.filter(state => is_touched(space, space.link(state, :first).prefix))
    expect covered[depth] == Set.of(touched)
    expect states.all(state => covered[depth].has(state) or space.violation(state) is none)
  }
}

// Follows an address until it comes to an entry that's written, below which all is touched.
fn is_touched(space: Space, address: [Size]) -> Bool {
  var page = scenario.root
  for index in address {
    cell = space.plan.chart.cells[page][index]
    if not cell.writes.is_empty() { return true }
    if not space.plan.chart.touched[page].has(index) { return false }
    if space.plan.chart.targets[cell.initial].entry is :to_table(below) { page = below }
  }

  true
}

// Returns the instructions of the flushes that the walker has been sent and that aren't open.
fn stuck_flushes(space: Space, group: [u64]) -> List<Int> {
  window = space.stage(group).flushes
  var stuck = List<Int>()
  for slot, sent in space.plan.flushes[window.first..window.first + window.count] {
    if sent.given.is_sent_to(space.walking_core(group)) and not space.flush_flags.has(group, slot) {
      stuck.push(sent.instruction)
    }
  }

  stuck
}

fn first_state(space: Space, group: [u64]) -> State {
  window = space.stage(group).flushes
  stuck = stuck_flushes(space, group)
  var state = copy group
  for slot, sent in space.plan.flushes[window.first..window.first + window.count] {
    if stuck.has(sent.instruction) { space.flush_flags.flip(edit state, slot) }
  }

  state
}

// An open flush may be one that would drop the link, if the walk could have carried it out earlier.
fn after_open_steps(space: Space, group: [u64], states: [State]) -> List<State> {
  var later = Set<State>()
  for state in states {
    for (move, after) in plain.moves(space, state) {
      if move is :land(_) or (move is :flush(core, _) and core != space.walking_core(state)) {
        later.add(after)
      }
    }

    for slot in 0..space.stage(group).flushes.count {
      if space.flush_flags.has(group, slot) and space.flush_flags.has(state, slot) {
        var after = copy state
        space.flush_flags.flip(edit after, slot)
        later.add(after)
      }
    }
  }

  later.keys()
}

// Holds the groups against the sweep's ways, as far as the depth `end`. There are too many states
// to list, but two sets of ways have the same states just if each way in either is covered by the
// other.
pub fn expect_swept_ways(given: Scenario, answer: sweep.Answer, end: Size) {
  space = Space.new(given)
  var ways = Map<Situation, List<Way>>()
  for group in groups_before(space, end) {
    if first_depth(space, group) >= end { continue }
    ways.get_or_insert(situation_of(given, space, group), []).push(way_of(space, group))
  }

  for situation, searched in ways {
    swept = answer.ways.get(situation) else panic("the search made up {situation}")
    expect searched.all(way => swept.any(other => other.covers(way)))
  }

  for situation, swept in answer.ways {
    if not is_touched(space, situation.link.address.map(index => Size(index))) { continue }
    for way in swept {
      if situation.fewest_steps + way.landed.size >= end { continue }
      searched = ways.get(situation) else panic("the search lost {situation}")
      expect searched.any(other => other.covers(way))
    }
  }
}

fn situation_of(given: Scenario, space: Space, group: [u64]) -> Situation {
  held = space.held(group)
  entry: Text = match held.entry {
    :to_table(page) | :to_frame(page, :read_write) => given.names[page]
    :to_frame(page, :read_only) => "{given.names[page]}:ro"
    :empty | :junk => panic("a link leads to a page")
  }

  address = space.plan.chart.unpack(space.prefix.get(group), held.depth).map(index => Int(index))
  Situation {
    core: space.walking_core(group) + 1,
    next: Int(space.next.get(group)),
    link: Link { address, entry },
    fewest_steps: space.stage(group).depth + held.depth,
  }
}

fn way_of(space: Space, group: [u64]) -> Way {
  window = space.stage(group).writes
  var landed = List<Int>()
  for slot, instruction in space.plan.write_instructions[
    window.first..window.first + window.count
  ] {
    if not space.pending_writes.has(group, slot) { landed.push(instruction) }
  }

  Way { landed, put_off: stuck_flushes(space, group) }
}
