// Shows that the search loses no state at a touched address and makes none up, by spelling out what
// its groups stand for.
import ./frontier { Frontier }
import ./group
import ./plain { State }
import ./scenario { Scenario }
import ./space { Move, Space }
import ./sweep { Link, Situation, Way }

// Returns the groups that the search takes in before the depth `end`, and those that they pass on
// the way to their stops.
fn groups_before(packed: Space, end: Size) -> List<State> {
  var frontier = Frontier.new(packed, packed.first_states()), groups = List<State>()
  while frontier.depth < end and not frontier.is_finished() {
    for found in plain.split(packed, frontier.groups) {
      var words = copy found
      for stage in Size(packed.next.get(found)) + 1..(group.next_stop(packed, found) else 0) {
        group.add_run(packed, found, stage, edit words)
      }

      groups.append(plain.split(packed, words))
    }

    frontier.advance(packed, Int.max_value())
  }

  groups
}

// Holds the groups' states against all of the plain search's, which come in layers.
pub fn expect_plain_states(packed: Space, layers: [List<State>]) {
  var covered = List.filled(layers.size, Set<State>())
  for found in groups_before(packed, layers.size) {
    var states: List<State> = [first_state(packed, found)]
    for depth in group.depth(packed, found)..layers.size {
      covered[depth].extend(states)
      states = after_open_steps(packed, found, states)
    }
  }

  for depth, states in layers {
    touched = states.filter(state => is_touched(packed, packed.link(state, :first).prefix))
    expect covered[depth] == Set.of(touched)
    expect states.all(state => covered[depth].has(state) or packed.violation(state) is none)
  }
}

// Follows an address until it comes to an entry that's written, below which all is touched.
fn is_touched(packed: Space, address: [Size]) -> Bool {
  var page = scenario.root
  for index in address {
    cell = packed.plan.cells[page][index]
    if not cell.writes.is_empty() { return true }
    if not packed.plan.touched[page].has(index) { return false }
    if packed.plan.targets[cell.initial].entry is :to_table(below) { page = below }
  }

  true
}

// Returns the instructions of the flushes that the walker has been sent and that aren't open.
fn stuck_flushes(packed: Space, found: [u64]) -> List<Int> {
  window = packed.stage(found).flushes
  var stuck = List<Int>()
  for slot, sent in packed.plan.flushes[window.first..window.first + window.count] {
    if sent.flush.is_sent_to(packed.walking_core(found))
        and not packed.pending_flushes.has(found, slot) {
      stuck.push(sent.instruction)
    }
  }

  stuck
}

fn first_state(packed: Space, found: [u64]) -> State {
  window = packed.stage(found).flushes
  stuck = stuck_flushes(packed, found)
  var state = copy found
  for slot, sent in packed.plan.flushes[window.first..window.first + window.count] {
    if stuck.has(sent.instruction) { packed.pending_flushes.flip(edit state, slot) }
  }

  state
}

// An open flush may be one that would drop the link, if the walk could have carried it out earlier.
fn after_open_steps(packed: Space, found: [u64], states: [State]) -> List<State> {
  var later = Set<State>()
  for state in states {
    for (move, after) in plain.moves(packed, state) {
      if move is :land(_) or (move is :flush(core, _) and core != packed.walking_core(state)) {
        later.add(after)
      }
    }

    for slot in 0..packed.stage(found).flushes.count {
      if packed.pending_flushes.has(found, slot) and packed.pending_flushes.has(state, slot) {
        var after = copy state
        packed.pending_flushes.flip(edit after, slot)
        later.add(after)
      }
    }
  }

  later.keys()
}

// Holds the groups against the sweep's ways, as far as the depth `end`. There are too many states
// to list, but two sets of ways have the same states just if each way in either is covered by the
// other.
pub fn expect_swept_ways(given: Scenario, answer: sweep.Answer, end: Size) {
  packed = Space.new(given)
  var ways = Map<Situation, List<Way>>()
  for found in groups_before(packed, end) {
    if group.depth(packed, found) >= end { continue }
    ways.get_or_insert(situation_of(given, packed, found), []).push(way_of(packed, found))
  }

  for situation, searched in ways {
    swept = answer.ways.get(situation) else panic("the search made up {situation}")
    expect searched.all(way => swept.any(other => other.covers(way)))
  }

  for situation, swept in answer.ways {
    if not is_touched(packed, situation.link.address.map(index => Size(index))) { continue }
    for way in swept {
      if situation.fewest_steps + way.landed.size >= end { continue }
      searched = ways.get(situation) else panic("the search lost {situation}")
      expect searched.any(other => other.covers(way))
    }
  }
}

fn situation_of(given: Scenario, packed: Space, found: [u64]) -> Situation {
  held = packed.held(found)
  entry: Text = match held.entry {
    :to_table(page) | :to_frame(page, :read_write) => given.names[page]
    :to_frame(page, :read_only) => "{given.names[page]}:ro"
    :empty | :junk => panic("a link leads to a page")
  }

  address = packed.plan.unpack(packed.prefix.get(found), held.depth).map(index => Int(index))
  Situation {
    core: packed.walking_core(found) + 1,
    next: Int(packed.next.get(found)),
    link: Link { address, entry },
    fewest_steps: packed.stage(found).depth + held.depth,
  }
}

fn way_of(packed: Space, found: [u64]) -> Way {
  window = packed.stage(found).writes
  var landed = List<Int>()
  for slot, write in packed.plan.writes[window.first..window.first + window.count] {
    if not packed.pending_writes.has(found, slot) { landed.push(write.instruction) }
  }

  Way { landed, put_off: stuck_flushes(packed, found) }
}
