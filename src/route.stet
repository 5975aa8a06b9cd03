// Finds the steps to a violation that the search has sighted.
//
// The search keeps no layer once it has passed it, so the trace is made going forward, one state at
// a time. Of the moves that still leave a way to a violation at the sighting's depth, it always
// takes the first. That's the trace which a search of single states would come to first.
import ./frontier { Sighting }
import ./lookahead
import ./machine { Step, Violation }
import ./scout { Scout }
import ./space { Move, Space, Untried, Walk }
import ./tactics { SingleWalk, Tactics, WalkPair }

// The last step is the one that commits the violation.
pub data Trace { steps: List<Step>, violation: Violation }

// The sighting has to be the nearest one.
pub fn trace_to(space: Space, sighting: Sighting) -> Trace {
  claim result.steps.size == sighting.depth + 1

  if sighting.is_conflict { return trace_to_conflict(space, sighting) }
  var route = Route.new(space, sighting, SingleWalk.new(space, sighting))
  route.go(space, sighting.depth)
  (last, violation) = space.violation(route.state) else panic("the route ends at a violation")
  route.end(space, last, violation)
}

// A state says from the start how many reads its walks will share, so each number gets its trace.
fn trace_to_conflict(space: Space, sighting: Sighting) -> Trace {
  claim result.steps.size == sighting.depth + 1

  var ways = Map<u64, List<u64>>(), first: Trace? = none
  for group in sighting.groups.chunks(space.layout.word_count()) {
    ways.get_or_insert(space.shared.get(group), []).extend(group)
  }

  for shared, groups in ways {
    trace = trace_sharing(space, Sighting { ..sighting, groups }, shared)
    if first is some(known) and ranks(known) <= ranks(trace) { continue }
    first = trace
  }

  first else panic("a sighting has a group")
}

fn trace_sharing(space: Space, sighting: Sighting, shared: u64) -> Trace {
  claim result.steps.size == sighting.depth + 1

  var route = Route.new(space, sighting, WalkPair {})
  space.shared.set(edit route.state, shared)
  route.go(space, sighting.depth)
  last = route.choose(space)
  :read(walk, _) = last else panic("a read commits a conflict")
  remembered = space.link(route.state, walk.other())
  route.end(space, last, :conflict(remembered))
}

// Of two traces by one core, the one with the lower ranks takes the first move where they part.
fn ranks(trace: Trace) -> List<(Size, List<Size>, Size)> {
  trace.steps.map(step => match step {
    :read(_, link, index, _) => {
      :to_table(page) = link.entry else panic("only a table is read")
      (0, link.prefix + [index], page)
    }
    :land(instruction) => (1, [], instruction)
    :flush(_, instruction) => (2, [], instruction)
    :run(_) | :access(_, _) => (3, [], 0)
  })
}

// The steps that a trace has taken so far, and the state that they lead to.
//
// A move that didn't lead on can't do so after a step that it could just as well have come before.
// So a landing or a flush is only tried again after a read, and a read after a landing in its table
// or a flush of the walker's, if that has to do with its index.
type Route<T: Tactics> {
  scout: Scout<T>,
  state: List<u64>,
  steps: List<Step> = [],
  owes_wait: Bool = false,
  untried_reads: Reads = :all,
  untried: Untried = Untried {},  // the landings and flushes
}

// Some of a state's reads: all, those that an instruction's write or flush bears on, or none.
type Reads = all | changed_by(instruction: Size) | nothing

fn Route.new(space: Space, sighting: Sighting, take tactics: T) -> Route<T> {
  claim result.steps.is_empty()

  state = copy space.first_states().chunk(sighting.walker, space.layout.word_count())
  Route { scout: Scout.new(space, sighting, tactics), state }
}

fn Route.go(edit self, space: Space, step_count: Size) {
  claim @steps.size == (old @steps).size + step_count

  for _ in 0..step_count {
    move = @choose(space)
    @steps.push(space.step(@state, move))
    @owes_wait = @owes_wait_after(space, move)
    @state = space.after(@state, move)
  }
}

// The move has to commit the violation.
fn Route.end(take self, space: Space, move: Move, violation: Violation) -> Trace {
  claim result.steps.size == @steps.size + 1

  last = space.step(@state, move)
  var steps = take @steps
  steps.push(last)
  Trace { steps, violation }
}

// Returns the first move that leads on, and notes which will be worth trying after it.
fn Route.choose(edit self, space: Space) -> Move {
  if @choose_read(space) is some(move) {
    @untried_reads = :all
    @untried = Untried {}
    return move
  }

  while space.next_delayed_move(@state, edit @untried) is some(move) {
    if not @leads_on(space, move) { continue }
    @untried_reads = reads_changed_by(space, @state, move)
    return move
  }

  @untried_reads = :nothing
  space.last_move(@state) else panic("some move leads on")
}

fn Route.choose_read(edit self, space: Space) -> Move? {
  if @untried_reads is :nothing { return none }
  for move in @scout.tactics.reads(space, @state) {
    if @untried_reads is :changed_by(instruction)
        and not bears_on(space, @state, instruction, move) {
      continue
    }

    if @leads_on(space, move) { return move }
  }

  none
}

fn reads_changed_by(space: Space, state: [u64], delayed: Move) -> Reads {
  (:land(instruction) | :flush(_, instruction)) = delayed else panic("it's a landing or a flush")
  :write(place, _) = space.plan.actions[instruction] else return :changed_by(instruction)
  is_held = Walk.all.any(walk => space.held_by(state, walk).entry == :to_table(place.page))
  if is_held { :changed_by(instruction) } else { :nothing }
}

// Returns false if an instruction's write or flush is for another index than the read's.
fn bears_on(space: Space, state: [u64], instruction: Size, move: Move) -> Bool {
  :read(walk, index) = move else panic("it's a read")
  match space.plan.actions[instruction] {
    :write(place, _) => place.index == index
    :flush(flush) => (flush.prefix.get(space.held_by(state, walk).depth) else index) == index
    else => panic("only a write or a flush is delayed")
  }
}

inline fn Route.leads_on(edit self, space: Space, move: Move) -> Bool {
  if not @scout.goal.allows(space, @state, move) { return false }
  group = lookahead.group_of(space, space.after(@state, move))
  @scout.leads_on(space, group, @owes_wait_after(space, move))
}

// Carrying out a flush is a wasted step unless the kernel goes on to pass its next wait, so a
// shortest trace that has taken one owes that wait.
fn Route.owes_wait_after(self, space: Space, move: Move) -> Bool {
  match move {
    :flush(_, _) => true
    :run => @owes_wait and not space.is_at_wait(@state)
    :land(_) | :read(_, _) | :access => @owes_wait
  }
}
