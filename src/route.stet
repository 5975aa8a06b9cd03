// Finds the steps to a violation that the search has sighted.
//
// The search keeps no layer once it has passed it, so the trace is made going forward, one state at
// a time. Of the moves that still leave a way to a violation at the sighting's depth, it always
// takes the first. That's the trace which a search of single states would come to first.
import ./frontier { Sighting }
import ./goal { Goal }
import ./group { first_depth, key_mask }
import ./group_set { GroupSet }
import ./leap
import ./lookahead
import ./machine { Step, Violation }
import ./pair
import ./space { Move, Space, Untried, Walk }

// The last step is the one that commits the violation.
pub data Trace { steps: List<Step>, violation: Violation }

// The sighting has to be the nearest one.
pub fn trace_to(space: Space, sighting: Sighting) -> Trace {
  claim result.steps.size == sighting.depth + 1

  // A state says from the start how many reads its walks will share, so each number gets its trace.
  var ways = Map<u64, List<u64>>(), first: Trace? = none
  for group in sighting.groups.chunks(space.layout.word_count()) {
    ways.get_or_insert(space.shared.get(group), []).extend(group)
  }

  for shared, groups in ways {
    trace = trace_sharing(space, Sighting { ..sighting, groups }, shared)
    if first is some(known) and ranks(known) <= ranks(trace) { continue }
    first = trace
  }

  first else panic("a sighting has a group")
}

// Of two traces by one core, the one with the lower ranks takes the first move where they part.
fn ranks(trace: Trace) -> List<(Size, List<Size>, Size)> {
  trace.steps.map(step => match step {
    :read(_, link, index, _) => {
      :to_table(page) = link.entry else panic("only a table is read")
      (0, link.prefix + [index], page)
    }
    :land(instruction) => (1, [], instruction)
    :flush(_, instruction) => (2, [], instruction)
    :run(_) | :access(_, _) => (3, [], 0)
  })
}

fn trace_sharing(space: Space, sighting: Sighting, shared: u64) -> Trace {
  claim result.steps.size == sighting.depth + 1

  var route = Route.new(space, sighting, shared)
  route.go(space, sighting.depth)
  (move, violation) = if sighting.is_conflict {
    last = route.choose(space)
    :read(walk, _) = last else panic("a read commits a conflict")
    (last, Violation.conflict(space.link(route.state, walk.other())))
  } else {
    space.violation(route.state) else panic("the route ends at a violation")
  }

  route.end(space, move, violation)
}

// The steps that a trace has taken so far, and the state that they lead to.
//
// A move that didn't lead on can't do so after a step that it could just as well have come before.
// So a landing or a flush is only tried again after a read, and a read after a landing in its table
// or a flush of the walker's, if that has to do with its index.
type Route {
  scout: Scout,
  state: List<u64>,
  steps: List<Step> = [],
  owes_wait: Bool = false,
  untried_reads: Reads = :all,
  untried: Untried = Untried {},  // the landings and flushes
}

// Some of a state's reads: all, those that an instruction's write or flush bears on, or none.
type Reads = all | changed_by(instruction: Size) | nothing

fn Route.new(space: Space, sighting: Sighting, shared: u64) -> Route {
  claim result.steps.is_empty()

  var state = copy space.first_states().chunk(sighting.walker, space.layout.word_count())
  space.shared.set(edit state, shared)
  Route { scout: Scout.new(space, sighting), state }
}

fn Route.go(edit self, space: Space, step_count: Size) {
  claim @steps.size == (old @steps).size + step_count

  for _ in 0..step_count {
    move = @choose(space)
    @steps.push(space.step(@state, move))
    @owes_wait = @owes_wait_after(space, move)
    @state = space.after(@state, move)
  }
}

// The move has to commit the violation.
fn Route.end(take self, space: Space, move: Move, violation: Violation) -> Trace {
  claim result.steps.size == @steps.size + 1

  last = space.step(@state, move)
  var steps = take @steps
  steps.push(last)
  Trace { steps, violation }
}

// Returns the first move that leads on, and notes which will be worth trying after it.
fn Route.choose(edit self, space: Space) -> Move {
  if @choose_read(space) is some(move) {
    @untried_reads = :all
    @untried = Untried {}
    return move
  }

  while space.next_delayed_move(@state, edit @untried) is some(move) {
    if not @leads_on(space, move) { continue }
    @untried_reads = reads_changed_by(space, @state, move)
    return move
  }

  @untried_reads = :nothing
  space.last_move(@state) else panic("some move leads on")
}

fn Route.choose_read(edit self, space: Space) -> Move? {
  if @untried_reads is :nothing { return none }
  for move in if @scout.goal.is_conflict { space.pair_reads(@state) } else { space.reads(@state) } {
    if @untried_reads is :changed_by(instruction)
        and not bears_on(space, @state, instruction, move) {
      continue
    }

    if @leads_on(space, move) { return move }
  }

  none
}

fn reads_changed_by(space: Space, state: [u64], delayed: Move) -> Reads {
  (:land(instruction) | :flush(_, instruction)) = delayed else panic("it's a landing or a flush")
  :write(place, _) = space.plan.actions[instruction] else return :changed_by(instruction)
  is_held = Walk.all.any(walk => space.held_by(state, walk).entry == :to_table(place.page))
  if is_held { :changed_by(instruction) } else { :nothing }
}

// Returns false if an instruction's write or flush is for another index than the read's.
fn bears_on(space: Space, state: [u64], instruction: Size, move: Move) -> Bool {
  :read(walk, index) = move else panic("it's a read")
  match space.plan.actions[instruction] {
    :write(place, _) => place.index == index
    :flush(flush) => (flush.prefix.get(space.held_by(state, walk).depth) else index) == index
    else => panic("only a write or a flush is delayed")
  }
}

inline fn Route.leads_on(edit self, space: Space, move: Move) -> Bool {
  if not @scout.goal.allows(space, @state, move) { return false }
  group = lookahead.group_of(space, space.after(@state, move))
  @scout.leads_on(space, group, @owes_wait_after(space, move))
}

// Carrying out a flush is a wasted step unless the kernel goes on to pass its next wait, so a
// shortest trace that has taken one owes that wait.
fn Route.owes_wait_after(self, space: Space, move: Move) -> Bool {
  match move {
    :flush(_, _) => true
    :run => @owes_wait and not space.is_at_wait(@state)
    :land(_) | :read(_, _) | :access => @owes_wait
  }
}

// Groups that are known to lead to a violation in time, and groups that are known not to. A group
// can go wherever one that it covers can.
type Known { alive: GroupSet, dead: GroupSet }

// Looks ahead by leaps. `known` is indexed by whether a wait is owed.
type Scout { goal: Goal, known: [Known; 2] }

// A group on the scout's stack, which comes of what the visit at `parent` is trying. All that it
// has tried itself would have failed even with every flush before `blamed` open.
type Visit {
  owes_wait: Bool,
  parent: Size? = none,
  trying: Leaps? = none,
  unread: List<(Walk, Size)> = [],
  blamed: Size = no_flush,
}

// If a stuck flush keeps a group from running, its widest group is tried in place of the run. That
// obstacle is only to blame if the widest leads on, and otherwise no read can help either.
type Leaps = run | widest(obstacle: Size) | reads

type Answer = alive | dead(blamed: Size)

const no_flush = Size.largest()

fn Scout.new(space: Space, sighting: Sighting) -> Scout {
  empty = GroupSet.new(key_mask(space), space.layout.word_count())
  nothing = Known { alive: empty, dead: empty }
  Scout { goal: Goal.new(space, sighting), known: [nothing, nothing] }
}

// Returns whether a violation can be reached in time from a group. A sequence can be of any length,
// so this keeps its own stack.
//
// A walk can come by one link in a great many ways, most of which another covers. Those are only
// skipped if that one is known first. So a group's run is tried before its reads, since a later
// read has fewer flushes stuck, and a cell's values are tried from the one that takes the fewest
// landings.
//
// But the route asks about earlier reads first, and after each flush that the walker carries out,
// it asks about a group that no earlier one covers. So a dead group is remembered with all its
// flushes open, up to the first that's to blame, and isn't gone through again until that one is
// done.
fn Scout.leads_on(edit self, space: Space, take start: List<u64>, owes_wait: Bool) -> Bool {
  if @goal.is_dead_end(space, start) { return false }

  width = start.size
  var groups = start, visits: List<Visit> = [Visit { owes_wait }]
  var leaps = List<u64>()
  while visits.last() is some(visit) {
    top = groups.last_items(width)
    answer: Answer? = match visit.trying {
      none => @quick_answer(space, top, visit.owes_wait)
      some(:run) => none
      some(:reads) if not visit.unread.is_empty() => none
      some(:widest(_)) => :dead(visit.blamed)
      some(:reads) => {
        // A single walk's frames would take most of the room, and have only their runs to try.
        if @goal.is_conflict or space.held(top).entry is :to_table(_) {
          _ = @known[Int(visit.owes_wait)].dead.add(
            lookahead.opened_before(space, top, visit.blamed)
          )
        }

        :dead(visit.blamed)
      }
    }

    match answer {
      some(:alive) => {
        (held_up, obstacle) = @note_alive(visits, groups, width) else return true
        visits.truncate(held_up + 1)
        visits[held_up].trying = :run
        visits[held_up].blame(obstacle)
      }
      some(:dead(blamed)) => {
        if visit.parent is some(parent) { visits[parent].blame(blamed) }
        _ = visits.pop()
      }
      none => {
        leaps.clear()
        parent = visits.size - 1
        owed = @add_next_leaps(space, top, edit visits[parent], edit leaps)
        for position in reverse 0..leaps.size / width {
          later = leaps.chunk(position, width)
          if @goal.is_dead_end(space, later) { continue }
          groups.extend(later)
          visits.push(Visit { owes_wait: owed, parent })
        }
      }
    }

    groups.truncate(visits.size * width)
  }

  false
}

fn Visit.blame(edit self, flush: Size) { @blamed = min(@blamed, flush) }

// Remembers that the groups which lead to the top one are alive. If it comes to one that's only
// trying its widest group, it stops there, and returns that visit's position and obstacle.
fn Scout.note_alive(edit self, visits: [Visit], groups: [u64], width: Size) -> (Size, Size)? {
  var position = visits.size - 1
  while visits[position].parent is some(parent) {
    if visits[parent].trying is some(:widest(obstacle)) { return (parent, obstacle) }

    // The route never comes back to the start, and keeping one for each step would take a lot of
    // room.
    if parent > 0 {
      _ = @known[Int(visits[parent].owes_wait)].alive.add(groups.chunk(parent, width))
    }

    position = parent
  }

  none
}

// Moves a visit on to its next leaps, and adds their groups to `out`. Returns whether those owe a
// wait.
inline fn Scout.add_next_leaps(
  self,
  space: Space,
  group: [u64],
  edit visit: Visit,
  edit out: List<u64>,
) -> Bool {
  if visit.trying is some(:run) {
    visit.trying = :reads
    visit.unread = @reads_of(space, group)
  }

  if visit.trying is some(:reads) {
    @add_read(space, group, edit visit, edit out)
    return visit.owes_wait
  }

  visit.trying = :run
  if @goal.next_stop(space, group) is some(stop) {
    leap.add_run(space, group, stop, edit out)
    has_waited = space.plan.stages[stop].flushes.first > space.stage(group).flushes.first
    return visit.owes_wait and not has_waited
  }

  if lookahead.last_obstacle(space, group) is some(flush) {
    visit.trying = :widest(flush)
    out.append(lookahead.widest(space, group))
  }

  visit.owes_wait
}

// Returns the walks and indexes that are worth reading, with the one to try first at the end.
fn Scout.reads_of(self, space: Space, group: [u64]) -> List<(Walk, Size)> {
  walks: List<Walk> = if @goal.is_conflict { space.distinct_walks(group) } else { [:first] }
  var reads = List<(Walk, Size)>()
  for walk in walks {
    for index in @goal.indexes_for(space, group, walk) { reads.push((walk, index)) }
  }

  reads.reverse()
  reads
}

// Adds the groups of a visit's next read. The first often leads on, so the others are left for
// later.
inline fn Scout.add_read(self, space: Space, group: [u64], edit visit: Visit, edit out: List<u64>) {
  while out.is_empty() {
    (walk, index) = visit.unread.pop() else return
    if @goal.is_conflict {
      pair.add_reads(space, group, walk, [index], Int.max_value(), edit out)
    } else if @goal.obstacle_to_read(space, group, index) is some(flush) {
      visit.blame(flush)
    } else {
      leap.add_reads(space, group, [index], Int.max_value(), edit out)
    }
  }
}

// Returns none if it takes a look at the group's leaps to tell.
inline fn Scout.quick_answer(self, space: Space, group: [u64], owes_wait: Bool) -> Answer? {
  spare_steps = @goal.depth - first_depth(space, group)
  known = @known[Int(owes_wait)]
  if spare_steps < 0 { return :dead(no_flush) }
  if known.dead.one_covering(group) is some(larger) {
    return :dead(lookahead.earliest_stuck(space, larger) else no_flush)
  }

  if known.alive.has_one_covered_by(group) { return :alive }
  if owes_wait { return none }

  // A widest group is on no real trace, so it may get there with steps to spare.
  is_there = if @goal.is_conflict {
    space.has_conflict(group)
  } else {
    lookahead.steps_to_violation(space, group) is some(steps) and steps <= spare_steps
  }

  if is_there { :alive } else { none }
}
