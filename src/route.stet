// Finds the steps to a violation that the search has sighted.
//
// The search keeps no layer once it has passed it, so the trace is made going forward, one state at
// a time. Of the moves that still leave a way to a violation at the sighting's depth, it always
// takes the first. That's the trace which a search of single states would come to first.
import ./frontier { Sighting }
import ./goal { Goal }
import ./group
import ./group_set { GroupSet }
import ./machine { Step, Violation }
import ./space { Move, Space, Untried }

// The last step is the one that commits the violation.
pub data Trace { steps: List<Step>, violation: Violation }

// The sighting has to be the nearest one.
pub fn trace_to(packed: Space, sighting: Sighting) -> Trace {
  claim result.steps.size == sighting.depth + 1

  width = packed.layout.word_count()
  var scout = Scout.new(packed, sighting), steps = List<Step>(), owes_wait = false
  var state = copy packed.first_states().chunk(sighting.walker, width)
  var untried = Untried {}
  for _ in 0..sighting.depth {
    move = scout.choose(packed, state, owes_wait, edit untried)
    steps.push(packed.step(state, move))
    owes_wait = owes_wait_after(packed, state, move, owes_wait)
    state = packed.after(state, move)
  }

  (move, violation) = packed.violation(state) else panic("the route ends at a violation")
  steps.push(packed.step(state, move))
  Trace { steps, violation }
}

// Carrying out a flush is a wasted step unless the kernel goes on to pass its next wait, so a
// shortest trace that has taken one owes that wait.
fn owes_wait_after(packed: Space, state: [u64], move: Move, owed: Bool) -> Bool {
  match move {
    :flush(_, _) => true
    :run => owed and not packed.is_at_wait(state)
    :land(_) | :read(_, _) | :access => owed
  }
}

// Groups that are known to lead to a violation in time, and groups that are known not to. A group
// can go wherever one that it covers can.
type Known { alive: GroupSet, dead: GroupSet }

// Looks ahead by leaps. `known` is indexed by whether a wait is owed.
type Scout { goal: Goal, known: [Known; 2] }

// A group on the scout's stack. The groups above it come of the leaps that it's trying.
type Visit { owes_wait: Bool, trying: Leaps? = none }
type Leaps = run | reads

fn Scout.new(packed: Space, sighting: Sighting) -> Scout {
  empty = GroupSet.new(group.key_mask(packed), packed.layout.word_count())
  nothing = Known { alive: empty, dead: empty }
  Scout { goal: Goal.new(packed, sighting), known: [nothing, nothing] }
}

// Returns the first move that leads on.
//
// A move that didn't lead on can't do so after a step that it could just as well have come before.
// So a landing or a flush is only tried again after a read, and a read after a landing in its table
// or a flush of the walker's.
fn Scout.choose(
  edit self,
  packed: Space,
  state: [u64],
  owes_wait: Bool,
  edit untried: Untried,
) -> Move {
  while packed.next_move(state, edit untried) is some(move) {
    if not @goal.allows(packed, state, move) { continue }
    owes = owes_wait_after(packed, state, move, owes_wait)
    if not @leads_on(packed, group.of_state(packed, packed.after(state, move)), owes) { continue }
    match move {
      :read(_, _) => untried = Untried {}
      :land(instruction) => if packed.plan.actions[instruction] is :write(place, _)
          and packed.held(state).entry == :to_table(place.page) {
        untried.cell = 0
      }
      else => untried.cell = 0
    }

    return move
  }

  packed.last_move(state) else panic("some move leads on")
}

// Returns whether a violation can be reached in time from a group. A sequence can be of any length,
// so this keeps its own stack.
//
// A walk can come by one link in a great many ways, most of which another covers. Those are only
// skipped if that one is known first. So a group's run is tried before its reads, since a later
// read has fewer flushes stuck, and a cell's values are tried from the one that takes the fewest
// landings.
fn Scout.leads_on(edit self, packed: Space, take start: List<u64>, owes_wait: Bool) -> Bool {
  if @goal.is_dead_end(packed, start) { return false }

  width = start.size
  var groups = start, visits: List<Visit> = [Visit { owes_wait }]
  var leaps = List<u64>()
  while visits.last() is some(visit) {
    top = groups.last_items(width)
    answer: Bool? = match visit.trying {
      none => @quick_answer(packed, top, visit.owes_wait)
      some(:run) => none
      some(:reads) => {
        _ = @known[Int(visit.owes_wait)].dead.add(top)
        false
      }
    }

    match answer {
      some(true) => break
      some(false) => {
        _ = visits.pop()
        groups.truncate(groups.size - width)
      }
      none => {
        leaps.clear()
        var owed = visit.owes_wait
        if visit.trying is none {
          if @goal.next_stop(packed, top) is some(stop) {
            group.add_run(packed, top, stop, edit leaps)
            has_waited = packed.plan.stages[stop].flushes.first > packed.stage(top).flushes.first
            owed = owed and not has_waited
          }

          visits[visits.size - 1].trying = :run
        } else {
          group.add_reads(packed, top, @goal.indexes_for(packed, top), Int.max_value(), edit leaps)
          visits[visits.size - 1].trying = :reads
        }

        for position in reverse 0..leaps.size / width {
          later = leaps.chunk(position, width)
          if @goal.is_dead_end(packed, later) { continue }
          groups.extend(later)
          visits.push(Visit { owes_wait: owed })
        }
      }
    }
  }

  // The route never comes back to the start, and keeping one for each step would take a lot of
  // room.
  for position, visit in visits {
    if position > 0 and visit.trying is not none {
      _ = @known[Int(visit.owes_wait)].alive.add(groups.chunk(position, width))
    }
  }

  not visits.is_empty()
}

// Returns none if it takes a look at the group's leaps to tell.
inline fn Scout.quick_answer(self, packed: Space, found: [u64], owes_wait: Bool) -> Bool? {
  spare_steps = @goal.depth - group.depth(packed, found)
  known = @known[Int(owes_wait)]
  if spare_steps < 0 or known.dead.has_one_covering(found) { return false }
  if known.alive.has_one_covered_by(found) { return true }
  if not owes_wait and group.steps_to_violation(packed, found) == spare_steps { return true }
  none
}
