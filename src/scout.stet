// Looks ahead for a route: tells whether a group can still reach the violation in time.
import ./frontier { Sighting }
import ./goal { Goal }
import ./group { first_depth, key_mask }
import ./group_set { GroupSet }
import ./leap
import ./lookahead
import ./pair
import ./space { Space, Walk }

// Groups that are known to lead to a violation in time, and groups that are known not to. A group
// can go wherever one that it covers can.
type Known { alive: GroupSet, dead: GroupSet }

// Looks ahead by leaps. `known` is indexed by whether a wait is owed.
pub type Scout { pub readonly goal: Goal, known: [Known; 2] }

// A group on the scout's stack, which comes of what the visit at `parent` is trying. All that it
// has tried itself would have failed even with every flush before `blamed` open.
type Visit {
  owes_wait: Bool,
  parent: Size? = none,
  trying: Leaps? = none,
  unread: List<(Walk, Size)> = [],
  blamed: Size = no_flush,
}

// If a stuck flush keeps a group from running, its widest group is tried in place of the run. That
// obstacle is only to blame if the widest leads on, and otherwise no read can help either.
type Leaps = run | widest(obstacle: Size) | reads

type Answer = alive | dead(blamed: Size)

const no_flush = Size.largest()

pub fn Scout.new(space: Space, sighting: Sighting) -> Scout {
  empty = GroupSet.new(key_mask(space), space.layout.word_count())
  nothing = Known { alive: empty, dead: empty }
  Scout { goal: Goal.new(space, sighting), known: [nothing, nothing] }
}

// Returns whether a violation can be reached in time from a group. A sequence can be of any length,
// so this keeps its own stack.
//
// A walk can come by one link in a great many ways, most of which another covers. Those are only
// skipped if that one is known first. So a group's run is tried before its reads, since a later
// read has fewer flushes stuck, and a cell's values are tried from the one that takes the fewest
// landings.
//
// But the route asks about earlier reads first, and after each flush that the walker carries out,
// it asks about a group that no earlier one covers. So a dead group is remembered with all its
// flushes open, up to the first that's to blame, and isn't gone through again until that one is
// done.
pub fn Scout.leads_on(edit self, space: Space, take start: List<u64>, owes_wait: Bool) -> Bool {
  if @goal.is_dead_end(space, start) { return false }

  width = start.size
  var groups = start, visits: List<Visit> = [Visit { owes_wait }]
  var leaps = List<u64>()
  while visits.last() is some(visit) {
    top = groups.last_items(width)
    answer: Answer? = match visit.trying {
      none => @quick_answer(space, top, visit.owes_wait)
      some(:run) => none
      some(:reads) if not visit.unread.is_empty() => none
      some(:widest(_)) => :dead(visit.blamed)
      some(:reads) => {
        // A single walk's frames would take most of the room, and have only their runs to try.
        if @goal.is_conflict or space.held(top).entry is :to_table(_) {
          _ = @known[Int(visit.owes_wait)].dead.add(
            lookahead.opened_before(space, top, visit.blamed)
          )
        }

        :dead(visit.blamed)
      }
    }

    match answer {
      some(:alive) => {
        (held_up, obstacle) = @note_alive(visits, groups, width) else return true
        visits.truncate(held_up + 1)
        visits[held_up].trying = :run
        visits[held_up].blame(obstacle)
      }
      some(:dead(blamed)) => {
        if visit.parent is some(parent) { visits[parent].blame(blamed) }
        _ = visits.pop()
      }
      none => {
        leaps.clear()
        parent = visits.size - 1
        owed = @add_next_leaps(space, top, edit visits[parent], edit leaps)
        for position in reverse 0..leaps.size / width {
          later = leaps.chunk(position, width)
          if @goal.is_dead_end(space, later) { continue }
          groups.extend(later)
          visits.push(Visit { owes_wait: owed, parent })
        }
      }
    }

    groups.truncate(visits.size * width)
  }

  false
}

fn Visit.blame(edit self, flush: Size) { @blamed = min(@blamed, flush) }

// Remembers that the groups which lead to the top one are alive. If it comes to one that's only
// trying its widest group, it stops there, and returns that visit's position and obstacle.
fn Scout.note_alive(edit self, visits: [Visit], groups: [u64], width: Size) -> (Size, Size)? {
  var position = visits.size - 1
  while visits[position].parent is some(parent) {
    if visits[parent].trying is some(:widest(obstacle)) { return (parent, obstacle) }

    // The route never comes back to the start, and keeping one for each step would take a lot of
    // room.
    if parent > 0 {
      _ = @known[Int(visits[parent].owes_wait)].alive.add(groups.chunk(parent, width))
    }

    position = parent
  }

  none
}

// Moves a visit on to its next leaps, and adds their groups to `out`. Returns whether those owe a
// wait.
inline fn Scout.add_next_leaps(
  self,
  space: Space,
  group: [u64],
  edit visit: Visit,
  edit out: List<u64>,
) -> Bool {
  if visit.trying is some(:run) {
    visit.trying = :reads
    visit.unread = @reads_of(space, group)
  }

  if visit.trying is some(:reads) {
    @add_read(space, group, edit visit, edit out)
    return visit.owes_wait
  }

  visit.trying = :run
  if @goal.next_stop(space, group) is some(stop) {
    leap.add_run(space, group, stop, edit out)
    has_waited = space.plan.stages[stop].flushes.first > space.stage(group).flushes.first
    return visit.owes_wait and not has_waited
  }

  if lookahead.last_obstacle(space, group) is some(flush) {
    visit.trying = :widest(flush)
    out.append(lookahead.widest(space, group))
  }

  visit.owes_wait
}

// Returns the walks and indexes that are worth reading, with the one to try first at the end.
fn Scout.reads_of(self, space: Space, group: [u64]) -> List<(Walk, Size)> {
  walks: List<Walk> = if @goal.is_conflict { space.distinct_walks(group) } else { [:first] }
  var reads = List<(Walk, Size)>()
  for walk in walks {
    for index in @goal.indexes_for(space, group, walk) { reads.push((walk, index)) }
  }

  reads.reverse()
  reads
}

// Adds the groups of a visit's next read. The first often leads on, so the others are left for
// later.
inline fn Scout.add_read(self, space: Space, group: [u64], edit visit: Visit, edit out: List<u64>) {
  while out.is_empty() {
    (walk, index) = visit.unread.pop() else return
    if @goal.is_conflict {
      pair.add_reads(space, group, walk, [index], Int.max_value(), edit out)
    } else if @goal.obstacle_to_read(space, group, index) is some(flush) {
      visit.blame(flush)
    } else {
      leap.add_reads(space, group, [index], Int.max_value(), edit out)
    }
  }
}

// Returns none if it takes a look at the group's leaps to tell.
inline fn Scout.quick_answer(self, space: Space, group: [u64], owes_wait: Bool) -> Answer? {
  spare_steps = @goal.depth - first_depth(space, group)
  known = @known[Int(owes_wait)]
  if spare_steps < 0 { return :dead(no_flush) }
  if known.dead.one_covering(group) is some(larger) {
    return :dead(lookahead.earliest_stuck(space, larger) else no_flush)
  }

  if known.alive.has_one_covered_by(group) { return :alive }
  if owes_wait { return none }

  // A widest group is on no real trace, so it may get there with steps to spare.
  is_there = if @goal.is_conflict {
    space.has_conflict(group)
  } else {
    lookahead.steps_to_violation(space, group) is some(steps) and steps <= spare_steps
  }

  if is_there { :alive } else { none }
}
