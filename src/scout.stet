// Looks ahead for a route, and tells whether a group can still reach the violation in time. It's a
// depth-first search by leaps, which remembers its answers.
//
// A walk can come by one link in a great many ways, most of which another covers. Those are only
// skipped if that one is known first. So a group's run is tried before its reads, since a later
// read has fewer flushes stuck, and a cell's values are tried from the one that takes the fewest
// landings.
//
// But the route asks about earlier reads first, and after each flush that the walker carries out,
// it asks about a group that no earlier one covers. So a dead group is remembered with all its
// flushes open, up to the first that's to blame, and isn't gone through again until that one is
// done.
import ./frontier { Sighting }
import ./goal { Goal }
import ./group { first_depth, key_mask }
import ./group_set { GroupSet }
import ./leap
import ./lookahead
import ./space { Space, Walk }
import ./tactics { Tactics }

// Groups that are known to lead to a violation in time, and groups that are known not to. A group
// can go wherever one that it covers can.
type Known { alive: GroupSet, dead: GroupSet }

// `known` is indexed by whether a wait is owed.
pub type Scout<T: Tactics> { pub readonly goal: Goal, pub readonly tactics: T, known: [Known; 2] }

// A group is alive if it leads to the violation in time. A dead one would be dead even with every
// flush before `blamed` open.
type Answer = alive | dead(blamed: Size)

const no_flush = Size.largest()

// A group whose answer depends on those of its leaps.
type Visit {
  start: Size,  // where it is in `Stack.groups`
  owes_wait: Bool,
  awaited: Leap,
  blamed: Size = no_flush,          // the first flush that any of its dead leaps blames
  unread: List<(Walk, Size)> = [],  // the walks and indexes still to try, with the next at the end
}

// What a visit is trying. If a stuck flush keeps a group from running, its widest group is tried in
// place of the run. That obstacle is only to blame if the widest is alive, and otherwise no read
// can help either.
type Leap = run | widest(obstacle: Size) | read

// A sequence can be of any length, so the scout keeps its own stack. Each visit's group is one leap
// on from the one before.
type Stack {
  width: Size,  // the words in each group
  visits: List<Visit> = [],
  groups: List<u64>,  // each visit's own, and then the untried ones of its leap, with the next last
  leaps: List<u64> = [],  // room in which to make the groups of one leap
}

inline fn Stack.pop(edit self) {
  visit = @visits.pop() else panic("there's a visit")
  @groups.truncate(visit.start)
}

pub fn Scout.new(space: Space, sighting: Sighting, take tactics: T) -> Scout<T> {
  empty = GroupSet.new(key_mask(space), space.layout.word_count())
  nothing = Known { alive: empty, dead: empty }
  Scout { goal: Goal.new(space, sighting), tactics, known: [nothing, nothing] }
}

// Returns whether a group is alive.
pub fn Scout.leads_on(edit self, space: Space, take start: List<u64>, owes_wait: Bool) -> Bool {
  var stack = Stack { width: start.size, groups: start }

  // This is always the answer for the leap that the top visit is trying, and at last for the start.
  var answer = @descend(space, edit stack, owes_wait)
  while stack.visits.last() is some(visit) {
    answer = match (visit.awaited, answer) {
      (:run | :read, :alive) => @leave_alive(edit stack)
      (:run, :dead(blamed)) | (:widest(blamed), :alive) => @begin_reads(space, edit stack, blamed)
      (:read, :dead(blamed)) => @try_next_read(space, edit stack, blamed)
      (:widest(_), :dead(_)) => {
        stack.pop()
        answer
      }
    }
  }

  answer is :alive
}

// Visits the stack's last group, and then each that its runs lead to. Returns the first answer that
// takes no visit.
inline fn Scout.descend(self, space: Space, edit stack: Stack, owed: Bool) -> Answer {
  var owes_wait = owed
  loop {
    start = stack.groups.size - stack.width
    group = stack.groups[start..]
    if @quick_answer(space, group, owes_wait) is some(answer) {
      stack.groups.truncate(start)
      return answer
    }

    var visit = Visit { start, owes_wait, awaited: :run }
    stack.leaps.clear()
    if @tactics.next_stop(@goal, space, group) is some(stop) {
      leap.add_run(space, group, stop, edit stack.leaps)
      has_waited = space.plan.stages[stop].flushes.first > space.stage(group).flushes.first
      owes_wait = owes_wait and not has_waited
    } else if lookahead.last_obstacle(space, group) is some(flush) {
      visit.awaited = :widest(flush)
      stack.leaps.append(lookahead.widest(space, group))
    }

    stack.visits.push(visit)
    if stack.leaps.is_empty() { return :dead(no_flush) }
    stack.groups.extend(stack.leaps)
  }
}

// Goes on to the top visit's reads, once it can't get there by running.
inline fn Scout.begin_reads(edit self, space: Space, edit stack: Stack, blamed: Size) -> Answer {
  edit visit = stack.visits[stack.visits.size - 1]
  visit.awaited = :read
  visit.unread = @tactics.due_reads(@goal, space, stack.groups[visit.start..])
  visit.unread.reverse()
  @try_next_read(space, edit stack, blamed)
}

// Tries the next group of the top visit's reads, after a dead leap. The first often leads on, so a
// read's groups aren't made until its turn.
inline fn Scout.try_next_read(edit self, space: Space, edit stack: Stack, blamed: Size) -> Answer {
  edit visit = stack.visits[stack.visits.size - 1]
  visit.blame(blamed)
  while stack.groups.size == visit.start + stack.width {
    (walk, index) = visit.unread.pop() else return @leave_dead(space, edit stack)
    stack.leaps.clear()
    obstacle = @tactics.add_read(space, stack.groups[visit.start..], walk, index, edit stack.leaps)
    if obstacle is some(flush) { visit.blame(flush) }
    for position in reverse 0..stack.leaps.size / stack.width {
      stack.groups.extend(stack.leaps.chunk(position, stack.width))
    }
  }

  owes_wait = visit.owes_wait
  @descend(space, edit stack, owes_wait)
}

fn Visit.blame(edit self, flush: Size) { @blamed = min(@blamed, flush) }

fn Scout.leave_alive(edit self, edit stack: Stack) -> Answer {
  // The route never comes back to the start, and keeping one for each step would take a lot of
  // room.
  if stack.visits is [_, .., visit] {
    _ = @known[Int(visit.owes_wait)].alive.add(stack.groups[visit.start..visit.start + stack.width])
  }

  stack.pop()
  :alive
}

inline fn Scout.leave_dead(edit self, space: Space, edit stack: Stack) -> Answer {
  visit = stack.visits[stack.visits.size - 1]
  (group, blamed) = (stack.groups[visit.start..], visit.blamed)
  if @tactics.is_worth_remembering(space, group) {
    _ = @known[Int(visit.owes_wait)].dead.add(lookahead.opened_before(space, group, blamed))
  }

  stack.pop()
  :dead(blamed)
}

// Returns none if it takes a look at the group's leaps to tell.
inline fn Scout.quick_answer(self, space: Space, group: [u64], owes_wait: Bool) -> Answer? {
  if @goal.is_dead_end(space, group) { return :dead(no_flush) }
  spare_steps = @goal.depth - first_depth(space, group)
  known = @known[Int(owes_wait)]
  if spare_steps < 0 { return :dead(no_flush) }
  if known.dead.one_covering(group) is some(larger) {
    return :dead(lookahead.earliest_stuck(space, larger) else no_flush)
  }

  if known.alive.has_one_covered_by(group) { return :alive }
  if not owes_wait and @tactics.has_arrived(space, group, spare_steps) { :alive } else { none }
}
