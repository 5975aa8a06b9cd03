// All that the making of a trace does differently for a conflict, which takes a pair of walks, and
// for any other violation, which takes a single one.
import ./frontier { Sighting }
import ./goal { Goal }
import ./group { is_open }
import ./leap
import ./lookahead
import ./pair
import ./rivals { Prospect }
import ./sorted { first_from }
import ./space { Move, Space, Walk }

pub trait Tactics {
  // Returns a state's reads, in the order that a trace prefers them.
  reads(self, space: Space, state: [u64]) -> List<Move>

  // Returns the next stage at which a group may have to read or end.
  next_turn(self, goal: Goal, space: Space, group: [u64]) -> Size?

  // Returns the walks and indexes that a group has to read now if it's to read them at all.
  due_reads(self, goal: Goal, space: Space, group: [u64]) -> List<(Walk, Size)>

  // Adds the groups that come of a read, or else returns the flush that rules it out.
  add_read(self, space: Space, group: [u64], walk: Walk, index: Size, edit out: List<u64>) -> Size?

  // Returns whether a group shows the violation within so many steps of its first state. A widest
  // group is on no real trace, so it may get there with steps to spare.
  has_arrived(self, space: Space, group: [u64], spare_steps: Int) -> Bool

  // Returns whether it pays to remember that a group is dead.
  is_worth_remembering(self, space: Space, group: [u64]) -> Bool
}

// Returns the next stage at which a group is worth a look, if any is.
pub fn Tactics.next_stop(self, goal: Goal, space: Space, group: [u64]) -> Size? {
  leap.stop_short(space, group, try @next_turn(goal, space, group))
}

// A flush that would drop a trace's last link has to be open when that's read, if it's waited for.
// `last_drops` has the last such flush for each address at which traces end and none go further, by
// its size and its prefix.
pub type SingleWalk { last_drops: Map<(Size, u64), Size?> }

pub fn SingleWalk.new(space: Space, sighting: Sighting) -> SingleWalk {
  var last_drops = Map<(Size, u64), Size?>()
  for group in sighting.groups.chunks(space.layout.word_count()) {
    (depth, prefix) = (space.held(group).depth, space.prefix.get(group))
    for above in 0..depth {
      last_drops[(above, prefix & space.plan.chart.prefix_masks[above])] = none
    }

    last = lookahead.last_drop(space, group)
    edit known = last_drops.get_or_insert((depth, prefix), last)
    known = if (known, last) is (some(one), some(other)) { min(one, other) } else { none }
  }

  SingleWalk { last_drops }
}

// Returns the flush that the walk would never get past if it read this index now, as far as that
// can be told without making the read's groups.
fn SingleWalk.obstacle_to_read(self, space: Space, group: [u64], index: Size) -> Size? {
  (depth, stage) = (space.held(group).depth, space.stage(group))
  prefix = space.plan.chart.extended(space.prefix.get(group), depth, index)
  flush = try (try @last_drops.get((depth + 1, prefix)))
  if flush < stage.flushes.first { return none }
  if flush < stage.flushes.end() and is_open(space, group, stage, flush) { none } else { flush }
}

pub SingleWalk is Tactics {
  fn reads(self, space: Space, state: [u64]) -> List<Move> { space.reads(state) }

  fn next_turn(self, goal: Goal, space: Space, group: [u64]) -> Size? {
    later = Size(space.next.get(group)) + 1
    first_from(if space.held(group).entry is :to_table(_) { goal.turns } else { goal.ends }, later)
  }

  fn due_reads(self, goal: Goal, space: Space, group: [u64]) -> List<(Walk, Size)> {
    var reads = List<(Walk, Size)>()
    goal.add_due_reads(space, group, :first, edit reads)
    reads
  }

  fn add_read(
    self,
    space: Space,
    group: [u64],
    _walk: Walk,
    index: Size,
    edit out: List<u64>,
  ) -> Size? {
    if @obstacle_to_read(space, group, index) is some(flush) { return flush }
    leap.add_reads(space, group, [index], Int.max_value(), edit out)
    none
  }

  inline fn has_arrived(self, space: Space, group: [u64], spare_steps: Int) -> Bool {
    lookahead.steps_to_violation(space, group) is some(steps) and steps <= spare_steps
  }

  // Frames would take most of the room, and have only their runs to try.
  fn is_worth_remembering(self, space: Space, group: [u64]) -> Bool {
    space.held(group).entry is :to_table(_)
  }
}

pub data WalkPair {}

pub WalkPair is Tactics {
  fn reads(self, space: Space, state: [u64]) -> List<Move> { space.pair_reads(state) }

  // A second walk can always read on, so it only stops at the turns of its own address.
  fn next_turn(self, goal: Goal, space: Space, group: [u64]) -> Size? {
    rivals = space.rivals else panic("a conflict is forbidden")
    from = try first_from(goal.ends, Size(space.next.get(group)) + 1)
    prospect = Prospect { from, early_levels: space.plan.chart.levels.size }
    pair.next_turn(space, rivals, group, prospect)
  }

  fn due_reads(self, goal: Goal, space: Space, group: [u64]) -> List<(Walk, Size)> {
    var reads = List<(Walk, Size)>()
    for walk in space.distinct_walks(group) {
      goal.add_due_reads(space, group, walk, edit reads, awaits_second: space.is_single(group))
    }

    reads
  }

  fn add_read(
    self,
    space: Space,
    group: [u64],
    walk: Walk,
    index: Size,
    edit out: List<u64>,
  ) -> Size? {
    pair.add_reads(space, group, walk, [index], Int.max_value(), edit out)
    none
  }

  fn has_arrived(self, space: Space, group: [u64], _spare_steps: Int) -> Bool {
    space.has_conflict(group)
  }

  fn is_worth_remembering(self, _space: Space, _group: [u64]) -> Bool { true }
}
