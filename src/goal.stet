// What a shortest trace can have any use for, as far as that can be told from where it may end. It
// spares the route's scout from looking anywhere else.
import ./chart { Cell }
import ./frontier { Sighting }
import ./group { has_stuck_flush }
import ./plan { Stage }
import ./sorted
import ./space { Move, Space, Walk }

// The lists of numbers are sorted.
pub type Goal {
  pub readonly depth: Size,        // that of the states which show the violation
  pub readonly ends: List<Size>,   // the stages at which a trace may end
  pub readonly turns: List<Size>,  // those, and the earlier barriers that may need a read
  indexes: List<List<Size>>,       // those that its walk may take, by depth
  is_ending: List<Bool>,           // by target: whether a last link may lead there
  may_land: List<Bool>,            // by write
  last_window: Size,               // the first write that no barrier forces on any trace
  most_landed: Size,               // how many writes a trace may have landed since its last barrier
}

pub fn Goal.new(space: Space, sighting: Sighting) -> Goal {
  var stages = Set<Size>(), indexes = List.filled(space.plan.chart.levels.size, Set<Size>())
  var is_ending = List.filled(space.plan.chart.targets.size, false), most_landed = 0
  last_depth = sighting.group_depth()
  for group in sighting.groups.chunks(space.layout.word_count()) {
    stages.add(Size(space.next.get(group)))
    is_ending[Size(space.target.get(group))] = true
    is_ending[Size(space.second.get(group))] = true
    most_landed = max(most_landed, last_depth - space.stage(group).depth - space.read_count(group))
    for depth in 0..space.address_size(group) {
      indexes[depth].add(space.plan.chart.index_at(space.prefix.get(group), depth))
    }
  }

  ends = stages.keys().sorted()
  last = ends.last() else panic("a sighting has a group")
  last_window = space.plan.stages[last].writes.first
  Goal {
    depth: last_depth,
    ends,
    turns: turns_before(space, last, stages, indexes),
    indexes: indexes.map(taken => taken.keys().sorted()),
    is_ending,
    may_land: useful_landings(space, sighting, last_window),
    last_window,
    most_landed,
  }
}

// A read loses nothing by being put off, until a barrier lands a write that the walk may have to
// miss. A wait can need it to have opened a flush too, but that depends on the group.
fn turns_before(space: Space, last: Size, ends: Set<Size>, indexes: [Set<Size>]) -> List<Size> {
  var turns = List<Size>(), is_path_written = false
  for stage, action in space.plan.actions[..last] {
    if ends.has(stage) or (action is :barrier and is_path_written) { turns.push(stage) }

    if action is :barrier { is_path_written = false }
    if action is :write(_, _) {
      write = space.plan.chart.writes[space.plan.stages[stage].writes.end()]
      if indexes[write.level - 1].has(write.place.index) { is_path_written = true }
    }
  }

  turns.push(last)
  turns
}

// A landing is a wasted step unless a barrier forces it, the walk sees it, or it helps junk to
// show.
fn useful_landings(space: Space, sighting: Sighting, last_window: Size) -> List<Bool> {
  var is_useful = List.filled_by(space.plan.chart.writes.size, number => number < last_window)
  for group in sighting.groups.chunks(space.layout.word_count()) {
    window = space.stage(group).writes
    for slot in 0..window.count {
      if not space.pending_writes.has(group, slot) { is_useful[window.first + slot] = true }
    }
  }

  for number, write in reverse space.plan.chart.writes {
    if space.plan.chart.targets[write.target].entry is :junk { is_useful[number] = true }
    if is_useful[number] and write.previous is some(previous) { is_useful[previous] = true }
  }

  is_useful
}

// Returns false for a move that no shortest trace makes from this state.
pub fn Goal.allows(self, space: Space, state: [u64], move: Move) -> Bool {
  match move {
    :read(walk, index) => sorted.has(@indexes[space.held_by(state, walk).depth], index)
    :land(instruction) => @may_land[space.plan.stages[instruction].writes.end()]
    :run | :flush(_, _) | :access => true
  }
}

// Adds the reads that a walk has to make now if it's to make them at all. `awaits_second` says that
// a second walk has yet to leave the root.
pub inline fn Goal.add_due_reads(
  self,
  space: Space,
  group: [u64],
  walk: Walk,
  edit reads: List<(Walk, Size)>,
  awaits_second: Bool = false,
) {
  (stage, next) = (space.stage(group), Size(space.next.get(group)))
  held = space.held_by(group, walk)
  :to_table(page) = held.entry else return
  if not sorted.has(@turns, next) and not space.is_at_wait(group) { return }

  // A flush may have to be opened before a wait, or before a second walk leaves the root.
  may_open = space.is_at_wait(group) or awaits_second
  is_last_chance = sorted.has(@ends, next) or (may_open and has_stuck_flush(space, group, stage))
  if space.is_at_wait(group) and not is_last_chance { return }
  if space.forced_index(group, walk) is some(index) {
    reads.push((walk, index))
    return
  }

  cells = space.plan.chart.cells[page]
  for index in @indexes[held.depth] {
    cell = cells.get(index) else continue
    if @is_due(space, group, stage, cell, is_last_chance) { reads.push((walk, index)) }
  }
}

// A barrier only takes away what's being overwritten, in this cell or further down.
inline fn Goal.is_due(
  self,
  space: Space,
  group: [u64],
  stage: Stage,
  cell: Cell,
  is_last_chance: Bool,
) -> Bool {
  (landed, run) = (space.landed_count(group, stage, cell), stage.run_count(cell))
  for count in landed..=run {
    target = space.plan.chart.target_after(cell, count)
    if space.plan.chart.targets[target].entry is :to_table(_) { return true }
    if @is_ending[target] and (is_last_chance or landed < run) { return true }
  }

  false
}

// Returns true for a group that has landed too much, or holds a frame that no trace ends at.
pub inline fn Goal.is_dead_end(self, space: Space, group: [u64]) -> Bool {
  window = space.stage(group).writes
  landed = window.count - space.pending_writes.count(group)
  if window.first == @last_window and landed > @most_landed { return true }
  @is_wrong_frame(space, Size(space.target.get(group)))
    or @is_wrong_frame(space, Size(space.second.get(group)))
}

inline fn Goal.is_wrong_frame(self, space: Space, target: Size) -> Bool {
  space.plan.chart.targets[target].entry is :to_frame(_, _) and not @is_ending[target]
}
