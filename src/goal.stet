// What a shortest trace can have any use for, as far as that can be told from where it may end. It
// spares the route's scout from looking anywhere else.
import ./frontier { Sighting }
import ./group
import ./space { Move, Space }

// The lists of numbers are sorted.
pub type Goal {
  pub readonly depth: Size,
  ends: List<Size>,           // the stages at which a trace may end
  turns: List<Size>,          // those, and the earlier ones at which a read may be needed
  indexes: List<List<Size>>,  // those that its walk may take, by depth
  is_ending: List<Bool>,      // by target: whether its last link may lead there
  may_land: List<Bool>,       // by write
}

pub fn Goal.new(packed: Space, sighting: Sighting) -> Goal {
  var stages = Set<Size>(), indexes = List.filled(packed.plan.levels.size, Set<Size>())
  var is_ending = List.filled(packed.plan.targets.size, false)
  for found in sighting.groups.chunks(packed.layout.word_count()) {
    stages.add(Size(packed.next.get(found)))
    is_ending[Size(packed.target.get(found))] = true
    for depth in 0..packed.held(found).depth {
      indexes[depth].add(packed.plan.index_at(packed.prefix.get(found), depth))
    }
  }

  ends = stages.keys().sorted()
  last = ends.last() else panic("a sighting has a group")
  Goal {
    depth: sighting.depth,
    ends,
    turns: turns_before(packed, last, stages, indexes),
    indexes: indexes.map(taken => taken.keys().sorted()),
    is_ending,
    may_land: useful_landings(packed, sighting, last),
  }
}

// A read loses nothing by being put off, until a wait needs it to have opened a flush, or a barrier
// lands a write that the walk may have to miss.
fn turns_before(packed: Space, last: Size, ends: Set<Size>, indexes: [Set<Size>]) -> List<Size> {
  var turns = List<Size>(), is_path_written = false
  for stage, action in packed.plan.actions[..last] {
    if ends.has(stage) or action is :wait or (action is :barrier and is_path_written) {
      turns.push(stage)
    }

    if action is :barrier { is_path_written = false }
    if action is :write(place, _) {
      level = packed.plan.targets[packed.plan.cells[place.page][place.index].initial].depth
      if indexes[level - 1].has(place.index) { is_path_written = true }
    }
  }

  turns.push(last)
  turns
}

// A landing is a wasted step unless a barrier forces it, the walk sees it, or it helps junk to
// show.
fn useful_landings(packed: Space, sighting: Sighting, last_stage: Size) -> List<Bool> {
  forced = packed.plan.stages[last_stage].writes.first
  var is_useful = List.filled_by(packed.plan.writes.size, number => number < forced)
  for found in sighting.groups.chunks(packed.layout.word_count()) {
    window = packed.stage(found).writes
    for slot in 0..window.count {
      if not packed.pending_writes.has(found, slot) { is_useful[window.first + slot] = true }
    }
  }

  for number, write in reverse packed.plan.writes {
    if packed.plan.targets[write.target].entry is :junk { is_useful[number] = true }
    if is_useful[number] and write.previous is some(previous) { is_useful[previous] = true }
  }

  is_useful
}

// Returns false for a move that no shortest trace makes from this state.
pub fn Goal.allows(self, packed: Space, state: [u64], move: Move) -> Bool {
  match move {
    :read(index) => group.first_from(@indexes[packed.held(state).depth], index) == index
    :land(instruction) => @may_land[packed.plan.stages[instruction].writes.end()]
    :run | :flush(_, _) | :access => true
  }
}

// Returns the indexes that are worth a group's reading now, before it goes on to its next stop.
pub fn Goal.indexes_for(self, packed: Space, found: [u64]) -> List<Size> {
  held = packed.held(found)
  :to_table(page) = held.entry else return []
  next = Size(packed.next.get(found))
  if group.first_from(@turns, next) != next { return [] }
  @indexes[held.depth].filter(index => index < packed.plan.cells[page].size)
}

pub inline fn Goal.is_dead_end(self, packed: Space, found: [u64]) -> Bool {
  packed.held(found).entry is :to_frame(_, _) and not @is_ending[Size(packed.target.get(found))]
}

// Returns the next stage at which a group is worth a look, if any is.
pub fn Goal.next_stop(self, packed: Space, found: [u64]) -> Size? {
  later = Size(packed.next.get(found)) + 1
  group.first_from(if packed.held(found).entry is :to_table(_) { @turns } else { @ends }, later)
}
