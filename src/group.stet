// What a group of states is, and what can be asked of one.
//
// Nearly all states differ only in which writes have landed and which flushes are done. Neither
// kind of step keeps another of them from being taken, so the search doesn't take them one by one.
// A group is packed as a state is, but each flag that's set marks a step that's open, and the group
// stands for every state that comes of taking any of those steps.
// - A write is open unless the walk has seen it, or a later one to its cell, and so it has landed.
// - A flush that's sent to the walker is open unless it has been stuck ever since it was sent,
//   because it would have dropped each link that the walker has held.
// - At a wait with no flush stuck, the group also has the states in which the walker has done all
//   its flushes, and the other cores have done some of theirs.
//
// A group's first state is the one in which no open step has been taken. So its open writes are
// just those that are pending there, but a flush is pending there whether it's open or stuck.
import ./bits
import ./chart { Cell, TargetId }
import ./plan { Stage }
import ./sorted
import ./space { Exposure, Space }
import ./survey { View }

// Returns the depth of the group's first state.
pub inline fn first_depth(space: Space, group: [u64]) -> Size {
  stage = space.stage(group)
  landed = stage.writes.count - space.pending_writes.count(group)
  stage.depth + space.read_count(group) + landed
}

// Returns the bits that say which groups overlap, which are all those before the flags.
pub fn key_mask(space: Space) -> List<u64> {
  claim every bit: Size {
    bits.is_set(result, bit) == (bit < space.pending_writes.first_bit)
  }

  space.pending_writes.mask_before()
}

// Returns none if the group holds a frame.
pub inline fn view_of(space: Space, group: [u64]) -> View? {
  :to_table(page) = space.held(group).entry else return none
  View { next: Size(space.next.get(group)), page }
}

// Returns whether the group's link is stale, or leads to a page that has been freed.
pub inline fn is_forbidden(space: Space, group: [u64]) -> Bool {
  held = space.held(group)
  (:to_table(page) | :to_frame(page, _)) = held.entry else panic("a link leads to a page")
  space.is_freed(page, Size(space.next.get(group)))
    or space.is_stale(group, space.stage(group), held)
}

// Calls `visit` with each value that a walk can find in a cell, and the open writes that have to
// land first.
pub inline fn each_value(
  space: Space,
  group: [u64],
  stage: Stage,
  cell: Cell,
  visit: fn(TargetId, [Size]),
) {
  landed = space.landed_count(group, stage, cell)
  for count in landed..=stage.run_count(cell) {
    visit(space.plan.chart.target_after(cell, count), cell.writes[landed..count])
  }
}

// Returns the numbers of a walker's flushes, from `first` up to `end`.
pub inline fn sent_between(space: Space, walker: u64, first: Size, end: Size) -> [Size] {
  sorted.between(space.sent_flushes(walker), first, end)
}

pub inline fn would_drop(space: Space, exposure: Exposure, number: Size) -> Bool {
  exposure.loses_link(space.plan.flushes[number])
}

// Returns the numbers of the flushes that the walker has been sent since the last wait.
pub inline fn sent_in_window(space: Space, group: [u64], stage: Stage) -> [Size] {
  sent_between(space, space.walker.get(group), stage.flushes.first, stage.flushes.end())
}

// The flush has to have been sent since the last wait. If it's the walker's and isn't open, it's
// stuck.
pub inline fn is_open(space: Space, group: [u64], stage: Stage, flush: Size) -> Bool {
  space.flush_flags.has(group, flush - stage.flushes.first)
}

pub fn has_stuck_flush(space: Space, group: [u64], stage: Stage) -> Bool {
  space.flush_flags.count(group) < sent_in_window(space, group, stage).size
}

// The flush has to be stuck.
pub inline fn open_flush(space: Space, edit group: [u64], stage: Stage, flush: Size) {
  space.flush_flags.flip(edit group, flush - stage.flushes.first)
}

// Opens each of the walker's flushes from `first` on, if it can carry that out and keep its link.
pub inline fn open_flushes(space: Space, edit group: [u64], stage: Stage, first: Size) {
  if first == stage.flushes.end() { return }

  exposure = space.exposure(group)
  for number in sent_between(space, space.walker.get(group), first, stage.flushes.end()) {
    if is_open(space, group, stage, number) or would_drop(space, exposure, number) { continue }
    open_flush(space, edit group, stage, number)
  }
}

pub inline fn close_flushes(space: Space, edit group: [u64]) { space.flush_flags.clear(edit group) }
