// What the making of a trace asks about a group, when it looks ahead from a state. The search needs
// none of this.
import ./group {
  close_flushes, each_value, has_stuck_flush, is_forbidden, is_open, open_flush, sent_between,
  sent_in_window, would_drop,
}
import ./space { Space }

// Returns the group of a state, which has it and all that its landings and flushes can lead to.
pub fn group_of(space: Space, state: [u64]) -> List<u64> {
  stage = space.stage(state)
  var group = copy state
  space.others_done.set(edit group, 0)
  close_flushes(space, edit group)
  exposure = space.exposure(state)
  for number in sent_in_window(space, state, stage) {
    if space.is_pending(state, stage, number) and would_drop(space, exposure, number) { continue }
    open_flush(space, edit group, stage, number)
  }

  group
}

// Returns the first flush that the walker has been sent and that isn't open.
pub fn earliest_stuck(space: Space, group: [u64]) -> Size? {
  stage = space.stage(group)
  if not has_stuck_flush(space, group, stage) { return none }
  sent_in_window(space, group, stage)
    .first_where(number => not is_open(space, group, stage, number))
}

// Returns the last stuck flush that no read at a later stage could open before its wait.
pub fn last_obstacle(space: Space, group: [u64]) -> Size? {
  (stage, exposure) = (space.stage(group), space.exposure(group))
  if not has_stuck_flush(space, group, stage) { return none }
  is_at_wait = space.is_at_wait(group)
  sent_in_window(space, group, stage).last_where(number => {
    not is_open(space, group, stage, number)
      and (is_at_wait or exposure.loses_frame(space.plan.flushes[number]))
  })
}

// Returns the last flush that has been waited for, of those that would drop the group's link.
pub fn last_drop(space: Space, group: [u64]) -> Size? {
  exposure = space.exposure(group)
  sent_between(space, space.walker.get(group), 0, space.stage(group).flushes.first)
    .last_where(number => would_drop(space, exposure, number))
}

// Returns the group with no flush stuck before the number `end`, which covers it.
pub fn opened_before(space: Space, group: [u64], end: Size) -> List<u64> {
  var opened = copy group
  stage = space.stage(group)
  if not has_stuck_flush(space, group, stage) { return opened }
  for number in sent_in_window(space, group, stage) {
    if number >= end { break }
    if not is_open(space, group, stage, number) { open_flush(space, edit opened, stage, number) }
  }

  opened
}

// Returns the group with all its writes and flushes open, which covers any that overlaps it.
pub fn widest(space: Space, group: [u64]) -> List<u64> {
  stage = space.stage(group)
  var opened = opened_before(space, group, stage.flushes.end())
  for slot in 0..stage.writes.count {
    if not space.pending_writes.has(group, slot) { space.pending_writes.flip(edit opened, slot) }
  }

  opened
}

// Returns how many steps it is from the group's first state to its nearest one that has a
// violation, if any has. Only junk can take some landings to show. Unlike a survey, this allows for
// writes that have landed in the table before the walk reads it, as they may have on a route.
pub inline fn steps_to_violation(space: Space, group: [u64]) -> Size? {
  if is_forbidden(space, group) { return 0 }
  :to_table(page) = space.held(group).entry else return none
  stage = space.stage(group)
  var fewest: Size? = none
  for index in space.plan.chart.junk[page] {
    each_value(space, group, stage, space.plan.chart.cells[page][index], (target, landings) => {
      if space.plan.chart.targets[target].entry is :junk {
        fewest = min(fewest else landings.size, landings.size)
      }
    })
  }

  fewest
}
