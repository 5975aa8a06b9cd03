// The search's leaps from one group to another.
//
// A leap is a read or a run of instructions, together with the open steps that have to come before
// it. Most instructions mean nothing to most links, so a run goes on to the group's next stop. The
// groups at the stages that it passes are never made, but the one that it starts from stands for
// them.
import ./bits { push_copy }
import ./chart { TargetId }
import ./group {
  close_flushes, each_value, has_stuck_flush, is_open, open_flushes, sent_between, view_of,
  would_drop,
}
import ./plan { Stage }
import ./sorted { count_below, first_from }
import ./space { Space }
import ./survey { View }

// Returns the groups that the search starts from. No shortest trace needs to read between two
// flushes in a row, so their order doesn't matter. A walker is left out if each row of flushes
// drops the same links for an earlier one, whose traces are then as short and come first.
pub fn first_groups(space: Space) -> List<u64> {
  var seen = Set<List<(Size, u64, u64, Bool)>>(), groups = List<u64>()
  for state in space.first_states().chunks(space.layout.word_count()) {
    var drops = space.sent_flushes(space.walker.get(state)).map(number => {
      sent = space.plan.flushes[number]
      row = Size(sent.instruction - number)  // This is how many other instructions come before it.
      (row, sent.prefix, sent.mask, sent.given.is_leaves_only)
    })

    drops.sort()
    if seen.add(drops) { groups.extend(state) }
  }

  groups
}

// Adds each group that's one leap further on to `out`, apart from reads that aren't new. It may
// stop once `out` has `most_words`. `live` keeps the surveys that it makes.
pub inline fn add_new_leaps(
  space: Space,
  group: [u64],
  most_words: Int,
  edit live: Map<View, List<Size>>,
  edit out: List<u64>,
) {
  if next_stop(space, group) is some(stop) { add_run(space, group, stop, edit out) }
  add_new_reads(space, group, most_words, edit live, edit out)
}

// Leaves out the reads that gain nothing by coming after the last instruction. A search from the
// start makes them before it, and a run leads to the same groups.
pub inline fn add_new_reads(
  space: Space,
  group: [u64],
  most_words: Int,
  edit live: Map<View, List<Size>>,
  edit out: List<u64>,
) {
  stage = space.stage(group)
  held = space.held(group)
  :to_table(page) = held.entry else return
  last = space.plan.actions.get(Size(space.next.get(group)) - 1) else {
    add_all_reads(space, group, most_words, edit live, edit out)
    return
  }

  match last {
    // Only a walk that has seen the write, or sees it now, is new.
    :write(place, _) => if not space.pending_writes.has(group, stage.writes.count - 1) {
      add_all_reads(space, group, most_words, edit live, edit out)
    } else if place.page == page {
      cell = space.plan.chart.cells[page][place.index]
      landed = space.landed_count(group, stage, cell)
      landings = cell.writes[landed..stage.run_count(cell)]
      target = space.plan.chart.target_after(cell, landed + landings.size)
      add_read(space, group, stage, place.index, target, landings, true, edit out)
    }
    // Only a walk to one of the flush's addresses is new, and only if it has carried out the flush.
    :flush(flush) => {
      number = stage.flushes.end() - 1
      if not is_open(space, group, stage, number) { return }
      if not space.shares_address(group, space.plan.flushes[number]) { return }
      match flush.prefix.get(held.depth) {
        none => add_all_reads(space, group, most_words, edit live, edit out)
        some(index) => if sorted.has(space.plan.chart.touched[page], index) {
          add_reads(space, group, [index], most_words, edit out)
        }
      }
    }
    // A group that has passed a wait had no flush stuck, and so neither had what it could read.
    :barrier | :wait | :free(_) | :check => {}
  }
}

inline fn add_all_reads(
  space: Space,
  group: [u64],
  most_words: Int,
  edit live: Map<View, List<Size>>,
  edit out: List<u64>,
) {
  view = view_of(space, group) else return
  indexes = live.get_or_insert_by(view, () => survey.live_indexes(space.plan, view))
  add_reads(space, group, indexes, most_words, edit out)
}

// Returns the next stage at which the group could have a new violation or a new read, or none at
// the end of the sequence.
pub inline fn next_stop(space: Space, group: [u64]) -> Size? {
  next = Size(space.next.get(group))
  check = try first_from(space.plan.checks, next + 1)
  var stop = space.plan.actions.size
  held = space.held(group).entry
  (:to_table(page) | :to_frame(page, _)) = held else panic("a link leads to a page")
  if space.plan.freed_by[page] is some(free) and free >= next { stop = min(stop, free + 1) }
  if held is :to_table(_) and first_from(space.plan.written_by[page], next) is some(write) {
    stop = min(stop, write + 1)
  }

  // A table can be read again after each flush. A frame only stops now and then, so that no leap
  // has more work to do than the limit counts it for.
  spacing = if held is :to_table(_) { 1 } else { space.layout.bit_count }
  stop = min(stop, flush_stop(space, group, spacing) else stop)
  if check >= stop { return stop }
  if space.stage(group).is_checking { check_stop(space, group, check, stop) } else { check }
}

// Returns the check that a group goes on to, when it has just been looked at in one. Its link can't
// go stale until something is written for its address, so it passes all the checks before that but
// the last. A flush of its address ends the leap in the same way. Only these two give a walk new
// ways to the link, so no check is passed at which such a way would have been merged with this one.
fn check_stop(space: Space, group: [u64], first: Size, stop: Size) -> Size {
  checks = space.plan.checks
  second = first_from(checks, first + 1) else panic("the end is a check")
  if second > stop or undisturbed_until(space, group, second) < second { return first }
  checks[count_below(checks, undisturbed_until(space, group, stop) + 1) - 1]
}

// Returns the first instruction before `stop` that could be a write or a flush for the group's
// address, or else `stop`. It looks at no more writes than the limit counts the leap for.
fn undisturbed_until(space: Space, group: [u64], stop: Size) -> Size {
  (from, prefix, held) = (space.stage(group), space.prefix.get(group), space.held(group))
  var end = stop
  writes = space.plan.chart.writes[from.writes.end()..space.plan.stages[stop].writes.end()]
  for count, write in writes {
    is_on_way = write.level <= held.depth
      and space.plan.chart.index_at(prefix, write.level - 1) == write.place.index
    if is_on_way or count == space.layout.bit_count {
      end = space.plan.write_instructions[from.writes.end() + count]
      break
    }
  }

  (walker, to) = (space.walker.get(group), space.plan.stages[end])
  for number in sent_between(space, walker, from.flushes.end(), to.flushes.end()) {
    flush = space.plan.flushes[number]
    if space.shares_address(group, flush) { return flush.instruction }
  }

  end
}

// Returns the next stage that follows a multiple of `spacing` of the walker's flushes.
pub inline fn flush_stop(space: Space, group: [u64], spacing: Size) -> Size? {
  sent = space.sent_flushes(space.walker.get(group))
  passed = count_below(sent, space.stage(group).flushes.end())
  space.plan.flushes[try sent.get((passed + 1).round_up(spacing) - 1)].instruction + 1
}

// Returns the first flush that's stuck at a wait on the way to `stop`.
inline fn first_stuck(space: Space, group: [u64], stop: Size) -> Size? {
  (from, to) = (space.stage(group), space.plan.stages[stop])
  if from.flushes.first == to.flushes.first { return none }

  (walker, exposure) = (space.walker.get(group), space.exposure(group))
  for number in sent_between(space, walker, from.flushes.first, to.flushes.first) {
    was_open = number < from.flushes.end() and is_open(space, group, from, number)
    if not was_open and would_drop(space, exposure, number) { return number }
  }

  none
}

// Returns the stop, or else the wait before it that has a flush stuck. A walk may open that flush
// by reading on, unless it has come to its frame.
pub fn stop_short(space: Space, group: [u64], stop: Size) -> Size? {
  stuck = space.plan.flushes[first_stuck(space, group, stop) else return stop]
  if space.exposure(group).loses_frame(stuck) { return none }
  wait = first_from(space.plan.waits, stuck.instruction) else panic("it's stuck at a wait")
  if wait > Size(space.next.get(group)) { wait } else { none }
}

// Adds the group that comes of running the instructions before `stop`, unless a wait on the way has
// a flush stuck.
pub inline fn add_run(space: Space, group: [u64], stop: Size, edit out: List<u64>) {
  if first_stuck(space, group, stop) is not none { return }

  (from, to) = (space.stage(group), space.plan.stages[stop])
  edit after = push_copy(edit out, group)
  space.next.set(edit after, u64(stop))
  if to.writes.first != from.writes.first { space.pending_writes.clear(edit after) }
  for write in max(from.writes.end(), to.writes.first)..to.writes.end() {
    space.pending_writes.flip(edit after, write - to.writes.first)
  }

  if to.flushes.first != from.flushes.first { close_flushes(space, edit after) }
  open_flushes(space, edit after, to, max(from.flushes.end(), to.flushes.first))
}

// Adds the groups that come of reading these indexes, if the group holds a table. Those of one cell
// are in order of their landings. It stops once `out` has `most_words`.
pub fn add_reads(
  space: Space,
  group: [u64],
  indexes: [Size],
  most_words: Int,
  edit out: List<u64>,
) {
  :to_table(page) = space.held(group).entry else return
  stage = space.stage(group)
  may_be_stuck = has_stuck_flush(space, group, stage)
  for index in indexes {
    each_value(space, group, stage, space.plan.chart.cells[page][index], (target, landings) => {
      if out.size >= most_words { return }
      add_read(space, group, stage, index, target, landings, may_be_stuck, edit out)
    })
  }
}

inline fn add_read(
  space: Space,
  group: [u64],
  stage: Stage,
  index: Size,
  target: TargetId,
  landings: [Size],
  may_be_stuck: Bool,
  edit out: List<u64>,
) {
  if space.plan.chart.targets[target].entry is :empty | :junk { return }
  edit after = push_copy(edit out, group)
  space.target.set(edit after, u64(target))
  prefix = space.plan.chart.extended(space.prefix.get(group), space.held(group).depth, index)
  space.prefix.set(edit after, prefix)
  finish_read(space, edit after, stage, landings, may_be_stuck)
}

// Brings a group's flags up to date once a walk has taken a new link. The writes that it saw have
// landed, and the link may spare a flush that was stuck.
pub inline fn finish_read(
  space: Space,
  edit group: [u64],
  stage: Stage,
  landings: [Size],
  may_be_stuck: Bool,
) {
  for write in landings {
    space.pending_writes.flip(edit group, write - stage.writes.first)
  }

  if may_be_stuck { open_flushes(space, edit group, stage, stage.flushes.first) }
}
