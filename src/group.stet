// The machine's rules on groups of states.
//
// Nearly all states differ only in which writes have landed and which flushes are done. Neither
// kind of step keeps another of them from being taken, so the search doesn't take them one by one.
// A group is packed as a state is, but each flag that's set marks a step that's open, and the group
// stands for every state that comes of taking any of those steps.
// - A write is open unless the walk has seen it, or a later one to its cell, and so it has landed.
// - A flush that's sent to the walker is open unless it has been stuck ever since it was sent,
//   because it would have dropped each link that the walker has held.
// - At a wait with no flush stuck, the group also has the states in which the walker has done all
//   its flushes, and the other cores have done some of theirs.
//
// A group's first state is the one in which no open step has been taken. A leap from one group to
// another is a read or a run of instructions, together with the open steps that have to come before
// it. Most instructions mean nothing to most links, so a run goes on to the group's next stop. The
// groups at the stages that it passes are never made, but the one that it starts from stands for
// them.
import ./bits { push_copy }
import ./plan { Cell, Stage, TargetId }
import ./space { Exposure, Space }
import ./survey { View }

// Returns the depth of the group's first state.
pub inline fn depth(packed: Space, group: [u64]) -> Size {
  stage = packed.stage(group)
  landed = stage.writes.count - packed.pending_writes.count(group)
  stage.depth + packed.read_count(group) + landed
}

// Returns the bits that say which groups overlap, which are all those before the flags.
pub fn key_mask(packed: Space) -> List<u64> {
  claim every bit: Size {
    bits.is_set(result, bit) == (bit < packed.pending_writes.first_bit)
  }

  packed.pending_writes.mask_before()
}

// Returns the groups that the search starts from. No shortest trace needs to read between two
// flushes in a row, so their order doesn't matter. A walker is left out if each row of flushes
// drops the same links for an earlier one, whose traces are then as short and come first.
pub fn first_groups(packed: Space) -> List<u64> {
  var seen = Set<List<(Size, u64, u64, Bool)>>(), groups = List<u64>()
  for state in packed.first_states().chunks(packed.layout.word_count()) {
    var drops = packed.sent_flushes(packed.walker.get(state)).map(number => {
      sent = packed.plan.flushes[number]
      row = Size(sent.instruction - number)  // This is how many other instructions come before it.
      (row, sent.prefix, sent.mask, sent.flush.is_leaves_only)
    })

    drops.sort()
    if seen.add(drops) { groups.extend(state) }
  }

  groups
}

// Returns the group of a state, which has it and all that its landings and flushes can lead to.
pub fn of_state(packed: Space, state: [u64]) -> List<u64> {
  stage = packed.stage(state)
  var group = copy state
  packed.others_done.set(edit group, 0)
  packed.pending_flushes.clear(edit group)
  (walker, exposure) = (packed.walker.get(state), packed.exposure(state))
  for number in sent_between(packed, walker, stage.flushes.first, stage.flushes.end()) {
    slot = number - stage.flushes.first
    if packed.pending_flushes.has(state, slot) and would_drop(packed, exposure, number) { continue }
    packed.pending_flushes.flip(edit group, slot)
  }

  group
}

// Adds each group that's one leap further on to `out`, apart from reads that aren't new. It may
// stop once `out` has `most_words`. `live` keeps the surveys that it makes.
pub inline fn add_new_leaps(
  packed: Space,
  group: [u64],
  most_words: Int,
  edit live: Map<View, List<Size>>,
  edit out: List<u64>,
) {
  if next_stop(packed, group) is some(stop) { add_run(packed, group, stop, edit out) }
  add_new_reads(packed, group, most_words, edit live, edit out)
}

// Leaves out the reads that gain nothing by coming after the last instruction. A search from the
// start makes them before it, and a run leads to the same groups.
pub inline fn add_new_reads(
  packed: Space,
  group: [u64],
  most_words: Int,
  edit live: Map<View, List<Size>>,
  edit out: List<u64>,
) {
  stage = packed.stage(group)
  held = packed.held(group)
  :to_table(page) = held.entry else return
  last = packed.plan.actions.get(Size(packed.next.get(group)) - 1) else {
    add_all_reads(packed, group, most_words, edit live, edit out)
    return
  }

  match last {
    // Only a walk that has seen the write, or sees it now, is new.
    :write(place, _) => if not packed.pending_writes.has(group, stage.writes.count - 1) {
      add_all_reads(packed, group, most_words, edit live, edit out)
    } else if place.page == page {
      cell = packed.plan.cells[page][place.index]
      landed = packed.landed_count(group, stage, cell)
      landings = cell.writes[landed..stage.run_count(cell)]
      found = packed.plan.target_after(cell, landed + landings.size)
      add_read(packed, group, stage, place.index, found, landings, true, edit out)
    }
    // Only a walk to one of the flush's addresses is new, and only if it has carried out the flush.
    :flush(flush) => {
      if not packed.pending_flushes.has(group, stage.flushes.count - 1) { return }
      if not packed.shares_address(group, packed.plan.flushes[stage.flushes.end() - 1]) { return }
      match flush.prefix.get(held.depth) {
        none => add_all_reads(packed, group, most_words, edit live, edit out)
        some(index) => if first_from(packed.plan.touched[page], index) == index {
          add_reads(packed, group, [index], most_words, edit out)
        }
      }
    }
    // A group that has passed a wait had no flush stuck, and so neither had what it could read.
    :barrier | :wait | :free(_) | :check => {}
  }
}

inline fn add_all_reads(
  packed: Space,
  group: [u64],
  most_words: Int,
  edit live: Map<View, List<Size>>,
  edit out: List<u64>,
) {
  view = view_of(packed, group) else return
  indexes = live.get_or_insert_by(view, () => survey.live_indexes(packed.plan, view))
  add_reads(packed, group, indexes, most_words, edit out)
}

// Returns none if the group holds a frame.
pub inline fn view_of(packed: Space, group: [u64]) -> View? {
  :to_table(page) = packed.held(group).entry else return none
  View { next: Size(packed.next.get(group)), page }
}

// Returns the next stage at which the group could have a new violation or a new read, or none at
// the end of the sequence.
pub inline fn next_stop(packed: Space, group: [u64]) -> Size? {
  next = Size(packed.next.get(group))
  check = try first_from(packed.plan.checks, next + 1)
  var stop = packed.plan.actions.size
  held = packed.held(group).entry
  (:to_table(page) | :to_frame(page, _)) = held else panic("a link leads to a page")
  if packed.plan.freed_by[page] is some(free) and free >= next { stop = min(stop, free + 1) }
  if held is :to_table(_) and first_from(packed.plan.written_by[page], next) is some(write) {
    stop = min(stop, write + 1)
  }

  // A table can be read again after each flush. A frame only stops now and then, so that no leap
  // has more work to do than the limit counts it for.
  spacing = if held is :to_table(_) { 1 } else { packed.layout.bit_count }
  stop = min(stop, flush_stop(packed, group, spacing) else stop)
  if check >= stop { return stop }
  if packed.stage(group).is_checking { check_stop(packed, group, check, stop) } else { check }
}

// Returns the check that a group goes on to, when it has just been looked at in one. Its link can't
// go stale until something is written for its address, so it passes all the checks before that but
// the last. A flush of its address ends the leap in the same way. Only these two give a walk new
// ways to the link, so no check is passed at which such a way would have been merged with this one.
fn check_stop(packed: Space, group: [u64], first: Size, stop: Size) -> Size {
  checks = packed.plan.checks
  second = first_from(checks, first + 1) else panic("the end is a check")
  if second > stop or undisturbed_until(packed, group, second) < second { return first }
  checks[count_below(checks, undisturbed_until(packed, group, stop) + 1) - 1]
}

// Returns the first instruction before `stop` that could be a write or a flush for the group's
// address, or else `stop`. It looks at no more writes than the limit counts the leap for.
fn undisturbed_until(packed: Space, group: [u64], stop: Size) -> Size {
  (from, prefix, held) = (packed.stage(group), packed.prefix.get(group), packed.held(group))
  var end = stop
  for count, write in packed.plan.writes[from.writes.end()..packed.plan.stages[stop].writes.end()] {
    level = packed.plan.targets[write.target].depth
    is_on_way = level <= held.depth and packed.plan.index_at(prefix, level - 1) == write.index
    if is_on_way or count == packed.layout.bit_count {
      end = write.instruction
      break
    }
  }

  (walker, to) = (packed.walker.get(group), packed.plan.stages[end])
  for number in sent_between(packed, walker, from.flushes.end(), to.flushes.end()) {
    flush = packed.plan.flushes[number]
    if packed.shares_address(group, flush) { return flush.instruction }
  }

  end
}

// Returns the next stage that follows a multiple of `spacing` of the walker's flushes.
pub inline fn flush_stop(packed: Space, group: [u64], spacing: Size) -> Size? {
  sent = packed.sent_flushes(packed.walker.get(group))
  passed = count_below(sent, packed.stage(group).flushes.end())
  packed.plan.flushes[try sent.get((passed + 1).round_up(spacing) - 1)].instruction + 1
}

// Returns the first flush that's stuck at a wait on the way to `stop`.
inline fn first_stuck(packed: Space, group: [u64], stop: Size) -> Size? {
  (from, to) = (packed.stage(group), packed.plan.stages[stop])
  if from.flushes.first == to.flushes.first { return none }

  (walker, exposure) = (packed.walker.get(group), packed.exposure(group))
  for number in sent_between(packed, walker, from.flushes.first, to.flushes.first) {
    was_open =
      number < from.flushes.end() and packed.pending_flushes.has(group, number - from.flushes.first)
    if not was_open and would_drop(packed, exposure, number) { return number }
  }

  none
}

// Returns the stop, or else the wait before it that has a flush stuck. A walk may open that flush
// by reading on, unless it has come to its frame.
pub fn stop_short(packed: Space, group: [u64], stop: Size) -> Size? {
  stuck = packed.plan.flushes[first_stuck(packed, group, stop) else return stop]
  if packed.exposure(group).loses_frame(stuck) { return none }
  wait = first_from(packed.plan.waits, stuck.instruction) else panic("it's stuck at a wait")
  if wait > Size(packed.next.get(group)) { wait } else { none }
}

// Adds the group that comes of running the instructions before `stop`, unless a wait on the way has
// a flush stuck.
pub inline fn add_run(packed: Space, group: [u64], stop: Size, edit out: List<u64>) {
  if first_stuck(packed, group, stop) is not none { return }

  (from, to) = (packed.stage(group), packed.plan.stages[stop])
  edit after = push_copy(edit out, group)
  packed.next.set(edit after, u64(stop))
  if to.writes.first != from.writes.first { packed.pending_writes.clear(edit after) }
  for write in max(from.writes.end(), to.writes.first)..to.writes.end() {
    packed.pending_writes.flip(edit after, write - to.writes.first)
  }

  if to.flushes.first != from.flushes.first { packed.pending_flushes.clear(edit after) }
  open_flushes(packed, edit after, to, max(from.flushes.end(), to.flushes.first))
}

// Adds the groups that come of reading these indexes, if the group holds a table. Those of one cell
// are in order of their landings. It stops once `out` has `most_words`.
pub fn add_reads(
  packed: Space,
  group: [u64],
  indexes: [Size],
  most_words: Int,
  edit out: List<u64>,
) {
  :to_table(page) = packed.held(group).entry else return
  stage = packed.stage(group)
  may_be_stuck = has_stuck_flush(packed, group, stage)
  for index in indexes {
    each_value(packed, group, stage, packed.plan.cells[page][index], (found, landings) => {
      if out.size >= most_words { return }
      add_read(packed, group, stage, index, found, landings, may_be_stuck, edit out)
    })
  }
}

inline fn add_read(
  packed: Space,
  group: [u64],
  stage: Stage,
  index: Size,
  found: TargetId,
  landings: [Size],
  may_be_stuck: Bool,
  edit out: List<u64>,
) {
  if packed.plan.targets[found].entry is :empty | :junk { return }
  edit after = push_copy(edit out, group)
  packed.target.set(edit after, u64(found))
  prefix = packed.plan.extended(packed.prefix.get(group), packed.held(group).depth, index)
  packed.prefix.set(edit after, prefix)
  for write in landings {
    packed.pending_writes.flip(edit after, write - stage.writes.first)
  }

  if may_be_stuck { open_flushes(packed, edit after, stage, stage.flushes.first) }
}

// Calls `visit` with each value that a walk can find in a cell, and the open writes that have to
// land first.
pub inline fn each_value(
  packed: Space,
  group: [u64],
  stage: Stage,
  cell: Cell,
  visit: fn(TargetId, [Size]),
) {
  landed = packed.landed_count(group, stage, cell)
  for count in landed..=stage.run_count(cell) {
    visit(packed.plan.target_after(cell, count), cell.writes[landed..count])
  }
}

inline fn count_below(sorted: [Size], bound: Size) -> Size {
  sorted.partition_point(number => number < bound)
}

// Returns the first of some sorted numbers that's `least` or more.
pub inline fn first_from(sorted: [Size], least: Size) -> Size? {
  sorted.get(count_below(sorted, least))
}

// Returns the numbers of a walker's flushes, from `first` up to `end`.
inline fn sent_between(packed: Space, walker: u64, first: Size, end: Size) -> [Size] {
  sent = packed.sent_flushes(walker)
  sent[count_below(sent, first)..count_below(sent, end)]
}

inline fn would_drop(packed: Space, exposure: Exposure, number: Size) -> Bool {
  exposure.loses_link(packed.plan.flushes[number])
}

// Returns whether the walker has been sent a flush that isn't open.
pub fn has_stuck_flush(packed: Space, group: [u64], stage: Stage) -> Bool {
  packed.pending_flushes.count(group) < sent_in_window(packed, group, stage).size
}

inline fn sent_in_window(packed: Space, group: [u64], stage: Stage) -> [Size] {
  sent_between(packed, packed.walker.get(group), stage.flushes.first, stage.flushes.end())
}

// The flush has to be one of those that the walker has been sent since the last wait.
inline fn is_stuck(packed: Space, group: [u64], stage: Stage, number: Size) -> Bool {
  not packed.pending_flushes.has(group, number - stage.flushes.first)
}

pub fn earliest_stuck(packed: Space, group: [u64]) -> Size? {
  stage = packed.stage(group)
  if not has_stuck_flush(packed, group, stage) { return none }
  sent_in_window(packed, group, stage).first_where(number => is_stuck(packed, group, stage, number))
}

// Returns the last stuck flush that no read at a later stage could open before its wait.
pub fn last_obstacle(packed: Space, group: [u64]) -> Size? {
  (stage, exposure) = (packed.stage(group), packed.exposure(group))
  if not has_stuck_flush(packed, group, stage) { return none }
  is_at_wait = packed.is_at_wait(group)
  sent_in_window(packed, group, stage).last_where(number => {
    is_stuck(packed, group, stage, number)
      and (is_at_wait or exposure.loses_frame(packed.plan.flushes[number]))
  })
}

// Returns the last flush that has been waited for, of those that would drop the group's link.
pub fn last_drop(packed: Space, group: [u64]) -> Size? {
  exposure = packed.exposure(group)
  sent_between(packed, packed.walker.get(group), 0, packed.stage(group).flushes.first)
    .last_where(number => would_drop(packed, exposure, number))
}

// Returns the group with no flush stuck before the number `end`, which covers it.
pub fn opened_before(packed: Space, group: [u64], end: Size) -> List<u64> {
  var opened = copy group
  stage = packed.stage(group)
  if not has_stuck_flush(packed, group, stage) { return opened }
  for number in sent_in_window(packed, group, stage) {
    if number >= end { break }
    if is_stuck(packed, group, stage, number) {
      packed.pending_flushes.flip(edit opened, number - stage.flushes.first)
    }
  }

  opened
}

// Returns the group with all its writes and flushes open, which covers any that overlaps it.
pub fn widest(packed: Space, group: [u64]) -> List<u64> {
  stage = packed.stage(group)
  var opened = opened_before(packed, group, stage.flushes.end())
  for slot in 0..stage.writes.count {
    if not packed.pending_writes.has(group, slot) { packed.pending_writes.flip(edit opened, slot) }
  }

  opened
}

// Opens each of the walker's flushes from `first` on, if it can carry that out and keep its link.
pub inline fn open_flushes(packed: Space, edit group: [u64], stage: Stage, first: Size) {
  if first == stage.flushes.end() { return }

  exposure = packed.exposure(group)
  for number in sent_between(packed, packed.walker.get(group), first, stage.flushes.end()) {
    slot = number - stage.flushes.first
    if packed.pending_flushes.has(group, slot) or would_drop(packed, exposure, number) { continue }
    packed.pending_flushes.flip(edit group, slot)
  }
}

// Returns whether the group's link is stale, or leads to a page that has been freed.
pub inline fn is_forbidden(packed: Space, group: [u64]) -> Bool {
  held = packed.held(group)
  (:to_table(page) | :to_frame(page, _)) = held.entry else panic("a link leads to a page")
  packed.is_freed(page, Size(packed.next.get(group)))
    or packed.is_stale(group, packed.stage(group), held)
}

// Returns how many steps it is from the group's first state to its nearest one that has a
// violation, if any has. Only junk can take some landings to show. Unlike a survey, this allows for
// writes that have landed in the table before the walk reads it, as they may have on a route.
pub inline fn steps_to_violation(packed: Space, group: [u64]) -> Size? {
  if is_forbidden(packed, group) { return 0 }
  :to_table(page) = packed.held(group).entry else return none
  stage = packed.stage(group)
  var fewest: Size? = none
  for index in packed.plan.junk[page] {
    each_value(packed, group, stage, packed.plan.cells[page][index], (found, landings) => {
      if packed.plan.targets[found].entry is :junk {
        fewest = min(fewest else landings.size, landings.size)
      }
    })
  }

  fewest
}
