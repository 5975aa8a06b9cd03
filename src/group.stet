// The machine's rules on groups of states.
//
// Nearly all states differ only in which writes have landed and which flushes are done. Neither
// kind of step keeps another of them from being taken, so the search doesn't take them one by one.
// A group is packed as a state is, but each flag that's set marks a step that's open, and the group
// stands for every state that comes of taking any of those steps.
// - A write is open unless the walk has seen it, or a later one to its cell, and so it has landed.
// - A flush that's sent to the walker is open unless it has been stuck ever since it was sent,
//   because it would have dropped each link that the walker has held.
// - At a wait with no flush stuck, the group also has the states in which the walker has done all
//   its flushes, and the other cores have done some of theirs.
//
// A group's first state is the one in which no open step has been taken. A leap from one group to
// another is a read or an instruction, together with the open steps that have to come before it.
import ./bits { push_copy }
import ./plan { Cell, Stage, TargetId }
import ./space { Space }

// Returns the depth of the group's first state.
pub inline fn depth(packed: Space, group: [u64]) -> Size {
  stage = packed.stage(group)
  landed = stage.writes.count - packed.pending_writes.count(group)
  stage.depth + packed.held(group).depth + landed
}

// Returns the bits that say which groups overlap, which are all those before the flags.
pub fn key_mask(packed: Space) -> List<u64> {
  claim every bit: Size {
    bits.is_set(result, bit) == (bit < packed.pending_writes.first_bit)
  }

  packed.pending_writes.mask_before()
}

// Returns the group of a state, which has it and all that its landings and flushes can lead to.
pub fn of_state(packed: Space, state: [u64]) -> List<u64> {
  stage = packed.stage(state)
  var group = copy state
  packed.others_done.set(edit group, 0)
  packed.pending_flushes.clear(edit group)
  for slot in 0..stage.flushes.count {
    if not is_sent(packed, state, stage, slot) { continue }
    if packed.pending_flushes.has(state, slot) and would_drop(packed, state, stage, slot) {
      continue
    }

    packed.pending_flushes.flip(edit group, slot)
  }

  group
}

// Adds each group that's one leap further on to `out`, apart from reads that could have been made
// before the last instruction. A search from the start makes them there, and running the
// instruction leads to the same groups. It may stop once `out` has `most_words`.
pub inline fn add_new_leaps(packed: Space, group: [u64], most_words: Int, edit out: List<u64>) {
  stage = packed.stage(group)
  add_run(packed, group, stage, edit out)
  :to_table(page) = packed.held(group).entry else return
  last = packed.plan.actions.get(Size(packed.next.get(group)) - 1) else {
    add_reads(packed, group, stage, most_words, edit out)
    return
  }

  match last {
    // Only a walk that has seen the write, or sees it now, is new.
    :write(place, _) => if not packed.pending_writes.has(group, stage.writes.count - 1) {
      add_reads(packed, group, stage, most_words, edit out)
    } else if place.page == page {
      cell = packed.plan.cells[page][place.index]
      landed = packed.landed_count(group, stage, cell)
      landings = cell.writes[landed..stage.run_count(cell)]
      found = packed.target_after(cell, landed + landings.size)
      add_read(packed, group, stage, place.index, found, landings, true, edit out)
    }
    // Only a walk that has carried out the flush is new.
    :flush(_) => if packed.pending_flushes.has(group, stage.flushes.count - 1) {
      add_reads(packed, group, stage, most_words, edit out)
    }
    // A group that has passed a wait had no flush stuck, and so neither had what it could read.
    :barrier | :wait | :free(_) | :check => {}
  }
}

// Adds the group that the next instruction leads to, if it can be run.
pub inline fn add_run(packed: Space, group: [u64], stage: Stage, edit out: List<u64>) {
  next = Size(packed.next.get(group))
  action = packed.plan.actions.get(next) else return
  if action is :wait and has_stuck_flush(packed, group, stage) { return }

  edit after = push_copy(edit out, group)
  packed.next.set(edit after, u64(next + 1))
  match action {
    :write(_, _) => packed.pending_writes.flip(edit after, stage.writes.count)
    :flush(_) => open_flush(packed, edit after, stage, stage.flushes.count)
    :barrier => packed.pending_writes.clear(edit after)
    :wait => packed.pending_flushes.clear(edit after)
    :free(_) | :check => {}
  }
}

// Adds the groups that all its reads lead to. Those of one cell are in order of their landings. It
// stops once `out` has `most_words`.
pub fn add_reads(packed: Space, group: [u64], stage: Stage, most_words: Int, edit out: List<u64>) {
  :to_table(page) = packed.held(group).entry else return
  may_be_stuck = has_stuck_flush(packed, group, stage)
  for index in packed.plan.used[page] {
    each_value(packed, group, stage, packed.plan.cells[page][index], (found, landings) => {
      if out.size >= most_words { return }
      add_read(packed, group, stage, index, found, landings, may_be_stuck, edit out)
    })
  }
}

inline fn add_read(
  packed: Space,
  group: [u64],
  stage: Stage,
  index: Size,
  found: TargetId,
  landings: [Size],
  may_be_stuck: Bool,
  edit out: List<u64>,
) {
  if packed.plan.targets[found].entry is :empty | :junk { return }
  edit after = push_copy(edit out, group)
  packed.target.set(edit after, u64(found))
  prefix = packed.plan.extended(packed.prefix.get(group), packed.held(group).depth, index)
  packed.prefix.set(edit after, prefix)
  for write in landings {
    packed.pending_writes.flip(edit after, write - stage.writes.first)
  }

  if may_be_stuck {
    for slot in 0..stage.flushes.count { open_flush(packed, edit after, stage, slot) }
  }
}

// Calls `visit` with each value that a walk can find in a cell, and the open writes that have to
// land first.
inline fn each_value(
  packed: Space,
  group: [u64],
  stage: Stage,
  cell: Cell,
  visit: fn(TargetId, [Size]),
) {
  landed = packed.landed_count(group, stage, cell)
  for count in landed..=stage.run_count(cell) {
    visit(packed.target_after(cell, count), cell.writes[landed..count])
  }
}

inline fn is_sent(packed: Space, group: [u64], stage: Stage, slot: Size) -> Bool {
  packed.plan.flushes[stage.flushes.first + slot].flush.is_sent_to(packed.walking_core(group))
}

inline fn would_drop(packed: Space, group: [u64], stage: Stage, slot: Size) -> Bool {
  packed.is_link_dropped(group, packed.plan.flushes[stage.flushes.first + slot])
}

// Returns whether the walker has been sent a flush that isn't open.
inline fn is_stuck(packed: Space, group: [u64], stage: Stage, slot: Size) -> Bool {
  not packed.pending_flushes.has(group, slot) and is_sent(packed, group, stage, slot)
}

pub fn has_stuck_flush(packed: Space, group: [u64], stage: Stage) -> Bool {
  for slot in 0..stage.flushes.count {
    if is_stuck(packed, group, stage, slot) { return true }
  }

  false
}

// Opens a flush that's stuck, if the walker can carry it out and keep its link.
inline fn open_flush(packed: Space, edit group: [u64], stage: Stage, slot: Size) {
  if is_stuck(packed, group, stage, slot) and not would_drop(packed, group, stage, slot) {
    packed.pending_flushes.flip(edit group, slot)
  }
}

// Returns how many steps it is from the group's first state to its nearest one that has a
// violation, if any has. Only junk can take some landings to show.
pub inline fn steps_to_violation(packed: Space, group: [u64]) -> Size? {
  stage = packed.stage(group)
  held = packed.held(group)
  (:to_table(page) | :to_frame(page, _)) = held.entry else panic("a link leads to a page")
  if packed.is_freed(page, Size(packed.next.get(group))) or packed.is_stale(group, stage, held) {
    return 0
  }

  if held.entry is :to_frame(_, _) { return none }
  var fewest: Size? = none
  for index in packed.plan.junk[page] {
    each_value(packed, group, stage, packed.plan.cells[page][index], (found, landings) => {
      if packed.plan.targets[found].entry is :junk {
        fewest = min(fewest else landings.size, landings.size)
      }
    })
  }

  fewest
}
