// The machine's rules on groups that hold two links, on the way to a conflict.
//
// Such a group is like any other, but a flush is only open if there has been a moment at which it
// would have dropped neither link.
//
// The first walk is the one that finds the older value where the two come apart, and the search has
// already followed it that far as a single walk. A flush that drops a link to a table drops all
// those above it too. So in a shortest trace, the second walk begins in one of two ways:
// - It forks: it keeps the link to the table in which they come apart, and shares every read so
//   far.
// - It starts from the root, once the first has passed that table.
//
// From then on, each read is put off until its last chance, which is one of these:
// - The stage after a write that either walk can see. A trace has no use for later instructions, so
//   it ends at such a stage.
// - A barrier that lands a write which either walk may have to miss.
// - A wait that has a flush stuck.
import ./bits { push_copy }
import ./group { each_value, has_stuck_flush, view_of }
import ./leap
import ./rivals { Prospect, Rivals, Turn, earlier }
import ./scenario { PageId }
import ./space { Space, Walk }
import ./survey { View }

// The indexes that are worth reading in a table are the same for every link to it, so they're kept.
pub data Surveys {
  live: Map<View, List<Size>> = Map(),
  urgent: Map<View, List<Size>> = Map(),
  forks: Map<View, List<Size>> = Map(),
}

// Which reads can't be put off any longer: all, or those that a barrier could spoil.
type Due = all | urgent

// Does for any group what `leap.add_new_leaps` does for a single walk, with the leaps that lead to
// a conflict too.
pub fn add_leaps(
  space: Space,
  rivals: Rivals,
  group: [u64],
  most_words: Int,
  edit surveys: Surveys,
  edit out: List<u64>,
) {
  (following, forking) = (prospect(space, rivals, group), fork_prospect(space, rivals, group))
  turn =
    earlier(next_turn(space, rivals, group, following), next_turn(space, rivals, group, forking))
  if next_stop(space, group, turn) is some(stop) { leap.add_run(space, group, stop, edit out) }

  is_single = space.is_single(group)
  if is_single {
    leap.add_new_reads(space, group, most_words, edit surveys.live, edit out)
  }

  if due_reads(space, rivals, group, forking) is not none {
    add_forks(space, rivals, group, most_words, edit surveys, edit out)
  }

  due = due_reads(space, rivals, group, following) else return
  for walk in Walk.all {
    if is_single and walk is :first { continue }
    :to_table(page) = space.held_by(group, walk).entry else continue
    view = view_at(space, group, page)
    if space.forced_index(group, walk) is some(index) {
      add_reads(space, group, walk, [index], most_words, edit out)
    } else if due is :all {
      live = surveys.live.get_or_insert_by(view, () => survey.live_indexes(space.plan, view))
      add_reads(space, group, walk, live, most_words, edit out)
    } else {
      urgent = surveys.urgent.get_or_insert_by(view, () => rivals.urgent_indexes(space.plan, view))
      add_reads(space, group, walk, urgent, most_words, edit out)
    }
  }
}

fn view_at(space: Space, group: [u64], page: PageId) -> View {
  View { next: Size(space.next.get(group)), page }
}

// Returns none unless the first walk may have found something that has a rival. Until that's run, a
// walk from the root has no need to read as far down as the first has.
fn prospect(space: Space, rivals: Rivals, group: [u64]) -> Prospect? {
  from = try rivals.stage_against(space.plan, Size(space.target.get(group)))
  early_levels = if space.is_single(group) {
    space.held(group).depth - 1
  } else {
    space.plan.chart.levels.size
  }

  Prospect { from, early_levels }
}

// Returns none unless a single walk holds a table that has a rival in it. Every core has the root,
// so there's no need to fork there.
fn fork_prospect(space: Space, rivals: Rivals, group: [u64]) -> Prospect? {
  if not space.is_single(group) or space.held(group).depth == 0 { return none }
  from = try rivals.stage_within(space.plan, try view_of(space, group))
  Prospect { from, early_levels: space.plan.chart.levels.size }
}

fn turn_from(space: Space, rivals: Rivals, group: [u64], awaited: Prospect, stage: Size) -> Turn? {
  rivals.first_turn(space.plan, space.prefix.get(group), space.address_size(group), awaited, stage)
}

pub fn next_turn(space: Space, rivals: Rivals, group: [u64], awaited: Prospect?) -> Size? {
  turn_from(space, rivals, group, try awaited, Size(space.next.get(group)) + 1)?.stage
}

// Returns the stage that the group runs to. A pair stops now and then, as a single frame does, and
// goes no further than its last turn.
fn next_stop(space: Space, group: [u64], turn: Size?) -> Size? {
  stop = if space.is_single(group) {
    usual = try leap.next_stop(space, group)
    min(turn else return usual, usual)
  } else {
    try earlier(try turn, leap.flush_stop(space, group, space.layout.bit_count))
  }

  leap.stop_short(space, group, stop)
}

fn due_reads(space: Space, rivals: Rivals, group: [u64], expected: Prospect?) -> Due? {
  (awaited, next) = (try expected, Size(space.next.get(group)))
  turn = try turn_from(space, rivals, group, awaited, next)
  if turn.stage == next {
    return if turn.is_end { :all } else { :urgent }
  }

  // A wait only hurries the start of a second walk if that can get past the first one's cell.
  if not space.is_at_wait(group) or (space.is_single(group) and next < awaited.from) { return none }

  if has_stuck_flush(space, group, space.stage(group)) { :all } else { none }
}

// Adds the pairs in which the second walk stays at a single one's table, and the first reads on.
fn add_forks(
  space: Space,
  rivals: Rivals,
  group: [u64],
  most_words: Int,
  edit surveys: Surveys,
  edit out: List<u64>,
) {
  view = view_of(space, group) else return
  var forked = copy group
  space.second.set(edit forked, space.target.get(group))
  space.shared.set(edit forked, u64(space.held(group).depth))
  indexes = surveys.forks.get_or_insert_by(view, () => rivals.fork_indexes(space.plan, view))
  add_reads(space, forked, :first, indexes, most_words, edit out)
}

// Adds the groups that come of one walk's reading these indexes, apart from those that can't lead
// to a conflict. It stops once `out` has `most_words`.
pub fn add_reads(
  space: Space,
  group: [u64],
  walk: Walk,
  indexes: [Size],
  most_words: Int,
  edit out: List<u64>,
) {
  (held, other) = (space.held_by(group, walk), space.held_by(group, walk.other()))
  :to_table(page) = held.entry else return
  stage = space.stage(group)
  is_shared = u64(held.depth) < space.shared.get(group)
  may_be_stuck = has_stuck_flush(space, group, stage)
  for index in indexes {
    cell = space.plan.chart.cells[page].get(index) else continue
    each_value(space, group, stage, cell, (target, landings) => {
      reached = space.plan.chart.targets[target]
      is_useful = if is_shared {
        reached.entry is :to_table(_)
      } else {
        space.plan.may_conflict(reached, other)
      }

      if not is_useful or out.size >= most_words { return }
      edit after = push_copy(edit out, group)
      space.take_link(edit after, walk, index, target)
      leap.finish_read(space, edit after, stage, landings, may_be_stuck)
    })
  }
}
