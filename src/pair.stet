// The machine's rules on groups that hold two links, on the way to a conflict.
//
// Such a group is like any other, but a flush is only open if there has been a moment at which it
// would have dropped neither link.
import ./bits { push_copy }
import ./group
import ./space { Space, Walk }

// Adds the groups that come of one walk's reading these indexes, apart from those that can't lead
// to a conflict. It stops once `out` has `most_words`.
pub fn add_reads(
  packed: Space,
  found: [u64],
  walk: Walk,
  indexes: [Size],
  most_words: Int,
  edit out: List<u64>,
) {
  (held, other) = (packed.held_by(found, walk), packed.held_by(found, walk.other()))
  :to_table(page) = held.entry else return
  stage = packed.stage(found)
  is_shared = u64(held.depth) < packed.shared.get(found)
  may_be_stuck = group.has_stuck_flush(packed, found, stage)
  for index in indexes {
    cell = packed.plan.cells[page].get(index) else continue
    group.each_value(packed, found, stage, cell, (id, landings) => {
      target = packed.plan.targets[id]
      is_useful = if is_shared {
        target.entry is :to_table(_)
      } else {
        packed.plan.may_conflict(target, other)
      }

      if not is_useful or out.size >= most_words { return }
      edit after = push_copy(edit out, found)
      packed.take_link(edit after, walk, index, id)
      for write in landings {
        packed.pending_writes.flip(edit after, write - stage.writes.first)
      }

      if may_be_stuck {
        group.open_flushes(packed, edit after, stage, stage.flushes.first)
      }
    })
  }
}
