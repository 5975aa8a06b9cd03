// Which entries an update touches: those that a walk could come to any harm through. A kernel maps
// far more than that, and the search leaves the rest alone.
//
// A link can only go stale or have a conflict if some entry on its way from the root is written.
// Any other violation takes junk, or a page that's freed.
import ./plan { Cell, Plan }
import ./scenario { PageId }

// Returns each table's used indexes that are below a written entry, or on the way to one, to junk
// or to a freed page.
pub fn touched_indexes(plan: Plan) -> List<List<Size>> {
  var freed = Set<PageId>()
  for action in plan.actions {
    if action is :free(page) { freed.add(page) }
  }

  downward = List
    .filled_by(plan.cells.size, page => PageId(page))
    .sorted_by(page => plan.targets[plan.cells[page][0].initial].depth)
  is_below_write = tables_below_writes(plan, downward)
  var touched = plan.cells.map(_ => List<Size>())
  for _, page in reverse downward {
    touched[page] = plan.used[page].filter(index => {
      cell = plan.cells[page][index]
      if is_below_write[page] or not cell.writes.is_empty() { return true }
      match plan.targets[cell.initial].entry {
        :empty => false
        :junk => true
        :to_frame(frame, _) => freed.has(frame)
        :to_table(below) => freed.has(below) or not touched[below].is_empty()
      }
    })
  }

  touched
}

// Returns whether any way to each table has an entry that's written.
fn tables_below_writes(plan: Plan, downward: [PageId]) -> List<Bool> {
  var is_below = List.filled(plan.cells.size, false)
  for page in downward {
    for index in plan.used[page] {
      cell = plan.cells[page][index]
      if cell.writes.is_empty() and not is_below[page] { continue }
      for count in 0..=cell.writes.size {
        if plan.targets[plan.target_after(cell, count)].entry is :to_table(below) {
          is_below[below] = true
        }
      }
    }
  }

  is_below
}
