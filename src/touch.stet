// Which entries an update touches: those that a walk could come to any harm through. A kernel maps
// far more than that, and the search leaves the rest alone.
//
// A link can only go stale or have a conflict if some entry on its way from the root is written.
// Any other violation takes junk, or a page that's freed.
import ./chart { Cell }
import ./scenario { Action, PageId, Table }

// Returns each table's used indexes that are below a written entry, or on the way to one, to junk
// or to a freed page. `changes` is the writes and frees.
pub fn touched_indexes(
  tables: [Table],
  changes: [Action],
  cells: [List<Cell>],
  used: [List<Size>],
) -> List<List<Size>> {
  var freed = Set<PageId>()
  for change in changes {
    if change is :free(page) { freed.add(page) }
  }

  downward = List.filled_by(tables.size, page => PageId(page)).sorted_by(page => tables[page].level)
  is_below_write = tables_below_writes(tables, changes, downward)
  var touched = tables.map(_ => List<Size>())
  for _, page in reverse downward {
    touched[page] = used[page].filter(index => {
      if is_below_write[page] or not cells[page][index].writes.is_empty() { return true }
      match tables[page].entries[index] {
        :empty => false
        :junk => true
        :to_frame(frame, _) => freed.has(frame)
        :to_table(below) => freed.has(below) or not touched[below].is_empty()
      }
    })
  }

  touched
}

// Returns whether any way to each table has an entry that's written.
fn tables_below_writes(tables: [Table], changes: [Action], downward: [PageId]) -> List<Bool> {
  var is_below = List.filled(tables.size, false)
  for change in changes {
    :write(place, written) = change else continue
    for entry in [tables[place.page].entries[place.index], written] {
      if entry is :to_table(below) { is_below[below] = true }
    }
  }

  for page in downward {
    if not is_below[page] { continue }
    for entry in tables[page].entries {
      if entry is :to_table(below) { is_below[below] = true }
    }
  }

  is_below
}
