// What a walk can find in a table that it has just come to. That's the same for every link to the
// table at one stage, and there may be millions of those, so the search only looks once. Otherwise
// entries that lead nowhere would cost work that the limit doesn't count.
import ./plan { Plan }
import ./scenario { Entry, PageId }

// A table, while the kernel stands before the instruction `next`.
pub data View { next: Size, page: PageId }

// Returns the touched indexes at which a walk can find a table or a frame.
pub fn live_indexes(plan: Plan, view: View) -> List<Size> {
  plan.chart.touched[view.page].filter(index => is_live(plan, view, index))
}

pub inline fn is_live(plan: Plan, view: View, index: Size) -> Bool {
  fewest_landings(plan, view, index, entry => entry is :to_table(_) | :to_frame(_, _)) is not none
}

// Returns the fewest landings after which the table shows junk, if it can.
pub fn steps_to_junk(plan: Plan, view: View) -> Size? {
  plan.chart.junk[view.page]
    .filter_map(index => fewest_landings(plan, view, index, entry => entry is :junk))
    .min()
}

fn fewest_landings(plan: Plan, view: View, index: Size, is_wanted: fn(Entry) -> Bool) -> Size? {
  (stage, cell) = (plan.stages[view.next], plan.chart.cells[view.page][index])
  landed = cell.writes.partition_point(write => write < stage.writes.first)
  for count in landed..=stage.run_count(cell) {
    if is_wanted(plan.chart.targets[plan.chart.target_after(cell, count)].entry) {
      return count - landed
    }
  }

  none
}
