// Where and when two walks can come apart, as far as that can be told from the file alone. It keeps
// the search from trying a second walk anywhere else.
//
// The walks of a conflict have the same links up to some cell, in which the first finds one value
// and the second finds a later one. A value's rival is the first later write to its cell that could
// lead to a conflict in that way.
import ./chart { Cell, Chart, TargetId, Write }
import ./plan { Plan }
import ./scenario { Entry, PageId }
import ./sorted { first_from }
import ./survey { View }

// The stages that matter to walks through some cells: those just after a write of a table or a
// frame, where a conflict's trace can end, and those of the barriers that land any write.
type Stages { ends: List<Size> = [], barriers: List<Size> = [] }

// A stage at which a walk may have to read. If it isn't an end, it's a barrier's.
pub data Turn { stage: Size, is_end: Bool }

// What some walks are waiting for: a rival that's run before the stage `from` at the earliest.
// Until then, they only have to read ahead of writes to the first `early_levels` levels.
pub data Prospect { from: Size, early_levels: Size }

// Writes are named by their numbers, and the lists of numbers are sorted.
pub type Rivals {
  of_overwritten: List<Size?>,  // by write: the rival of the value that it overwrites
  of_target: List<Size?>,       // the first rival of it, or of a link on any way to it
  in_table: List<List<Size>>,   // the rivals that are written to each table
  branches: List<List<Size>>,   // each table's touched indexes that ever hold a link to a table
  by_level: List<Stages>,
  by_index: Map<(Size, Size), Stages> = Map(),  // by level, and then index
}

pub fn Rivals.new(plan: Plan) -> Rivals {
  by_table = plan.chart.cells.map(_ => List<Size>())
  var rivals = Rivals {
    of_overwritten: plan.chart.writes.map(_ => none),
    of_target: plan.chart.targets.map(_ => none),
    in_table: by_table,
    branches: by_table,
    by_level: plan.chart.levels.map(_ => Stages {}),
  }

  for page in 0..plan.chart.cells.size { rivals.add_table(plan, page) }
  rivals.pass_down(plan.chart)
  rivals.add_stages(plan)
  rivals
}

fn Rivals.add_table(edit self, plan: Plan, page: PageId) {
  for index in plan.chart.touched[page] {
    cell = plan.chart.cells[page][index]
    @add_rivals(plan, page, cell)
    for count in 0..=cell.writes.size {
      if not holds_table(plan.chart, cell, count) { continue }
      @branches[page].push(index)
      break
    }
  }

  @in_table[page].sort()
}

fn holds_table(chart: Chart, cell: Cell, write_count: Size) -> Bool {
  chart.targets[chart.target_after(cell, write_count)].entry is :to_table(_)
}

// The frames that have no rival yet don't conflict with each other, so one can stand for them all.
// The same goes for the tables.
fn Rivals.add_rivals(edit self, plan: Plan, page: PageId, cell: Cell) {
  var unrivaled = [List<Size>(), List<Size>()]
  for count, write in cell.writes {
    overwritten = plan.chart.targets[plan.chart.target_after(cell, count)].entry
    if is_page(overwritten) { unrivaled[Int(overwritten is :to_table(_))].push(count) }

    written = plan.chart.targets[plan.chart.writes[write].target]
    for edit counts in unrivaled {
      first = counts.first() else continue
      if not plan.may_conflict(plan.chart.targets[plan.chart.target_after(cell, first)], written) {
        continue
      }

      @in_table[page].push(write)
      for earlier in counts.take() {
        @of_overwritten[cell.writes[earlier]] = write
        @note(plan.chart.target_after(cell, earlier), write)
      }
    }
  }
}

fn is_page(entry: Entry) -> Bool { entry is :to_table(_) | :to_frame(_, _) }

fn Rivals.note(edit self, target: TargetId, rival: Size) {
  @of_target[target] = min(@of_target[target] else rival, rival)
}

// Gives each table's rival to all that can be found in it.
fn Rivals.pass_down(edit self, chart: Chart) {
  var ids = List<TargetId>()
  for id, target in chart.targets.value {
    if target.entry is :to_table(_) { ids.push(id) }
  }

  for id in ids.sorted_by(id => chart.targets[id].depth) {
    (:to_table(page), some(rival)) = (chart.targets[id].entry, @of_target[id]) else continue
    for cell in chart.cells[page] {
      for count in 0..=cell.writes.size { @note(chart.target_after(cell, count), rival) }
    }
  }
}

fn Rivals.add_stages(edit self, plan: Plan) {
  for stage, action in plan.actions {
    window = plan.stages[stage].writes
    match action {
      :write(_, entry) => if is_page(entry) {
        @edit_stages(plan.chart.writes[window.end()], stages => stages.ends.push(stage + 1))
      }
      :barrier => for write in plan.chart.writes[window.first..window.end()] {
        @edit_stages(write, stages => stages.barriers.push(stage))
      }
      :flush(_) | :wait | :free(_) | :check => {}
    }
  }
}

fn Rivals.edit_stages(edit self, write: Write, change: fn(edit Stages)) {
  level = Size(write.level - 1)
  change(edit @by_level[level])
  change(edit @by_index.get_or_insert((level, write.place.index), Stages {}))
}

// Returns the first stage at which a rival of this target, or of a link before it, has been run.
pub fn Rivals.stage_against(self, plan: Plan, target: TargetId) -> Size? {
  plan.write_instructions[try @of_target[target]] + 1
}

// The same for the rivals in a table that no barrier has landed yet.
pub fn Rivals.stage_within(self, plan: Plan, view: View) -> Size? {
  rival = try first_from(@in_table[view.page], plan.stages[view.next].writes.first)
  plan.write_instructions[rival] + 1
}

// Returns the first turn from `stage` on, for walks to any address with a packed prefix of `size`
// indexes. There's none once the last end has passed.
pub fn Rivals.first_turn(
  self,
  plan: Plan,
  prefix: u64,
  size: Size,
  prospect: Prospect,
  stage: Size,
) -> Turn? {
  var end: Size? = none, barrier: Size? = none
  late = max(stage, prospect.from)
  for level, whole in @by_level {
    stages = if level < size {
      @by_index.get((level, plan.chart.index_at(prefix, level))) else continue
    } else {
      whole
    }

    end = earlier(end, first_from(stages.ends, late))
    least = if level < prospect.early_levels { stage } else { late }
    barrier = earlier(barrier, first_from(stages.barriers, least))
  }

  first = min(try end, barrier else Int.max_value())
  Turn { stage: Size(first), is_end: first == end }
}

pub fn earlier(one: Size?, other: Size?) -> Size? {
  if (one, other) is (some(first), some(second)) { min(first, second) } else { one else other }
}

// Returns the indexes of a table at which two walks may have to come apart now. Either the second
// can find a rival there, or a barrier is about to take away what the first has to find, there or
// further down.
pub fn Rivals.fork_indexes(self, plan: Plan, view: View) -> List<Size> {
  window = plan.stages[view.next].writes
  is_at_barrier = plan.actions.get(view.next) is some(:barrier)
  var writes = open_writes(plan, view)
  if is_at_barrier {
    for index in @branches[view.page] {
      cell = plan.chart.cells[view.page][index]
      count = plan.stages[view.next].run_count(cell)
      if cell.writes.get(count) is some(write) and holds_table(plan.chart, cell, count) {
        writes.push(write)
      }
    }
  }

  writes.retain(
    write => @of_overwritten[write] is some(rival) and (is_at_barrier or rival < window.end())
  )
  Set.of(writes.map(write => plan.chart.writes[write].place.index)).keys()
}

// Returns the indexes of a table at which a barrier could take something away, there or further
// down.
pub fn Rivals.urgent_indexes(self, plan: Plan, view: View) -> List<Size> {
  written = open_writes(plan, view).map(write => plan.chart.writes[write].place.index)
  Set.of(written + @branches[view.page]).keys().filter(index => survey.is_live(plan, view, index))
}

// Returns the writes to a table since the last barrier.
fn open_writes(plan: Plan, view: View) -> List<Size> {
  window = plan.stages[view.next].writes
  List
    .filled_by(window.count, slot => Size(window.first + slot))
    .filter(write => plan.chart.writes[write].place.page == view.page)
}
