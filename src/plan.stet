// Numbers a scenario's entries, writes and flushes, and works out what the search asks about each,
// so that a state only needs a few small numbers and a flag for whatever is under way.
import ./scenario { Action, Conflict, Entry, Flush, Instruction, Prefix, Scenario, Table }
import ./touch

// An entry's value, together with how many levels a walk has read once it has read that entry.
pub data Target { depth: Size, entry: Entry }

// A position in `Plan.targets`.
pub type TargetId = Size

pub const root_target: TargetId = 0

// One entry of one table, with the numbers of the writes to it, in order.
pub data Cell { initial: TargetId, writes: List<Size> }

// `previous` is the number of the last write to the same cell before this one.
pub data Write { instruction: Size, index: Size, target: TargetId, previous: Size? }

// A packed prefix holds each level's index in its own bits, with the root's lowest.
pub data Level { shift: Size, mask: u64 }

// `given` is the flush as the file has it. `prefix` is packed, and `mask` covers the levels that
// it has.
pub data PackedFlush { instruction: Size, given: Flush, prefix: u64, mask: u64 }

// The `count` numbers from `first` on.
pub data Window { first: Size, count: Size }

pub inline fn Window.end(self) -> Size { @first + @count }

// What holds while the kernel stands before one instruction, or at the end. The windows have the
// writes since the last barrier and the flushes since the last wait. Only those can be under way.
pub data Stage {
  writes: Window = Window { first: 0, count: 0 },
  flushes: Window = Window { first: 0, count: 0 },
  depth: Size = 0,  // the fewest steps that bring the kernel here
  is_checking: Bool = true,
}

// Returns how many of the writes to a cell the kernel has run.
pub inline fn Stage.run_count(self, cell: Cell) -> Size {
  cell.writes.partition_point(write => write < @writes.end())
}

pub data Plan {
  forbidden: List<Conflict>,
  actions: List<Action>,
  targets: Frozen<List<Target>>,
  cells: Frozen<List<List<Cell>>>,  // by table, and then by index
  // for each table, the indexes of the cells that aren't always empty
  used: Frozen<List<List<Size>>>,
  junk: List<List<Size>>,     // and of those that ever hold junk
  touched: List<List<Size>>,  // and of those that the search has any need to read
  writes: List<Write>,
  flushes: List<PackedFlush>,
  levels: List<Level>,
  prefix_masks: List<u64>,  // by depth
  stages: List<Stage>,
  freed_by: List<Size?>,         // the instruction that frees each page
  written_by: List<List<Size>>,  // the instructions that write to each table
  checks: List<Size>,            // the stages at which the kernel is checking
  waits: List<Size>,             // and those at which it waits
}

pub fn Plan.new(given: Scenario) -> Plan { Chart.new(given).plan_for(given.sequence) }

// All of a plan that's the same wherever the barriers, flushes, waits and checks are. Making it
// takes a look at every entry, and the plans that are made from it share those.
pub type Chart { unscheduled: Plan }

pub fn Chart.new(given: Scenario) -> Chart {
  chart_of(given.tables, given.names.size, given.forbidden, changes_in(given.sequence))
}

// Returns the writes and frees.
pub fn changes_in(sequence: [Instruction]) -> List<Action> {
  sequence
    .map(instruction => instruction.action)
    .filter(action => action is :write(_, _) | :free(_))
}

fn chart_of(tables: [Table], page_count: Size, forbidden: [Conflict], changes: [Action]) -> Chart {
  var target_ids = Map<Target, TargetId>()
  target_ids[Target { depth: 0, entry: :to_table(scenario.root) }] = root_target

  var cells = List<List<Cell>>(), writes = List<Write>()
  for each_table in tables { cells.push(cells_of(each_table, edit target_ids)) }
  for position, change in changes {
    :write(place, entry) = change else continue
    target = id_of(edit target_ids, Target { depth: tables[place.page].level, entry })
    edit cell = cells[place.page][place.index]
    previous = cell.writes.last()
    writes.push(Write { instruction: position, index: place.index, target, previous })
    cell.writes.push(writes.size - 1)
  }

  var plan = Plan {
    forbidden,
    actions: changes,
    targets: Frozen.of(target_ids.keys()),
    cells: Frozen.of(cells),
    used: Frozen.of([]),
    junk: [],
    touched: [],
    writes,
    flushes: [],
    levels: [],
    prefix_masks: [0],
    stages: [],
    freed_by: List.filled_by(page_count, _ => none),
    written_by: tables.map(_ => List<Size>()),
    checks: [],
    waits: [],
  }

  for size in scenario.level_sizes(tables) { plan.add_level(scenario.bits_for(size)) }
  plan.used = Frozen.of(plan.cells.map(each_table => plan.used_indexes(each_table)))
  plan.junk = List.filled_by(plan.cells.size, page => plan.junk_indexes(page))
  plan.touched = touch.touched_indexes(plan)
  Chart { unscheduled: plan }
}

// The sequence has to have the writes and frees that the chart was made for.
pub fn Chart.plan_for(self, sequence: [Instruction]) -> Plan {
  var plan = @unscheduled
  plan.schedule(sequence)
  plan
}

// A large table is mostly runs of one entry, and a run's target is only looked up once.
fn cells_of(given: Table, edit target_ids: Map<Target, TargetId>) -> List<Cell> {
  var initial = root_target
  List.filled_by(given.entries.size, index => {
    entry = given.entries[index]
    if index == 0 or entry != given.entries[index - 1] {
      initial = id_of(edit target_ids, Target { depth: given.level, entry })
    }

    Cell { initial, writes: [] }
  })
}

fn Plan.used_indexes(self, cells: [Cell]) -> List<Size> {
  var indexes = List<Size>()
  for index, cell in cells {
    if @targets[cell.initial].entry != :empty or not cell.writes.is_empty() { indexes.push(index) }
  }

  indexes
}

fn Plan.junk_indexes(self, page: Size) -> List<Size> {
  @used[page].filter(index => {
    cell = @cells[page][index]
    @targets[cell.initial].entry is :junk
      or cell.writes.any(write => @targets[@writes[write].target].entry is :junk)
  })
}

fn id_of(edit ids: Map<Target, TargetId>, target: Target) -> TargetId {
  next_id = ids.size
  ids.get_or_insert(target, next_id)
}

fn Plan.add_level(edit self, width: Int) {
  above = @prefix_masks[@levels.size]

  // A level of one-entry tables takes no bits, so it can come after all 64 are used.
  shift = if width == 0 { 0 } else { above.count_ones() }
  mask = ((u64(1) << width) - 1) << shift
  @levels.push(Level { shift, mask })
  @prefix_masks.push(above | mask)
}

fn Plan.schedule(edit self, sequence: [Instruction]) {
  @actions = sequence.map(instruction => instruction.action)
  var stage = Stage {}
  var deliveries = 0  // the steps that it takes all the cores to carry out the stage's flushes
  @stages.reserve_exact(sequence.size + 1)
  for position, instruction in sequence {
    @stages.push(Stage { ..stage, is_checking: instruction.action == :check })
    stage.depth += 1
    match instruction.action {
      :write(place, _) => {
        @writes[stage.writes.end()].instruction = position
        @written_by[place.page].push(position)
        stage.writes.count += 1
      }
      :flush(flush) => {
        prefix = @pack(flush.prefix)
        mask = @prefix_masks[flush.prefix.size]
        @flushes.push(PackedFlush { instruction: position, given: flush, prefix, mask })
        stage.flushes.count += 1
        deliveries += flush.cores.count_ones()
      }
      :barrier => {
        stage.depth += stage.writes.count
        stage.writes = Window { first: stage.writes.end(), count: 0 }
      }
      :wait => {
        stage.depth += deliveries
        stage.flushes = Window { first: @flushes.size, count: 0 }
        deliveries = 0
        @waits.push(position)
      }
      :free(page) => @freed_by[page] = position
      :check => @checks.push(position)
    }
  }

  @stages.push(stage)
  @checks.push(sequence.size)
}

// Returns what a cell holds after this many of the writes to it.
pub inline fn Plan.target_after(self, cell: Cell, write_count: Size) -> TargetId {
  if write_count == 0 { cell.initial } else { @writes[cell.writes[write_count - 1]].target }
}

// Given where two walks to one address have got to, returns whether they have a forbidden pair of
// translations, or could go on to one. Two that are at the same table don't count, since a core has
// no need to read a link that it holds.
pub fn Plan.may_conflict(self, one: Target, other: Target) -> Bool {
  (shorter, longer) = if one.depth <= other.depth { (one, other) } else { (other, one) }
  is_level = one.depth == other.depth
  match (shorter.entry, longer.entry) {
    (:empty | :junk, _) | (_, :empty | :junk) => false
    (:to_frame(page, _), :to_frame(other_page, _)) if is_level => {
      page != other_page and @forbidden.has(:remap)
    }
    (:to_frame(_, _), _) => @forbidden.has(:resize)
    (:to_table(_), :to_frame(_, _)) => not is_level or @forbidden.has(:resize)
    (:to_table(_), :to_table(_)) => one != other
  }
}

// Returns a packed prefix of the given depth, with one more index on its end.
pub inline fn Plan.extended(self, prefix: u64, depth: Size, index: Size) -> u64 {
  prefix | (u64(index) << @levels[depth].shift)
}

// Returns the index that a packed prefix takes after the given number of levels.
pub inline fn Plan.index_at(self, prefix: u64, depth: Size) -> Size {
  level = @levels[depth]
  Size((prefix & level.mask) >> level.shift)
}

fn Plan.pack(self, indexes: Prefix) -> u64 {
  var prefix = u64(0)
  for depth, index in indexes { prefix = @extended(prefix, depth, index) }
  prefix
}

pub fn Plan.unpack(self, prefix: u64, depth: Size) -> Prefix {
  List.filled_by(depth, level => @index_at(prefix, level))
}

pub fn Plan.address_bits(self) -> Int { @prefix_masks[@levels.size].count_ones() }
