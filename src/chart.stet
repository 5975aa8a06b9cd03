// Numbers a scenario's entries and writes, so that a state only needs a few small numbers.
//
// A chart is the same wherever the barriers, flushes, waits and checks are. Making it takes a look
// at every entry, so the plans of all the trials of --needless share one.
import ./scenario { Action, Entry, Instruction, Place, Prefix, Scenario, Table }
import ./touch

// An entry's value, together with how many levels a walk has read once it has read that entry.
pub data Target { depth: Size, entry: Entry }

// A position in `Chart.targets`.
pub type TargetId = Size

pub const root_target: TargetId = 0

// One entry of one table, with the numbers of the writes to it, in order.
pub data Cell { initial: TargetId, writes: List<Size> }

// A write's number is its position in `Chart.writes`. `level` is that of its table, and `previous`
// is the number of the last write to the same cell before this one.
pub data Write { place: Place, level: Size, target: TargetId, previous: Size? }

// A packed prefix holds each level's index in its own bits, with the root's lowest.
pub data Level { shift: Size, mask: u64 }

pub data Chart {
  targets: Frozen<List<Target>>,
  cells: Frozen<List<List<Cell>>>,  // by table, and then by index
  writes: List<Write>,

  // For each table, the indexes of the cells that aren't always empty, of those that ever hold junk
  // and of those that the update touches.
  used: Frozen<List<List<Size>>>,
  junk: List<List<Size>>,
  touched: List<List<Size>>,

  levels: List<Level>,
  prefix_masks: List<u64>,  // by depth
}

pub fn Chart.new(given: Scenario) -> Chart { chart_of(given.tables, changes_in(given.sequence)) }

// Returns the writes and frees.
pub fn changes_in(sequence: [Instruction]) -> List<Action> {
  sequence
    .map(instruction => instruction.action)
    .filter(action => action is :write(_, _) | :free(_))
}

fn chart_of(tables: [Table], changes: [Action]) -> Chart {
  var target_ids = Map<Target, TargetId>()
  target_ids[Target { depth: 0, entry: :to_table(scenario.root) }] = root_target

  var cells = List<List<Cell>>(), writes = List<Write>()
  for each_table in tables { cells.push(cells_of(each_table, edit target_ids)) }
  for change in changes {
    :write(place, entry) = change else continue
    level = tables[place.page].level
    target = id_of(edit target_ids, Target { depth: level, entry })
    edit cell = cells[place.page][place.index]
    writes.push(Write { place, level, target, previous: cell.writes.last() })
    cell.writes.push(writes.size - 1)
  }

  targets = target_ids.keys()
  used = cells.map(table_cells => used_indexes(table_cells, targets))
  junk = List.filled_by(cells.size, page => {
    used[page].filter(index => ever_holds_junk(cells[page][index], targets, writes))
  })

  touched = touch.touched_indexes(tables, changes, cells, used)
  (levels, prefix_masks) = levels_of(tables)
  Chart {
    targets: Frozen.of(targets),
    cells: Frozen.of(cells),
    writes,
    used: Frozen.of(used),
    junk,
    touched,
    levels,
    prefix_masks,
  }
}

// A large table is mostly runs of one entry, and a run's target is only looked up once.
fn cells_of(given: Table, edit target_ids: Map<Target, TargetId>) -> List<Cell> {
  var initial = root_target
  List.filled_by(given.entries.size, index => {
    entry = given.entries[index]
    if index == 0 or entry != given.entries[index - 1] {
      initial = id_of(edit target_ids, Target { depth: given.level, entry })
    }

    Cell { initial, writes: [] }
  })
}

fn id_of(edit ids: Map<Target, TargetId>, target: Target) -> TargetId {
  next_id = ids.size
  ids.get_or_insert(target, next_id)
}

fn used_indexes(cells: [Cell], targets: [Target]) -> List<Size> {
  var indexes = List<Size>()
  for index, cell in cells {
    if targets[cell.initial].entry != :empty or not cell.writes.is_empty() { indexes.push(index) }
  }

  indexes
}

fn ever_holds_junk(cell: Cell, targets: [Target], writes: [Write]) -> Bool {
  targets[cell.initial].entry is :junk
    or cell.writes.any(write => targets[writes[write].target].entry is :junk)
}

// Returns the levels, and the mask of a prefix at each depth.
fn levels_of(tables: [Table]) -> (List<Level>, List<u64>) {
  var levels = List<Level>(), prefix_masks: List<u64> = [0]
  for size in scenario.level_sizes(tables) {
    (width, above) = (scenario.bits_for(size), prefix_masks[levels.size])

    // A level of one-entry tables takes no bits, so it can come after all 64 are used.
    shift = if width == 0 { 0 } else { above.count_ones() }
    mask = ((u64(1) << width) - 1) << shift
    levels.push(Level { shift, mask })
    prefix_masks.push(above | mask)
  }

  (levels, prefix_masks)
}

// Returns what a cell holds after this many of the writes to it.
pub inline fn Chart.target_after(self, cell: Cell, write_count: Size) -> TargetId {
  if write_count == 0 { cell.initial } else { @writes[cell.writes[write_count - 1]].target }
}

// Returns a packed prefix of the given depth, with one more index on its end.
pub inline fn Chart.extended(self, prefix: u64, depth: Size, index: Size) -> u64 {
  prefix | (u64(index) << @levels[depth].shift)
}

// Returns the index that a packed prefix takes after the given number of levels.
pub inline fn Chart.index_at(self, prefix: u64, depth: Size) -> Size {
  level = @levels[depth]
  Size((prefix & level.mask) >> level.shift)
}

pub fn Chart.pack(self, indexes: Prefix) -> u64 {
  var prefix = u64(0)
  for depth, index in indexes { prefix = @extended(prefix, depth, index) }
  prefix
}

pub fn Chart.unpack(self, prefix: u64, depth: Size) -> Prefix {
  List.filled_by(depth, level => @index_at(prefix, level))
}

pub fn Chart.address_bits(self) -> Int { @prefix_masks[@levels.size].count_ones() }
