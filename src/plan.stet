// Works out what the search asks about each instruction, and about each stage between two, so that
// a state only needs the stage's number and a flag for whatever is under way.
import ./chart { Cell, Chart, Target }
import ./scenario { Action, Conflict, Flush, Scenario }

// `given` is the flush as the file has it. `prefix` is packed, and `mask` covers the levels that
// it has.
pub data PackedFlush { instruction: Size, given: Flush, prefix: u64, mask: u64 }

// The `count` numbers from `first` on.
pub data Window { first: Size, count: Size }

pub inline fn Window.end(self) -> Size { @first + @count }

// What holds while the kernel stands before one instruction, or at the end. The windows have the
// writes since the last barrier and the flushes since the last wait. Only those can be under way.
pub data Stage {
  writes: Window = Window { first: 0, count: 0 },
  flushes: Window = Window { first: 0, count: 0 },
  depth: Size = 0,  // the fewest steps that bring the kernel here
  is_checking: Bool = true,
}

// Returns how many of the writes to a cell the kernel has run.
pub inline fn Stage.run_count(self, cell: Cell) -> Size {
  cell.writes.partition_point(write => write < @writes.end())
}

// An instruction is named by its position in `actions`, and a write or a flush by its number.
pub data Plan {
  chart: Chart,
  forbidden: List<Conflict>,
  actions: List<Action>,
  stages: List<Stage>,
  flushes: List<PackedFlush>,
  write_instructions: List<Size>,  // the instruction of each write
  freed_by: List<Size?>,           // the instruction that frees each page
  written_by: List<List<Size>>,    // the instructions that write to each table
  checks: List<Size>,              // the stages at which the kernel is checking
  waits: List<Size>,               // and those at which it waits
}

pub fn Plan.new(given: Scenario) -> Plan { Plan.of(given, Chart.new(given)) }

// The scenario has to have the tables, the writes and the frees that the chart was made for.
pub fn Plan.of(given: Scenario, take chart: Chart) -> Plan {
  var stages = List<Stage>(), flushes = List<PackedFlush>(), write_instructions = List<Size>()
  var freed_by: List<Size?> = List.filled_by(given.names.size, _ => none)
  var written_by = given.tables.map(_ => List<Size>()), checks = List<Size>(), waits = List<Size>()
  var stage = Stage {}
  var deliveries = 0  // the steps that it takes all the cores to carry out the stage's flushes
  stages.reserve_exact(given.sequence.size + 1)
  write_instructions.reserve_exact(chart.writes.size)
  for position, instruction in given.sequence {
    stages.push(Stage { ..stage, is_checking: instruction.action == :check })
    stage.depth += 1
    match instruction.action {
      :write(place, _) => {
        write_instructions.push(position)
        written_by[place.page].push(position)
        stage.writes.count += 1
      }
      :flush(flush) => {
        prefix = chart.pack(flush.prefix)
        mask = chart.prefix_masks[flush.prefix.size]
        flushes.push(PackedFlush { instruction: position, given: flush, prefix, mask })
        stage.flushes.count += 1
        deliveries += flush.cores.count_ones()
      }
      :barrier => {
        stage.depth += stage.writes.count
        stage.writes = Window { first: stage.writes.end(), count: 0 }
      }
      :wait => {
        stage.depth += deliveries
        stage.flushes = Window { first: flushes.size, count: 0 }
        deliveries = 0
        waits.push(position)
      }
      :free(page) => freed_by[page] = position
      :check => checks.push(position)
    }
  }

  stages.push(stage)
  checks.push(given.sequence.size)
  Plan {
    chart,
    forbidden: given.forbidden,
    actions: given.sequence.map(instruction => instruction.action),
    stages,
    flushes,
    write_instructions,
    freed_by,
    written_by,
    checks,
    waits,
  }
}

// Given where two walks to one address have got to, returns whether they have a forbidden pair of
// translations, or could go on to one. Two that are at the same table don't count, since a core has
// no need to read a link that it holds.
pub fn Plan.may_conflict(self, one: Target, other: Target) -> Bool {
  (shorter, longer) = if one.depth <= other.depth { (one, other) } else { (other, one) }
  is_level = one.depth == other.depth
  match (shorter.entry, longer.entry) {
    (:empty | :junk, _) | (_, :empty | :junk) => false
    (:to_frame(page, _), :to_frame(other_page, _)) if is_level => {
      page != other_page and @forbidden.has(:remap)
    }
    (:to_frame(_, _), _) => @forbidden.has(:resize)
    (:to_table(_), :to_frame(_, _)) => not is_level or @forbidden.has(:resize)
    (:to_table(_), :to_table(_)) => one != other
  }
}
