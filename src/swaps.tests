// Makes random worlds for the model, in which mappings are broken and made again. Most steps are in
// their place, so that a conflict tends to come late, and to need some luck with the flushes.
import random { Rng }
import ./model { Op, Table, World }
import ./worlds

// Each level has two tables, such as a2 and b2, apart from the root, which is a1. `care` is the
// chance that a step isn't left out.
type Maker { rng: Rng, world: World, levels: Int, care: F64 }

pub fn random_forbidden(edit rng: Rng) -> List<Text> {
  if rng.chance(0.6) {
    ["remap", "resize"]
  } else if rng.chance(0.5) {
    ["remap"]
  } else {
    ["resize"]
  }
}

pub fn random_swaps(seed: u64) -> World {
  var rng = random.new(seed)
  (cores, levels, care) = (rng.between(1, 3), rng.between(1, 4), 0.75 + 0.25 * rng.float())
  world = World { cores, tables: [], ops: [], forbidden: random_forbidden(edit rng) }
  var maker = Maker { rng, world, levels, care }
  for level in 1..=levels {
    for name in ["a", "b"].first_items(min(level, 2)) { maker.add_table("{name}{level}", level) }
  }

  for _ in 0..maker.rng.between(1, 3) { maker.swap() }

  // Most swaps are harmless, so this looks for a last one that isn't.
  for _ in 0..maker.rng.between(0, 12) {
    if model.first_conflict(maker.world) is not none { break }
    before = copy maker.world.ops
    maker.swap()
    if model.first_conflict(maker.world) is none { maker.world.ops = before }
  }

  if maker.rng.chance(0.1) {
    op: Op = if maker.rng.chance(0.5) { :check } else { :free("x") }
    at = maker.rng.between(0, maker.world.ops.size)
    maker.world.ops.insert(at, op)
  }

  if maker.rng.chance(0.9) {
    maker.world.ops.append([:barrier, :flush("all", false, maker.all_cores()), :wait])
  }

  World { ..maker.world, ops: worlds.without_dead_pages(maker.world.ops) }
}

fn Maker.add_table(edit self, name: Str, level: Int) {
  var entries: List<Text> = [@entry(level)]
  second: Text = if @rng.chance(0.7) { "empty" } else { @entry(level) }
  entries.push(second)
  @world.tables.push(Table { name, level, entries })
}

fn Maker.entry(edit self, level: Int) -> Text {
  if level < @levels and @rng.chance(0.7) { return @table_at(level + 1) }
  if @rng.chance(0.01) { "junk" } else { ["empty", "x", "x", "x:ro", "y", "y"][@rng.below(6)] }
}

fn Maker.table_at(edit self, level: Int) -> Text {
  if level > 1 and @rng.chance(0.3) { "b{level}" } else { "a{level}" }
}

fn Maker.index(edit self) -> Int { Int(@rng.chance(0.15)) }

fn Maker.all_cores(self) -> List<Int> { List.filled_by(@world.cores, index => index + 1) }

fn Maker.swap(edit self) {
  level = @rng.between(1, @levels)
  (name, index) = (@table_at(level), @index())
  var ops: List<Op> = [:write(name, index, "empty"), :barrier]
  for _ in 0..@rng.between(1, 2) { ops.push(@flush()) }
  ops.append([:wait, :write(name, index, @entry(level))])
  for op in ops {
    if @rng.chance(0.15) {
      stray = @stray_op()
      @world.ops.push(stray)
    }

    if @rng.chance(@care) { @world.ops.push(op) }
  }
}

fn Maker.stray_op(edit self) -> Op {
  if @rng.chance(0.3) {
    return if @rng.chance(0.5) { :barrier } else { :wait }
  }

  if @rng.chance(0.3) { return @flush() }
  level = @rng.between(1, @levels)
  :write(@table_at(level), @index(), if @rng.chance(0.4) { "empty" } else { @entry(level) })
}

fn Maker.flush(edit self) -> Op {
  var indexes = List.filled(@rng.between(0, @levels), "0"), cores = @all_cores()
  if not indexes.is_empty() and @rng.chance(0.4) { indexes[indexes.size - 1] = "1" }
  if cores.size > 1 and @rng.chance(0.3) {
    _ = cores.remove(max(@rng.below(cores.size), @rng.below(cores.size)))
  }

  :flush(if indexes.is_empty() { "all" } else { indexes.join(".") }, @rng.chance(0.3), cores)
}
