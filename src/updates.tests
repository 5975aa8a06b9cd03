// Makes random worlds of a real size for the sweep: 8 to 64 cores, up to five levels, tables of up
// to 512 entries, and dozens of writes and flushes under way at once.
import random { Rng }
import ./model { Op, Table, World }
import ./swaps
import ./sweep { dotted }
import ./worlds

// `path` leads from the root, t1, to the leaf table, whose `mapped` entries hold the frames p0, p1
// and so on. Each level below the root also has a spare table, such as s2.
type Maker { rng: Rng, world: World, path: List<Int> = [], mapped: List<Int> = [] }

// Returns one of a kernel's usual updates, often with a few slips in it.
pub fn random_update(seed: u64) -> World {
  var maker = Maker.new(seed, most_pages: 48)
  match maker.rng.below(5) {
    0 | 1 => maker.change_pages()
    2 => maker.unlink_table()
    else => maker.move_table()
  }

  if maker.rng.chance(0.3) { maker.miss_core() }
  for _ in 0..maker.rng.between(0, 2) { maker.slip() }
  maker.finished()
}

// Returns an update that breaks mappings and makes others in their place, often with a few slips,
// on a machine that forbids some conflict.
pub fn random_replacement(seed: u64) -> World {
  var maker = Maker.new(seed, most_pages: 16)
  maker.world.forbidden = swaps.random_forbidden(edit maker.rng)
  match maker.rng.below(4) {
    0 => maker.move_pages()
    1 => maker.move_table()
    2 => maker.collapse_table()
    else => for _ in 0..maker.rng.between(10, 30) {
      op = maker.random_op()
      maker.world.ops.push(op)
    }
  }

  if maker.world.ops.any(op => op is :flush(_, _, _)) and maker.rng.chance(0.3) {
    maker.miss_core()
  }

  for _ in 0..maker.rng.between(0, 3) { maker.slip() }
  maker.world.ops.retain(op => op is not :free(_))
  maker.world.ops.append([:barrier, maker.flush([]), :wait])
  maker.finished()
}

// Returns wholly random ops on a few entries, so that there are many ways to come by each link.
pub fn random_tangle(seed: u64) -> World {
  var maker = Maker.new(seed, most_pages: 3)
  for _ in 0..maker.rng.between(20, 60) {
    op = maker.random_op()
    maker.world.ops.push(op)
  }

  maker.world.ops.append([:barrier, maker.flush([]), :wait, :free("p0")])
  for _ in 0..maker.rng.between(0, 2) { maker.miss_core() }
  if maker.rng.chance(0.5) {
    maker.slip_at(maker.world.ops.size - maker.rng.between(2, 4))
  }

  maker.finished()
}

fn Maker.new(seed: u64, most_pages: Int) -> Maker {
  var rng = random.new(seed)
  cores = [8, 32, 33, 64, rng.between(8, 64)][rng.below(5)]
  (levels, pages) = (rng.between(2, 5), rng.between(most_pages / 3, most_pages))
  var maker = Maker { rng, world: World { cores, tables: [], ops: [] } }
  for level in 1..levels { maker.add_upper_level(level) }
  maker.add_leaf_level(levels, pages)
  maker
}

fn Maker.empty_entries(edit self, fewest: Int) -> List<Text> {
  size = max([fewest, fewest + 1, 64, 65, 512][@rng.below(5)], fewest)
  List.filled_by(size, _ => "empty")
}

fn Maker.add_upper_level(edit self, level: Int) {
  var entries = @empty_entries(1)
  if @rng.chance(0.3) { entries[@rng.below(entries.size)] = "y" }
  if @rng.chance(0.05) { entries[@rng.below(entries.size)] = "t{level + 1}" }
  index = if @rng.chance(0.4) { entries.size - 1 } else { @rng.below(entries.size) }
  entries[index] = "t{level + 1}"
  @path.push(index)
  @add_tables(level, entries)
}

fn Maker.add_leaf_level(edit self, level: Int, pages: Int) {
  var entries = @empty_entries(pages)
  @mapped = List.filled_by(entries.size, index => index)
  @rng.shuffle(edit @mapped)
  @mapped.truncate(pages)
  for page, index in @mapped {
    entries[index] = "p{page}"
    @world.frames.push("p{page}")
  }

  @add_tables(level, entries)
}

fn Maker.add_tables(edit self, level: Int, entries: [Text]) {
  @world.tables.push(Table { name: "t{level}", level, entries })
  if level > 1 {
    @world.tables.push(Table { name: "s{level}", level, entries })
  }
}

fn Maker.flush(self, address: [Int], is_leaves_only: Bool = false) -> Op {
  cores = List.filled_by(@world.cores, index => index + 1)
  :flush(if address.is_empty() { "all" } else { dotted(address) }, is_leaves_only, cores)
}

// Unmaps, write-protects or remaps the pages, in one batch or two.
fn Maker.change_pages(edit self) {
  leaf = "t{@path.size + 1}"
  cut = if @rng.chance(0.3) { @rng.below(@mapped.size) } else { 0 }
  for (first, end) in [(0, cut), (cut, @mapped.size)] {
    var flushes = List<Op>(), frees = List<Op>()
    for page in first..end {
      entry: Text = ["empty", "p{page}:ro", "x"][@rng.below(3)]
      if @rng.chance(0.1) { @world.ops.push(:write(leaf, @mapped[page], "empty")) }
      @world.ops.push(:write(leaf, @mapped[page], entry))
      is_leaves_only = @rng.chance(0.5)
      flushes.push(@flush(@path + [@mapped[page]], is_leaves_only))
      if entry == "empty" { frees.push(:free("p{page}")) }
    }

    @world.ops.push(:barrier)
    @world.ops.append(flushes + [Op.wait] + frees + [Op.check])
  }
}

// Unlinks a table, flushes all its addresses at once or each page by itself, and frees it.
fn Maker.unlink_table(edit self) {
  level = @rng.between(1, @path.size)
  @world.ops.append([:write("t{level}", @path[level - 1], "empty"), :barrier])
  if @rng.chance(0.3) {
    @world.ops.push(@flush(@path[..level]))
  } else {
    @world.ops.append([@flush(@path + [@mapped[0]]), :wait])
    @world.ops.append(@mapped[1..].map(index => @flush(@path + [index], true)))
  }

  @world.ops.append([:wait, :free("t{level + 1}")])
}

// Moves the pages to another frame, a few at a time or all at once.
fn Maker.move_pages(edit self) {
  leaf = "t{@path.size + 1}"
  for batch in (copy @mapped).chunks([1, 3, @mapped.size][@rng.below(3)]) {
    is_leaves_only = @rng.chance(0.5)
    @world.ops.append(batch.map(index => Op.write(leaf, index, "empty")) + [Op.barrier])
    @world.ops.append(batch.map(index => @flush(@path + [index], is_leaves_only)) + [Op.wait])
    @world.ops.append(batch.map(index => Op.write(leaf, index, "x")))
  }
}

// Unlinks a table, and puts a large page in its place.
fn Maker.collapse_table(edit self) {
  @unlink_table()
  :write(name, index, _) = copy @world.ops[0] else panic("it begins with the unlinking")
  @world.ops.push(:write(name, index, "x"))
}

// Fills a table that held junk, and puts it in the leaf table's place.
fn Maker.move_table(edit self) {
  level = @path.size + 1
  @world.tables.push(Table { name: "fresh", level, entries: @mapped.map(_ => "junk") })
  for page in 0..@mapped.size { @world.ops.push(:write("fresh", page, "p{page}")) }

  (parent, index) = ("t{level - 1}", @path[level - 2])
  link = Op.write(parent, index, "fresh")
  shootdown: List<Op> = [:barrier, @flush(@path), :wait]
  if @rng.chance(0.5) {
    @world.ops.push(:write(parent, index, "empty"))
    @world.ops.append(shootdown + [link])
  } else {
    @world.ops.append([:barrier, link])
    @world.ops.append(shootdown)
  }

  @world.ops.push(:free("t{level}"))
}

fn Maker.random_address(edit self) -> List<Int> {
  var address = @path + [@mapped[@rng.below(@mapped.size)]]
  if @rng.chance(0.5) { address.truncate(@rng.between(0, address.size)) }

  // An index that loses one bit is still in its table.
  if not address.is_empty() and @rng.chance(0.3) {
    address[@rng.below(address.size)] &= ~(1 << @rng.below(9))
  }

  address
}

fn Maker.random_op(edit self) -> Op {
  if @rng.chance(0.06) {
    return if @rng.chance(0.5) { :barrier } else { :wait }
  }

  if @rng.chance(0.5) {
    (address, is_leaves_only) = (@random_address(), @rng.chance(0.4))
    return @flush(address, is_leaves_only)
  }

  level = @rng.between(1, @path.size + 1)
  name = "{if level > 1 and @rng.chance(0.5) { "s" } else { "t" }}{level}"
  index = @path.get(level - 1) else @mapped[@rng.below(@mapped.size)]
  if @rng.chance(0.01) { return :write(name, index, "junk") }
  if level <= @path.size and @rng.chance(0.6) {
    return :write(name, index, "{["s", "t"][@rng.below(2)]}{level + 1}")
  }

  :write(name, index, ["empty", "x", "x:ro", "y"][@rng.below(4)])
}

// Barriers and waits are few, so a slip is aimed at them and at what stands beside them.
fn Maker.slip(edit self) {
  var positions = List.filled_by(@world.ops.size, position => position)
  if @rng.chance(0.6) {
    positions.retain(position => {
      position == 0 or @world.ops[position - 1..=position].any(op => op is :barrier | :wait)
    })
  }

  position = positions[@rng.below(positions.size)]
  @slip_at(position)
}

fn Maker.slip_at(edit self, position: Int) {
  if (copy @world.ops[position]) is :flush(address, is_leaves_only, cores) and @rng.chance(0.6) {
    other_address = @random_address()
    @world.ops[position] = if @rng.chance(0.5) {
      :flush(address, not is_leaves_only, cores)
    } else {
      @flush(other_address)
    }
  } else if @rng.chance(0.3) {
    op = if @rng.chance(0.3) { Op.check } else { @random_op() }
    @world.ops.insert(position, op)
  } else if position > 0 and @rng.chance(0.5) {
    @world.ops.swap(position - 1, position)
  } else {
    _ = @world.ops.remove(position)
  }
}

// Leaves one core out of one flush.
fn Maker.miss_core(edit self) {
  missed = if @rng.chance(0.5) { @world.cores } else { @rng.between(1, @world.cores) }
  positions = List
    .filled_by(@world.ops.size, position => position)
    .filter(position => @world.ops[position] is :flush(_, _, _))
  position = positions[@rng.below(positions.size)]
  if edit @world.ops[position] is :flush(_, _, cores) { cores.retain(core => core != missed) }
}

fn Maker.finished(self) -> World {
  World { ..@world, ops: worlds.without_dead_pages(@world.ops) }
}

// Returns a safe update of a few hundred pages, one at a time, with a check after each.
pub fn random_checked_update(seed: u64) -> World {
  var maker = Maker.new(seed, most_pages: 400)

  // Only one address is flushed for each page, so no other may lead to it.
  for edit each_table in maker.world.tables {
    kept = maker.path.get(each_table.level - 1) else continue
    for index, edit entry in each_table.entries {
      if index != kept and entry.starts_with("t") { entry = "empty" }
    }
  }

  leaf = "t{maker.path.size + 1}"
  (kind, is_leaves_only) = (maker.rng.below(3), maker.rng.chance(0.5))
  for page, index in copy maker.mapped {
    maker.world.ops.append([
      :write(leaf, index, if kind == 0 { "p{page}:ro" } else { "empty" }),
      :barrier,
    ])
    first = maker.rng.between(1, 2)
    rest = List.filled_by(maker.world.cores, core => core + 1).filter(core => core != first)
    for cores in [rest, [first]] {
      maker.world.ops.append([:flush(dotted(maker.path + [index]), is_leaves_only, cores), :wait])
    }

    if kind == 1 { maker.world.ops.push(:free("p{page}")) }
    if kind == 2 { maker.world.ops.push(:write(leaf, index, "x")) }
    maker.world.ops.push(:check)
  }

  maker.finished()
}
