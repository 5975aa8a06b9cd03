// Makes random worlds for the model. Each update is a correct one with random damage, since a
// wholly random sequence is nearly always unsafe in a dull way.
import random { Rng }
import ./model { Op, Table, World }

// The model's states multiply with each core, so a world with more cores has fewer levels.
pub fn random_world(seed: u64) -> World {
  var rng = random.new(seed)
  cores = rng.between(1, 3)
  all_tables: List<(Text, Int)> = [("root", 1), ("a", 2), ("b", 2), ("c", 3), ("d", 3)]
  levels = if cores == 3 and rng.chance(0.2) { 2 } else { 4 - cores }
  var tables = all_tables
    .filter(((_, level)) => level <= levels)
    .map(((name, level)) => Table { name, level, entries: [] })

  for position in 0..tables.size {
    size = rng.between(1, if cores == 1 { 3 } else if cores == 3 and levels == 2 { 1 } else { 2 })
    is_fresh = tables[position].name is "b" | "d"
    for _ in 0..size {
      entry = if is_fresh and rng.chance(0.3) {
        "junk"
      } else {
        random_entry(edit rng, tables, position, ["a", "c"])
      }

      tables[position].entries.push(entry)
    }
  }

  var ops = List<Op>()
  for _ in 0..rng.between(1, 2) { ops.append(random_update(edit rng, cores, tables)) }
  for position in 1..ops.size {
    if rng.chance(0.06) { ops.swap(position - 1, position) }
  }

  World { cores, tables, ops: without_dead_pages(ops) }
}

// Returns an entry for the table at this position, which may lead to one of the named tables.
fn random_entry(edit rng: Rng, tables: [Table], position: Int, names: [Str]) -> Text {
  children = tables.filter(t => t.level == tables[position].level + 1 and names.has(t.name))
  if rng.choice(children) is some(child) and rng.chance(0.65) { return child.name }
  ["empty", "empty", "x", "x", "x:ro", "y"][rng.below(6)]
}

fn random_update(edit rng: Rng, cores: Int, tables: [Table]) -> List<Op> {
  var ops = List<Op>(), overwritten = ""
  for _ in 0..rng.between(1, 2) {
    position = if rng.chance(0.3) { 0 } else { rng.below(tables.size) }
    index = rng.below(tables[position].entries.size)
    entry = if rng.chance(0.3) {
      "empty"
    } else {
      random_entry(edit rng, tables, position, ["a", "b", "c", "d"])
    }

    ops.push(:write(tables[position].name, index, entry))
    overwritten = tables[position].entries[index].cut(':').0
  }

  if rng.chance(0.85) { ops.push(:barrier) }

  // The last core is left out most often, since it's only in a trace if the others are all flushed.
  var targets = List.filled_by(cores, index => index + 1)
  if cores > 1 and rng.chance(0.5) { _ = targets.remove(max(rng.below(cores), rng.below(cores))) }
  for _ in 0..rng.between(1, 2) {
    ops.push(random_flush(edit rng, targets, tables))
    if rng.chance(0.3) { targets = [rng.between(1, cores)] }
  }

  if rng.chance(0.85) { ops.push(:wait) }
  if rng.chance(0.25) { ops.push(:check) }
  if overwritten is not "empty" | "junk" and rng.chance(0.5) { ops.push(:free(overwritten)) }
  ops
}

fn random_flush(edit rng: Rng, targets: [Int], tables: [Table]) -> Op {
  var indexes = List<Text>()
  for each_table in tables.filter(t => t.name is "root" | "a" | "c") {
    if rng.chance(0.35) { break }
    indexes.push("{rng.below(each_table.entries.size)}")
  }

  :flush(if indexes.is_empty() { "all" } else { indexes.join(".") }, rng.chance(0.3), targets)
}

// A scenario can't write to a page that it has freed, or free it again.
pub fn without_dead_pages(ops: [Op]) -> List<Op> {
  var kept = List<Op>()
  for op in ops {
    if op is :write(name, _, _) | :free(name) and kept.has(:free(name)) { continue }
    kept.push(op)
  }

  kept
}
