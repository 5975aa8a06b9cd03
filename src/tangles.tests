// Makes random scenarios that are too large for the model, and small enough for the plain search.
// They favor what the search's groups could get wrong: many steps under way at once, entries that
// are written again and again, and several ways to come by the same link.
import random { Rng }
import ./parse
import ./scenario { Scenario }

// Each level has two tables, such as a2 and b2, apart from the root, which is a1.
type Maker { rng: Rng, cores: Int, levels: Int, entries: Int, junk_chance: F64 }

pub fn random_scenario(seed: u64) -> Scenario { parse.scenario_from(random_text(seed)) }

pub fn random_text(seed: u64) -> Text {
  var rng = random.new(seed)
  (cores, levels, entries) = (rng.between(1, 4), rng.between(1, 4), rng.between(1, 2))
  junk_chance = if rng.chance(0.2) { 0.1 } else { 0.0 }
  var maker = Maker { rng, cores, levels, entries, junk_chance }
  maker.declarations() + maker.sequence()
}

fn Maker.declarations(edit self) -> Text {
  var text = "cores {@cores}\nframes x y\n"
  for level in 1..=@levels {
    for name in ["a", "b"].first_items(min(level, 2)) {
      entries = List.filled_by(@entries, _ => @entry(level))
      text.add("table {name}{level} level {level} = {entries.join(" ")}\n")
    }
  }

  // Tables that nothing leads to make an address longer, which moves the flags across a word's end.
  if @rng.chance(0.3) {
    for level in @levels + 1..=@rng.between(36, 60) {
      text.add("table pad{level} level {level} = empty empty\n")
    }
  }

  text
}

fn Maker.sequence(edit self) -> Text {
  var text = ""
  write_chance = 0.2 + 0.5 * @rng.float()
  for _ in 0..@rng.between(0, 14) {
    line: Text = if @rng.chance(write_chance) {
      level = @rng.between(1, @levels)
      "write {@table_at(level)}[{@rng.below(@entries)}] = {@entry(level)}"
    } else if @rng.chance(0.55) {
      @flush()
    } else {
      ["barrier", "barrier", "barrier", "wait", "wait", "wait", "wait", "check"][@rng.below(8)]
    }

    text.add("{line}\n")
  }

  if @rng.chance(0.6) { text.add("barrier\nflush all\nwait\n") }
  if @rng.chance(0.3) {
    text.add("free {["x", "y", @table_at(@levels)][@rng.below(3)]}\n")
  }

  text
}

fn Maker.table_at(edit self, level: Int) -> Text {
  if level > 1 and @rng.chance(0.5) { "b{level}" } else { "a{level}" }
}

fn Maker.entry(edit self, level: Int) -> Text {
  if @rng.chance(@junk_chance) { return "junk" }
  if level < @levels and @rng.chance(0.75) { return @table_at(level + 1) }
  ["empty", "x", "x", "x", "x:ro", "y"][@rng.below(6)]
}

fn Maker.flush(edit self) -> Text {
  indexes = List.filled_by(@rng.between(0, @levels), _ => "{@rng.below(@entries)}")
  var line = "flush {if indexes.is_empty() { "all" } else { indexes.join(".") }}"
  if @rng.chance(0.4) { line.add(" leaves") }
  if @rng.chance(0.3) {
    line.add(" on {@rng.between(1, @cores)} {@rng.between(1, @cores)}")
  }

  line
}

// An update whose last instruction frees a page that's still mapped, and the length of its trace.
pub data Pile { scenario: Scenario, trace_size: Size }

// Piles up writes to the entries of one path, so that a walk has a great many ways to each link.
pub fn random_pile(seed: u64, most_writes: Int) -> Pile {
  var rng = random.new(seed)
  levels = rng.between(1, 4)
  var declarations = "cores 1\nframes x t{levels + 1}\n", lines = List<Text>()
  for level in 1..=levels { declarations.add("table t{level} level {level} = empty\n") }

  // A path that's written from the bottom up opens all of its ways at once.
  var written = List.filled_by(rng.between(0, most_writes), _ => rng.between(1, levels))
  if rng.chance(0.5) { written.sort_by(level => -level) }
  for level in written {
    entry: Text = if rng.chance(0.7) {
      "t{level + 1}"
    } else if rng.chance(0.5) {
      "x"
    } else {
      "empty"
    }

    lines.push("write t{level}[0] = {entry}")
  }

  others: List<Text> = ["flush 0", "flush 0 leaves", "barrier", "wait"]
  for _ in 0..rng.between(0, 6) {
    at = rng.between(0, lines.size)
    lines.insert(at, others[rng.below(others.size)])
  }

  for level in 1..=levels { lines.push("write t{level}[0] = t{level + 1}") }
  reads = rng.between(0, levels)
  lines.append(["barrier", "flush all", "wait", "free t{reads + 1}"])

  // Each write has to land, and each flush to be carried out, before the page is freed and used.
  delayed = lines.count(line => line.starts_with("write") or line.starts_with("flush"))
  Pile {
    scenario: parse.scenario_from(declarations + lines.join("\n")),
    trace_size: lines.size + delayed + reads + 1,
  }
}

// Returns a safe update that gives a walk many unrelated ways to one frame. Each level below the
// root has as many tables, and the root is switched among them. Each is itself switched among
// `forks` of the next level's, so with more than one, the ways multiply at each level.
pub fn random_maze(seed: u64, most_tables: Int, most_levels: Int, forks: Int) -> Scenario {
  var rng = random.new(seed)
  (tables, levels) = (rng.between(2, most_tables), rng.between(2, most_levels))
  var declarations = "cores 2\nframes x\ntable root level 1 = empty\n", lines = List<Text>()
  for level in 2..=levels {
    for i in 0..tables {
      declarations.add("table t{level}_{i} level {level} = empty\n")
      for fork in 0..forks {
        entry: Text = if level == levels { "x" } else { "t{level + 1}_{(i + fork) % tables}" }
        lines.push("write t{level}_{i}[0] = {entry}")
      }
    }
  }

  for i in 0..tables { lines.push("write root[0] = t2_{i}") }
  if rng.chance(0.5) { rng.shuffle(edit lines) }
  parse.scenario_from("{declarations}{lines.join("\n")}\nbarrier\nflush all\nwait")
}

// Returns tables whose entries all lead to the next, so that there are a great many links, and an
// update that has up to a thousand writes and flushes under way.
pub fn random_funnel(seed: u64) -> Scenario {
  var rng = random.new(seed)
  (levels, entries) = (rng.between(1, 4), [1, 8, 64, 2000][rng.below(4)])
  var text = "cores 2\nframes t{levels + 2}\ntable t1 level 1 = {["empty", "t2"][rng.below(2)]}\n"
  for level in 2..=levels + 1 {
    text.add("table t{level} level {level} ={" t{level + 1}".repeat(entries)}\n")
  }

  for _ in 0..rng.between(1, 4) {
    level = rng.between(1, levels + 1)
    line: Text = if rng.chance(0.6) { "write t{level}[0] = t{level + 1}" } else { "flush 0" }
    text.add("{line}\n".repeat(rng.between(0, 250)))
    if rng.chance(0.3) { text.add(["barrier\n", "wait\n"][rng.below(2)]) }
  }

  parse.scenario_from("{text}write t1[0] = t2")
}

// Returns a tangle whose flushes are sent to one core at a time, in any order. Now and then one is
// left out, changed, or moved past the next line.
pub fn random_shootdown(seed: u64) -> Scenario {
  var rng = random.new(seed), lines = List<Text>()
  cores = random_scenario(seed).cores
  for line in random_text(seed).lines() {
    if not line.starts_with("flush") {
      is_early = lines.last() is some(last) and last.starts_with("flush") and rng.chance(0.2)
      lines.insert(lines.size - Int(is_early), line)
      continue
    }

    var sent = List<Text>()
    for core in 1..=cores {
      flush: Text = if rng.chance(0.05) {
        ["flush 0", "flush all leaves"][rng.below(2)]
      } else {
        line.cut_text(" on").0
      }

      if rng.chance(0.95) { sent.push("{flush} on {core}") }
    }

    rng.shuffle(edit sent)
    lines.append(sent)
  }

  parse.scenario_from(lines.join("\n"))
}
