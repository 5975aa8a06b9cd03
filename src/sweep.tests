// A second model of the machine, for worlds of a real size. Like the first, it shares nothing with
// the program. It doesn't search. It goes through the ops once for each core, keeps every way in
// which that core could have come by a link, and adds up the steps that each way can't do without.
//
// For conflicts it does the same for every two walks to one address, which may share their first
// reads.
//
// It takes for granted that only one core needs to walk, so report.tests holds it against the
// first.
import ./model { Op, World }

data Place { name: Text, index: Int }
pub data Link { address: List<Int>, entry: Text }

// How a core came by a link. `landed` has the writes since the last barrier that had to land.
// `put_off` has the flushes that the core hasn't had a chance to
// carry out, because each would have dropped every link that the walk has had since it was sent.
// Both are positions of ops.
pub data Way { landed: List<Int> = [], put_off: List<Int> = [] }

// Returns whether this way has all of the other's states.
pub fn Way.covers(self, other: Way) -> Bool {
  @landed.all(write => other.landed.has(write)) and @put_off.all(flush => other.put_off.has(flush))
}

// A core holds a link while the kernel stands before the op `next`. That takes `fewest_steps`, and
// one more for each write that has to land.
pub data Situation { core: Int, next: Int, link: Link, fewest_steps: Int }

// Where two walks have got to, and how many reads that took.
data Pair { one: Link, other: Link, reads: Int }

// The length of the shortest traces, and the report's first line for each, without its core.
data Nearest { length: Int, deeds: Set<Text> }

// The same for all the cores, with whole lines.
pub data Shortest { length: Int, headlines: Set<Text> }

// `shortest` is none if the world is safe. `ways` is right as far as the first violation, and
// leaves out each core that's sent the same flushes as an earlier one.
pub data Answer { shortest: Shortest?, ways: Map<Situation, List<Way>> }

// `values` has what each place held at the last barrier, and then what has been written to it. A
// place that has always been empty is left out.
type Sweep {
  world: World,
  sent: List<Int>,  // the positions of the flushes that are sent to this core
  values: Map<Text, Map<Int, List<Text>>>,
  ways: Map<Link, List<Way>>,
  pairs: Map<Pair, List<Way>>,
  next: Int = 0,
  unlanded: Map<Place, List<Int>> = Map(),  // the writes that the next barrier will force to land
  freed: Set<Text> = Set(),
  forced_steps: Int = 0,  // those that any trace takes to bring the kernel here
  undelivered: Int = 0,   // the steps that the next wait will force
  nearest: Nearest? = none,
}

fn Sweep.new(world: World, sent: [Int]) -> Sweep {
  var values = Map<Text, Map<Int, List<Text>>>()
  for each_table in world.tables {
    edit places = values.get_or_insert(each_table.name, Map())
    for index, entry in each_table.entries {
      if entry != "empty" { places[index] = [entry] }
    }
  }

  var ways = Map<Link, List<Way>>()
  var pairs = Map<Pair, List<Way>>()
  root = Link { address: [], entry: world.tables[0].name }
  ways[root] = [Way {}]
  if not world.forbidden.is_empty() { pairs[Pair { one: root, other: root, reads: 0 }] = [Way {}] }
  Sweep { world, sent, values, ways, pairs }
}

// Makes every read and access that the core can while the kernel stands where it is.
fn Sweep.walk(edit self) {
  var level = 0
  loop {
    links = @ways.filter_map((link, _) => if link.address.size == level { copy link } else { none })
    if links.is_empty() and @ways.all((link, _) => link.address.size < level) { return }
    for link in links { @use_link(link) }
    level += 1
  }
}

fn Sweep.use_link(edit self, link: Link) {
  ways = copy (@ways.get(link) else panic("the core has the link"))
  if @misdeed(link) is some(deed) {
    for way in ways { @note(link, way, deed) }
  }

  places = copy (@values.get(link.entry) else return)
  for index, values in places {
    for count, entry in values {
      if entry == "empty" { continue }
      for way in ways {
        var further = copy way
        if @unlanded.get(Place { name: link.entry, index }) is some(writes) {
          further.landed.extend(writes[..count])
        }

        if entry == "junk" {
          @note(link, further, "follows junk in {link.entry}[{index}]")
          continue
        }

        found = Link { address: link.address + [index], entry }
        further.put_off.retain(position => @drops(position, found))
        @ways.get_or_insert(found, []).push_unique(further)
      }
    }
  }
}

fn Sweep.walk_pairs(edit self) {
  var reads = 0
  while @pairs.any((pair, _) => pair.reads >= reads) {
    for pair in @pairs.keys().filter(pair => pair.reads == reads) {
      for way in copy (@pairs.get(pair) else panic("it's a key")) {
        @read_beside(pair.one, pair.other, way, reads + 1)
        if pair.one != pair.other { @read_beside(pair.other, pair.one, way, reads + 1) }
      }
    }

    reads += 1
  }
}

// Makes each read from `link`, while the core keeps `kept`. Two walks at one link may both move on.
fn Sweep.read_beside(edit self, link: Link, kept: Link, way: Way, reads: Int) {
  places = @values.get(link.entry) else return
  cells: List<(Int, List<Text>)> = if kept.address.get(link.address.size) is some(index) {
    [(index, copy (places.get(index) else return))]
  } else {
    places.map((index, values) => (index, copy values))
  }

  for (index, values) in cells {
    writes = copy (@unlanded.get(Place { name: link.entry, index }) else List<Int>())
    landed = writes.count(write => way.landed.has(write))
    for count in landed..values.size {
      if values[count] is "empty" | "junk" { continue }
      found = Link { address: link.address + [index], entry: values[count] }
      further = Way { landed: way.landed + writes[landed..count], put_off: way.put_off }
      if link == kept { @add_pair(found, found, further, reads) }
      @add_pair(found, kept, further, reads)
      if @is_conflict(found, kept) {
        pair = "from {dotted(kept.address)} to {kept.entry} and from {dotted(found.address)} to {found.entry}"
        @note_length(@forced_steps + further.landed.size + reads, "{conflict_deed}, {pair}")
      }
    }
  }
}

fn Sweep.add_pair(edit self, one: Link, other: Link, take way: Way, reads: Int) {
  way.put_off.retain(position => @drops(position, one) or @drops(position, other))
  pair = if (one.address.size, one.entry[..]) <= (other.address.size, other.entry[..]) {
    Pair { one, other, reads }
  } else {
    Pair { one: other, other: one, reads }
  }

  edit ways = @pairs.get_or_insert(pair, [])
  if ways.any(known => known.covers(way)) { return }
  ways.retain(known => not way.covers(known))
  ways.push(way)
}

const conflict_deed = "holds conflicting translations"

fn Sweep.is_conflict(self, one: Link, other: Link) -> Bool {
  if @values.has(one.entry) or @values.has(other.entry) { return false }
  if one.address != other.address { return @world.forbidden.has("resize") }
  one.entry.cut(':').0 != other.entry.cut(':').0 and @world.forbidden.has("remap")
}

fn Sweep.misdeed(self, link: Link) -> Text? {
  page = link.entry.cut(':').0
  if @freed.has(page) {
    if @values.has(page) { return "walks through the freed table {page}" }
    return "accesses the freed frame {page}"
  }

  if @next < @world.ops.size and @world.ops[@next] is not :check { return none }
  var current: Str = @world.tables[0].name
  for index in link.address { current = @written(current, index) else "empty" }
  if current == link.entry or current == page { return none }
  "uses a stale entry, which leads from {dotted(link.address)} to {link.entry}"
}

fn Sweep.written(self, name: Str, index: Int) -> Str? {
  (try (try (try @values.get(name)).get(index)).last())[..]
}

pub fn dotted(address: [Int]) -> Text { address.map(index => "{index}").join(".") }

fn Sweep.drops(self, position: Int, link: Link) -> Bool {
  :flush(flushed, is_leaves_only, _) = @world.ops[position] else panic("it's a flush")
  if link.address.is_empty() or (is_leaves_only and @values.has(link.entry)) { return false }
  if flushed == "all" { return true }
  for level, digits in flushed.split('.') {
    if link.address.get(level) is some(index) and digits.to_int() != index { return false }
  }

  true
}

fn Sweep.note(edit self, link: Link, way: Way, deed: Str) {
  @note_length(@forced_steps + way.landed.size + link.address.size + 1, deed)
}

fn Sweep.note_length(edit self, length: Int, deed: Str) {
  if edit @nearest is some(known) and known.length <= length {
    if known.length == length { known.deeds.add(deed) }
  } else {
    @nearest = Nearest { length, deeds: Set.of([copy deed]) }
  }
}

fn Sweep.run(edit self, op: Op) {
  match op {
    :write(name, index, entry) => {
      @values.get_or_insert(name, Map()).get_or_insert(index, ["empty"]).push(entry)
      @unlanded.get_or_insert(Place { name, index }, []).push(@next)
    }
    :barrier => {
      @forced_steps += replace(edit @unlanded, Map()).values().sum(writes => writes.size)
      for _, edit places in @values {
        for _, edit values in places { values.remove_range(0, values.size - 1) }
      }

      for _, edit ways in @ways {
        ways = Set.of(ways.map(way => Way { put_off: way.put_off })).keys()
      }

      for _, edit ways in @pairs { ways = ways.map(way => Way { put_off: way.put_off }) }
    }
    :flush(_, _, cores) => {
      @undelivered += cores.size
      for link in @ways.keys() {
        if not (@sent.has(@next) and @drops(@next, link)) { continue }
        for edit way in @ways.get_or_insert(link, []) { way.put_off.push(@next) }
      }

      for pair in @pairs.keys() {
        if not (@sent.has(@next) and (@drops(@next, pair.one) or @drops(@next, pair.other))) {
          continue
        }

        for edit way in @pairs.get_or_insert(pair, []) { way.put_off.push(@next) }
      }
    }
    :wait => {
      @forced_steps += replace(edit @undelivered, 0)
      for _, edit ways in @ways { ways.retain(way => way.put_off.is_empty()) }
      @ways.retain((_, ways) => not ways.is_empty())
      for _, edit ways in @pairs { ways.retain(way => way.put_off.is_empty()) }
      @pairs.retain((_, ways) => not ways.is_empty())
    }
    :free(name) => { @freed.add(name) }
    :check => {}
  }

  @forced_steps += 1
  @next += 1
}

fn nearest_for(
  world: World,
  core: Int,
  sent: [Int],
  edit all_ways: Map<Situation, List<Way>>,
) -> Nearest? {
  var sweep = Sweep.new(world, sent)
  while sweep.forced_steps < (sweep.nearest?.length else Int.max_value()) {
    sweep.walk()
    sweep.walk_pairs()
    for link, ways in sweep.ways {
      fewest_steps = sweep.forced_steps + link.address.size
      all_ways[Situation { core, next: sweep.next, link, fewest_steps }] = ways
    }

    op = world.ops.get(sweep.next) else break
    sweep.run(op)
  }

  sweep.nearest
}

pub fn answer(world: World) -> Answer {
  var sweeps = Map<List<Int>, Nearest?>(), found = List<(Int, Text)>()
  var ways = Map<Situation, List<Way>>()
  for core in 1..=world.cores {
    sent = List
      .filled_by(world.ops.size, position => position)
      .filter(position => world.ops[position] is :flush(_, _, cores) and cores.has(core))
    nearest =
      sweeps.get_or_insert_by(sent, () => nearest_for(world, core, sent, edit ways)) else continue
    for deed in nearest.deeds { found.push((nearest.length, "unsafe: core {core} {deed}")) }
  }

  Answer { shortest: shortest_of(found), ways }
}

fn shortest_of(traces: [(Int, Text)]) -> Shortest? {
  length = try traces.map(found => found.0).min()
  tied = traces.filter(found => found.0 == length).map(found => found.1)

  // A conflict loses a tie to any other violation.
  others = tied.filter(headline => not headline.contains(conflict_deed))
  Shortest { length, headlines: Set.of(if others.is_empty() { tied } else { others }) }
}
