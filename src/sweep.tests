// A second model of the machine, for worlds of a real size. Like the first, it shares nothing with
// the program. It doesn't search. It goes through the ops once for each core, keeps every way in
// which that core could have come by a link, and adds up the steps that each way can't do without.
//
// It takes for granted that only one core needs to walk, so report.tests holds it against the
// first.
import ./model { Op, World }

data Place { name: Text, index: Int }
data Link { address: List<Int>, entry: Text }

// How a core came by a link. `landed` says how many of the writes since the last barrier it had to
// see in each place. `put_off` has the flushes that it hasn't had a chance to carry out, because
// each would have dropped every link that the walk has had since it was sent.
data Way { landed: List<(Place, Int)> = [], put_off: List<Int> = [] }

// The length of the shortest traces, and the report's first line for each, without its core.
data Nearest { length: Int, deeds: Set<Text> }

// The same for all the cores, with whole lines.
pub data Shortest { length: Int, headlines: Set<Text> }

// `values` has what each place held at the last barrier, and then what has been written to it. A
// place that has always been empty is left out.
type Sweep {
  world: World,
  sent: List<Int>,  // the positions of the flushes that are sent to this core
  values: Map<Text, Map<Int, List<Text>>>,
  ways: Map<Link, List<Way>>,
  next: Int = 0,
  freed: Set<Text> = Set(),
  forced_steps: Int = 0,  // those that any trace takes to bring the kernel here
  unlanded: Int = 0,      // the steps that the next barrier will force
  undelivered: Int = 0,   // and the next wait
  nearest: Nearest? = none,
}

fn Sweep.new(world: World, sent: [Int]) -> Sweep {
  var values = Map<Text, Map<Int, List<Text>>>()
  for each_table in world.tables {
    edit places = values.get_or_insert(each_table.name, Map())
    for index, entry in each_table.entries {
      if entry != "empty" { places[index] = [entry] }
    }
  }

  var ways = Map<Link, List<Way>>()
  ways[Link { address: [], entry: world.tables[0].name }] = [Way {}]
  Sweep { world, sent, values, ways }
}

// Makes every read and access that the core can while the kernel stands where it is.
fn Sweep.walk(edit self) {
  var level = 0
  loop {
    links = @ways.filter_map((link, _) => if link.address.size == level { copy link } else { none })
    if links.is_empty() and @ways.all((link, _) => link.address.size < level) { return }
    for link in links { @use_link(link) }
    level += 1
  }
}

fn Sweep.use_link(edit self, link: Link) {
  ways = copy (@ways.get(link) else panic("the core has the link"))
  if @misdeed(link) is some(deed) {
    for way in ways { @note(link, way, deed) }
  }

  places = copy (@values.get(link.entry) else return)
  for index, values in places {
    for count, entry in values {
      if entry == "empty" { continue }
      for way in ways {
        var further = copy way
        if count > 0 {
          further.landed.push((Place { name: link.entry, index }, count))
        }

        if entry == "junk" {
          @note(link, further, "follows junk in {link.entry}[{index}]")
          continue
        }

        found = Link { address: link.address + [index], entry }
        further.put_off.retain(position => @drops(position, found))
        @ways.get_or_insert(found, []).push_unique(further)
      }
    }
  }
}

fn Sweep.misdeed(self, link: Link) -> Text? {
  page = link.entry.cut(':').0
  if @freed.has(page) {
    if @values.has(page) { return "walks through the freed table {page}" }
    return "accesses the freed frame {page}"
  }

  if @next < @world.ops.size and @world.ops[@next] is not :check { return none }
  var current: Str = @world.tables[0].name
  for index in link.address { current = @written(current, index) else "empty" }
  if current == link.entry or current == page { return none }
  "uses a stale entry, which leads from {dotted(link.address)} to {link.entry}"
}

fn Sweep.written(self, name: Str, index: Int) -> Str? {
  (try (try (try @values.get(name)).get(index)).last())[..]
}

pub fn dotted(address: [Int]) -> Text { address.map(index => "{index}").join(".") }

fn Sweep.drops(self, position: Int, link: Link) -> Bool {
  :flush(flushed, is_leaves_only, _) = @world.ops[position] else panic("it's a flush")
  if link.address.is_empty() or (is_leaves_only and @values.has(link.entry)) { return false }
  if flushed == "all" { return true }
  for level, digits in flushed.split('.') {
    if link.address.get(level) is some(index) and digits.to_int() != index { return false }
  }

  true
}

fn Sweep.note(edit self, link: Link, way: Way, deed: Str) {
  length = @forced_steps + way.landed.sum(((_, count)) => count) + link.address.size + 1
  if edit @nearest is some(known) and known.length <= length {
    if known.length == length { known.deeds.add(deed) }
  } else {
    @nearest = Nearest { length, deeds: Set.of([copy deed]) }
  }
}

fn Sweep.run(edit self, op: Op) {
  match op {
    :write(name, index, entry) => {
      @values.get_or_insert(name, Map()).get_or_insert(index, ["empty"]).push(entry)
      @unlanded += 1
    }
    :barrier => {
      @forced_steps += replace(edit @unlanded, 0)
      for _, edit places in @values {
        for _, edit values in places { values.remove_range(0, values.size - 1) }
      }

      for _, edit ways in @ways {
        ways = Set.of(ways.map(way => Way { put_off: way.put_off })).keys()
      }
    }
    :flush(_, _, cores) => {
      @undelivered += cores.size
      for link in @ways.keys() {
        if not (@sent.has(@next) and @drops(@next, link)) { continue }
        for edit way in @ways.get_or_insert(link, []) { way.put_off.push(@next) }
      }
    }
    :wait => {
      @forced_steps += replace(edit @undelivered, 0)
      for _, edit ways in @ways { ways.retain(way => way.put_off.is_empty()) }
      @ways.retain((_, ways) => not ways.is_empty())
    }
    :free(name) => { @freed.add(name) }
    :check => {}
  }

  @forced_steps += 1
  @next += 1
}

fn swept(world: World, sent: [Int]) -> Sweep {
  var sweep = Sweep.new(world, sent)
  sweep.walk()
  for op in world.ops {
    sweep.run(op)
    if sweep.nearest is some(known) and known.length <= sweep.forced_steps { break }
    sweep.walk()
  }

  sweep
}

// Returns none if the world is safe.
pub fn shortest_traces(world: World) -> Shortest? {
  var sweeps = Map<List<Int>, Sweep>(), found = List<(Int, Text)>()
  for core in 1..=world.cores {
    sent = List
      .filled_by(world.ops.size, position => position)
      .filter(position => world.ops[position] is :flush(_, _, cores) and cores.has(core))
    nearest = sweeps.get_or_insert_by(sent, () => swept(world, sent)).nearest else continue
    for deed in nearest.deeds { found.push((nearest.length, "unsafe: core {core} {deed}")) }
  }

  length = try found.map(trace => trace.0).min()
  headlines = Set.of(found.filter(trace => trace.0 == length).map(trace => trace.1))
  Shortest { length, headlines }
}
