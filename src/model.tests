// A slow model of the machine, for tests. It shares nothing with the program, and takes no
// shortcut: every core walks, every core keeps all of its links, and any flush can happen at any
// time.
//
// An entry is the word that a scenario has for it, and an address is written with dots.

pub data Table { name: Text, level: Int, entries: List<Text> }

pub type Op =
  | write(name: Text, index: Int, entry: Text)
  | barrier
  | flush(address: Text, is_leaves_only: Bool, cores: List<Int>)
  | wait
  | check
  | free(name: Text)

// Cores are numbered from 1. This model can take three of them, and ten entries to a table.
pub data World {
  cores: Int,
  tables: List<Table>,
  ops: List<Op>,
  frames: List<Text> = ["x", "y"],
  forbidden: List<Text> = [],
}

// The ops come first, so that each one's line number is its position plus 1.
pub fn World.text(self) -> Text {
  tables = @tables.map(t => "table {t.name} level {t.level} = {t.entries.join(" ")}")
  lines = @ops.map(op => @op_text(op)) + tables
  forbid: Text = if @forbidden.is_empty() { "" } else { "forbid {@forbidden.join(" ")}\n" }
  "{lines.join("\n")}\ncores {@cores}\nframes {@frames.join(" ")}\n{forbid}"
}

fn World.op_text(self, op: Op) -> Text {
  match op {
    :write(name, index, entry) => "write {name}[{index}] = {entry}"
    :barrier => "barrier"
    :flush(address, is_leaves_only, cores) => {
      line = "flush {address}{if is_leaves_only { " leaves" } else { "" }}"

      // A flush that goes to every core can be written in two ways, and both get tried.
      if cores.size == @cores and not is_leaves_only { return line }
      "{line} on {cores.map(core => "{core}").join(" ")}"
    }
    :wait => "wait"
    :check => "check"
    :free(name) => "free {name}"
  }
}

// Each word is a set: of ops by their position, or of links by their position in `Model.links`.
// The arrays are indexed by a core's number.
data State { next: Int = 0, writes: u64 = 0, flushes: [u64; 4] = [0; 4], links: [u64; 4] = [1; 4] }

fn bit(position: Int) -> u64 { u64(1) << position }

type Move = run | land(Int) | flush(Int, Int) | read(Int, Int, Int) | access(Int, Int)

// `links` has each address and entry that any core has held. The first is the root's.
type Model { world: World, links: List<(Text, Text)> }

fn Model.new(world: World) -> Model { Model { world, links: [("", world.tables[0].name)] } }

fn Model.table_named(self, name: Str) -> read Table? {
  @world.tables.first_where(t => t.name == name)
}

// Returns an entry after all the writes before op `next`, apart from those that are `hidden`.
fn Model.entry(self, name: Str, index: Int, next: Int, hidden: u64) -> Str? {
  for position, op in reverse @world.ops[..next] {
    if op is :write(n, i, entry) and n == name and i == index and hidden & bit(position) == 0 {
      return entry
    }
  }

  (try (try @table_named(name)).entries.get(index))[..]
}

fn Model.moves(self, state: State) -> List<Move> {
  var moves = List<Move>()
  if @world.ops.get(state.next) is some(op) {
    is_blocked = (op is :barrier and state.writes != 0)
      or (op is :wait and state.flushes.any(pending => pending != 0))
    if not is_blocked { moves.push(:run) }
  }

  for position, op in @world.ops {
    if op is :write(name, index, _) and state.writes & bit(position) != 0 {
      var is_oldest = true
      for earlier, other in @world.ops[..position] {
        is_same_entry = other is :write(n, i, _) and n == name and i == index
        if is_same_entry and state.writes & bit(earlier) != 0 { is_oldest = false }
      }

      if is_oldest { moves.push(:land(position)) }
    }

    for core in 1..=@world.cores {
      if state.flushes[core] & bit(position) != 0 { moves.push(:flush(core, position)) }
    }
  }

  for core in 1..=@world.cores {
    for id, (_, entry) in @links {
      if state.links[core] & bit(id) == 0 { continue }
      if @table_named(entry) is some(found) {
        for index in 0..found.entries.size { moves.push(:read(core, id, index)) }
      } else {
        moves.push(:access(core, id))
      }
    }
  }

  moves
}

// Returns the address and the entry that a read comes to.
fn Model.found(self, state: State, id: Int, index: Int) -> (Text, Text) {
  (address, name) = @links[id]
  entry = @entry(name, index, state.next, state.writes) else panic("the index is in the table")
  (if address == "" { "{index}" } else { "{address}.{index}" }, entry)
}

fn Model.after(edit self, state: State, move: Move) -> State {
  var next = state
  match move {
    :run => {
      op = @world.ops[state.next]
      if op is :write(_, _, _) { next.writes |= bit(state.next) }
      if op is :flush(_, _, cores) {
        for core in cores { next.flushes[core] |= bit(state.next) }
      }

      next.next += 1
    }
    :land(position) => next.writes &= ~bit(position)
    :flush(core, position) => {
      :flush(flushed, is_leaves_only, _) = @world.ops[position] else panic("it's a flush")
      next.flushes[core] &= ~bit(position)
      for id, (address, entry) in @links {
        if id == 0 or (is_leaves_only and @table_named(entry) is not none) { continue }

        // An index is one digit, so one address is inside another if its text begins with it.
        if flushed == "all" or flushed.starts_with(address) or address.starts_with(flushed) {
          next.links[core] &= ~bit(id)
        }
      }
    }
    :read(core, id, index) => {
      link = @found(state, id, index)
      if link.1 != "empty" {
        @links.push_unique(link)
        next.links[core] |= bit(@links.find(link) else panic("it was just added"))
      }
    }
    :access(_, _) => {}
  }

  next
}

// Returns the report's first line, if the move is a violation.
fn Model.violation(self, state: State, move: Move) -> Text? {
  (core, id) = match move {
    :read(c, link, _) | :access(c, link) => (c, link)
    else => return none
  }

  (address, entry) = @links[id]
  page = entry.cut(':').0
  if @world.ops[..state.next].any(op => op is :free(name) and name == page) {
    deed = if move is :access(_, _) {
      "accesses the freed frame"
    } else {
      "walks through the freed table"
    }

    return "unsafe: core {core} {deed} {page}"
  }

  if id != 0 and (state.next == @world.ops.size or @world.ops[state.next] is :check) {
    var current: Str = @world.tables[0].name
    for digit in address.bytes {
      if digit != '.' {
        current = @entry(current, Int(digit - '0'), state.next, 0) else "empty"
      }
    }

    if current != entry and current != page {
      return "unsafe: core {core} uses a stale entry, which leads from {address} to {entry}"
    }
  }

  if move is :read(_, _, index) and @found(state, id, index).1 == "junk" {
    return "unsafe: core {core} follows junk in {entry}[{index}]"
  }

  @conflict(state, move)
}

// Returns the report's first line, if the move gives its core a pair that's forbidden.
fn Model.conflict(self, state: State, move: Move) -> Text? {
  if @world.forbidden.is_empty() { return none }
  :read(core, id, index) = move else return none
  (address, entry) = @found(state, id, index)
  if entry is "empty" | "junk" or @table_named(entry) is not none { return none }

  for held_id, (held_address, held) in @links {
    if state.links[core] & bit(held_id) == 0 or @table_named(held) is not none { continue }
    is_remap = held_address == address and held.cut(':').0 != entry.cut(':').0
    is_resize = address.starts_with("{held_address}.") or held_address.starts_with("{address}.")
    if (is_remap and @world.forbidden.has("remap"))
        or (is_resize and @world.forbidden.has("resize")) {
      pair = "from {held_address} to {held} and from {address} to {entry}"
      return "unsafe: core {core} holds conflicting translations, {pair}"
    }
  }

  none
}

fn Model.describe(self, state: State, move: Move) -> Text {
  match move {
    :run => "kernel runs {@quoted(state.next)}"
    :land(position) => "memory shows {@quoted(position)}"
    :flush(core, position) => "core {core} carries out {@quoted(position)}"
    :read(core, id, index) => {
      (address, entry) = @found(state, id, index)
      "core {core} reads {@links[id].1}[{index}] for {address}, and finds {entry}"
    }
    :access(core, id) => "core {core} accesses {@links[id].1} at {@links[id].0}"
  }
}

fn Model.quoted(self, position: Int) -> Text {
  "line {position + 1}: {@world.op_text(@world.ops[position])}"
}

// Returns the length of a shortest trace, or none if the world is safe.
pub fn shortest_trace(world: World) -> Int? {
  var model = Model.new(world), seen = Set.of([State {}]), layer: List<State> = [State {}]
  var length = 1
  while not layer.is_empty() {
    var next_layer = List<State>()
    for state in layer {
      for move in model.moves(state) {
        if model.violation(state, move) is not none { return length }
        next = model.after(state, move)
        if seen.add(next) { next_layer.push(next) }
      }
    }

    layer = next_layer
    length += 1
  }

  none
}

// A report's first line, and its steps without their numbers.
pub data Printed { headline: Text, steps: List<Text> }

// Returns the shortest trace to a conflict that comes first in a tie, as if there were no other
// violation. Only one core walks, and only to one address, but it keeps all of its links.
pub fn first_conflict(world: World) -> Printed? {
  traces = List.filled_by(world.cores, index => first_conflict_of(world, index + 1))
  copy (try traces.filter_map(found => found).min_by(found => found.steps.size))
}

fn first_conflict_of(world: World, core: Int) -> Printed? {
  var model = Model.new(world), states: List<State> = [State {}]
  var parents = Map<State, (State, Move)>(), position = 0
  while states.get(position) is some(state) {
    for move in model.moves_in_order(state, core) {
      if model.conflict(state, move) is some(headline) {
        var steps: List<Text> = [model.describe(state, move)], later = state
        while parents.get(later) is some((earlier, step)) {
          steps.push(model.describe(earlier, step))
          later = earlier
        }

        return Printed { headline, steps: steps.reversed() }
      }

      next = model.after(state, move)
      if next != states[0] and not parents.has(next) {
        parents[next] = (state, move)
        states.push(next)
      }
    }

    position += 1
  }

  none
}

// Reads come first, by their address. Then come landings, the walker's flushes and the kernel.
// The other cores only carry out their flushes when the kernel waits for nothing else.
fn Model.moves_in_order(self, state: State, walker: Int) -> List<Move> {
  all = @moves(state)
  var reads = List<(Text, Int, Move)>()
  for move in all {
    :read(core, id, index) = move else continue
    (address, entry) = @found(state, id, index)
    if core != walker or entry is "empty" | "junk" or not @is_on_one_path(state, core, address) {
      continue
    }

    declared = @world.tables.find_where(t => t.name == @links[id].1) else panic("it's a table")
    reads.push((address, declared, move))
  }

  reads.sort_by(((address, declared, _)) => (address[..], declared))
  var moves = reads.map(((_, _, move)) => move)
    + all.filter(move => move is :land(_))
    + all.filter(move => move is :flush(core, _) and core == walker)
    + all.filter(move => move is :run)
  if @world.ops.get(state.next) is some(:wait) and state.flushes[walker] == 0 {
    if all.first_where(move => move is :flush(_, _)) is some(move) { moves.push(move) }
  }

  moves
}

fn Model.is_on_one_path(self, state: State, core: Int, address: Str) -> Bool {
  for id, (held, _) in @links {
    is_apart = not address.starts_with(held) and not held.starts_with(address)
    if is_apart and state.links[core] & bit(id) != 0 { return false }
  }

  true
}

// Follows a trace's printed steps, and returns the violation that its last step, and no other,
// commits.
pub fn replay_printed(world: World, steps: [Str]) -> Text? {
  var model = Model.new(world), state = State {}
  for position, step in steps {
    move = try model.moves(state).first_where(move => model.describe(state, move) == step)
    if model.violation(state, move) is some(headline) {
      return if position == steps.size - 1 { headline } else { none }
    }

    state = model.after(state, move)
  }

  none
}

test "the model finds a missing wait, and only replays a real trace" {
  tables: List<Table> = [Table { name: "root", level: 1, entries: ["x"] }]
  ops: List<Op> = [:write("root", 0, "empty"), :barrier, :flush("0", false, [1]), :wait, :free("x")]
  expect shortest_trace(World { cores: 1, tables, ops }) is none
  expect shortest_trace(World { cores: 1, tables, ops: ops[..3] + ops[4..] }) == 7

  world = World { cores: 1, tables, ops: [:free("x")] }
  steps: [Str; 3] = [
    "core 1 reads root[0] for 0, and finds x",
    "kernel runs line 1: free x",
    "core 1 accesses x at 0",
  ]
  expect replay_printed(world, steps) == "unsafe: core 1 accesses the freed frame x"
  expect replay_printed(world, steps[1..]) is none and replay_printed(world, steps[..2]) is none
}

test "the model finds a conflict of a kind that's forbidden, reading as early as it can" {
  tables: List<Table> = [Table { name: "root", level: 1, entries: ["x"] }]
  ops: List<Op> = [:write("root", 0, "y:ro"), :barrier, :flush("0", false, [1]), :wait]
  resize = World { cores: 1, tables, ops, forbidden: ["resize"] }
  expect shortest_trace(resize) is none and first_conflict(resize) is none

  remap = World { ..resize, forbidden: ["remap"] }
  expect shortest_trace(remap) == 4
  expect first_conflict(remap) == Printed {
    headline: "unsafe: core 1 holds conflicting translations, from 0 to x and from 0 to y:ro",
    steps: [
      "core 1 reads root[0] for 0, and finds x",
      "kernel runs line 1: write root[0] = y:ro",
      "memory shows line 1: write root[0] = y:ro",
      "core 1 reads root[0] for 0, and finds y:ro",
    ],
  }
}
