// The machine's rules on packed states.
//
// A shortest trace has no step that it can do without, so the search leaves out those that can
// never be needed. All of this rests on one fact: a walk changes nothing but its own core's links,
// and no link ever keeps a step from being taken.
// - Only one core walks: the walker, which commits the violation. Each core gets a turn as the
//   walker, unless it's sent the same flushes as an earlier one.
// - The violation uses one link, which came from one other, and so on back to the root. So a state
//   holds only the latest link of that chain, and a flush that would drop it is a dead end.
// - The other cores only hold up a wait. So they carry out their flushes when the kernel is at one,
//   after the walker and in a fixed order.
//
// What's left has a useful shape. A state shows how many instructions, landings, flushes and reads
// led to it, so it's only ever found at one depth.
import ./bits { Field, Flags, Layout, push_copy }
import ./machine { Link, Step, Violation }
import ./plan { Cell, PackedFlush, Plan, Stage, Target, TargetId }
import ./scenario { PageId, Scenario }

// A step, without what can be told from the state that it's taken in.
pub type Move =
  | run
  | land(instruction: Size)
  | flush(core: Size, instruction: Size)
  | read(index: Size)
  | access

pub type Space {
  pub readonly plan: Plan,
  walkers: List<Size>,
  sent: List<List<Size>>,  // the numbers of the flushes that are sent to each walker
  pub readonly layout: Layout,
  pub readonly next: Field,             // the kernel's next instruction
  pub readonly walker: Field,           // a position in `walkers`
  pub readonly prefix: Field,           // the prefix of the walker's link
  pub readonly target: Field,           // where that link leads
  pub readonly others_done: Field,      // the flushes that other cores have done for this wait
  pub readonly pending_writes: Flags,   // by position in the stage's window
  pub readonly pending_flushes: Flags,  // the same, for the walker
}
  // No two fields share a bit, none has bit 0, and the two rows of flags come after them all.
  claim every bit: Size {
    Int(@next.owns(bit))
        + Int(@walker.owns(bit))
        + Int(@prefix.owns(bit))
        + Int(@target.owns(bit))
        + Int(@others_done.owns(bit))
      <= Int(0 < bit < @pending_writes.first_bit)
  }
  claim @pending_writes.first_bit > 0 and @pending_writes.end() == @pending_flushes.first_bit
  claim @pending_flushes.end() == @layout.bit_count

  // Whatever can be under way has a flag.
  claim every stage in @plan.stages {
    stage.writes.count <= @pending_writes.size and stage.flushes.count <= @pending_flushes.size
  }

pub fn Space.new(given: Scenario) -> Space {
  plan = Plan.new(given)
  walkers = distinct_cores(given.cores, plan.flushes)
  sent = walkers.map(core => flushes_sent_to(core, plan.flushes))
  var most_writes = 0, most_flushes = 0
  for stage in plan.stages {
    most_writes = max(most_writes, stage.writes.count)
    most_flushes = max(most_flushes, stage.flushes.count)
  }

  var layout = Layout.new()
  next = layout.add_field(scenario.bits_for(plan.stages.size))
  walker = layout.add_field(scenario.bits_for(walkers.size))
  target = layout.add_field(scenario.bits_for(plan.targets.size))
  others_done = layout.add_field(scenario.bits_for(most_flushes * (given.cores - 1) + 1))
  prefix = layout.add_field(plan.address_bits())
  pending_writes = layout.add_flags(most_writes)
  pending_flushes = layout.add_flags(most_flushes)
  Space {
    plan,
    walkers,
    sent,
    layout,
    next,
    walker,
    prefix,
    target,
    others_done,
    pending_writes,
    pending_flushes,
  }
}

// Returns the first core of each group that's sent the same flushes.
fn distinct_cores(count: Size, flushes: [PackedFlush]) -> List<Size> {
  var seen = Set<List<Size>>(), cores = List<Size>()
  for core in 0..count {
    if seen.add(flushes_sent_to(core, flushes)) { cores.push(core) }
  }

  cores
}

fn flushes_sent_to(core: Size, flushes: [PackedFlush]) -> List<Size> {
  var numbers = List<Size>()
  for number, packed in flushes {
    if packed.flush.is_sent_to(core) { numbers.push(number) }
  }

  numbers
}

// Returns the states that the search starts from, one after another.
pub fn Space.first_states(self) -> List<u64> {
  var states = List<u64>()
  for position in 0..@walkers.size {
    var state = bits.blank_state(@layout.word_count())
    @walker.set(edit state, u64(position))
    @target.set(edit state, u64(plan.root_target))
    states.append(state)
  }

  states
}

// Adds each state that's one step further on to `out`, and calls `on_move` with how it was reached.
// The state must have no violation.
pub inline fn Space.expand(self, state: [u64], edit out: List<u64>, on_move: fn(Move)) {
  next = Size(@next.get(state))
  stage = @plan.stages[next]
  @add_reads(state, stage, edit out, on_move)
  has_pending_write = @add_landings(state, stage, edit out, on_move)
  has_pending_flush = @add_flushes(state, stage, edit out, on_move)

  action = @plan.actions.get(next) else return
  if action is :barrier and has_pending_write { return }
  if action is :wait {
    if has_pending_flush { return }
    if @next_other_flush(state, stage) is some(move) {
      @others_done.set(edit push_copy(edit out, state), @others_done.get(state) + 1)
      on_move(move)
      return
    }
  }

  edit after = push_copy(edit out, state)
  @next.set(edit after, u64(next + 1))
  match action {
    :write(_, _) => @pending_writes.flip(edit after, stage.writes.count)
    :flush(flush) => if flush.is_sent_to(@walking_core(state)) {
      @pending_flushes.flip(edit after, stage.flushes.count)
    }
    :wait => @others_done.set(edit after, 0)
    :barrier | :free(_) | :check => {}
  }

  on_move(:run)
}

pub inline fn Space.stage(self, state: [u64]) -> Stage { @plan.stages[Size(@next.get(state))] }

pub inline fn Space.is_at_wait(self, state: [u64]) -> Bool {
  @plan.actions.get(Size(@next.get(state))) is some(:wait)
}

// Returns where the walker's link leads.
pub inline fn Space.held(self, state: [u64]) -> Target { @plan.targets[Size(@target.get(state))] }

pub inline fn Space.walking_core(self, state: [u64]) -> Size { @walkers[Size(@walker.get(state))] }

// Returns the numbers of all the flushes that are ever sent to a walker, in order.
pub inline fn Space.sent_flushes(self, walker: u64) -> [Size] { @sent[Size(walker)] }

inline fn Space.add_reads(
  self,
  state: [u64],
  stage: Stage,
  edit out: List<u64>,
  on_move: fn(Move),
) {
  held = @held(state)
  :to_table(page) = held.entry else return
  for index, cell in @plan.cells[page] {
    found = @visible_target(state, stage, cell)
    if @plan.targets[found].entry is :empty { continue }
    edit after = push_copy(edit out, state)
    @target.set(edit after, u64(found))
    @prefix.set(edit after, @plan.extended(@prefix.get(state), held.depth, index))
    on_move(:read(index))
  }
}

// Returns whether any write is pending.
inline fn Space.add_landings(
  self,
  state: [u64],
  stage: Stage,
  edit out: List<u64>,
  on_move: fn(Move),
) -> Bool {
  var is_any_pending = false
  for slot in 0..stage.writes.count {
    if not @pending_writes.has(state, slot) { continue }
    is_any_pending = true
    write = @plan.writes[stage.writes.first + slot]
    if write.previous is some(previous) and not @has_landed(state, stage, previous) { continue }
    @pending_writes.flip(edit push_copy(edit out, state), slot)
    on_move(:land(write.instruction))
  }

  is_any_pending
}

// Returns whether the walker has any flush pending.
inline fn Space.add_flushes(
  self,
  state: [u64],
  stage: Stage,
  edit out: List<u64>,
  on_move: fn(Move),
) -> Bool {
  var is_any_pending = false
  for slot in 0..stage.flushes.count {
    if not @pending_flushes.has(state, slot) { continue }
    is_any_pending = true
    packed = @plan.flushes[stage.flushes.first + slot]
    if @is_link_dropped(state, packed) { continue }
    @pending_flushes.flip(edit push_copy(edit out, state), slot)
    on_move(:flush(@walking_core(state), packed.instruction))
  }

  is_any_pending
}

pub inline fn Space.is_link_dropped(self, state: [u64], packed: PackedFlush) -> Bool {
  held = @held(state)
  if held.depth == 0 or (packed.flush.is_leaves_only and held.entry is :to_table(_)) {
    return false
  }

  @shares_address(state, packed)
}

// Returns whether the walker's link stands for any of a flush's addresses.
pub inline fn Space.shares_address(self, state: [u64], packed: PackedFlush) -> Bool {
  (@prefix.get(state) ^ packed.prefix) & packed.mask & @plan.prefix_masks[@held(state).depth] == 0
}

// Returns the next flush that a core other than the walker has to carry out before a wait can end.
fn Space.next_other_flush(self, state: [u64], stage: Stage) -> Move? {
  var done = Int(@others_done.get(state))
  for slot in 0..stage.flushes.count {
    packed = @plan.flushes[stage.flushes.first + slot]
    var cores = packed.flush.cores & ~(u64(1) << @walking_core(state))
    if done < cores.count_ones() {
      for _ in 0..done { cores &= cores - 1 }  // This clears the lowest bit that's set.
      return :flush(cores.trailing_zeros(), packed.instruction)
    }

    done -= cores.count_ones()
  }

  none
}

inline fn Space.has_landed(self, state: [u64], stage: Stage, write: Size) -> Bool {
  slot = write - stage.writes.first
  slot < 0 or (slot < stage.writes.count and not @pending_writes.has(state, slot))
}

// Returns what a walk finds in a cell.
inline fn Space.visible_target(self, state: [u64], stage: Stage, cell: Cell) -> TargetId {
  @target_after(cell, @landed_count(state, stage, cell))
}

pub inline fn Space.landed_count(self, state: [u64], stage: Stage, cell: Cell) -> Size {
  cell.writes.partition_point(write => @has_landed(state, stage, write))
}

pub inline fn Space.target_after(self, cell: Cell, write_count: Size) -> TargetId {
  if write_count == 0 { cell.initial } else { @plan.writes[cell.writes[write_count - 1]].target }
}

// Returns a move that would be a violation in this state, if there is one.
pub inline fn Space.violation(self, state: [u64]) -> (Move, Violation)? {
  next = Size(@next.get(state))
  stage = @plan.stages[next]
  held = @held(state)
  match held.entry {
    :to_frame(page, _) => {
      if @is_freed(page, next) { return (:access, :freed_frame(page)) }
      if @is_stale(state, stage, held) { return (:access, :stale_entry) }
      none
    }
    :to_table(page) => {
      if @is_freed(page, next) { return (:read(0), :freed_table(page)) }
      if @is_stale(state, stage, held) { return (:read(0), :stale_entry) }
      index = try @plan.cells[page].find_where(cell => {
        @plan.targets[@visible_target(state, stage, cell)].entry is :junk
      })

      (:read(index), :junk_entry)
    }
    :empty | :junk => panic("a link leads to a page")
  }
}

pub inline fn Space.is_freed(self, page: PageId, next: Size) -> Bool {
  @plan.freed_by[page] is some(instruction) and instruction < next
}

// Follows the link's prefix through the tables as the kernel has written them, landed or not.
pub fn Space.is_stale(self, state: [u64], stage: Stage, held: Target) -> Bool {
  if not stage.is_checking { return false }

  var current = @plan.targets[plan.root_target].entry
  for depth in 0..held.depth {
    :to_table(page) = current else return true
    cell = @plan.cells[page].get(@plan.index_at(@prefix.get(state), depth)) else return true
    written = @target_after(cell, stage.run_count(cell))
    current = @plan.targets[written].entry
  }

  match (held.entry, current) {
    (:to_frame(page, :read_only), :to_frame(current_page, _)) => page != current_page
    else => held.entry != current
  }
}

// Spells out a move that's made from this state.
pub fn Space.step(self, state: [u64], move: Move) -> Step {
  next = Size(@next.get(state))
  held = @held(state)
  link = Link { prefix: @plan.unpack(@prefix.get(state), held.depth), entry: held.entry }
  match move {
    :run => :run(next)
    :land(instruction) => :land(instruction)
    :flush(core, instruction) => :flush(core, instruction)
    :access => :access(@walking_core(state), link)
    :read(index) => {
      :to_table(page) = held.entry else panic("only a table is read")
      found = @visible_target(state, @plan.stages[next], @plan.cells[page][index])
      :read(@walking_core(state), link, index, @plan.targets[found].entry)
    }
  }
}
