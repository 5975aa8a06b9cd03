// The machine's rules on packed states.
//
// A shortest trace has no step that it can do without, so the search leaves out those that can
// never be needed. All of this rests on one fact: a walk changes nothing but its own core's links,
// and no link ever keeps a step from being taken.
// - Only one core walks: the walker, which commits the violation. Each core gets a turn as the
//   walker, unless it's sent the same flushes as an earlier one.
// - The violation uses one link, which came from one other, and so on back to the root. So a state
//   holds only the latest link of that chain, and a flush that would drop it is a dead end.
// - The other cores only hold up a wait. So they carry out their flushes when the kernel is at one,
//   after the walker and in a fixed order.
// - A conflict takes two such chains, which follow one address and may share their first reads. So
//   a state can hold a second link. For a single walk that's the root's, which every core has.
//
// What's left has a useful shape. A state shows how many instructions, landings, flushes and reads
// led to it, so it's only ever found at one depth.
import ./bits { Field, Flags, Layout }
import ./chart { Cell, Chart, Target, TargetId, root_target }
import ./machine { Link, Step, Violation }
import ./plan { PackedFlush, Plan, Stage }
import ./rivals { Rivals }
import ./scenario { CoreCount, Entry, PageId, Scenario }

pub type Walk = first | second

pub fn Walk.other(self) -> Walk {
  if self is :first { :second } else { :first }
}

// A step, without what can be told from the state that it's taken in.
pub type Move =
  | run
  | land(instruction: Size)
  | flush(core: Size, instruction: Size)
  | read(Walk, index: Size)
  | access

// How far a look through a state's landings and flushes has got: the numbers of a write and of a
// flush.
pub data Untried { write: Size = 0, flush: Size = 0 }

pub type Space {
  pub readonly plan: Plan,
  pub readonly rivals: Rivals?,  // none unless some conflict is forbidden
  walkers: List<Size>,
  sent: List<List<Size>>,  // the numbers of the flushes that are sent to each walker
  pub readonly layout: Layout,
  pub readonly next: Field,            // the kernel's next instruction
  pub readonly walker: Field,          // a position in `walkers`
  pub readonly prefix: Field,          // the prefix of the walker's link, or of its longer one
  pub readonly target: Field,          // where the link leads
  pub readonly second: Field,          // and where the second does, if any conflict is forbidden
  pub readonly shared: Field,          // how many of their first reads the two walks make as one
  pub readonly others_done: Field,     // the flushes that other cores have done for this wait
  pub readonly pending_writes: Flags,  // by position in the stage's window

  // The same for the walker's flushes. A state flags those that are pending and a group those that
  // are open, so ask `is_pending` of one and `group.is_open` of the other.
  pub readonly flush_flags: Flags,
}
  // No two fields share a bit, none has bit 0, and the two rows of flags come after them all.
  claim every bit: Size {
    Int(@next.owns(bit))
        + Int(@walker.owns(bit))
        + Int(@prefix.owns(bit))
        + Int(@target.owns(bit))
        + Int(@second.owns(bit))
        + Int(@shared.owns(bit))
        + Int(@others_done.owns(bit))
      <= Int(0 < bit < @pending_writes.first_bit)
  }
  claim @pending_writes.first_bit > 0 and @pending_writes.end() == @flush_flags.first_bit
  claim @flush_flags.end() == @layout.bit_count

  // Whatever can be under way has a flag.
  claim every stage in @plan.stages {
    stage.writes.count <= @pending_writes.size and stage.flushes.count <= @flush_flags.size
  }

pub fn Space.new(given: Scenario) -> Space { Space.of(given.cores, Plan.new(given)) }

pub fn Space.of(cores: CoreCount, take plan: Plan) -> Space {
  walkers = distinct_cores(cores, plan.flushes)
  sent = walkers.map(core => flushes_sent_to(core, plan.flushes))
  var most_writes = 0, most_flushes = 0
  for stage in plan.stages {
    most_writes = max(most_writes, stage.writes.count)
    most_flushes = max(most_flushes, stage.flushes.count)
  }

  var layout = Layout.new()
  next = layout.add_field(scenario.bits_for(plan.stages.size))
  walker = layout.add_field(scenario.bits_for(walkers.size))
  target = layout.add_field(scenario.bits_for(plan.chart.targets.size))
  others_done = layout.add_field(scenario.bits_for(most_flushes * (cores - 1) + 1))
  prefix = layout.add_field(plan.chart.address_bits())
  has_pairs = not plan.forbidden.is_empty()
  second = layout.add_field(if has_pairs { scenario.bits_for(plan.chart.targets.size) } else { 0 })
  shared = layout.add_field(if has_pairs { scenario.bits_for(plan.chart.levels.size) } else { 0 })
  pending_writes = layout.add_flags(most_writes)
  flush_flags = layout.add_flags(most_flushes)
  rivals: Rivals? = if has_pairs { Rivals.new(plan) } else { none }
  Space {
    plan,
    rivals,
    walkers,
    sent,
    layout,
    next,
    walker,
    prefix,
    target,
    second,
    shared,
    others_done,
    pending_writes,
    flush_flags,
  }
}

// Returns the first core of each group that's sent the same flushes.
fn distinct_cores(count: Size, flushes: [PackedFlush]) -> List<Size> {
  var seen = Set<List<Size>>(), cores = List<Size>()
  for core in 0..count {
    if seen.add(flushes_sent_to(core, flushes)) { cores.push(core) }
  }

  cores
}

fn flushes_sent_to(core: Size, flushes: [PackedFlush]) -> List<Size> {
  var numbers = List<Size>()
  for number, flush in flushes {
    if flush.given.is_sent_to(core) { numbers.push(number) }
  }

  numbers
}

// A conflict only shows in the state after its last read, and any other violation in the state
// before it. Returns by how many steps a violation can show late.
pub fn Space.lag(self) -> Size { Int(@rivals is not none) }

// Returns the states that the search starts from, one after another.
pub fn Space.first_states(self) -> List<u64> {
  var states = List<u64>()
  for position in 0..@walkers.size {
    var state = bits.blank_state(@layout.word_count())
    @walker.set(edit state, u64(position))
    @target.set(edit state, u64(root_target))
    states.append(state)
  }

  states
}

// Returns the reads of a single walk, from the lowest index up. The state must have no violation.
pub fn Space.reads(self, state: [u64]) -> List<Move> {
  :to_table(page) = @held(state).entry else return []
  (chart, stage) = (@plan.chart, @stage(state))
  var reads = List<Move>()
  for index in chart.used[page] {
    target = @visible_target(state, stage, chart.cells[page][index])
    if chart.targets[target].entry is not :empty { reads.push(:read(:first, index)) }
  }

  reads
}

// Returns the reads of both walks, for a trace to a conflict. The lower address comes first, and
// then the table that was declared first.
pub fn Space.pair_reads(self, state: [u64]) -> List<Move> {
  var reads = List<((Size, Size, PageId), Move)>()
  for walk in @distinct_walks(state) {
    held = @held_by(state, walk)
    :to_table(page) = held.entry else continue
    forced = @forced_index(state, walk)
    for index in @plan.chart.used[page] {
      if (forced else index) != index { continue }
      if @plan.chart.targets[@target_of_read(state, walk, index)].entry is :empty | :junk {
        continue
      }

      reads.push(((held.depth, index, page), :read(walk, index)))
    }
  }

  reads.sort_by(((order, _)) => order)
  reads.map(((_, move)) => move)
}

// While the two walks hold the same link, the first stands for both.
pub fn Space.distinct_walks(self, state: [u64]) -> List<Walk> {
  if @target.get(state) == @second.get(state) { [:first] } else { [:first, :second] }
}

// Returns the index that a walk has to read next, if the other has gone further.
pub fn Space.forced_index(self, state: [u64], walk: Walk) -> Size? {
  depth = @held_by(state, walk).depth
  if depth < @address_size(state) { @plan.chart.index_at(@prefix.get(state), depth) } else { none }
}

// Returns the next of a state's landings and walker's flushes, in that order, and moves `untried`
// past it. These come after its reads.
pub fn Space.next_delayed_move(self, state: [u64], edit untried: Untried) -> Move? {
  stage = @stage(state)
  @next_landing(state, stage, edit untried) else @next_flush(state, stage, edit untried)
}

// Returns the move that comes after those: the kernel's, or another core's that it's waiting for.
pub fn Space.last_move(self, state: [u64]) -> Move? {
  action = try @plan.actions.get(Size(@next.get(state)))
  if action is :barrier and @pending_writes.count(state) > 0 { return none }
  if action is not :wait { return :run }
  if @flush_flags.count(state) > 0 { return none }
  @next_other_flush(state, @stage(state)) else :run
}

// Returns the state that one of those moves leads to.
pub fn Space.after(self, state: [u64], move: Move) -> List<u64> {
  stage = @stage(state)
  var later = copy state
  match move {
    :run => @run(edit later, stage)
    :land(instruction) => {
      @pending_writes.flip(edit later, @plan.stages[instruction].writes.end() - stage.writes.first)
    }
    :flush(core, instruction) if core == @walking_core(state) => {
      @flush_flags.flip(edit later, @plan.stages[instruction].flushes.end() - stage.flushes.first)
    }
    :flush(_, _) => @others_done.set(edit later, @others_done.get(state) + 1)
    :read(walk, index) => @take_link(edit later, walk, index, @target_of_read(state, walk, index))
    :access => {}
  }

  later
}

// Moves a walk on by one level, or both if they share this read.
pub fn Space.take_link(self, edit state: [u64], walk: Walk, index: Size, target: TargetId) {
  depth = @held_by(state, walk).depth
  is_shared = u64(depth) < @shared.get(state)
  if walk is :first or is_shared { @target.set(edit state, u64(target)) }
  if walk is :second or is_shared { @second.set(edit state, u64(target)) }
  @prefix.set(edit state, @plan.chart.extended(@prefix.get(state), depth, index))
}

fn Space.run(self, edit state: [u64], stage: Stage) {
  next = Size(@next.get(state))
  @next.set(edit state, u64(next + 1))
  match @plan.actions[next] {
    :write(_, _) => @pending_writes.flip(edit state, stage.writes.count)
    :flush(flush) => if flush.is_sent_to(@walking_core(state)) {
      @flush_flags.flip(edit state, stage.flushes.count)
    }
    :wait => @others_done.set(edit state, 0)
    :barrier | :free(_) | :check => {}
  }
}

pub inline fn Space.stage(self, state: [u64]) -> Stage { @plan.stages[Size(@next.get(state))] }

pub inline fn Space.is_at_wait(self, state: [u64]) -> Bool {
  @plan.actions.get(Size(@next.get(state))) is some(:wait)
}

// Returns where the walker's link leads.
pub inline fn Space.held(self, state: [u64]) -> Target {
  @plan.chart.targets[Size(@target.get(state))]
}

pub inline fn Space.held_by(self, state: [u64], walk: Walk) -> Target {
  if walk is :first { @held(state) } else { @plan.chart.targets[Size(@second.get(state))] }
}

// Returns whether the second walk is still at the root.
pub inline fn Space.is_single(self, state: [u64]) -> Bool {
  @rivals is none or @second.get(state) == u64(root_target)
}

// Returns how many indexes of their address the walks have chosen.
pub fn Space.address_size(self, state: [u64]) -> Size {
  max(@held(state).depth, @held_by(state, :second).depth)
}

pub inline fn Space.read_count(self, state: [u64]) -> Size {
  if @is_single(state) { return @held(state).depth }
  @held(state).depth + max(@held_by(state, :second).depth - Int(@shared.get(state)), 0)
}

// Returns whether the two links are a forbidden pair, so that the last read was a violation.
pub fn Space.has_conflict(self, state: [u64]) -> Bool {
  (first, second) = (@held(state), @held_by(state, :second))
  first.entry is :to_frame(_, _)
    and second.entry is :to_frame(_, _)
    and @plan.may_conflict(first, second)
}

pub inline fn Space.walking_core(self, state: [u64]) -> Size { @walkers[Size(@walker.get(state))] }

// Returns the numbers of all the flushes that are ever sent to a walker, in order.
pub inline fn Space.sent_flushes(self, walker: u64) -> [Size] { @sent[Size(walker)] }

fn Space.next_landing(self, state: [u64], stage: Stage, edit untried: Untried) -> Move? {
  for number in max(untried.write, stage.writes.first)..stage.writes.end() {
    untried.write = number + 1
    if @has_landed(state, stage, number) { continue }
    previous = @plan.chart.writes[number].previous
    if previous is some(earlier) and not @has_landed(state, stage, earlier) { continue }
    return :land(@plan.write_instructions[number])
  }

  none
}

fn Space.next_flush(self, state: [u64], stage: Stage, edit untried: Untried) -> Move? {
  for number in max(untried.flush, stage.flushes.first)..stage.flushes.end() {
    untried.flush = number + 1
    flush = @plan.flushes[number]
    if not @is_pending(state, stage, number) { continue }
    if @exposure(state).loses_link(flush) { continue }
    return :flush(@walking_core(state), flush.instruction)
  }

  none
}

// Returns whether the walker has yet to carry out a flush that was sent since the last wait.
pub inline fn Space.is_pending(self, state: [u64], stage: Stage, flush: Size) -> Bool {
  @flush_flags.has(state, flush - stage.flushes.first)
}

// What a flush has to overlap to drop one of the walker's links. A flush that overlaps a link
// overlaps any shorter one too, so the masks are those of the shortest link below the root, and of
// the shortest that leads to a frame.
pub type Exposure { prefix: u64, link_mask: u64? = none, frame_mask: u64? = none }

pub inline fn Space.exposure(self, state: [u64]) -> Exposure {
  var exposure = Exposure { prefix: @prefix.get(state) }
  exposure.add(@plan.chart, @held(state))
  if not @is_single(state) { exposure.add(@plan.chart, @held_by(state, :second)) }
  exposure
}

inline fn Exposure.add(edit self, chart: Chart, held: Target) {
  if held.depth == 0 { return }
  mask = chart.prefix_masks[held.depth]
  @link_mask = mask & (@link_mask else mask)
  if held.entry is :to_frame(_, _) { @frame_mask = mask & (@frame_mask else mask) }
}

pub inline fn Exposure.loses_link(self, flush: PackedFlush) -> Bool {
  @overlaps(if flush.given.is_leaves_only { @frame_mask } else { @link_mask }, flush)
}

pub fn Exposure.loses_frame(self, flush: PackedFlush) -> Bool { @overlaps(@frame_mask, flush) }

inline fn Exposure.overlaps(self, mask: u64?, flush: PackedFlush) -> Bool {
  mask is some(levels) and (@prefix ^ flush.prefix) & flush.mask & levels == 0
}

// Returns whether the first walk's link stands for any of a flush's addresses.
pub inline fn Space.shares_address(self, state: [u64], flush: PackedFlush) -> Bool {
  (@prefix.get(state) ^ flush.prefix) & flush.mask & @plan.chart.prefix_masks[@held(state).depth]
    == 0
}

// Returns the next flush that a core other than the walker has to carry out before a wait can end.
fn Space.next_other_flush(self, state: [u64], stage: Stage) -> Move? {
  var done = Int(@others_done.get(state))
  for slot in 0..stage.flushes.count {
    flush = @plan.flushes[stage.flushes.first + slot]
    var cores = flush.given.cores & ~(u64(1) << @walking_core(state))
    if done < cores.count_ones() {
      for _ in 0..done { cores &= cores - 1 }  // This clears the lowest bit that's set.
      return :flush(cores.trailing_zeros(), flush.instruction)
    }

    done -= cores.count_ones()
  }

  none
}

inline fn Space.has_landed(self, state: [u64], stage: Stage, write: Size) -> Bool {
  slot = write - stage.writes.first
  slot < 0 or (slot < stage.writes.count and not @pending_writes.has(state, slot))
}

fn Space.target_of_read(self, state: [u64], walk: Walk, index: Size) -> TargetId {
  :to_table(page) = @held_by(state, walk).entry else panic("only a table is read")
  @visible_target(state, @stage(state), @plan.chart.cells[page][index])
}

// Returns what a walk finds in a cell.
inline fn Space.visible_target(self, state: [u64], stage: Stage, cell: Cell) -> TargetId {
  @plan.chart.target_after(cell, @landed_count(state, stage, cell))
}

pub inline fn Space.landed_count(self, state: [u64], stage: Stage, cell: Cell) -> Size {
  cell.writes.partition_point(write => @has_landed(state, stage, write))
}

// Returns a move of the first walk's that would be a violation by itself, if there is one.
pub inline fn Space.violation(self, state: [u64]) -> (Move, Violation)? {
  next = Size(@next.get(state))
  stage = @plan.stages[next]
  held = @held(state)
  match held.entry {
    :to_frame(page, _) => {
      if @is_freed(page, next) { return (:access, :freed_frame(page)) }
      if @is_stale(state, stage, held) { return (:access, :stale_entry) }
      none
    }
    :to_table(page) => {
      if @is_freed(page, next) { return (:read(:first, 0), :freed_table(page)) }
      if @is_stale(state, stage, held) { return (:read(:first, 0), :stale_entry) }
      index = try @plan.chart.cells[page].find_where(cell => {
        @plan.chart.targets[@visible_target(state, stage, cell)].entry is :junk
      })

      (:read(:first, index), :junk_entry)
    }
    :empty | :junk => panic("a link leads to a page")
  }
}

pub inline fn Space.is_freed(self, page: PageId, next: Size) -> Bool {
  @plan.freed_by[page] is some(instruction) and instruction < next
}

// Follows the link's prefix through the tables as the kernel has written them, landed or not.
pub fn Space.is_stale(self, state: [u64], stage: Stage, held: Target) -> Bool {
  if not stage.is_checking { return false }

  var current = Entry.to_table(scenario.root)
  for depth in 0..held.depth {
    :to_table(page) = current else return true
    cell =
      @plan.chart.cells[page].get(@plan.chart.index_at(@prefix.get(state), depth)) else return true
    written = @plan.chart.target_after(cell, stage.run_count(cell))
    current = @plan.chart.targets[written].entry
  }

  match (held.entry, current) {
    (:to_frame(page, :read_only), :to_frame(current_page, _)) => page != current_page
    else => held.entry != current
  }
}

// Spells out a move that's made from this state.
pub fn Space.step(self, state: [u64], move: Move) -> Step {
  match move {
    :run => :run(Size(@next.get(state)))
    :land(instruction) => :land(instruction)
    :flush(core, instruction) => :flush(core, instruction)
    :access => :access(@walking_core(state), @link(state, :first))
    :read(walk, index) => {
      found = @plan.chart.targets[@target_of_read(state, walk, index)].entry
      :read(@walking_core(state), @link(state, walk), index, found)
    }
  }
}

pub fn Space.link(self, state: [u64], walk: Walk) -> Link {
  held = @held_by(state, walk)
  Link { prefix: @plan.chart.unpack(@prefix.get(state), held.depth), entry: held.entry }
}
