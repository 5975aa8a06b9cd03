// The invented machine, written plainly: which steps it can take, and which of them are violations.
// The search has its own packed version of these rules, and this one judges the traces that it
// finds.
import ./scenario { Conflict, Entry, Flush, PageId, Place, Prefix, Scenario, Table }

// What a walk has found out: the addresses with this prefix lead to this entry. A link to a table
// is a partial result, from which the walk can go on, and a link to a frame is a whole translation.
pub data Link { prefix: Prefix, entry: Entry }

// Every core always has this link.
pub fn root_link() -> Link { Link { prefix: [], entry: :to_table(scenario.root) } }

// An instruction is named by its position in the sequence.
pub type Step =
  | run(instruction: Size)                                   // the kernel runs an instruction
  | land(instruction: Size)                                  // a write becomes visible to walks
  | flush(core: Size, instruction: Size)                     // a core carries out a flush
  | read(core: Size, link: Link, index: Size, found: Entry)  // a walk reads one level
  | access(core: Size, link: Link)                           // a core touches a frame

pub type Violation =
  | freed_table(PageId)
  | freed_frame(PageId)
  | stale_entry
  | junk_entry
  | conflict(remembered: Link)  // the other translation is the one that the step finds

pub type Outcome = taken | impossible | violated(Violation)

type Core { links: List<Link> = [], pending_flushes: List<Size> = [] }

// `written` is the tables as the kernel has written them, and `visible` is what walks see.
type Machine {
  next: Size,
  written: List<Table>,
  visible: List<Table>,
  pending_writes: List<Size>,
  freed: Set<PageId>,
  cores: List<Core>,
}

// Returns the violation that the last step commits, or none if it commits none, or if any earlier
// step is impossible or is a violation itself.
pub fn replay(given: Scenario, steps: [Step]) -> Violation? {
  last = try steps.last()
  var machine = Machine.new(given)
  for step in steps[..steps.size - 1] {
    if machine.apply(given, step) != :taken { return none }
  }

  if machine.apply(given, last) is :violated(violation) { violation } else { none }
}

fn Machine.new(given: Scenario) -> Machine {
  Machine {
    next: 0,
    written: given.tables,
    visible: given.tables,
    pending_writes: [],
    freed: Set(),
    cores: List.filled_by(given.cores, _ => Core {}),
  }
}

fn Machine.apply(edit self, given: Scenario, step: Step) -> Outcome {
  match step {
    :run(instruction) => @run(given, instruction)
    :land(instruction) => @land(given, instruction)
    :flush(core, instruction) => @flush(given, core, instruction)
    :read(core, link, index, found) => @read(given, core, link, index, found)
    :access(core, link) => @access(given, core, link)
  }
}

fn Machine.run(edit self, given: Scenario, instruction: Size) -> Outcome {
  if instruction != @next or instruction >= given.sequence.size { return :impossible }
  match given.sequence[instruction].action {
    :write(place, entry) => {
      @written[place.page].entries[place.index] = entry
      @pending_writes.push(instruction)
    }
    :barrier => if not @pending_writes.is_empty() { return :impossible }
    :flush(flush) => for number, edit core in @cores {
      if flush.is_sent_to(number) { core.pending_flushes.push(instruction) }
    }
    :wait => if @cores.any(core => not core.pending_flushes.is_empty()) { return :impossible }
    :free(page) => { @freed.add(page) }
    :check => {}
  }

  @next += 1
  :taken
}

// Writes become visible in any order, except that those to one entry keep theirs.
fn Machine.land(edit self, given: Scenario, instruction: Size) -> Outcome {
  position = @pending_writes.find(instruction) else return :impossible
  (place, entry) = write_at(given, instruction)
  for earlier in @pending_writes[..position] {
    if write_at(given, earlier).0 == place { return :impossible }
  }

  @visible[place.page].entries[place.index] = entry
  _ = @pending_writes.remove(position)
  :taken
}

fn write_at(given: Scenario, instruction: Size) -> (Place, Entry) {
  :write(place, entry) = given.sequence[instruction].action else panic("it's a pending write")
  (place, entry)
}

fn Machine.flush(edit self, given: Scenario, number: Size, instruction: Size) -> Outcome {
  edit core = @cores.get(number) else return :impossible
  position = core.pending_flushes.find(instruction) else return :impossible
  :flush(flush) = given.sequence[instruction].action else panic("it's a pending flush")
  core.links.retain(link => not is_dropped_by(link, flush))
  _ = core.pending_flushes.remove(position)
  :taken
}

// A flush drops the links that could be used to translate any of its addresses.
fn is_dropped_by(link: Link, flush: Flush) -> Bool {
  if flush.is_leaves_only and link.entry is :to_table(_) { return false }
  is_overlap(link.prefix, flush.prefix)
}

// Returns whether either prefix begins the other.
fn is_overlap(one: Prefix, other: Prefix) -> Bool {
  shared_size = min(one.size, other.size)
  one[..shared_size] == other[..shared_size]
}

fn Machine.read(
  edit self,
  given: Scenario,
  core: Size,
  link: Link,
  index: Size,
  found: Entry,
) -> Outcome {
  // A walk changes nothing but its own core's links. The search's shortcuts depend on that.
  claim identical(self, Machine { ..old self, cores: @cores }) and @cores.size == (old @cores).size
  claim every number, after in @cores {
    after.pending_flushes == (old @cores)[number].pending_flushes
      and (number == core or after.links == (old @cores)[number].links)
  }

  // A conflict is with something that the core remembers.
  claim if result is :violated(:conflict(remembered)) { (old @cores)[core].links.has(remembered) }

  // No other read gives a core a second frame for an address, or a page of another size over it.
  claim if result == :taken and found is :to_frame(frame, _) {
    every held in (old @cores)[core].links {
      if held.entry is :to_frame(other, _) {
        is_allowed_beside(given, held.prefix, link.prefix + [index], frame == other)
      }
    }
  }

  :to_table(page) = link.entry else return :impossible
  if not @has_link(core, link) { return :impossible }
  if @visible[page].entries.get(index) != found { return :impossible }

  if @freed.has(page) { return :violated(:freed_table(page)) }
  if @is_stale(given, link) { return :violated(:stale_entry) }
  if found == :junk { return :violated(:junk_entry) }

  // An empty entry ends the walk with a fault, which does no harm and isn't remembered.
  if found == :empty { return :taken }

  learned = Link { prefix: link.prefix + [index], entry: found }
  if @cores[core].links.first_where(held => is_forbidden_pair(given, held, learned)) is some(held) {
    return :violated(:conflict(held))
  }

  @cores[core].links.push_unique(learned)
  :taken
}

spec fn is_allowed_beside(given: Scenario, one: [Size], other: [Size], is_one_frame: Bool) -> Bool {
  is_remap = one == other and not is_one_frame
  is_resize = (one.size < other.size and other[..one.size] == one)
    or (other.size < one.size and one[..other.size] == other)
  not (is_remap and given.forbidden.has(:remap))
    and not (is_resize and given.forbidden.has(:resize))
}

fn is_forbidden_pair(given: Scenario, one: Link, other: Link) -> Bool {
  conflict_between(one, other) is some(kind) and given.forbidden.has(kind)
}

fn conflict_between(one: Link, other: Link) -> Conflict? {
  (:to_frame(page, _), :to_frame(other_page, _)) = (one.entry, other.entry) else return none
  if not is_overlap(one.prefix, other.prefix) { return none }
  if one.prefix.size != other.prefix.size { return :resize }
  if page != other_page { :remap } else { none }
}

fn Machine.access(self, given: Scenario, core: Size, link: Link) -> Outcome {
  :to_frame(page, _) = link.entry else return :impossible
  if not @has_link(core, link) { return :impossible }

  if @freed.has(page) { return :violated(:freed_frame(page)) }
  if @is_stale(given, link) { return :violated(:stale_entry) }
  :taken
}

fn Machine.has_link(self, core: Size, link: Link) -> Bool {
  core < @cores.size and (link == root_link() or @cores[core].links.has(link))
}

// An old link is only a violation while the kernel relies on its update, which it does when it
// stands at a check or has finished.
fn Machine.is_stale(self, given: Scenario, link: Link) -> Bool {
  if given.sequence.get(@next) is some(instruction) and instruction.action != :check {
    return false
  }

  var current = root_link().entry
  for index in link.prefix {
    :to_table(page) = current else return true
    current = @written[page].entries.get(index) else return true
  }

  // A core that thinks a frame is read-only can do nothing that a writable entry forbids.
  if link.entry is :to_frame(page, :read_only) and current == :to_frame(page, :read_write) {
    return false
  }

  link.entry != current
}
