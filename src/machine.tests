import ./fixtures { scenario_with }
import ./scenario { Access }

const leaf: PageId = 1
const frame: PageId = 2
const writable: Entry = :to_frame(frame, :read_write)

const declarations = """
  cores 2
  frames data
  table root level 1 = leaf junk
  table leaf level 2 = data data:ro
  """

fn leaf_link() -> Link { Link { prefix: [0], entry: :to_table(leaf) } }
fn read_root() -> Step { :read(0, root_link(), 0, :to_table(leaf)) }
fn read_leaf() -> Step { :read(0, leaf_link(), 0, writable) }
fn access_data() -> Step { :access(0, Link { prefix: [0, 0], entry: writable }) }

// Returns the outcome of the last step. All those before it have to be taken.
fn outcome(sequence: Str, steps: [Step]) -> Outcome {
  given = scenario_with(declarations, sequence)
  var machine = Machine.new(given), last = Outcome.taken
  for step in steps {
    expect last == :taken
    last = machine.apply(given, step)
  }

  last
}

test "the kernel runs its instructions in order, and stops at the end" {
  expect outcome("check; check", [:run(1)]) == :impossible
  expect outcome("check", [:run(0), :run(1)]) == :impossible
}

test "a write is invisible until it lands, and a barrier waits for that" {
  sequence = "write root[0] = empty; barrier"
  expect outcome(sequence, [:land(0)]) == :impossible
  expect outcome(sequence, [:run(0), read_root()]) == :taken
  expect outcome(sequence, [:run(0), :land(0), read_root()]) == :impossible
  expect outcome(sequence, [:run(0), :run(1)]) == :impossible
  expect outcome(sequence, [:run(0), :land(0), :run(1)]) == :taken
}

test "only writes to the same entry land in order" {
  steps: List<Step> = [:run(0), :run(1), :land(1)]
  expect outcome("write leaf[0] = empty; write leaf[1] = empty", steps) == :taken
  expect outcome("write leaf[0] = empty; write leaf[0] = data", steps) == :impossible
}

test "a wait needs every core that was sent the flush" {
  expect outcome("flush all; wait", [:run(0), :flush(0, 0), :run(1)]) == :impossible
  expect outcome("flush all; wait", [:run(0), :flush(1, 0), :flush(0, 0), :run(1)]) == :taken
  expect outcome("flush all on 2; wait", [:run(0), :flush(1, 0), :run(1)]) == :taken
  expect outcome("flush all on 2", [:run(0), :flush(each(0, 2), 0)]) == :impossible
}

test "a core can only use what it has read itself" {
  expect outcome("", [read_leaf()]) == :impossible
  expect outcome("", [read_root(), :read(1, leaf_link(), 0, writable)]) == :impossible
  expect outcome("", [read_root(), access_data()]) == :impossible
  expect outcome("", [read_root(), read_leaf(), access_data()]) == :taken
}

// Returns whether the link to the leaf table and the one to the frame outlast a flush.
fn kept_after(flush: Str) -> (Bool, Bool) {
  steps: List<Step> = [read_root(), read_leaf(), :run(0), :flush(0, 0)]
  is_table_kept = outcome(flush, steps + [read_leaf()]) == :taken
  (is_table_kept, outcome(flush, steps + [access_data()]) == :taken)
}

test "a flush drops the links on the way to its addresses" {
  expect kept_after(each("flush all", "flush 0", "flush 0.0")) == (false, false)
  expect kept_after(each("flush all leaves", "flush 0.0 leaves")) == (true, false)
  expect kept_after("flush 0.1") == (false, true)
  expect kept_after("flush 1.0") == (true, true)
}

test "freed pages and junk are forbidden" {
  expect outcome("free leaf", [read_root(), :run(0), read_leaf()]) == :violated(:freed_table(leaf))
  expect outcome("free data", [read_root(), read_leaf(), :run(0), access_data()])
    == :violated(:freed_frame(frame))
  expect outcome("", [:read(0, root_link(), 1, :junk)]) == :violated(:junk_entry)
}

test "an old link is stale at a check or at the end, and not before" {
  write = each("write root[0] = empty", "write leaf[0] = data:ro")
  steps: List<Step> = [read_root(), read_leaf(), :run(0), access_data()]
  expect outcome("{write}; barrier", steps) == :taken
  expect outcome("{write}; {each("", "check; barrier")}", steps) == :violated(:stale_entry)
  expect outcome("write root[0] = data", [read_root(), :run(0), read_leaf()])
    == :violated(:stale_entry)
}

test "a link that allows less than the tables do isn't stale" {
  link = Link { prefix: [0, 1], entry: :to_frame(frame, :read_only) }
  steps: List<Step> = [read_root(), :read(0, leaf_link(), 1, link.entry), :run(0), :access(0, link)]
  expect outcome("write leaf[1] = data", steps) == :taken
}

test "a replay has to end at its first violation, with no impossible step" {
  given = scenario_with(declarations, "free leaf")
  expect replay(given, [read_root(), :run(0), read_leaf()]) == :freed_table(leaf)
  expect replay(given, []) is none
  expect replay(given, [read_root(), :run(0)]) is none
  expect replay(given, [read_root(), :land(0), :run(0), read_leaf()]) is none
  expect replay(given, [read_root(), :run(0), read_leaf(), read_leaf()]) is none
}

// Core 1 reads 0.0, and then the write lands.
fn outcome_after_write(forbid: Str, write: Str, steps: [Step]) -> Outcome {
  start: List<Step> = [read_root(), read_leaf(), :run(0), :land(0)]
  outcome("frames other; {forbid}; {write}; flush 0.0 leaves", start + steps)
}

fn conflict_with_data() -> Outcome {
  :violated(:conflict(Link { prefix: [0, 0], entry: writable }))
}

test "a remap is one address with two frames, whatever their permissions" {
  (entry, access) = each(("other", Access.read_write), ("other:ro", Access.read_only))
  write = "write leaf[0] = {entry}"
  again = Step.read(0, leaf_link(), 0, :to_frame(3, access))
  expect outcome_after_write("forbid remap", write, [again]) == conflict_with_data()
  expect outcome_after_write(each("", "forbid resize"), write, [again]) == :taken

  protected = Step.read(0, leaf_link(), 0, :to_frame(frame, :read_only))
  expect outcome_after_write("forbid remap resize", "write leaf[0] = data:ro", [protected])
    == :taken
}

test "a resize is an address that begins another, whatever their frames" {
  (entry, page) = each(("data", frame), ("other", 3))
  write = "write root[0] = {entry}"
  large = Step.read(0, root_link(), 0, :to_frame(page, :read_write))
  expect outcome_after_write("forbid resize", write, [large]) == conflict_with_data()
  expect outcome_after_write(each("", "forbid remap"), write, [large]) == :taken
}

test "there's no conflict with another address, another core or what has been forgotten" {
  (both, other) = ("forbid remap resize", Entry.to_frame(3, :read_write))
  expect outcome_after_write(both, "write leaf[1] = other", [:read(0, leaf_link(), 1, other)])
    == :taken
  expect outcome_after_write(both, "write root[0] = other", [:read(1, root_link(), 0, other)])
    == :taken

  flushed: List<Step> = [:run(1), :flush(0, 1), :read(0, leaf_link(), 0, other)]
  expect outcome_after_write(both, "write leaf[0] = other", flushed) == :taken
}

test "a partial result is no conflict, and a read that's another violation too is named for that" {
  large = Step.read(0, root_link(), 0, writable)
  steps: List<Step> = [read_root(), :run(0), :land(0), large]
  sequence = "forbid remap resize; write root[0] = data"
  expect outcome(sequence, steps) == :taken
  expect outcome(sequence, steps + [read_leaf()]) == :violated(:stale_entry)
  expect outcome("{sequence}; wait", steps + [read_leaf()])
    == :violated(:conflict(Link { prefix: [0], entry: writable }))
}
