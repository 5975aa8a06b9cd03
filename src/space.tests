import ./fixtures { one_page, space_with }
import ./model
import ./parse
import ./plain
import ./swaps

// Takes these moves from the first walker's first state, and returns those that can come next.
fn moves_after(sequence: Str, taken: [Move]) -> List<Move> {
  space = space_with(one_page, sequence)
  var state = plain.first_layer(space)[0]
  for move in taken {
    expect plain.moves(space, state).any(((possible, _)) => possible == move)
    state = space.after(state, move)
  }

  plain.moves(space, state).map(((move, _)) => move)
}

test "a walk reads one level at a time, and skips empty entries" {
  expect moves_after("", []) == [:read(:first, 0)]
  expect moves_after("", [:read(:first, 0)]) == [:read(:first, 1)]
  expect moves_after("", [:read(:first, 0), :read(:first, 1)]).is_empty()
}

test "a walk sees a write once it has landed, and a barrier waits for that" {
  sequence = "write root[0] = empty; barrier"
  expect moves_after(sequence, [:run]) == [:read(:first, 0), :land(0)]
  expect moves_after(sequence, [:run, :land(0)]) == [:run]
  expect moves_after(sequence, [:run, :land(0), :run]).is_empty()
}

test "only writes to the same entry land in order" {
  sequence = "write leaf[0] = data; write leaf[1] = empty; write leaf[0] = empty"
  expect moves_after(sequence, [:run, :run, :run]) == [:read(:first, 0), :land(0), :land(1)]
  expect moves_after(sequence, [:run, :run, :run, :land(0)])
    == [:read(:first, 0), :land(1), :land(2)]
}

test "a flush that would drop the link isn't tried" {
  expect moves_after(each("flush all", "flush 0.0"), [:read(:first, 0), :run]) == [:read(:first, 1)]
  expect moves_after(each("flush 0 leaves", "flush 1"), [:read(:first, 0), :run])
    == [:read(:first, 1), :flush(0, 0)]
}

test "at a wait, the other cores carry out their flushes after the walker" {
  sequence = "flush 1; flush 1 on 3; wait"
  order: List<Move> = [:flush(0, 0), :flush(1, 0), :flush(2, 0), :flush(2, 1), :run]
  start: List<Move> = [:read(:first, 0), :read(:first, 1), :run, :run]
  for turn, move in order {
    expect moves_after(sequence, start + order[..turn]) == [move]
  }
}

test "cores that are sent the same flushes share a walker" {
  expect space_with(one_page, "flush all").walkers == [0]
  expect space_with(one_page, "flush all on 1 2").walkers == [0, 2]
  expect space_with(one_page, "flush all on 1 2; flush 0 on 2").walkers == [0, 1, 2]
}

test "the state of an ordinary update takes 13 bits" {
  space = space_with(one_page, "write root[0] = empty; barrier; flush 0; wait; free leaf")
  expect space.layout.bit_count == 1 + 3 + 3 + 2 + 2 + 1 + 1
}

test "a move is spelled out with the walker's link" {
  space = space_with(one_page, "")
  expect space.step(space.after(space.first_states(), :read(:first, 0)), :read(:first, 1))
    == :read(0, Link { prefix: [0], entry: :to_table(1) }, 1, :to_frame(2, :read_write))
}

test "a second walk follows the first one's address, and either link can hold up a flush" {
  space = space_with(one_page, "forbid resize; write root[1] = data; flush 0.0")
  var state = space.first_states()
  for move in [Move.read(:first, 0), :run, :land(0), :run] { state = space.after(state, move) }
  expect space.pair_reads(state) == [:read(:second, 0), :read(:first, 1)]

  state = space.after(state, :read(:first, 1))
  expect not space.exposure(state).loses_link(space.plan.flushes[0])
  state = space.after(state, :read(:second, 0))
  expect space.exposure(state).loses_link(space.plan.flushes[0]) and space.read_count(state) == 3
}

test "a shared read moves both walks, and counts once" {
  space = space_with(one_page, "forbid remap")
  var state = space.first_states()
  space.shared.set(edit state, 1)
  state = space.after(state, :read(:first, 0))
  expect space.link(state, :first) == space.link(state, :second) and space.read_count(state) == 1
  state = space.after(state, :read(:first, 1))
  expect space.pair_reads(state) == [:read(:second, 1)] and space.read_count(state) == 2
}

test "two links are enough for the model's shortest trace to a conflict" (seed: u64) {
  set_time_limit(120s)
  world = swaps.random_swaps(seed)
  conflicts = plain.first_conflicts(Space.new(parse.scenario_from(world.text())))
  expect conflicts.map(((steps, _)) => steps) == model.first_conflict(world)?.steps.size
}
