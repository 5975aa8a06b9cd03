import ./fixtures { space_with }
import ./frontier { Frontier }

const declarations = """
  cores 1
  frames x y
  table root level 1 = leaf empty
  table leaf level 2 = x y
  table fresh level 2 = empty
  """

fn goal_of(sequence: Str) -> Goal {
  space = space_with(declarations, sequence)
  var frontier = Frontier.new(space, space.first_states())
  while frontier.nearest?.depth != frontier.depth { frontier.advance(space, Int.max_value()) }
  Goal.new(space, frontier.nearest else panic("it was just found"))
}

test "a read is only worth making at an end, or a barrier that changes the walk's path" {
  goal = goal_of("write root[1] = x; barrier; wait; write leaf[1] = x; barrier; free y; wait")
  expect goal.indexes == [[0], [1]] and goal.ends == [6] and goal.turns == [4, 6]
}

test "a wait is only a stop for a group that has a flush stuck there" {
  sequence = "flush 1; wait; flush 0.0; wait; free y"
  (space, goal) = (space_with(declarations, sequence), goal_of(sequence))
  at_root = space.first_states()
  at_leaf = space.after(at_root, :read(:first, 0))
  expect goal.next_stop(space, at_root) == 5 and goal.next_stop(space, at_leaf) == 3
}

test "a write is only worth landing for a barrier, for the walk or for junk" {
  expect goal_of("write leaf[0] = y; barrier; write leaf[1] = x; free y").may_land == [true, false]
  junk = "write fresh[0] = x; write fresh[0] = junk; write fresh[0] = x"
  expect goal_of("{junk}; write root[1] = empty; write root[1] = fresh").may_land
    == [true, true, false, true, true]
}

test "a last link isn't worth reading until the last flush that would drop it is open" {
  sequence = "flush 0.1; flush 0.0; flush 0.1; flush 1; wait; flush 0.1; free y"
  (space, goal) = (space_with(declarations, sequence), goal_of(sequence))
  runs_first = each(0..=4)
  var state = space.first_states()
  for runs in 0..=4 {
    if runs == runs_first { state = space.after(state, :read(:first, 0)) }
    if runs < 4 { state = space.after(state, :run) }
    if runs < runs_first { state = space.after(state, :flush(0, runs)) }
  }

  expected: Size? = if runs_first < 3 { 2 } else { none }
  expect goal.obstacle_to_read(space, lookahead.group_of(space, state), 1) == expected
}
