import ./fixtures { sighted }

test "a wait is only a stop for a group that has a flush stuck there" {
  sequence = "flush 1; wait; flush 0.0; wait; free y"
  (space, sighting) = sighted(sequence)
  (goal, single) = (Goal.new(space, sighting), SingleWalk.new(space, sighting))
  at_root = space.first_states()
  at_leaf = space.after(at_root, :read(:first, 0))
  expect single.next_stop(goal, space, at_root) == 5 and single.next_stop(goal, space, at_leaf) == 3
}

test "a last link isn't worth reading until the last flush that would drop it is open" {
  sequence = "flush 0.1; flush 0.0; flush 0.1; flush 1; wait; flush 0.1; free y"
  (space, sighting) = sighted(sequence)
  runs_first = each(0..=4)
  var state = space.first_states()
  for runs in 0..=4 {
    if runs == runs_first { state = space.after(state, :read(:first, 0)) }
    if runs < 4 { state = space.after(state, :run) }
    if runs < runs_first { state = space.after(state, :flush(0, runs)) }
  }

  expected: Size? = if runs_first < 3 { 2 } else { none }
  group = lookahead.group_of(space, state)
  expect SingleWalk.new(space, sighting).obstacle_to_read(space, group, 1) == expected
}
