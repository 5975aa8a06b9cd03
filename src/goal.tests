import ./fixtures { sighted }

fn goal_of(sequence: Str) -> Goal {
  (space, sighting) = sighted(sequence)
  Goal.new(space, sighting)
}

test "a read is only worth making at an end, or a barrier that changes the walk's path" {
  goal = goal_of("write root[1] = x; barrier; wait; write leaf[1] = x; barrier; free y; wait")
  expect goal.indexes == [[0], [1]] and goal.ends == [6] and goal.turns == [4, 6]
}

test "a write is only worth landing for a barrier, for the walk or for junk" {
  expect goal_of("write leaf[0] = y; barrier; write leaf[1] = x; free y").may_land == [true, false]
  junk = "write fresh[0] = x; write fresh[0] = junk; write fresh[0] = x"
  expect goal_of("{junk}; write root[1] = empty; write root[1] = fresh").may_land
    == [true, true, false, true, true]
}
