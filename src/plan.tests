import ./fixtures { plan_with }

const declarations = """
  cores 1
  frames data
  table root level 1 = middle data middle
  table middle level 2 = leaf
  table leaf level 3 = data data empty empty empty
  """

test "a barrier ends the window of writes, and a wait that of flushes" {
  stages = plan_with(
    declarations,
    "write leaf[0] = empty; flush all; barrier; check; wait; flush 0",
  ).stages
  expect stages.map(stage => stage.writes.count) == [0, 1, 1, 0, 0, 0, 0]
  expect stages.map(stage => stage.flushes.count) == [0, 0, 1, 1, 1, 0, 1]
  expect stages[6].writes.first == 1 and stages[6].flushes.first == 1
  expect stages.map(stage => stage.is_checking) == [false, false, false, true, false, false, true]
}

test "a stage's depth counts the landings and flushes that a barrier or a wait has forced" {
  write = "write leaf[0] = empty"
  stages = plan_with(declarations, "{write}; {write}; flush all; barrier; {write}; wait").stages
  expect stages.map(stage => stage.depth) == [0, 1, 2, 3, 6, 7, 9]
}

test "a write's instruction is its position among all the instructions" {
  sequence = "barrier; write leaf[0] = empty; free data; wait; write root[1] = empty"
  expect plan_with(declarations, sequence).write_instructions == [1, 4]
}
