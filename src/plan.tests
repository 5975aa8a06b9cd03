import ./fixtures { plan_with }
import ./parse

const declarations = """
  cores 1
  frames data
  table root level 1 = middle data middle
  table middle level 2 = leaf
  table leaf level 3 = data data empty empty empty
  """

test "equal entries share a target, but only at the same level" {
  cells = plan_with(declarations, "").cells
  expect cells[0][0].initial == cells[0][2].initial and cells[2][0].initial == cells[2][1].initial
  expect cells[0][1].initial != cells[2][0].initial
}

test "a barrier ends the window of writes, and a wait that of flushes" {
  stages = plan_with(
    declarations,
    "write leaf[0] = empty; flush all; barrier; check; wait; flush 0",
  ).stages
  expect stages.map(stage => stage.writes.count) == [0, 1, 1, 0, 0, 0, 0]
  expect stages.map(stage => stage.flushes.count) == [0, 0, 1, 1, 1, 0, 1]
  expect stages[6].writes.first == 1 and stages[6].flushes.first == 1
  expect stages.map(stage => stage.is_checking) == [false, false, false, true, false, false, true]
}

test "a write knows the one before it to the same entry" {
  plan =
    plan_with(declarations, "write leaf[0] = empty; write leaf[1] = empty; write leaf[0] = data")
  expect plan.writes.map(write => write.previous) == [none, none, 0]
  expect plan.cells[2][0].writes == [0, 2]
}

test "a prefix takes only the bits that its levels need, and reads back" {
  plan = plan_with(declarations, "")
  prefix: Prefix = [each(0..3), 0, each(0..5)]
  expect plan.address_bits() == 2 + 0 + 3
  expect plan.unpack(plan.pack(prefix), 3) == prefix
}

test "a prefix can fill a word, and go on through a table of one entry" {
  var text = "cores 1\n"
  for level in 1..=64 { text.add("table t{level} level {level} = empty empty\n") }
  plan = Plan.new(parse.scenario_from(text + "table last level 65 = empty"))
  prefix: Prefix = List.filled_by(65, depth => if depth < 64 { 1 } else { 0 })
  expect plan.pack(prefix) == u64.max_value() and plan.unpack(u64.max_value(), 65) == prefix
}

test "a stage's depth counts the landings and flushes that a barrier or a wait has forced" {
  write = "write leaf[0] = empty"
  stages = plan_with(declarations, "{write}; {write}; flush all; barrier; {write}; wait").stages
  expect stages.map(stage => stage.depth) == [0, 1, 2, 3, 6, 7, 9]
}

test "a cell is used unless it's always empty" {
  expect plan_with(declarations, "write leaf[4] = data").used.value == [[0, 1, 2], [0], [0, 1, 4]]
}

test "only the cells that ever hold junk are searched for it" {
  sequence = "table fresh level 2 = empty junk; write fresh[1] = data; write leaf[3] = junk"
  expect plan_with(declarations, sequence).junk == [[], [], [3], [1]]
}
