import ./fixtures { plan_with }

const leaf: PageId = 1

const declarations = """
  cores 1
  frames x y z
  table root level 1 = leaf empty
  table leaf level 2 = x y
  table fresh level 2 = empty
  """

fn rivals_of_overwritten(forbid: Str, values: Str) -> List<Size?> {
  writes = values.words().map(value => "write root[1] = {value}").join("; ")
  Rivals.new(plan_with(declarations, "forbid {forbid}; {writes}")).of_overwritten[1..]
}

test "a value's rival is the first later one that could make a forbidden pair with it" {
  values = "x x:ro empty leaf leaf y fresh x"
  expect rivals_of_overwritten("remap", values) == [5, 5, none, 6, 6, 7, none]
  expect rivals_of_overwritten("resize", values) == [3, 3, none, 5, 5, 6, 7]
  expect rivals_of_overwritten("remap resize", values) == [3, 3, none, 5, 5, 6, 7]
  expect rivals_of_overwritten("remap resize", "junk x junk x") == [none, none, none]
}

test "what's found through a link has that link's rival, unless its own comes first" {
  plan = plan_with(declarations, "forbid remap; write leaf[1] = z; write root[0] = fresh")
  rivals = Rivals.new(plan)
  stages = plan.chart.cells[leaf].map(cell => rivals.stage_against(plan, cell.initial))
  expect stages == [2, 1] and rivals.stage_against(plan, 0) is none
}

test "a turn is an end or a barrier on the walks' address, up to the last end" {
  plan = plan_with(declarations, """
    forbid remap; write leaf[0] = empty; barrier; write leaf[1] = z; barrier
    write leaf[0] = z; barrier
    """)

  (rivals, early) = (Rivals.new(plan), Prospect { from: 5, early_levels: 2 })
  (barrier, end) = (Turn { stage: 1, is_end: false }, Turn { stage: 5, is_end: true })
  expect rivals.first_turn(plan, 0, 2, early, 0) == barrier
  expect rivals.first_turn(plan, 0, 2, Prospect { ..early, early_levels: 1 }, 0) == end
  expect rivals.first_turn(plan, 0, 2, early, 2) == end
  expect rivals.first_turn(plan, 0, 1, early, 2) == Turn { stage: 3, is_end: false }
  expect rivals.first_turn(plan, 0, 2, early, 6) is none
}

test "walks only come apart once a rival has been run, or at a barrier" {
  plan = plan_with(declarations, """
    forbid remap; write leaf[0] = empty; write leaf[1] = z; wait; barrier
    write leaf[0] = z; write root[0] = fresh
    """)

  rivals = Rivals.new(plan)
  forks = List.filled_by(6, next => rivals.fork_indexes(plan, View { next, page: leaf }))
  expect forks == [[], [], [1], [0, 1], [], []]
  expect rivals.fork_indexes(plan, View { next: 2, page: 0 }).is_empty()
  expect rivals.fork_indexes(plan, View { next: 3, page: 0 }) == [0]
}

test "a barrier only hurries the reads of what it overwrites, and of tables" {
  plan =
    plan_with(declarations, "forbid remap; write leaf[1] = empty; write root[1] = empty; barrier")
  rivals = Rivals.new(plan)
  expect rivals.urgent_indexes(plan, View { next: 2, page: leaf }) == [1]
  expect rivals.urgent_indexes(plan, View { next: 2, page: 0 }) == [0]
}
