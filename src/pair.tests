// Random worlds seldom need these turns, so each has a test of its own.
import ./fixtures { scenario_with }
import ./search

// Returns the numbers of the steps that are reads, in the trace to a conflict.
fn read_steps(tables: Str, sequence: Str) -> List<Int> {
  lines = "{tables}; {sequence}; barrier; flush all; wait"
  given = scenario_with("cores 1\nframes x y\nforbid remap resize", lines)
  verdict = search.explore(given, 100_000).verdict
  :violated(trace) = verdict else panic("there's a violation")
  expect trace.violation is :conflict(_)
  List
    .filled_by(trace.steps.size, position => position + 1)
    .filter(number => trace.steps[number - 1] is :read(_, _, _, _))
}

test "walks fork before a barrier that overwrites something further down" {
  tables = "table root level 1 = a; table a level 2 = b; table b level 3 = c; table c level 4 = x"
  expect read_steps(tables, "write c[0] = empty; barrier; write a[0] = y") == [1, 2, 3, 4, 10]
}

test "a second walk starts before its way is cut, though the rival is still to come" {
  tables = "table root level 1 = a empty; table a level 2 = x empty"
  sequence =
    "write a[0] = empty; barrier; flush 0.1; write root[0] = empty; barrier; wait; write a[0] = y"
  expect read_steps(tables, sequence) == [1, 2, 8, 15]
}

test "the first walk gets past a flush before the second leaves the root" {
  tables = "table root level 1 = b; table a level 2 = empty empty; table b level 2 = x"
  sequence = "write root[0] = a; flush 0.1; write root[0] = empty; barrier; wait; write a[0] = y"
  expect read_steps(tables, sequence) == [1, 2, 7, 14]
}

test "a walk reads on between two flushes, one of which would drop each of its links" {
  tables = "table root level 1 = a; table a level 2 = empty empty; table b level 3 = empty empty"
  sequence = "write root[0] = empty; barrier; write a[0] = b; write a[0] = x; "
    + "flush 0.0.1 leaves; flush 0.1; wait; write b[1] = y"
  expect read_steps(tables, sequence) == [1, 7, 12, 18]
}

test "of two traces whose walks share different reads, the one that reads earlier is taken" {
  tables = "table root level 1 = a; table a level 2 = x; table b level 2 = y"
  expect read_steps(tables, "write b[0] = x; write root[0] = b") == [1, 2, 6, 7]
}
