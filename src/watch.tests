import ./fixtures { plan_with }
import ./parse

const declarations = """
  cores 1
  frames x y z
  table root level 1 = near far z empty
  table near level 2 = x y
  table far level 2 = y:ro empty z
  table fresh level 2 = z z
  """

// Returns the watched indexes of root, near, far and fresh.
fn watched_by(sequence: Str) -> List<List<Size>> { plan_with(declarations, sequence).watched }

test "nothing is watched for a barrier, a flush, a wait or a check" {
  expect watched_by("barrier; flush 0.0; flush all; wait; check") == [[], [], [], []]
}

test "a written entry is watched, with the way to it and all that it ever leads to" {
  expect watched_by("write near[1] = empty") == [[0], [1], [], []]
  expect watched_by("write root[1] = empty") == [[1], [], [0, 2], []]
  expect watched_by("write root[3] = fresh; write root[3] = near") == [[0, 3], [0, 1], [], [0, 1]]
}

test "each way to a freed page is watched" {
  expect watched_by("free y") == [[0, 1], [1], [0], []]
  expect watched_by("free far") == [[1], [], [], []]
}

test "the way to junk is watched, in whatever order the tables are declared" {
  plan = Plan.new(parse.scenario_from("""
    cores 1
    frames x
    table root level 1 = first second
    table first level 2 = x
    table low level 3 = x junk
    table second level 2 = x low
    """))
  expect plan.watched == [[1], [], [1], [1]]
}
