import ./chart { Chart }
import ./fixtures { chart_with }
import ./parse

const declarations = """
  cores 1
  frames x y z
  table root level 1 = near far z empty
  table near level 2 = x y
  table far level 2 = y:ro empty z
  table fresh level 2 = z z
  """

// Returns the touched indexes of root, near, far and fresh.
fn touched_by(sequence: Str) -> List<List<Size>> { chart_with(declarations, sequence).touched }

test "nothing is touched for a barrier, a flush, a wait or a check" {
  expect touched_by("barrier; flush 0.0; flush all; wait; check") == [[], [], [], []]
}

test "a written entry is touched, with the way to it and all that it ever leads to" {
  expect touched_by("write near[1] = empty") == [[0], [1], [], []]
  expect touched_by("write root[1] = empty") == [[1], [], [0, 2], []]
  expect touched_by("write root[3] = fresh; write root[3] = near") == [[0, 3], [0, 1], [], [0, 1]]
}

test "each way to a freed page is touched" {
  expect touched_by("free y") == [[0, 1], [1], [0], []]
  expect touched_by("free far") == [[1], [], [], []]
}

test "the way to junk is touched, in whatever order the tables are declared" {
  chart = Chart.new(parse.scenario_from("""
    cores 1
    frames x
    table root level 1 = first second
    table first level 2 = x
    table low level 3 = x junk
    table second level 2 = x low
    """))
  expect chart.touched == [[1], [], [1], [1]]
}
