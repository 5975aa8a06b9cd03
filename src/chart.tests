import ./fixtures { chart_with }
import ./parse

const declarations = """
  cores 1
  frames data
  table root level 1 = middle data middle
  table middle level 2 = leaf
  table leaf level 3 = data data empty empty empty
  """

test "equal entries share a target, but only at the same level" {
  cells = chart_with(declarations, "").cells
  expect cells[0][0].initial == cells[0][2].initial and cells[2][0].initial == cells[2][1].initial
  expect cells[0][1].initial != cells[2][0].initial
}

test "a write knows the one before it to the same entry" {
  chart =
    chart_with(declarations, "write leaf[0] = empty; write leaf[1] = empty; write leaf[0] = data")
  expect chart.writes.map(write => write.previous) == [none, none, 0]
  expect chart.cells[2][0].writes == [0, 2]
}

test "a write knows its place, and its table's level" {
  writes = chart_with(declarations, "write leaf[3] = data; barrier; write root[1] = empty").writes
  expect writes.map(write => (write.place.page, write.place.index, write.level))
    == [(2, 3, 3), (0, 1, 1)]
}

test "a prefix takes only the bits that its levels need, and reads back" {
  chart = chart_with(declarations, "")
  prefix: Prefix = [each(0..3), 0, each(0..5)]
  expect chart.address_bits() == 2 + 0 + 3
  expect chart.unpack(chart.pack(prefix), 3) == prefix
}

test "a prefix can fill a word, and go on through a table of one entry" {
  var text = "cores 1\n"
  for level in 1..=64 { text.add("table t{level} level {level} = empty empty\n") }
  chart = Chart.new(parse.scenario_from(text + "table last level 65 = empty"))
  prefix: Prefix = List.filled_by(65, depth => if depth < 64 { 1 } else { 0 })
  expect chart.pack(prefix) == u64.max_value() and chart.unpack(u64.max_value(), 65) == prefix
}

test "a cell is used unless it's always empty" {
  expect chart_with(declarations, "write leaf[4] = data").used.value == [[0, 1, 2], [0], [0, 1, 4]]
}

test "only the cells that ever hold junk are searched for it" {
  sequence = "table fresh level 2 = empty junk; write fresh[1] = data; write leaf[3] = junk"
  expect chart_with(declarations, sequence).junk == [[], [], [3], [1]]
}
