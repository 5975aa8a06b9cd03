const declarations = """
  cores 2
  frames data other
  table root level 1 = leaf empty
  table leaf level 2 = data other:ro junk
  """

fn mistake_in(text: Str) -> Text {
  _ = scenario_from(text) catch mistake {
    number = mistake.line_number else return mistake.message
    return "{number}: {mistake.message}"
  }

  "no mistake"
}

// Returns what's wrong with a fifth line, after the declarations above.
fn mistake_after(line: Str) -> Text { mistake_in("{declarations}\n{line}") }

test "tables come before frames, and a name can be used before it's declared" {
  parsed = scenario_from(declarations)
  expect parsed.cores == 2 and parsed.names == ["root", "leaf", "data", "other"]
  expect parsed.tables == [
    Table { level: 1, entries: [:to_table(1), :empty] },
    Table { level: 2, entries: [:to_frame(2, :read_write), :to_frame(3, :read_only), :junk] },
  ]
}

test "comments, blank lines, tabs and CR LF change nothing" {
  untidy = "# top\r\n\r\n" + declarations.replace(" ", " \t").replace("\n", "#x\r\n\r\n")
  expect scenario_from(untidy) == scenario_from(declarations)
}

test "the cores are declared once, and there are from 1 to 64" {
  expect mistake_in("") == "there's no 'cores' line"
  expect mistake_in("cores") == "1: expected 'cores COUNT'"
  expect mistake_in("cores {each("0", "65", "-1", "two", "99999999999999999999")}")
    == "1: a machine has from 1 to 64 cores"
  expect mistake_in("cores 64\ntable root level 1 = empty") == "no mistake"
  expect mistake_after("cores 2") == "5: the cores are declared twice"
}

test "a bad declaration is refused" {
  expect mistake_in("cores 1") == "there's no table"
  expect mistake_in("cores 1\ntable a level 2 = empty")
    == "2: the first table is the root, at level 1"
  expect mistake_after("tabel a") == "5: a line can't begin with 'tabel'"
  expect mistake_after("table a level 2 =") == "5: expected 'table NAME level LEVEL = ENTRY...'"
  expect mistake_after("table a level {each(1, 4)} = empty") == "5: expected a level from 2 to 3"
  expect mistake_after("frames") == "5: expected 'frames NAME...'"
  expect mistake_after("frames leaf") == "5: 'leaf' is declared twice"
  name = each("empty", "junk", "a:ro", "a[0]", "é")
  expect mistake_after("frames {name}") == "5: '{name}' can't be a name"
}

test "a bad entry is refused" {
  expect mistake_after("table a level 2 = dada") == "5: there's no table or frame named 'dada'"
  expect mistake_after("table a level 2 = data:rw") == "5: expected 'data' or 'data:ro'"
  expect mistake_after("table a level 2 = a:ro") == "5: only a frame can be followed by ':ro'"
  expect mistake_after("table a level 2 = a")
    == "5: a table at level 2 can't lead to 'a', at level 2"
}

test "an address has at most 64 bits" {
  var text = "cores 1\n"
  for level in 1..=64 { text.add("table t{level} level {level} = empty empty\n") }
  expect mistake_in(text) == "no mistake"
  expect mistake_in(text + "table wide level 2 = empty empty empty")
    == "an address would take 65 bits, and the machine has 64"
}
