const declarations = """
  cores 2
  frames data other
  table root level 1 = leaf empty
  table leaf level 2 = data other:ro junk
  """

fn mistake_in(text: Str) -> Text {
  _ = scenario_from(text) catch mistake {
    number = mistake.line_number else return mistake.message
    return "{number}: {mistake.message}"
  }

  "no mistake"
}

// Returns what's wrong with a fifth line, after the declarations above.
fn mistake_after(line: Str) -> Text { mistake_in("{declarations}\n{line}") }

test "tables come before frames, and a name can be used before it's declared" {
  parsed = scenario_from(declarations)
  expect parsed.cores == 2 and parsed.names == ["root", "leaf", "data", "other"]
  expect parsed.tables == [
    Table { level: 1, entries: [:to_table(1), :empty] },
    Table { level: 2, entries: [:to_frame(2, :read_write), :to_frame(3, :read_only), :junk] },
  ]
}

test "comments, blank lines, tabs and CR LF change nothing" {
  untidy = "# top\r\n\r\n" + declarations.replace(" ", " \t").replace("\n", "#x\r\n\r\n")
  expect scenario_from(untidy) == scenario_from(declarations)
}

test "a form feed between lines, or a doubled CR, hides nothing and is allowed" {
  expect scenario_from(declarations.replace("\n", each("\n\u{c}\n", "\r\r\n")))
    == scenario_from(declarations)
}

// These are all the ways in which Unicode ends a line, and so those that an editor may show as one.
const line_breaks: List<Text> = [
  "\n",
  "\r\n",
  "\r",
  "\u{b}",
  "\u{c}",
  "\u{85}",
  "\u{2028}",
  "\u{2029}",
]

test "a file is read as the lines that a person sees, or else refused" (has_comment: [Bool; 9]) {
  lines = declarations.lines() + ["frames spare", "check", "", "flush all", "free data"]
  (odd_position, odd_break) = (each(0..lines.size), each(line_breaks))
  var text = ""
  for position, line in lines {
    text.add(if has_comment[position] { "{line} # note" } else { copy line })
    text.add(if position == odd_position { odd_break } else { "\n" })
  }

  parsed = scenario_from(text) catch _ {
    expect odd_break is not "\n" | "\r\n"
    return
  }

  intended = scenario_from(lines.join("\n"))
  expect parsed.names == intended.names and parsed.tables == intended.tables
  expect parsed.sequence.map(step => step.action) == intended.sequence.map(step => step.action)
}

test "the cores are declared once, and there are from 1 to 64" {
  expect mistake_in("") == "there's no 'cores' line"
  expect mistake_in("cores") == "1: expected 'cores COUNT'"
  expect mistake_in("cores {each("0", "65", "-1", "two", "99999999999999999999")}")
    == "1: a machine has from 1 to 64 cores"
  expect mistake_in("cores 64\ntable root level 1 = empty") == "no mistake"
  expect mistake_after("cores 2") == "5: the cores are declared twice"
}

test "a bad declaration is refused" {
  expect mistake_in("cores 1") == "there's no table"
  expect mistake_in("cores 1\ntable a level 2 = empty")
    == "2: the first table is the root, at level 1"
  expect mistake_after("tabel a") == "5: a line can't begin with 'tabel'"
  expect mistake_after("table a level 2 =") == "5: expected 'table NAME level LEVEL = ENTRY...'"
  expect mistake_after("table a level {each(1, 4)} = empty") == "5: expected a level from 2 to 3"
  expect mistake_after("frames") == "5: expected 'frames NAME...'"
  expect mistake_after("frames leaf") == "5: 'leaf' is declared twice"
  name = each("empty", "junk", "a:ro", "a[0]", "é")
  expect mistake_after("frames {name}") == "5: '{name}' can't be a name"
}

test "a bad entry is refused" {
  expect mistake_after("table a level 2 = dada") == "5: there's no table or frame named 'dada'"
  expect mistake_after("table a level 2 = data:rw") == "5: expected 'data' or 'data:ro'"
  expect mistake_after("table a level 2 = a:ro") == "5: only a frame can be followed by ':ro'"
  expect mistake_after("table a level 2 = a")
    == "5: a table at level 2 can't lead to 'a', at level 2"
}

test "an address has at most 64 bits" {
  var text = "cores 1\n"
  for level in 1..=64 { text.add("table t{level} level {level} = empty empty\n") }
  expect mistake_in(text) == "no mistake"
  expect mistake_in(text + "table wide level 2 = empty empty empty")
    == "an address would take 65 bits, and the machine has 64"
}

fn action_of(line: Str) -> Action { scenario_from("{declarations}\n{line}").sequence[0].action }

test "each kind of instruction is read" {
  expect action_of("write leaf[2] = data:ro")
    == :write(Place { page: 1, index: 2 }, :to_frame(2, :read_only))
  expect ["barrier", "wait", "check", "free other"].map(line => action_of(line))
    == [:barrier, :wait, :check, :free(3)]
  expect action_of("flush all") == :flush(Flush { prefix: [], is_leaves_only: false, cores: 0b11 })
  expect action_of("flush 1.2 leaves on 2")
    == :flush(Flush { prefix: [1, 2], is_leaves_only: true, cores: 0b10 })
}

test "an instruction keeps its line number and its words" {
  expect scenario_from("{declarations}\n\n free   data # gone").sequence
    == [Instruction { action: :free(2), line_number: 6, text: "free data" }]
}

test "a flush can reach the 64th core" {
  parsed = scenario_from("cores 64\ntable root level 1 = empty\nflush 0 {each("", "on 64")}")
  expect parsed.sequence[0].action is :flush(flush) and flush.is_sent_to(63)
}

test "a bad write or free is refused" {
  expect mistake_after("write leaf[0] empty") == "5: expected 'write TABLE[INDEX] = ENTRY'"
  expect mistake_after("write leaf[0 = empty") == "5: expected TABLE[INDEX], not 'leaf[0'"
  expect mistake_after("write leaf[{each("3", "-1", "")}] = empty")
    == "5: 'leaf' has entries 0 to 2"
  expect mistake_after("write data[0] = empty") == "5: 'data' is a frame, not a table"
  expect mistake_after("write root[0] = root")
    == "5: a table at level 1 can't lead to 'root', at level 1"
  expect mistake_after("free leaf\nwrite leaf[0] = empty")
    == "6: 'leaf' is written after it's freed"
  expect mistake_after("free data\nfree data") == "6: 'data' is freed twice"
  expect mistake_after("free data other") == "5: expected 'free NAME'"
}

test "a bad flush or barrier is refused" {
  expect mistake_after("flush {each("", "0 on", "0 leaf", "all leaves 1")}") == "5: {flush_usage}"
  expect mistake_after("flush 0.0.0") == "5: '0.0.0' has more parts than there are levels"
  expect mistake_after("flush 0.3") == "5: part 2 of '0.3' has to be from 0 to 2"
  expect mistake_after("flush 0.") == "5: part 2 of '0.' has to be from 0 to 2"
  expect mistake_after("flush all on 1 3") == "5: expected a core from 1 to 2, not '3'"
  expect mistake_after("barrier all") == "5: nothing can follow 'barrier'"
}

test "a forbid line names one kind of conflict or both, and may come anywhere" {
  expect scenario_from(declarations).forbidden.is_empty()
  expect scenario_from("forbid remap\n{declarations}").forbidden == [:remap]
  expect scenario_from("{declarations}\nwait\nforbid resize # why\nwait").forbidden == [:resize]
  both = scenario_from("{declarations}\nforbid {each("remap resize", "resize remap")}")
  expect both.forbidden.has(:remap) and both.forbidden.has(:resize) and both.sequence.is_empty()
}

test "a bad forbid line is refused, and so is a second" {
  expect mistake_after("forbid # remap") == "5: expected 'remap' or 'resize' after 'forbid'"
  expect mistake_after("forbid remap resise") == "5: expected 'remap' or 'resize', not 'resise'"
  expect mistake_after("forbid Remap") == "5: expected 'remap' or 'resize', not 'Remap'"
  expect mistake_after("forbid remap resize remap") == "5: 'remap' is forbidden twice"
  expect mistake_after("forbid remap\nforbid {each("remap", "resize", "")}")
    == "6: there's already a 'forbid' line"
}

// Changes one byte of a file that has every part of the format, or cuts the file there.
test "a damaged file is read or refused, and never crashes" (position: u8, new_byte: u8?) {
  sequence = "write leaf[1] = data:ro\nbarrier\nflush 0.1 leaves on 1 2\nwait\ncheck\nfree other"
  var bytes = concat([declarations, "\nforbid remap resize\n", sequence])
  index = Int(position) % bytes.size
  if new_byte is some(byte) { bytes[index] = byte } else { bytes.truncate(index) }
  _ = mistake_in(bytes.utf8_lossy())
}
