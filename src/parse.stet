// Reads a scenario from text. README.md describes the format.
import ./scenario {
  Action, Conflict, CoreCount, Entry, Flush, Instruction, PageId, Place, Prefix, Scenario, Table,
}

// A mistake that's in no one line, such as a missing declaration, has no line number.
pub data Mistake { line_number: Size?, message: Text }

// A line that isn't blank, without its comment.
type Line { number: Size, words: List<Str> }

// A file's lines, sorted by their first word.
type Sections {
  cores: List<Line> = [],
  forbid: List<Line> = [],
  frames: List<Line> = [],
  tables: List<Line> = [],
  sequence: List<Line> = [],
}

// The pages that are declared. A table's level is at the position of its id.
type Pages { ids: Map<Text, PageId> = Map(), levels: List<Size> = [] }

const name_bytes = ascii_set_where(byte => byte is 'a'..='z' | 'A'..='Z' | '0'..='9' | '_')

pub fn scenario_from(text: Str) -> Scenario {
  lines = sections_of(text)
  cores = core_count(lines.cores)
  forbidden = conflicts(lines.forbid)

  // Every name is declared before any entry is read, so that a line may use a later one's name.
  var pages = Pages {}
  for line in lines.tables { pages.declare_table(line) }
  for line in lines.frames { pages.declare_frames(line) }

  tables = pages.tables(lines.tables)
  var reader = SequenceReader { pages, tables, cores, level_sizes: scenario.level_sizes(tables) }
  sequence = lines.sequence.map(line => reader.instruction(line))
  Scenario { cores, forbidden, names: pages.ids.keys(), tables, sequence }
}

fn sections_of(text: Str) -> Sections {
  // The words are gathered in one list, so that each line's own is made at its final size.
  var sections = Sections {}, words = List<Str>()
  for index, whole in text.lines() {
    if has_inner_break(whole) {
      fail Mistake { line_number: index + 1, message: "a line break has to be LF or CR LF" }
    }

    words.clear()
    for word in whole.cut('#').0.words() { words.push(word) }
    first = words.first() else continue
    line = Line { number: index + 1, words: copy words }
    match first {
      "cores" => sections.cores.push(line)
      "forbid" => sections.forbid.push(line)
      "frames" => sections.frames.push(line)
      "table" => sections.tables.push(line)
      else => sections.sequence.push(line)
    }
  }

  sections
}

// An editor may show one of these as a line's end. What follows would look like a line of its own,
// and yet be read as more of a comment, or of a list of names.
fn has_inner_break(line: Str) -> Bool {
  for char in line.trim().chars {
    if char is '\r' | '\u{b}' | '\u{c}' | '\u{85}' | '\u{2028}' | '\u{2029}' { return true }
  }

  false
}

fn Line.mistake(self, message: Str) -> Mistake { Mistake { line_number: @number, message } }

fn number_in(word: Str, low: Size, high: Size) -> Size? {
  number = try word.parse_digits(10)
  if low <= number <= high { Size(number) } else { none }
}

fn core_count(lines: [Line]) -> CoreCount {
  var cores: CoreCount? = none
  for line in lines {
    if cores is not none { fail line.mistake("the cores are declared twice") }
    [_, word] = line.words else fail line.mistake("expected 'cores COUNT'")
    count = number_in(word, 1, scenario.max_cores)
      else fail line.mistake("a machine has from 1 to {scenario.max_cores} cores")
    cores = count
  }

  cores else fail Mistake { line_number: none, message: "there's no 'cores' line" }
}

fn conflicts(lines: [Line]) -> List<Conflict> {
  var kinds = List<Conflict>()
  for line in lines {
    if not kinds.is_empty() { fail line.mistake("there's already a 'forbid' line") }
    if line.words.size == 1 {
      fail line.mistake("expected 'remap' or 'resize' after 'forbid'")
    }

    for word in line.words[1..] {
      kind = Conflict.from_name(word)
        else fail line.mistake("expected 'remap' or 'resize', not '{word}'")
      if kinds.has(kind) { fail line.mistake("'{word}' is forbidden twice") }
      kinds.push(kind)
    }
  }

  kinds
}

fn Pages.declare(edit self, line: Line, name: Str) {
  if name is "empty" | "junk" or name.skip(0, name_bytes) < name.size {
    fail line.mistake("'{name}' can't be a name")
  }

  if @ids.has(name) { fail line.mistake("'{name}' is declared twice") }
  @ids[name] = @ids.size
}

fn Pages.declare_table(edit self, line: Line) {
  [_, name, "level", word, "=", _, ..] =
    line.words else fail line.mistake("expected 'table NAME level LEVEL = ENTRY...'")

  level = if @levels.is_empty() {
    number_in(word, 1, 1) else fail line.mistake("the first table is the root, at level 1")
  } else {
    deepest = @levels.max() else panic("the root has a level")
    number_in(word, 2, deepest + 1)
      else fail line.mistake("expected a level from 2 to {deepest + 1}")
  }

  @declare(line, name)
  @levels.push(level)
}

fn Pages.declare_frames(edit self, line: Line) {
  if line.words.size == 1 { fail line.mistake("expected 'frames NAME...'") }
  for name in line.words[1..] { @declare(line, name) }
}

fn Pages.tables(self, table_lines: [Line]) -> List<Table> {
  if table_lines.is_empty() {
    fail Mistake { line_number: none, message: "there's no table" }
  }

  var tables = List<Table>()
  for id, line in table_lines {
    level = @levels[id]
    tables.push(Table { level, entries: line.words[5..].map(word => @entry(line, word, level)) })
  }

  bits = scenario.level_sizes(tables).sum(size => scenario.bits_for(size))
  if bits > scenario.max_address_bits {
    message = "an address would take {bits} bits, and the machine has {scenario.max_address_bits}"
    fail Mistake { line_number: none, message }
  }

  tables
}

fn Pages.id(self, line: Line, name: Str) -> PageId {
  @ids.get(name) else fail line.mistake("there's no table or frame named '{name}'")
}

// Reads an entry for a table at the given level.
fn Pages.entry(self, line: Line, word: Str, level: Size) -> Entry {
  if word == "empty" { return :empty }
  if word == "junk" { return :junk }

  (name, suffix) = word.cut(':')
  id = @id(line, name)
  if @levels.get(id) is some(target_level) {
    if suffix is not none { fail line.mistake("only a frame can be followed by ':ro'") }
    if target_level != level + 1 {
      fail line.mistake("a table at level {level} can't lead to '{name}', at level {target_level}")
    }

    return :to_table(id)
  }

  match suffix {
    none => :to_frame(id, :read_write)
    some("ro") => :to_frame(id, :read_only)
    else => fail line.mistake("expected '{name}' or '{name}:ro'")
  }
}

// Reads the kernel's instructions in order, once all that they can name has been declared.
type SequenceReader {
  pages: read Pages,
  tables: [Table],
  cores: CoreCount,
  level_sizes: List<Size>,
  freed: Set<PageId> = Set(),
}

fn SequenceReader.instruction(edit self, line: Line) -> Instruction {
  action: Action = match line.words {
    ["write", place, "=", entry] => @write(line, place, entry)
    ["write", ..] => fail line.mistake("expected 'write TABLE[INDEX] = ENTRY'")
    ["flush", _, ..] => :flush(@flush(line))
    ["flush"] => fail line.mistake(flush_usage)
    ["free", name] => @free(line, name)
    ["free", ..] => fail line.mistake("expected 'free NAME'")
    ["barrier"] => :barrier
    ["wait"] => :wait
    ["check"] => :check
    ["barrier" | "wait" | "check", ..] => fail line.mistake("nothing can follow '{line.words[0]}'")
    else => fail line.mistake("a line can't begin with '{line.words[0]}'")
  }

  Instruction { action, line_number: line.number, text: line.words.join(" ") }
}

fn SequenceReader.write(self, line: Line, place: Str, entry: Str) -> Action {
  (name, rest) = place.cut('[')
  digits = rest?.strip_suffix("]") else fail line.mistake("expected TABLE[INDEX], not '{place}'")
  page = @pages.id(line, name)
  written = @tables.get(page) else fail line.mistake("'{name}' is a frame, not a table")
  if @freed.has(page) { fail line.mistake("'{name}' is written after it's freed") }

  last = written.entries.size - 1
  index = number_in(digits, 0, last) else fail line.mistake("'{name}' has entries 0 to {last}")
  :write(Place { page, index }, @pages.entry(line, entry, written.level))
}

fn SequenceReader.free(edit self, line: Line, name: Str) -> Action {
  page = @pages.id(line, name)
  if @freed.has(page) { fail line.mistake("'{name}' is freed twice") }
  @freed.add(page)
  :free(page)
}

const flush_usage = "expected 'flush ADDRESS [leaves] [on CORE...]'"

fn SequenceReader.flush(self, line: Line) -> Flush {
  prefix = @prefix(line, line.words[1])
  is_leaves_only = line.words is [_, _, "leaves", ..]
  rest = line.words[if is_leaves_only { 3 } else { 2 }..]
  cores = match rest {
    [] => u64.max_value() >> (scenario.max_cores - @cores)
    ["on", _, ..] => @core_set(line, rest[1..])
    else => fail line.mistake(flush_usage)
  }

  Flush { prefix, is_leaves_only, cores }
}

fn SequenceReader.prefix(self, line: Line, word: Str) -> Prefix {
  var prefix = Prefix()
  if word == "all" { return prefix }
  for digits in word.split('.') {
    size = @level_sizes.get(prefix.size)
      else fail line.mistake("'{word}' has more parts than there are levels")
    index = number_in(digits, 0, size - 1)
      else fail line.mistake("part {prefix.size + 1} of '{word}' has to be from 0 to {size - 1}")
    prefix.push(index)
  }

  prefix
}

fn SequenceReader.core_set(self, line: Line, words: [Str]) -> u64 {
  var cores = u64(0)
  for word in words {
    number = number_in(word, 1, @cores)
      else fail line.mistake("expected a core from 1 to {@cores}, not '{word}'")
    cores |= u64(1) << (number - 1)
  }

  cores
}
