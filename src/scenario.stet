// What the user supplies: a machine's cores and page tables, and the kernel's update to them.

// A set of cores fits in a word, and so does an address.
pub const max_cores = 64
pub const max_address_bits = 64

pub type CoreCount = Int where 1 <= it <= max_cores

// A position in `Scenario.names`. The tables come first, so a table's id is also its position in
// `Scenario.tables`.
pub type PageId = Size

pub const root: PageId = 0

pub type Access = read_only | read_write

// Junk is whatever a page held before it became a table, so it may lead anywhere.
pub type Entry = empty | junk | to_table(PageId) | to_frame(PageId, Access)

// The root is at level 1, and an entry only leads to a frame or to a table of the next level.
pub data Table { level: Size, entries: List<Entry> }

// Where an entry is stored.
pub data Place { page: PageId, index: Size }

// An address is the index that a walk takes at each level. A prefix of one stands for all the
// addresses that begin with it.
pub type Prefix = List<Size>

// Cores are numbered from 0 here, and from 1 for the user. Core n is bit n of `cores`.
pub data Flush { prefix: Prefix, is_leaves_only: Bool, cores: u64 }

pub fn Flush.is_sent_to(self, core: Size) -> Bool { (@cores >> core) & 1 == 1 }

pub type Action = write(Place, Entry) | barrier | flush(Flush) | wait | free(PageId) | check

pub data Instruction { action: Action, line_number: Size, text: Text }

// The ways in which two whole translations can conflict. A remap is one address that leads to two
// frames, and a resize is an address that begins a longer one.
pub type Conflict = remap | resize

pub data Scenario {
  cores: CoreCount,
  forbidden: List<Conflict>,
  names: List<Text>,
  tables: List<Table>,
  sequence: List<Instruction>,
}

// Returns the size of the largest table at each level, from the root down.
pub fn level_sizes(tables: [Table]) -> List<Size> {
  var sizes = List<Size>()
  for each_table in tables {
    sizes.grow_to(each_table.level, 0)
    sizes[each_table.level - 1] = max(sizes[each_table.level - 1], each_table.entries.size)
  }

  sizes
}

// Returns how many bits it takes to tell this many values apart.
pub fn bits_for(count: Size) -> Int {
  if count <= 1 { 0 } else { u64(count - 1).bit_width() }
}

expect [1, 2, 3, 4, 5, 512].map(count => bits_for(count)) == [0, 1, 2, 2, 3, 9]
