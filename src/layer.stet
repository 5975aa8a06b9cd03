// Collects the different states at one depth of the search, in the order that they're found.

const min_slots = 16
const prefetch_distance = 12

pub type Width = Size where it >= 1

// `slots` is a hash table with open addressing, whose slots are `width` words each. It holds the
// states themselves, so a lookup usually touches one cache line. A state's first word is never 0,
// so that marks an empty slot. At least a third of the slots are empty, so a probe soon reaches
// one.
pub type Layer {
  width: Width,
  slot_count: Size,
  slots: List<u64>,
  states: List<u64>,
  pub readonly size: Size,
}

pub fn Layer.new(width: Width, expected_size: Size) -> Layer {
  slot_count = max(2 * expected_size, min_slots)
  Layer { width, slot_count, slots: List.filled(slot_count * width, u64(0)), states: [], size: 0 }
}

// Adds each state of the batch that the layer doesn't have yet.
pub fn Layer.add_all(edit self, batch: [u64]) {
  while 3 * (@size + batch.size / @width) > 2 * @slot_count { @grow() }

  // Most states are one word, and a literal width gets its own code, with no inner loops.
  if @width == 1 {
    insert_all(edit @slots, 1, batch, state => @states.push(state[0]))
  } else {
    insert_all(edit @slots, @width, batch, state => @states.extend(state))
  }

  @size = @states.size / @width
}

// Returns the states one after another, and lets go of the hash table.
pub fn Layer.finish(take self) -> List<u64> { take @states }

fn Layer.grow(edit self) {
  @slot_count *= 2
  @slots = []  // The old table is freed before the new one is made.
  @slots = List.filled(@slot_count * @width, u64(0))
  insert_all(edit @slots, @width, @states, _ => {})
}

inline fn insert_all(edit slots: [u64], width: Width, batch: [u64], on_new: fn([u64])) {
  slot_count = slots.size / width
  for start in 0..batch.size by width {
    // A large table isn't in the cache, so start fetching a later state's slot now.
    later = start + prefetch_distance * width
    if later < batch.size {
      slots.prefetch(home_slot(batch[later..later + width], slot_count) * width)
    }

    state = batch[start..start + width]
    if insert(edit slots, state, home_slot(state, slot_count) * width) { on_new(state) }
  }
}

// Probes from the word at `home`, and returns false if the state was already there.
inline fn insert(edit slots: [u64], state: [u64], home: Size) -> Bool {
  require state.size > 0 and state[0] != 0

  var at = home
  while slots[at] != 0 {
    if slots[at] == state[0] and slots[at + 1..at + state.size] == state[1..] { return false }
    at += state.size
    if at == slots.size { at = 0 }
  }

  slots[at..at + state.size].copy_from(state)
  true
}

inline fn home_slot(state: [u64], slot_count: Size) -> Size {
  factor = u64(0x9e37_79b9_7f4a_7c15)  // This is 2^64 over the golden ratio.
  var hash = u64(0)
  for word in state {
    hash = ((hash ^ word) *% factor) ^ (hash ^ word).mul_high(factor)
  }

  Size((hash *% factor).mul_high(u64(slot_count)))
}
