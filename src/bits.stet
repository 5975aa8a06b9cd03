// Packs numbers and flags into a state, which is a short run of words.

const word_bits = 64

type Shift = Int where 0 <= it < word_bits

// A number's bits. They're all in one word, and `mask` covers them before they're shifted.
pub type Field { word: Size, shift: Shift, mask: u64 }

// A row of single bits, which may cross from one word into the next. `mask` covers them, and ends
// where they do.
pub type Flags { first_bit: Size, mask: List<u64> }

// Hands out a state's bits, from the lowest up. Bit 0 is kept back and always set, so that a hash
// table can tell a state from an empty slot.
pub type Layout { pub readonly bit_count: Size }

pub fn Layout.new() -> Layout { Layout { bit_count: 1 } }

pub fn Layout.add_field(edit self, width: Int) -> Field {
  require 0 <= width <= word_bits

  if width == 0 { return Field { word: 0, shift: 0, mask: 0 } }
  if @bit_count % word_bits + width > word_bits { @bit_count = @bit_count.round_up(word_bits) }
  start = @bit_count
  @bit_count += width
  mask = u64.max_value() >> (word_bits - width)
  Field { word: start / word_bits, shift: start % word_bits, mask }
}

pub fn Layout.add_flags(edit self, count: Size) -> Flags {
  flags = Flags { first_bit: @bit_count, mask: mask_of(@bit_count, @bit_count + count) }
  @bit_count += count
  flags
}

pub fn Layout.word_count(self) -> Size { @bit_count.ceil_div(word_bits) }

// Returns the state in which every field is 0 and no flag is set.
pub fn Layout.blank_state(self) -> List<u64> {
  var state = List.filled(@word_count(), u64(0))
  state[0] = 1
  state
}

pub inline fn Field.get(self, state: [u64]) -> u64 { (state[@word] >> @shift) & @mask }

pub inline fn Field.set(self, edit state: [u64], value: u64) {
  state[@word] = with_bits(state[@word], @shift, @mask, value)
}

inline fn with_bits(word: u64, shift: Shift, mask: u64, value: u64) -> u64 {
  // A value that didn't fit would merge two states, and the search would skip one of them.
  require value & ~mask == 0

  // The value reads back, and no bit outside the field changes.
  claim (result >> shift) & mask == value by bits
  claim (result ^ word) & ~(mask <<% shift) == 0 by bits

  (word & ~(mask << shift)) | (value << shift)
}

pub inline fn Flags.has(self, state: [u64], index: Size) -> Bool {
  bit = @first_bit + index
  (state[bit / word_bits] >> (bit % word_bits)) & 1 == 1
}

pub inline fn Flags.flip(self, edit state: [u64], index: Size) {
  bit = @first_bit + index
  state[bit / word_bits] ^= u64(1) << (bit % word_bits)
}

// Returns how many words it takes to reach the end of the first `count` flags.
pub fn Flags.word_count(self, count: Size) -> Size { (@first_bit + count).ceil_div(word_bits) }

// Returns a mask of all the bits before the first flag, in as few words as that takes.
pub fn Flags.mask_before(self) -> List<u64> { mask_of(0, @first_bit) }

fn mask_of(first_bit: Size, end_bit: Size) -> List<u64> {
  var mask = List.filled(end_bit.ceil_div(word_bits), u64(0))
  for bit in first_bit..end_bit { mask[bit / word_bits] |= u64(1) << (bit % word_bits) }
  mask
}

// Returns how many of the flags are set. Here and in `clear`, the state may have been cut short.
pub inline fn Flags.count(self, state: [u64]) -> Size {
  var total = 0
  for i, word in state.first_items(@mask.size) { total += (word & @mask[i]).count_ones() }
  total
}

pub inline fn Flags.clear(self, edit state: [u64]) {
  for i, edit word in state.first_items(@mask.size) { word &= ~@mask[i] }
}

// Cuts each state in a list from one width to another, or adds words of 0 to it.
pub fn resize_all(edit states: List<u64>, from: Size, to: Size) {
  var resized = List.filled(states.size / from * to, u64(0))
  kept = min(from, to)
  for position in 0..states.size / from {
    resized.chunk(position, to)[..kept].copy_from(states.chunk(position, from)[..kept])
  }

  states = resized
}

// Adds a copy of a state to the end of a list of them, and returns the copy.
pub inline fn push_copy(edit out: List<u64>, state: [u64]) -> edit [u64] {
  start = out.size
  out.extend(state)
  out[start..]
}
