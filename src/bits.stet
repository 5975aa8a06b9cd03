// Packs numbers and flags into a state, which is a short run of words.
part proofs/bits

const word_bits = 64

type Shift = Int where 0 <= it < word_bits

// A state may stop short of its last words, whose bits then count as 0.
pub spec fn is_set(state: [u64], bit: Int) -> Bool {
  0 <= bit < state.size * word_bits and has_bit(state[bit / word_bits], bit % word_bits)
}

// A number's bits. They're all in one word, and `mask` covers them before they're shifted.
pub type Field { word: Size, shift: Shift, width: Size, mask: u64 }
  claim @shift + @width <= word_bits and @mask == low_bits(@width)

pub spec fn Field.owns(self, bit: Int) -> Bool { 0 <= bit - @word * word_bits - @shift < @width }

spec fn low_bits(count: Int) -> u64 {
  if 1 <= count <= word_bits { u64.max_value() >> (word_bits - count) } else { 0 }
}

// A row of single bits, which may cross from one word into the next. `mask` covers them, and ends
// where they do.
pub type Flags { pub readonly first_bit: Size, pub readonly size: Size, mask: List<u64> }
  claim every bit: Size {
    is_set(@mask, bit) == (@first_bit <= bit < @first_bit + @size)
  }

pub spec fn Flags.end(self) -> Int { @first_bit + @size }

// Hands out a state's bits, from the lowest up. Bit 0 is kept back and always set, so that a hash
// table can tell a state from an empty slot.
pub type Layout { pub readonly bit_count: Size }
  claim @bit_count >= 1

pub fn Layout.new() -> Layout { Layout { bit_count: 1 } }

pub fn Layout.add_field(edit self, width: Int) -> Field {
  require 0 <= width <= word_bits
  claim @bit_count >= old @bit_count and result.width == width
  claim every bit: Size {
    if result.owns(bit) { old @bit_count <= bit < @bit_count }
  }

  if width == 0 { return Field { word: 0, shift: 0, width, mask: 0 } }
  if @bit_count % word_bits + width > word_bits { @bit_count = @bit_count.round_up(word_bits) }
  start = @bit_count
  @bit_count += width
  mask = u64.max_value() >> (word_bits - width)
  Field { word: start / word_bits, shift: start % word_bits, width, mask }
}

pub fn Layout.add_flags(edit self, count: Size) -> Flags {
  claim result.first_bit == old @bit_count and result.size == count and result.end() == @bit_count

  mask = mask_of(@bit_count, @bit_count + count)
  flags = Flags { first_bit: @bit_count, size: count, mask }
  @bit_count += count
  flags
}

pub fn Layout.word_count(self) -> Size { @bit_count.ceil_div(word_bits) }

// Returns the state in which every field is 0 and no flag is set.
pub fn blank_state(word_count: Size) -> List<u64> {
  claim every bit: Size { is_set(result, bit) == (bit == 0) }

  var state = List.filled(word_count, u64(0))
  state[0] = 1
  state
}

pub inline fn Field.get(self, state: [u64]) -> u64 { (state[@word] >> @shift) & @mask }

// So whatever leaves a field's bits alone leaves its number alone.
pub proof fn field_reads_only_its_bits(field: Field, one: [u64], other: [u64]) {
  require field.word < one.size, field.word < other.size, one.size <= Size.max_items()
  require every bit: Size {
    if field.owns(bit) { is_set(one, bit) == is_set(other, bit) }
  }

  claim field.get(one) == field.get(other)

  difference = field.get(one) ^ field.get(other)
  if difference != 0 {
    place = field.shift + difference.trailing_zeros()
    differing_bit(one[field.word], other[field.word], field.shift, field.width)
    prove is_set(one, field.word * word_bits + place)
      != is_set(other, field.word * word_bits + place)
  }
}

pub inline fn Field.set(self, edit state: [u64], value: u64) {
  claim @get(state) == value
  claim every bit: Size { @owns(bit) or is_set(state, bit) == is_set(old state, bit) } by {
    bit_outside_mask((old state)[@word], state[@word], @shift, @width, bit % word_bits)
  }

  state[@word] = with_bits(state[@word], @shift, @mask, value)
}

inline fn with_bits(word: u64, shift: Shift, mask: u64, value: u64) -> u64 {
  // A value that didn't fit would merge two states, and the search would skip one of them.
  require value & ~mask == 0

  // The value reads back, and no bit outside the field changes.
  claim (result >> shift) & mask == value by bits
  claim (result ^ word) & ~(mask <<% shift) == 0 by bits

  (word & ~(mask << shift)) | (value << shift)
}

pub inline fn Flags.has(self, state: [u64], index: Size) -> Bool {
  require index < @size
  claim result == is_set(state, @first_bit + index)

  bit = @first_bit + index
  (state[bit / word_bits] >> (bit % word_bits)) & 1 == 1
}

pub inline fn Flags.flip(self, edit state: [u64], index: Size) {
  require index < @size
  claim every other: Size {
    (is_set(state, other) != is_set(old state, other)) == (other == @first_bit + index)
  }

  bit = @first_bit + index
  state[bit / word_bits] ^= u64(1) << (bit % word_bits)
}

// Returns a mask of all the bits before the first flag, in as few words as that takes.
pub fn Flags.mask_before(self) -> List<u64> {
  claim every bit: Size { is_set(result, bit) == (bit < @first_bit) }

  mask_of(0, @first_bit)
}

fn mask_of(first_bit: Size, end_bit: Size) -> List<u64> {
  claim every bit: Size { is_set(result, bit) == (first_bit <= bit < end_bit) }

  var mask = List.filled(end_bit.ceil_div(word_bits), u64(0))
  for bit in first_bit..end_bit { mask[bit / word_bits] |= u64(1) << (bit % word_bits) }

  mask
}

// Returns how many of the flags are set.
pub inline fn Flags.count(self, state: [u64]) -> Size {
  var total = 0
  for i, word in state.first_items(@mask.size) { total += (word & @mask[i]).count_ones() }
  total
}

pub inline fn Flags.clear(self, edit state: [u64]) {
  claim every bit: Size {
    is_set(state, bit) == (is_set(old state, bit) and not (@first_bit <= bit < @end()))
  } by {
    prove is_set(state, bit) == (is_set(old state, bit) and not is_set(@mask, bit))
  }

  for i in 0..min(state.size, @mask.size) {
    invariant every at, word in state {
      word == if at < i { (old state)[at] & ~@mask[at] } else { (old state)[at] }
    }

    state[i] &= ~@mask[i]
  }
}

// Adds a copy of a state to the end of a list of them, and returns the copy.
pub inline fn push_copy(edit out: List<u64>, state: [u64]) -> edit [u64] {
  start = out.size
  out.extend(state)
  out[start..]
}
