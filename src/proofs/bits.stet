// Facts about single words, for the claims about states.
part of bits

proof fn differing_bit(one: u64, other: u64, shift: Shift, width: Size) {
  spec difference = ((one >> shift) & low_bits(width)) ^ ((other >> shift) & low_bits(width))

  require shift + width <= word_bits, difference != 0

  spec place = shift + difference.trailing_zeros()
  claim place < shift + width and has_bit(one, place) != has_bit(other, place) by bits
}

proof fn bit_outside_mask(one: u64, other: u64, shift: Shift, width: Size, place: Shift) {
  require shift + width <= word_bits, (other ^ one) & ~(low_bits(width) <<% shift) == 0
  claim shift <= place < shift + width or has_bit(one, place) == has_bit(other, place) by bits
}
