// A set of groups, in which those that overlap can be found together.
//
// Two groups overlap if they differ only in their flags. One covers the other, and has all of its
// states, if it also has all of its flags. Otherwise it's an alternative to the other: a different
// way to the same link.

const min_slots = 4
const cached_words = 8192

// `slots` is a hash table with open addressing, whose slots are `width` words each. It holds the
// groups themselves, so a lookup usually touches one cache line. A group's first word is never 0,
// so that marks an empty slot. At least a third of the slots are empty, so a probe soon reaches
// one. Only the bits in `key_mask` are hashed, which are all but the flags.
pub type GroupSet {
  key_mask: List<u64>,
  width: Size,
  slot_count: Size,
  slots: List<u64>,
  pub readonly size: Size,
}

pub fn GroupSet.new(take key_mask: List<u64>, width: Size, expected_size: Size = 0) -> GroupSet {
  slot_count = max(2 * expected_size, min_slots)
  GroupSet { key_mask, width, slot_count, slots: List.filled(slot_count * width, u64(0)), size: 0 }
}

pub fn GroupSet.word_count(self) -> Size { @slots.size }

// Starts fetching a group's slot, if the table is too large to be in the cache.
pub inline fn GroupSet.prefetch(self, group: [u64]) {
  if @slots.size > cached_words { @slots.prefetch(@home(group)) }
}

// Given two groups that overlap, returns whether the first covers the second.
inline fn covers(larger: [u64], smaller: [u64]) -> Bool {
  for i, word in smaller {
    if word & ~larger[i] != 0 { return false }
  }

  true
}

// Adds a group, unless one in the set covers it. If it covers any there, it takes the place of one.
// Returns whether it was added, and how many alternatives to it were there.
pub inline fn GroupSet.add(edit self, group: [u64]) -> (Bool, Int) {
  if 3 * @size >= 2 * @slot_count { @grow() }

  var is_covered = false, alternative_count = 0, replaced: Size? = none
  free = @probe(group, (at, other) => {
    if covers(other, group) {
      is_covered = true
    } else {
      alternative_count += 1
      if covers(group, other) { replaced = at }
    }

    false
  })

  if is_covered { return (false, alternative_count) }
  if replaced is none { @size += 1 }
  start = replaced else free
  @slots[start..start + group.size].copy_from(group)
  (true, alternative_count)
}

pub fn GroupSet.one_covering(self, group: [u64]) -> [u64]? {
  at = @probe(group, (_, other) => covers(other, group))
  if @slots[at] != 0 { @slots[at..at + group.size] } else { none }
}

pub fn GroupSet.has_one_covered_by(self, group: [u64]) -> Bool {
  @slots[@probe(group, (_, other) => covers(group, other))] != 0
}

// Returns where the first wanted group begins, among those that overlap this one, or else where the
// empty slot after them does.
inline fn GroupSet.probe(self, group: [u64], is_wanted: fn(Size, [u64]) -> Bool) -> Size {
  require group.size == @width and group[0] != 0

  var at = @home(group)
  while @slots[at] != 0 {
    other = @slots[at..at + group.size]
    if @overlap(other, group) and is_wanted(at, other) { break }
    at += group.size
    if at == @slots.size { at = 0 }
  }

  at
}

inline fn GroupSet.overlap(self, one: [u64], other: [u64]) -> Bool {
  for i, mask in @key_mask {
    if (one[i] ^ other[i]) & mask != 0 { return false }
  }

  true
}

inline fn GroupSet.home(self, group: [u64]) -> Size {
  factor = u64(0x9e37_79b9_7f4a_7c15)  // This is 2^64 over the golden ratio.
  var hash = u64(0)
  for i, mask in @key_mask {
    word = hash ^ (group[i] & mask)
    hash = (word *% factor) ^ word.mul_high(factor)
  }

  Size((hash *% factor).mul_high(u64(@slot_count))) * group.size
}

fn GroupSet.grow(edit self) {
  width = @width
  @slot_count *= 2
  old_slots = replace(edit @slots, List.filled(@slot_count * width, u64(0)))

  // Starting from an empty slot keeps overlapping groups in their order, so no count depends on a
  // hash.
  var gap = 0
  while old_slots[gap] != 0 { gap += width }
  for part in [old_slots[gap..], old_slots[..gap]] {
    for group in part.chunks(width) {
      if group[0] == 0 { continue }
      at = @probe(group, (_, _) => false)
      @slots[at..at + width].copy_from(group)
    }
  }
}
