// The two lowest bits are in the key, and the two above them are flags.
type Word = u64 where 1 <= it <= 15

fn key_of(group: [u64]) -> List<u64> { group.map(word => word & 3) }

fn has_bits_of(larger: [u64], smaller: [u64]) -> Bool {
  List.filled_by(larger.size, i => larger[i] | smaller[i]) == larger
}

test "it finds the groups that a search of a list does" (drawn: List<[Word; 3]>) {
  width = each(1, 2, 3)
  var set = GroupSet.new(List.filled(width, u64(3)), width)
  var model = List<List<u64>>()
  for words in drawn {
    group = words[..width].map(word => u64(word))
    overlapping = model.filter(other => key_of(other) == key_of(group))
    covering = overlapping.filter(other => has_bits_of(other, group))
    is_covered = not covering.is_empty()
    expect if set.one_covering(group) is some(larger) {
      covering.has(larger)
    } else {
      not is_covered
    }

    expect set.has_one_covered_by(group) == overlapping.any(other => has_bits_of(group, other))
    alternative_count = overlapping.count(other => not has_bits_of(other, group))
    expect set.add(group) == (not is_covered, alternative_count)
    if is_covered { continue }
    match model.find_last_where(
      other => key_of(other) == key_of(group) and has_bits_of(group, other)
    ) {
      some(position) => model[position] = group
      none => model.push(group)
    }
  }
}

test "no group is lost or doubled as the table grows" {
  width = each(1, 2)
  words = List.filled_by(20_000, i => u64(i + 1))
  var set = GroupSet.new(List.filled(width, u64.max_value()), width)
  for is_new in [true, false] {
    for group in words.chunks(width) { expect set.add(group).0 == is_new }
  }
}

test "a probe wraps around from the last slot to the first" {
  var set = GroupSet.new([u64.max_value()], 1, expected_size: 8)
  colliding =
    List.filled_by(200, i => u64(i + 1)).filter(word => set.home([word]) == set.slot_count - 1)
  for word in colliding[..3] + colliding[..3] { _ = set.add([word]) }
  expect set.size == 3 and set.slots[..2] == colliding[1..3]
}
