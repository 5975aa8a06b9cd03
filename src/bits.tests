type Width = Int where 0 <= it <= 64

test "fields and flags keep their own values" (numbers: List<(Width, u64)>, marks: List<Bool>) {
  var layout = Layout.new()
  fields = numbers.map(((width, _)) => layout.add_field(width))
  flags = layout.add_flags(marks.size)

  var state = blank_state(layout.word_count())
  for field in fields { field.set(edit state, field.mask) }
  for i, field in fields { field.set(edit state, numbers[i].1 & field.mask) }
  for i, mark in marks {
    if mark { flags.flip(edit state, i) }
  }

  expect state[0] & 1 == 1
  for i, (width, value) in numbers {
    expect fields[i].mask.count_ones() == width
    expect fields[i].get(state) == value & fields[i].mask
  }

  for i, mark in marks { expect flags.has(state, i) == mark }
}

test "a word is filled before another is begun" {
  var layout = Layout.new()
  _ = layout.add_field(60)
  _ = layout.add_field(3)
  expect layout.word_count() == 1
  _ = layout.add_flags(64)
  expect layout.word_count() == 2
}

test "a row of flags is counted and cleared, and no other is" (marks: [Bool; 150], cut: u8) {
  count = Int(cut) % (marks.size + 1)
  var layout = Layout.new()
  _ = layout.add_field(each(0, 17, 63))
  (first, second) = (layout.add_flags(count), layout.add_flags(marks.size - count))
  var state = blank_state(layout.word_count())
  for i, mark in marks {
    if not mark { continue }
    if i < count { first.flip(edit state, i) } else { second.flip(edit state, i - count) }
  }

  expect first.count(state) == marks[..count].count(mark => mark)
  expect second.count(state) == marks[count..].count(mark => mark)
  first.clear(edit state)
  expect state[0] & 1 == 1
  for i in 0..count { expect not first.has(state, i) }
  for i, mark in marks[count..] { expect second.has(state, i) == mark }
}
