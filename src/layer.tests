// With so few, states often differ in just one word, or in none.
type Word = u64 where 1 <= it <= 4

test "it keeps the first of each state, as a Set does" (batches: List<List<[Word; 3]>>) {
  width = each(1, 2, 3)
  var layer = Layer.new(width, 0), model = Set<List<u64>>()
  for batch in batches {
    states = batch.map(words => words[..width].map(word => u64(word)))
    layer.add_all(states.flat_map(state => copy state))
    model.extend(states)
    expect layer.size == model.size
  }

  expect layer.finish() == model.keys().flat_map(state => copy state)
}

test "no state is lost or doubled as the table grows" {
  width = each(1, 2)
  words = List.filled_by(20_000, i => u64(i + 1))
  var layer = Layer.new(width, 0)
  for _ in 0..2 {
    for batch in words.chunks(100) { layer.add_all(batch) }
  }

  expect layer.finish() == words
}

test "a probe wraps around from the last slot to the first" {
  colliding = List
    .filled_by(200, i => u64(i + 1))
    .filter(word => home_slot([word], min_slots) == min_slots - 1)
  var layer = Layer.new(1, 0)
  layer.add_all(colliding[..3] + colliding[..3])
  expect layer.size == 3 and layer.slots[..2] == colliding[1..3]
}
