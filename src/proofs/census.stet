// Lemmas for the census's claims. Each goes by induction on how much of a sum has been added up.
part of census

spec fn ways_at(ways: [u64], steps: Int) -> Int {
  if 0 <= steps < ways.size { ways[steps] } else { 0 }
}

// Adds up the ways to take from `steps - most` to `steps` steps.
spec fn window(ways: [u64], most: Int, steps: Int) -> Int {
  decreases most + 1
  claim result >= 0

  if most < 0 { 0 } else { window(ways, most - 1, steps) + ways_at(ways, steps - most) }
}

// The ways to take some steps, fewer than `end` of them as `ways` allows and the rest from those
// open.
spec fn spread(ways: [u64], end: Int, open: Int, taken: Int) -> Int {
  decreases end
  claim result >= 0 and (taken >= 0 or result == 0)

  if end <= 0 { return 0 }
  spread(ways, end - 1, open, taken) + ways_at(ways, end - 1) * choose(open, taken - (end - 1))
}

// The same, with up to `most` of the steps taken from one more queue.
spec fn spread_up_to(ways: [u64], open: Int, most: Int, taken: Int) -> Int {
  decreases most + 1
  claim result >= 0

  if most < 0 { return 0 }
  spread_up_to(ways, open, most - 1, taken) + spread(ways, ways.size, open, taken - most)
}

spec fn stands_for(ways: [u64], open: Int, lengths: [Size]) -> Bool {
  every taken: Int {
    capped(spread(ways, ways.size, open, taken)) == capped(choose_queued(lengths, taken))
  }
}

proof fn capped_product(count: Int, factor: Int) {
  require count >= 0, factor >= 0
  claim capped(capped(count) * factor) == capped(count * factor)
}

proof fn none_reached_yet(later: Deque<Tally>, end: Int) {
  require 0 <= end <= later.size
  claim reached_later(later, end, 0) == 0

  if end > 0 { none_reached_yet(later, end - 1) }
}

proof fn reached_at_once(tally: [u64], end: Int) {
  require 0 <= end <= tally.size
  claim reached(tally, end, 0) == tally[..end].sum()

  if end > 0 { reached_at_once(tally, end - 1) }
}

proof fn one_count_grows(before: [u64], after: [u64], end: Int, open: Int, count: Int, steps: Int) {
  require 0 <= end <= after.size, before.size <= after.size, open >= 0, count >= 0
  require every i in 0..after.size {
    after[i] == if i == open { capped(ways_at(before, i) + count) } else { ways_at(before, i) }
  }

  claim capped(reached(after, end, steps)) == capped(
    reached(before, min(end, before.size), steps)
      + if open < end { count * choose(open, steps) } else { 0 }
  )

  if end > 0 {
    one_count_grows(before, after, end - 1, open, count, steps)
    capped_product(ways_at(before, open) + count, choose(open, steps))
  }
}

proof fn one_tally_grows(
  before: Deque<Tally>,
  after: Deque<Tally>,
  end: Int,
  delay: Int,
  more: Int,
  ahead: Int,
) {
  require 0 <= end <= after.size, before.size <= after.size, 1 <= delay <= after.size, more >= 0
  require every i in 0..after.size {
    i == delay - 1 or if i < before.size { after[i] == before[i] } else { after[i].size == 0 }
  }

  require capped(reached(after[delay - 1], after[delay - 1].size, ahead - delay)) == capped(
    more
      + if delay <= before.size {
        reached(before[delay - 1], before[delay - 1].size, ahead - delay)
      } else {
        0
      }
  )
  claim capped(reached_later(after, end, ahead)) == capped(
    reached_later(before, min(end, before.size), ahead) + if delay <= end { more } else { 0 }
  )

  if end > 0 { one_tally_grows(before, after, end - 1, delay, more, ahead) }
}

proof fn later_moves_up(before: Deque<Tally>, after: Deque<Tally>, end: Int, ahead: Int) {
  require 0 <= end <= after.size, after.size == max(before.size - 1, 0)
  require every i in 0..after.size { after[i] == before[i + 1] }
  claim reached_later(before, end + 1, ahead + 1)
    == reached_later(before, 1, ahead + 1) + reached_later(after, end, ahead)

  if end > 0 { later_moves_up(before, after, end - 1, ahead) }
}

// This is Pascal's rule, applied to each count in turn.
proof fn step_keeps_states(before: [u64], after: [u64], end: Int, steps: Int) {
  require 0 <= end <= after.size, after.size == before.size - 1, steps >= 0
  require every i in 0..after.size { after[i] == capped(before[i + 1..].sum()) }
  claim capped(reached(after, end, steps))
    == capped(reached(before, end, steps + 1) + before[end..].sum() * choose(end, steps + 1))

  if end > 0 { step_keeps_states(before, after, end - 1, steps) }
}

proof fn window_is_empty(ways: [u64], most: Int, steps: Int) {
  require steps < 0 or steps - most >= ways.size
  decreases most + 1
  claim window(ways, most, steps) == 0

  if most >= 0 { window_is_empty(ways, most - 1, steps) }
}

proof fn window_slides(ways: [u64], most: Int, steps: Int) {
  require most >= -1
  decreases most + 1
  claim window(ways, most, steps)
    == window(ways, most, steps - 1) + ways_at(ways, steps) - ways_at(ways, steps - most - 1)

  if most >= 0 { window_slides(ways, most - 1, steps) }
}

proof fn spread_with_none_open(ways: [u64], end: Int, taken: Int) {
  require end >= 0
  claim spread(ways, end, 0, taken) == if taken < end { ways_at(ways, taken) } else { 0 }

  if end > 0 { spread_with_none_open(ways, end - 1, taken) }
}

proof fn spread_with_one_more(ways: [u64], end: Int, open: Int, taken: Int) {
  require end >= 0, open >= 0
  claim spread(ways, end, open + 1, taken)
    == spread(ways, end, open, taken) + spread(ways, end, open, taken - 1)

  if end > 0 { spread_with_one_more(ways, end - 1, open, taken) }
}

proof fn spread_up_to_with_none_open(ways: [u64], most: Int, taken: Int) {
  decreases most + 1
  claim spread_up_to(ways, 0, most, taken) == window(ways, most, taken)

  if most >= 0 {
    spread_up_to_with_none_open(ways, most - 1, taken)
    spread_with_none_open(ways, ways.size, taken - most)
  }
}

proof fn spread_up_to_with_one_more(ways: [u64], open: Int, most: Int, taken: Int) {
  require open >= 0
  decreases most + 1
  claim spread_up_to(ways, open + 1, most, taken)
    == spread_up_to(ways, open, most, taken) + spread_up_to(ways, open, most, taken - 1)

  if most >= 0 {
    spread_up_to_with_one_more(ways, open, most - 1, taken)
    spread_with_one_more(ways, ways.size, open, taken - most)
  }
}

// It makes no difference whether a queue is counted before the open steps or after them.
proof fn queue_comes_last(ways: [u64], longer: [u64], open: Int, length: Int, taken: Int) {
  require open >= 0, length >= 0, longer.size == ways.size + length
  require every steps, count in longer { count == capped(window(ways, length, steps)) }
  decreases open
  claim capped(spread(longer, longer.size, open, taken))
    == capped(spread_up_to(ways, open, length, taken))

  if open == 0 {
    spread_with_none_open(longer, longer.size, taken)
    spread_up_to_with_none_open(ways, length, taken)
    if not (0 <= taken < longer.size) { window_is_empty(ways, length, taken) }
  } else {
    queue_comes_last(ways, longer, open - 1, length, taken)
    queue_comes_last(ways, longer, open - 1, length, taken - 1)
    spread_with_one_more(longer, longer.size, open - 1, taken)
    spread_up_to_with_one_more(ways, open - 1, length, taken)
  }
}

proof fn sums_agree(ways: [u64], open: Int, lengths: [Size], most: Int, taken: Int) {
  require stands_for(ways, open, lengths), taken <= Int.max_value()
  decreases most + 1
  claim capped(spread_up_to(ways, open, most, taken)) == capped(with_up_to(lengths, most, taken))

  if most >= 0 { sums_agree(ways, open, lengths, most - 1, taken) }
}

proof fn one_more_queue(ways: [u64], longer: [u64], open: Int, fewer: [Size], lengths: [Size]) {
  require open >= 0,
    lengths.size > 0,
    fewer == lengths[..lengths.size - 1],
    stands_for(ways, open, fewer)

  spec length = lengths[lengths.size - 1]

  require if length <= 1 {
    longer == ways
  } else {
    longer.size == ways.size + length
      and every steps, count in longer { count == capped(window(ways, length, steps)) }
  }

  spec now_open = if length == 1 { open + 1 } else { open }
  claim stands_for(longer, now_open, lengths)

  prove every taken: Int {
    capped(spread(longer, longer.size, now_open, taken)) == capped(choose_queued(lengths, taken))
  } by {
    sums_agree(ways, open, fewer, length, taken)
    spread_with_one_more(ways, ways.size, open, taken)
    if length > 1 { queue_comes_last(ways, longer, open, length, taken) }
  }
}
