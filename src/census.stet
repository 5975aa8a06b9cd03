// Counts the states at each depth of the search, without visiting them.
//
// It's told of states that have some steps open to them, each of which may be taken or not. If such
// a state takes its steps in a fixed order, passing over any that it likes, it comes to each set of
// them just once. So a state with n steps open leads to one with n - 1, one with n - 2, and so on,
// and all that has to be kept is how many states have each number open.
//
// Counts stop at the largest u64, which is above any state limit. The claims show that this loses
// nothing: each count is exact, unless the exact one is too large as well.
part proofs/census

// How many states have 0 steps open, how many have 1, and so on.
type Tally = List<u64>

// `later` begins with the depth after the current one.
pub type Census { current: Tally, later: Deque<Tally>, pub readonly size: u64 }
  claim @size == capped(reached(@current, @current.size, 0))

pub spec fn capped(count: Int) -> Int { min(count, 0xffff_ffff_ffff_ffff) }

// The ways to take some of the open steps.
pub spec fn choose(open: Int, taken: Int) -> Int {
  decreases open
  claim result >= 0

  if taken == 0 { return 1 }
  if taken < 0 or open <= 0 { return 0 }
  choose(open - 1, taken) + choose(open - 1, taken - 1)
}

// The states that are `steps` further on from those in a tally's first `end` counts.
spec fn reached(tally: [u64], end: Int, steps: Int) -> Int {
  decreases end
  claim result >= 0

  if not (0 < end <= tally.size) { return 0 }
  reached(tally, end - 1, steps) + tally[end - 1] * choose(end - 1, steps)
}

// The same for the first `end` of the later tallies.
spec fn reached_later(later: Deque<Tally>, end: Int, ahead: Int) -> Int {
  decreases end
  claim result >= 0

  if not (0 < end <= later.size) { return 0 }
  reached_later(later, end - 1, ahead) + reached(later[end - 1], later[end - 1].size, ahead - end)
}

// How many states it has counted at the depth that's `ahead` of the current one.
pub spec fn Census.count_at(self, ahead: Int) -> Int {
  capped(reached(@current, @current.size, ahead) + reached_later(@later, @later.size, ahead))
}

pub proof fn size_is_current_count(census: Census) {
  claim census.size == census.count_at(0)

  none_reached_yet(census.later, census.later.size)
}

pub fn Census.new() -> Census {
  claim every ahead: Size { result.count_at(ahead) == 0 }

  Census { current: [], later: Deque(), size: 0 }
}

// Returns true only if it has no states left, at this depth or any other.
pub fn Census.is_spent(self) -> Bool {
  claim if result {
    every ahead: Size { @count_at(ahead) == 0 }
  }

  @current.is_empty() and @later.is_empty()
}

// Counts a state that's `delay` steps deeper than the current depth, and all that come of taking
// any of its `open` steps.
pub inline fn Census.add(edit self, delay: Size, open: Size, count: u64 = 1) {
  claim every ahead: Size {
    @count_at(ahead) == capped((old self).count_at(ahead) + count * choose(open, ahead - delay))
  }

  if delay == 0 {
    add_to(edit @current, open, count)
    @size = @size.saturating_add(count)
  } else {
    add_later(edit @later, delay, open, count)
  }
}

inline fn add_later(edit later: Deque<Tally>, delay: Size, open: Size, count: u64) {
  claim every ahead: Size {
    capped(reached_later(later, later.size, ahead)) == capped(
      reached_later(old later, (old later).size, ahead) + count * choose(open, ahead - delay)
    )
  } by {
    one_tally_grows(old later, later, later.size, delay, count * choose(open, ahead - delay), ahead)
  }

  while later.size < delay {
    invariant every i in 0..later.size {
      if i < (old later).size { later[i] == (old later)[i] } else { later[i].size == 0 }
    }

    later.push_back([])
  }

  add_to(edit later[delay - 1], open, count)
}

inline fn add_to(edit tally: Tally, open: Size, count: u64) {
  claim every steps: Int {
    capped(reached(tally, tally.size, steps))
      == capped(reached(old tally, (old tally).size, steps) + count * choose(open, steps))
  } by {
    one_count_grows(old tally, tally, tally.size, open, count, steps)
  }

  if open >= tally.size { tally.grow_to(open + 1, 0) }
  tally[open] = tally[open].saturating_add(count)
}

// The ways to take some steps from queues of these lengths. The steps of one queue can only be
// taken in order, with none passed over.
pub spec fn choose_queued(lengths: [Size], taken: Int) -> Int {
  decreases (lengths.size, 0)
  claim result >= 0 and (taken >= 0 or result == 0)

  last = lengths.last() else return if taken == 0 { 1 } else { 0 }
  with_up_to(lengths[..lengths.size - 1], last, taken)
}

// The same, with up to `most` of the steps taken from one more queue.
spec fn with_up_to(lengths: [Size], most: Int, taken: Int) -> Int {
  decreases (lengths.size, max(most + 1, 0))
  claim result >= 0 and (taken >= 0 or result == 0)

  if most < 0 { return 0 }
  with_up_to(lengths, most - 1, taken) + choose_queued(lengths, taken - most)
}

// Does the same as `add` for a state whose steps are in queues of these lengths.
pub fn Census.add_queues(edit self, delay: Size, lengths: [Size]) {
  claim every ahead: Size {
    @count_at(ahead) == capped((old self).count_at(ahead) + choose_queued(lengths, ahead - delay))
  }

  (ways, open) = ways_through(lengths)
  for steps, count in ways {
    invariant every ahead: Size {
      @count_at(ahead)
        == capped((old self).count_at(ahead) + spread(ways, steps, open, ahead - delay))
    }

    @add(delay + steps, open, count)
  }
}

// A queue of one is just an open step. Returns the ways to take each number of steps from the
// longer queues, and how many steps are open.
fn ways_through(lengths: [Size]) -> (List<u64>, Size) {
  claim stands_for(result.0, result.1, lengths)

  var ways: List<u64> = [1], open: Size = 0
  for done, length in lengths {
    // Together, they give as many ways to take each number of steps as the queues so far do.
    invariant stands_for(ways, open, lengths[..done])

    spec shorter = ways
    if length > 1 { ways = with_queue(ways, length) }
    proof one_more_queue(shorter, ways, open, lengths[..done], lengths[..done + 1])
    if length == 1 { open += 1 }
  }

  (ways, open)
}

// Given the ways to take each number of steps, returns those once there's another queue. `sum` is
// never capped, so it's safe to subtract from.
fn with_queue(ways: [u64], length: Size) -> List<u64> {
  claim result.size == ways.size + length
  claim every steps, count in result { count == capped(window(ways, length, steps)) }

  var longer = List.filled(ways.size + length, u64(0)), sum = i128(0)
  for steps in 0..longer.size {
    invariant sum == window(ways, length, steps - 1)

    proof window_slides(ways, length, steps)
    if steps < ways.size { sum += i128(ways[steps]) }
    if steps > length { sum -= i128(ways[steps - length - 1]) }
    longer[steps] = u64(min(sum, i128(u64.max_value())))
  }

  longer
}

// Moves on to the next depth.
pub fn Census.advance(edit self) {
  claim every ahead: Size { @count_at(ahead) == (old self).count_at(ahead + 1) } by {
    later_moves_up((old self).later, @later, @later.size, ahead)
  }

  @size = take_step(edit @current)
  arrivals = @later.pop_front() else return
  spec stepped = @current
  for open, count in arrivals {
    invariant every ahead: Size {
      capped(reached(@current, @current.size, ahead))
        == capped(reached(stepped, stepped.size, ahead) + reached(arrivals, open, ahead))
    }

    add_to(edit @current, open, count)
    @size = @size.saturating_add(count)
  }
}

// Replaces a tally's states with those that are one step further on, and returns their number.
inline fn take_step(edit tally: Tally) -> u64 {
  claim result == capped(reached(tally, tally.size, 0)) by { reached_at_once(tally, tally.size) }
  claim every steps: Size {
    capped(reached(tally, tally.size, steps))
      == capped(reached(old tally, (old tally).size, steps + 1))
  } by {
    if (old tally).size > 0 { step_keeps_states(old tally, tally, tally.size, steps) }
  }

  var with_more_open = u64(0), size = u64(0)
  for open in reverse 0..tally.size {
    invariant tally.size == (old tally).size
    invariant with_more_open == capped((old tally)[open..].sum())
      and size == capped(tally[open..].sum())
    invariant every i in 0..tally.size {
      tally[i] == if i < open { Int((old tally)[i]) } else { capped((old tally)[i + 1..].sum()) }
    }

    count = replace(edit tally[open], with_more_open)
    size = size.saturating_add(with_more_open)
    with_more_open = with_more_open.saturating_add(count)
  }

  _ = tally.pop()
  size
}
