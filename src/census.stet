// Counts the states at each depth of the search, without visiting them.
//
// It's told of states that have some steps open to them, each of which may be taken or not. If such
// a state takes its steps in a fixed order, passing over any that it likes, it comes to each set of
// them just once. So a state with n steps open leads to one with n - 1, one with n - 2, and so on,
// and all that has to be kept is how many states have each number open.
//
// Counts stop at the largest u64, which is above any state limit.

// How many states have 0 steps open, how many have 1, and so on.
type Tally = List<u64>

// `later` begins with the depth after the current one.
pub type Census { current: Tally, later: Deque<Tally>, pub readonly size: u64 }

pub fn Census.new() -> Census { Census { current: [], later: Deque(), size: 0 } }

// Counts a state that's `delay` steps deeper than the current depth, and all that come of taking
// any of its `open` steps.
pub inline fn Census.add(edit self, delay: Size, open: Size, count: u64 = 1) {
  if delay == 0 {
    add_to(edit @current, open, count)
    @size = @size.saturating_add(count)
  } else {
    while @later.size < delay { @later.push_back([]) }
    add_to(edit @later[delay - 1], open, count)
  }
}

inline fn add_to(edit tally: Tally, open: Size, count: u64) {
  if open >= tally.size { tally.grow_to(open + 1, 0) }
  tally[open] = tally[open].saturating_add(count)
}

// Does the same for a state whose steps are in queues of these lengths. The steps of one queue can
// only be taken in order, with none passed over.
pub fn Census.add_queues(edit self, delay: Size, lengths: [Size]) {
  var ways: List<u64> = [1]
  for length in lengths {
    if length > 1 { ways = with_queue(ways, length) }
  }

  open = lengths.count(length => length == 1)
  for steps, count in ways { @add(delay + steps, open, count) }
}

// Given the ways to take each number of steps, returns those once there's another queue.
fn with_queue(ways: [u64], length: Size) -> List<u64> {
  var sum = i128(0)
  List.filled_by(ways.size + length, steps => {
    if steps < ways.size { sum += i128(ways[steps]) }
    if steps > length { sum -= i128(ways[steps - length - 1]) }
    u64(min(sum, i128(u64.max_value())))
  })
}

// Moves on to the next depth.
pub fn Census.advance(edit self) {
  var with_more_open = u64(0)
  @size = 0
  for open in reverse 0..@current.size {
    count = replace(edit @current[open], with_more_open)
    @size = @size.saturating_add(with_more_open)
    with_more_open = with_more_open.saturating_add(count)
  }

  _ = @current.pop()
  arrivals = @later.pop_front() else return
  for open, count in arrivals { @add(0, open, count) }
}
