import ./fixtures { one_page, space_with }
import ./group { first_depth }
import ./lookahead
import ./plain { State }
import ./tangles

fn leaps(space: Space, group: [u64]) -> List<State> {
  var words = List<u64>()
  next = Size(space.next.get(group))
  if next < space.plan.actions.size { add_run(space, group, next + 1, edit words) }
  if space.held(group).entry is :to_table(page) {
    add_reads(space, group, space.plan.chart.used[page], Int.max_value(), edit words)
  }

  plain.split(space, words)
}

// Takes the leaps at these positions, and returns the depths of those that can come next.
fn depths_after(sequence: Str, taken: [Size]) -> List<Size> {
  space = space_with(one_page, sequence)
  var group = plain.first_layer(space)[0]
  for position in taken { group = leaps(space, group)[position] }
  leaps(space, group).map(later => first_depth(space, later))
}

test "a barrier takes its landings with it, and a wait its flushes" {
  expect depths_after("write leaf[0] = data; write leaf[1] = data; barrier", [0, 0]) == [5, 3]
  expect depths_after("flush all; flush 1 on 2; wait", [0, 0]) == [7, 3]
}

test "a read finds each value that a cell's open writes can leave in it" {
  sequence = "write root[1] = data; write root[1] = empty; write root[1] = leaf"
  expect depths_after(sequence, [0, 0, 0]) == [4, 5, 7]
}

test "a stuck flush holds up a wait, until the walk reads a link that it spares" {
  expect depths_after("flush 0.0; wait", [1, 0]) == [3]
  expect depths_after("flush 0.0; wait", [1, 0, 0]) == [7]
  expect depths_after("flush 0; wait", [1, 0, 0]).is_empty()
}

// Returns where the root, the leaf table and the frame stop, from the first stage.
fn first_stops(sequence: Str) -> List<Size?> {
  space = space_with(one_page, sequence)
  var group = plain.first_layer(space)[0], stops: List<Size?> = [next_stop(space, group)]
  for _ in 0..2 {
    group = leaps(space, group).last() else panic("there's a read")
    stops.push(next_stop(space, group))
  }

  stops
}

test "a group only stops at a check, or after what could change its reads or free its page" {
  expect first_stops("") == [none, none, none]
  expect first_stops("barrier; wait; check; barrier") == [2, 2, 2]
  expect first_stops("write leaf[0] = data; free data; barrier; wait") == [4, 1, 2]
  expect first_stops("flush all on 2; flush all; wait") == [2, 2, 3]
}

test "a group at a check goes on to the last one before a write or a flush for its address" {
  expect first_stops("check; check; check; barrier") == [4, 4, 4]
  expect first_stops("barrier; check; check; check") == [1, 1, 1]
  expect first_stops("check; check; write root[1] = data; check; check; write root[0] = leaf")
    == [3, 4, 4]
  expect first_stops("check; check; write leaf[0] = data; check; check; write leaf[1] = data")
    == [6, 3, 4]
  expect first_stops("check; flush 0.0; flush 0.1 on 2; check; check; flush 0.1; check")[2] == 4
}

test "a frame stops after as many flushes as it has bits" {
  sequence = "flush 1; wait; ".repeat(50)
  expect first_stops(sequence)[2] == 2 * space_with(one_page, sequence).layout.bit_count - 1
}

test "a run leads where its instructions do one at a time" (seed: u64, choices: [u8; 8]) {
  space = Space.new(tangles.random_scenario(seed))
  var group = plain.first_layer(space)[0]
  for choice in choices {
    var stepped = copy group
    for stop in Size(space.next.get(group)) + 1..space.plan.stages.size {
      var at_once = List<u64>(), further = List<u64>()
      add_run(space, group, stop, edit at_once)
      if not stepped.is_empty() { add_run(space, stepped, stop, edit further) }
      expect at_once == further
      stepped = further
    }

    later = leaps(space, group)
    if later.is_empty() { return }
    group = later[Int(choice) % later.size]
  }
}

// Returns the depth of the nearest violation that leaps can find, if it's no deeper than `most`.
fn nearest_violation(space: Space, most: Size) -> Size? {
  var seen = Set.of(plain.first_layer(space)), depths = List<Size>()
  var waiting = seen.keys()
  while waiting.pop() is some(group) {
    if lookahead.steps_to_violation(space, group) is some(steps) {
      depths.push(first_depth(space, group) + steps)
    }

    for later in leaps(space, group) {
      if first_depth(space, later) <= most and seen.add(later) { waiting.push(later) }
    }
  }

  depths.filter(depth => depth <= most).min()
}

test "leaps find a violation at the depth that single steps do" (seed: u64) {
  given = tangles.random_scenario(seed)
  space = Space.new(given)
  match plain.verdict(given, 2000) {
    :safe => expect nearest_violation(space, 1000) is none
    :violated(trace) => expect nearest_violation(space, 1000) == trace.steps.size - 1
    :inconclusive(cleared) => expect nearest_violation(space, cleared - 1) is none
  }
}
