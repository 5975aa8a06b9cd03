// One layer of the breadth-first search: the states at one depth. It holds only the groups whose
// first states are there, and its census knows how many more the earlier groups have.
import ./census { Census }
import ./group
import ./group_set { GroupSet }
import ./members
import ./space { Space }

// Leaps are gathered in batches of about this size.
const batch_words = 1024

// The depth of a state that has a violation, and its walker's position among the walkers.
pub data Sighting { depth: Size, walker: Size }

pub type Frontier {
  pub readonly depth: Size = 0,
  pub readonly nearest: Sighting? = none,  // the first violation in any group so far
  groups: List<u64> = [],
  later: Deque<List<u64>> = Deque(),  // where longer leaps have led, from the next depth on
  seen: Deque<GroupSet> = Deque(),    // the groups at each stage, from `first_stage` on
  first_stage: Size = 0,
  census: Census = Census.new(),
  key_mask: List<u64>,
}

pub fn Frontier.new(packed: Space) -> Frontier {
  var frontier = Frontier { key_mask: group.key_mask(packed) }
  frontier.add_all(packed, packed.first_states())
  frontier
}

// Returns how many states the layer has, or `most` if it has more.
pub fn Frontier.size(self, most: Int) -> Int {
  require most >= 1
  claim 0 <= result <= most

  Int(min(@census.size, u64(most)))
}

// Moves on to the next layer, and returns its size. It stops once that reaches `room`, and the
// search can't go on from there.
pub fn Frontier.advance(edit self, packed: Space, room: Int) -> Int {
  require room >= 1
  claim 0 <= result <= room

  @depth += 1
  @census.advance()
  @forget_passed_stages(packed)
  arrivals = @later.pop_front() else []
  earlier = @groups.take()

  // A link that has just been read tends to cover one that has been held, so it should be found
  // first. It is, if a group's run comes before its reads, and the longer leaps come last.
  var batch = List<u64>()
  for found in earlier.chunks(@key_mask.size) {
    group.add_new_leaps(packed, found, edit batch)
    if batch.size < batch_words { continue }
    @add_all(packed, batch)
    batch.clear()
    if @size(room) == room { return room }
  }

  @add_all(packed, batch)
  @add_all(packed, arrivals)
  @size(room)
}

// Lets go of each stage whose groups all begin at earlier depths.
fn Frontier.forget_passed_stages(edit self, packed: Space) {
  while not @seen.is_empty() {
    stage = packed.plan.stages[@first_stage]
    if stage.depth + packed.plan.levels.size + stage.writes.count >= @depth { return }
    _ = @seen.pop_front()
    @first_stage += 1
  }
}

fn Frontier.add_all(edit self, packed: Space, batch: [u64]) {
  var rivals = List<u64>()
  for found in batch.chunks(@key_mask.size) {
    delay = group.depth(packed, found) - @depth
    if delay > 0 {
      while @later.size < delay { @later.push_back([]) }
      @later[delay - 1].extend(found)
      continue
    }

    position = Size(packed.next.get(found)) - @first_stage
    while @seen.size <= position { @seen.push_back(GroupSet.new(@key_mask)) }
    if not @seen[position].add(found, edit rivals) { continue }
    @groups.extend(found)
    members.count(packed, found, rivals, edit @census)
    if group.steps_to_violation(packed, found) is some(steps) {
      @note(Sighting { depth: @depth + steps, walker: Size(packed.walker.get(found)) })
    }
  }
}

fn Frontier.note(edit self, sighting: Sighting) {
  if @nearest is some(known) and (known.depth, known.walker) <= (sighting.depth, sighting.walker) {
    return
  }

  @nearest = sighting
}
