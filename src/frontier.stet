// One layer of the breadth-first search: the groups whose first states are at one depth.
import ./bits
import ./group
import ./group_set { GroupSet }
import ./plan { TargetId }
import ./space { Space }

// Leaps are added in batches, so that a hash table can fetch several slots at once.
const batch_words = 512
const prefetch_distance = 12

// A depth at which some states have a violation, the position of the first walker that has one
// there, and where its link leads in those states.
pub data Sighting { depth: Size, walker: Size, targets: Set<TargetId> }

// A whole layer as it was, for claims about all that a search has been through.
pub data Layer { groups: List<u64>, width: Size }

pub type Frontier {
  pub readonly depth: Size = 0,
  // each group that's made, and each rival that one is compared with
  pub readonly state_count: Int = 0,
  pub readonly nearest: Sighting? = none,  // the first violation in any group so far
  pub readonly groups: List<u64> = [],
  later: Deque<List<u64>> = Deque(),  // where longer leaps have led, from the next depth on
  seen: Deque<GroupSet> = Deque(),    // the groups at each stage, from `first_stage` on
  first_stage: Size = 0,
  expected_size: Size = 0,  // for the next new stage: the size of the last to be forgotten
  key_mask: List<u64>,
  pub readonly width: Size,  // the words in each group, which grow with the flags that are used
  pub readonly layers: ProofOnly<List<Layer>> = proof_only([]),  // by depth
}

spec fn Frontier.layer(self) -> Layer { Layer { groups: @groups, width: @width } }

// No group of this layer, which is at `depth`, has a violation before `end`. With no end, none has
// one at all.
spec fn Layer.is_clear(self, packed: Space, depth: Int, end: Int?) -> Bool {
  @width == 0 or every position in 0..@groups.size / @width {
    if group.steps_to_violation(packed, @groups.chunk(position, @width)) is some(steps) {
      end is some(first) and depth + steps >= first
    }
  }
}

// The same for all the layers so far.
pub spec fn Frontier.is_clear(self, packed: Space, end: Int?) -> Bool {
  every depth, layer in @layers { layer.is_clear(packed, depth, end) }
}

// No group is left to leap from or waits at a later depth.
pub spec fn Frontier.has_nothing_left(self) -> Bool { @groups.is_empty() and @later.is_empty() }

pub fn Frontier.new(packed: Space) -> Frontier {
  claim result.depth == 0 and result.layers == [result.layer()]
  claim result.is_clear(packed, result.nearest?.depth)

  key_mask = group.key_mask(packed)
  var frontier = Frontier { width: key_mask.size, key_mask }
  first = packed.first_states_in(frontier.width)
  frontier.add_made(packed, first, Int.max_value())
  frontier.inspect(packed)
  frontier
}

pub fn Frontier.is_finished(self) -> Bool {
  claim if result { @has_nothing_left() and @nearest is none }

  @groups.is_empty() and @later.is_empty() and @nearest is none
}

// Moves on to the next layer. It stops once the count reaches the limit, and the search can't go on
// from there.
pub fn Frontier.advance(edit self, packed: Space, limit: Int) {
  proved require @layers.size == @depth + 1
  claim @depth == old @depth + 1
  claim @layers == if @state_count < limit { old @layers + [@layer()] } else { old @layers }

  // No violation is missed or forgotten, and none is sighted at a depth that has been passed.
  claim if (old self).is_clear(packed, (old @nearest)?.depth) { @is_clear(packed, @nearest?.depth) }
  claim if @nearest is some(now) { now.depth >= @depth or now.depth == (old @nearest)?.depth }

  @depth += 1
  @forget_passed_stages(packed)
  if packed.plan.stages.get(@first_stage + @seen.size) is some(unreached) {
    @widen(group.width_at(packed, unreached))
  }

  arrivals = @later.pop_front() else []
  earlier = @groups.take()

  // A link that has just been read tends to cover one that has been held, so it should be found
  // first. It is, if a group's run comes before its reads, and the longer leaps come last.
  var batch = List<u64>()
  for found in earlier.chunks(@width) {
    group.add_new_leaps(packed, found, edit batch)
    if batch.size < batch_words { continue }
    @add_made(packed, batch, limit)
    batch.clear()
    if @state_count >= limit { return }
  }

  @add_made(packed, batch, limit)
  @add_all(packed, arrivals, limit)
  if @state_count < limit { @inspect(packed) }
}

// Lets go of each stage whose groups all begin at earlier depths.
fn Frontier.forget_passed_stages(edit self, packed: Space) {
  while not @seen.is_empty() {
    stage = packed.plan.stages[@first_stage]
    if stage.depth + packed.plan.levels.size + stage.writes.count >= @depth { return }
    @expected_size = @seen[0].size
    _ = @seen.pop_front()
    @first_stage += 1
  }
}

fn Frontier.widen(edit self, width: Size) {
  if width <= @width { return }
  bits.widen_all(edit @groups, @width, width)
  for position in 0..@later.size { bits.widen_all(edit @later[position], @width, width) }
  for position in 0..@seen.size { @seen[position].widen(width) }
  @width = width
}

fn Frontier.add_made(edit self, packed: Space, batch: [u64], limit: Int) {
  @state_count += batch.size / @width
  @add_all(packed, batch, limit)
}

fn Frontier.add_all(edit self, packed: Space, batch: [u64], limit: Int) {
  width = @width
  for start in 0..batch.size by width {
    found = batch[start..start + width]
    delay = group.depth(packed, found) - @depth
    if delay > 0 {
      while @later.size < delay { @later.push_back([]) }
      @later[delay - 1].extend(found)
      continue
    }

    position = Size(packed.next.get(found)) - @first_stage
    while @seen.size <= position {
      @seen.push_back(GroupSet.new(@key_mask, width, replace(edit @expected_size, 0)))
    }

    edit seen = @seen[position]
    ahead = start + prefetch_distance * width
    if ahead < batch.size { seen.prefetch(batch[ahead..ahead + width]) }
    (is_new, rival_count) = seen.add(found)
    if is_new { @groups.extend(found) }
    @state_count += rival_count
    if @state_count >= limit { return }
  }
}

// Looks for violations in the groups of a layer, once it's whole.
fn Frontier.inspect(edit self, packed: Space) {
  claim @layers == old @layers + [@layer()] and @layer().is_clear(packed, @depth, @nearest?.depth)
  claim has_come_nearer(old @nearest, @nearest, @depth)

  @layers = proof_only(@layers + [@layer()])
  for position in 0..@groups.size / @width {
    invariant every done in 0..position {
      if group.steps_to_violation(packed, @groups.chunk(done, @width)) is some(more) {
        @nearest is some(known) and @depth + more >= known.depth
      }
    }

    found = @groups.chunk(position, @width)
    steps = group.steps_to_violation(packed, found) else continue
    (walker, target) = (Size(packed.walker.get(found)), Size(packed.target.get(found)))
    @note(@depth + steps, walker, target)
  }
}

// The nearest violation is where it was, or else it's nearer but not before `depth`.
spec fn has_come_nearer(before: Sighting?, after: Sighting?, depth: Int) -> Bool {
  now = after else return before is none
  was = before else return now.depth >= depth
  now.depth == was.depth or depth <= now.depth < was.depth
}

fn Frontier.note(edit self, depth: Size, walker: Size, target: TargetId) {
  claim @nearest?.depth == min((old @nearest)?.depth else depth, depth)

  if edit @nearest is some(known) and (known.depth, known.walker) <= (depth, walker) {
    if (known.depth, known.walker) == (depth, walker) { known.targets.add(target) }
  } else {
    @nearest = Sighting { depth, walker, targets: Set.of([target]) }
  }
}
