// One layer of the breadth-first search: the groups whose first states are at one depth.
import ./group { first_depth, is_forbidden, key_mask, view_of }
import ./group_set { GroupSet }
import ./leap
import ./pair { Surveys }
import ./space { Space }
import ./survey { View }

// A hash table can fetch several slots at once.
const prefetch_distance = 12

// A depth at which some states have a violation, the position of the first walker that has one
// there, and that walker's groups that have them.
pub data Sighting { depth: Size, walker: Size, groups: List<u64>, is_conflict: Bool = false }

// The groups of a conflict have made the read that commits it, so they're one step deeper.
pub fn Sighting.group_depth(self) -> Size { @depth + Int(@is_conflict) }

// The sighting with the lowest rank is the one to report. A conflict loses a tie on any core.
fn Sighting.rank(self) -> (Size, Bool, Size) { (@depth, @is_conflict, @walker) }

// A whole layer as it was, for claims about all that a search has been through.
pub data Layer { groups: List<u64>, width: Size }

// `state_count` is what the limit is on. It has each word of each group that's made, and of each
// alternative that a group is compared with, so it bounds both the memory and the work.
pub type Frontier {
  pub readonly depth: Size = 0,
  pub readonly state_count: Int = 0,
  pub readonly nearest: Sighting? = none,  // the first violation in any group so far
  pub readonly groups: List<u64> = [],
  later: Deque<List<u64>> = Deque(),  // where leaps have led, from the next depth on
  seen: Map<Size, GroupSet> = Map(),  // the groups at each stage, from `first_stage` on
  first_stage: Size = 0,
  expected_size: Size = 0,  // for the next new stage: the size of the last to be forgotten
  key_mask: List<u64>,
  width: Size,                                                   // the words in each group
  pub readonly layers: ProofOnly<List<Layer>> = proof_only([]),  // by depth
}

spec fn Frontier.layer(self) -> Layer { Layer { groups: @groups, width: @width } }

// The steps from the first state of a layer's group to its nearest violation. The walk hasn't read
// the table that it holds, so no write there has had to land. A conflict's is one step back. Two
// walks are never the shortest way to any other violation.
fn steps_to_violation(space: Space, group: [u64]) -> Int? {
  if not space.is_single(group) {
    return if space.has_conflict(group) { -1 } else { none }
  }

  if is_forbidden(space, group) { return 0 }
  survey.steps_to_junk(space.plan, try view_of(space, group))
}

// No group of this layer, which is at `depth`, has a violation before `end`. With no end, none has
// one at all.
spec fn Layer.is_clear(self, space: Space, depth: Int, end: Int?) -> Bool {
  @width == 0 or every position in 0..@groups.size / @width {
    if steps_to_violation(space, @groups.chunk(position, @width)) is some(steps) {
      end is some(first) and depth + steps >= first
    }
  }
}

// The same for all the layers so far.
pub spec fn Frontier.is_clear(self, space: Space, end: Int?) -> Bool {
  every depth, layer in @layers { layer.is_clear(space, depth, end) }
}

// No group is left to leap from or waits at a later depth.
pub spec fn Frontier.has_nothing_left(self) -> Bool { @groups.is_empty() and @later.is_empty() }

// The words of the groups in all the layers so far, and of those that wait at later depths.
pub spec fn Frontier.words_kept(self) -> Int {
  @layers.sum(layer => layer.groups.size) + waiting_words(@later)
}

spec fn waiting_words(later: Deque<List<u64>>) -> Int { later.map(groups => groups.size).sum() }

pub fn Frontier.new(space: Space, first: [u64]) -> Frontier {
  claim result.words_kept() <= result.state_count
  claim result.depth == 0 and result.layers == [result.layer()]
  claim result.is_clear(space, result.nearest?.depth)

  var frontier = Frontier {
    state_count: first.size,
    key_mask: key_mask(space),
    width: space.layout.word_count(),
  }

  frontier.take_in(space, first, Int.max_value())
  frontier.inspect(space)
  frontier
}

pub fn Frontier.is_finished(self) -> Bool {
  claim if result { @has_nothing_left() and @nearest is none }

  @groups.is_empty() and @later.is_empty() and @nearest is none
}

// Moves on to the next layer. It stops once the count reaches the limit, and the search can't go on
// from there.
pub fn Frontier.advance(edit self, space: Space, limit: Int) {
  proved require @layers.size == @depth + 1
  claim @depth == old @depth + 1
  claim @layers == if @state_count < limit { old @layers + [@layer()] } else { old @layers }

  claim @words_kept() - (old self).words_kept() <= @state_count - old @state_count

  // No violation is missed or forgotten, and none is sighted at a depth that has been passed.
  claim if (old self).is_clear(space, (old @nearest)?.depth) { @is_clear(space, @nearest?.depth) }
  claim if @nearest is some(now) {
    now.depth >= @depth - space.lag() or now.depth == (old @nearest)?.depth
  }

  @leap(space, limit)
  @depth += 1
  @forget_passed_stages(space)
  arrivals = @later.pop_front() else []
  @take_in(space, arrivals, limit)
  if @state_count < limit { @inspect(space) }
}

// Replaces the layer's groups with those that they lead to.
fn Frontier.leap(edit self, space: Space, limit: Int) {
  claim @groups.is_empty()
  claim waiting_words(@later) - waiting_words(old @later) <= @state_count - old @state_count

  if @groups.is_empty() { return }

  earlier = @groups.take()
  var leaps = List<u64>(), surveys = Surveys {}
  for group in earlier.chunks(@width) {
    leaps.clear()
    if space.rivals is some(rivals) {
      pair.add_leaps(space, rivals, group, limit - @state_count, edit surveys, edit leaps)
    } else {
      leap.add_new_leaps(space, group, limit - @state_count, edit surveys.live, edit leaps)
    }

    @state_count += leaps.size
    if @state_count >= limit { return }
    put_off(space, @depth, leaps, @width, edit @later)
  }
}

// Adds groups to those that wait for the layers after `depth`.
fn put_off(space: Space, depth: Size, leaps: [u64], width: Size, edit later: Deque<List<u64>>) {
  claim waiting_words(later) <= waiting_words(old later) + leaps.size

  for position in 0..leaps.size / width {
    invariant waiting_words(later) == waiting_words(old later) + position * width

    after = leaps.chunk(position, width)
    add_later(edit later, first_depth(space, after) - depth, after)
  }
}

fn add_later(edit later: Deque<List<u64>>, delay: Int, group: [u64]) {
  claim waiting_words(later) == waiting_words(old later) + group.size

  while later.size < delay {
    invariant waiting_words(later) == waiting_words(old later)

    later.push_back([])
  }

  later[delay - 1].extend(group)
}

// Lets go of each stage whose groups all begin at earlier depths.
fn Frontier.forget_passed_stages(edit self, space: Space) {
  most_reads = space.plan.chart.levels.size * if space.rivals is none { 1 } else { 2 }
  while space.plan.stages.get(@first_stage) is some(stage) {
    if stage.depth + most_reads + stage.writes.count >= @depth { return }
    if @seen.swap_remove(@first_stage) is some(passed) { @expected_size = passed.size }
    @first_stage += 1
  }
}

// Makes a layer of the arrivals that no other group covers. A link that has just been read tends to
// cover one that has been held, so the latest are taken first.
fn Frontier.take_in(edit self, space: Space, arrivals: [u64], limit: Int) {
  claim @groups.size <= (old @groups).size + arrivals.size and @state_count >= old @state_count

  width = @width
  for position in reverse 0..arrivals.size / width {
    invariant @groups.size + position * width <= (old @groups).size + arrivals.size

    if @state_count >= limit { return }
    group = arrivals.chunk(position, width)
    edit seen = @seen.get_or_insert_by(Size(space.next.get(group)), () => {
      GroupSet.new(@key_mask, width, replace(edit @expected_size, 0))
    })

    if position >= prefetch_distance {
      seen.prefetch(arrivals.chunk(position - prefetch_distance, width))
    }

    (is_new, alternative_count) = seen.add(group)
    if is_new { @groups.extend(group) }
    @state_count += alternative_count * width
  }
}

// Looks for violations in the groups of a layer, once it's whole.
fn Frontier.inspect(edit self, space: Space) {
  claim @layers == old @layers + [@layer()] and @layer().is_clear(space, @depth, @nearest?.depth)
  claim has_come_nearer(old @nearest, @nearest, @depth - space.lag())

  @layers = proof_only(@layers + [@layer()])
  var junk = Map<View, Size?>()
  for position in 0..@groups.size / @width {
    invariant every key, known in junk { known == survey.steps_to_junk(space.plan, key) }
    invariant every done in 0..position {
      if steps_to_violation(space, @groups.chunk(done, @width)) is some(more) {
        @nearest is some(known) and @depth + more >= known.depth
      }
    }

    group = @groups.chunk(position, @width)
    var steps = 0
    if not space.is_single(group) {
      if not space.has_conflict(group) { continue }
      steps = -1
    } else if not is_forbidden(space, group) {
      view = view_of(space, group) else continue
      steps =
        junk.get_or_insert_by(view, () => survey.steps_to_junk(space.plan, view)) else continue
    }

    note(edit @nearest, @depth + steps, Size(space.walker.get(group)), group, steps < 0)
  }
}

// The nearest violation is where it was, or else it's nearer but not before `depth`.
spec fn has_come_nearer(before: Sighting?, after: Sighting?, depth: Int) -> Bool {
  now = after else return before is none
  was = before else return now.depth >= depth
  now.depth == was.depth or depth <= now.depth < was.depth
}

fn note(
  edit nearest: Sighting?,
  depth: Size,
  walker: Size,
  group: [u64],
  is_conflict: Bool = false,
) {
  claim nearest?.depth == min((old nearest)?.depth else depth, depth)

  rank = (depth, is_conflict, walker)
  if edit nearest is some(known) and known.rank() <= rank {
    if known.rank() == rank { known.groups.extend(group) }
  } else {
    nearest = Sighting { depth, walker, groups: group, is_conflict }
  }
}
