import ./tactics { SingleWalk }
import ./tangles

// Any stage and link may end the trace, but the update is safe without its last free, so the scout
// has to go everywhere. A walk's ways to a link only differ for the better in how many of its reads
// came before the last barrier.
test "the scout comes by each link in only a few ways, however many there are" (seed: u64) {
  set_time_limit(120s)
  var given = tangles.random_pile(seed, most_writes: 40).scenario
  _ = given.sequence.pop()
  space = Space.new(given)
  var groups = List<u64>()
  for stage in 0..space.plan.stages.size {
    for target in 0..space.plan.chart.targets.size {
      var group = space.first_states()
      space.next.set(edit group, u64(stage))
      space.target.set(edit group, u64(target))
      groups.append(group)
    }
  }

  sighting = Sighting { depth: 1000, walker: 0, groups }
  var scout = Scout.new(space, sighting, SingleWalk.new(space, sighting))
  expect not scout.leads_on(space, space.first_states(), false)

  links = space.plan.stages.size * space.plan.chart.targets.size
  expect scout.known[0].dead.size <= links * (space.plan.chart.levels.size + 1)
}
