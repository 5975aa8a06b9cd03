// Tells the census of a group's states, so that each state is counted once.
//
// A walk can come by one link in several ways, which leave different steps open, so groups can
// overlap. A group's rivals are those that it overlaps and that have been counted already. The
// states that it shares with a rival are those in which only the rival's open writes are pending,
// and only the rival's open flushes are done.
import ./census { Census }
import ./group
import ./plan { Stage }
import ./space { Space }

// Some of a group's states: one that's `delay` steps deeper than the group's first, and all that
// come of taking its open steps, which are flagged in `open`, and up to `other_steps` more.
type Part { open: List<u64>, delay: Size = 0, other_steps: Size = 0 }

// The census has to be at the depth of the group's first state.
pub inline fn count(packed: Space, found: [u64], rivals: [u64], edit census: Census) {
  stage = packed.stage(found)
  if rivals.is_empty() and not stage.has_rewrite {
    writes = packed.pending_writes.count(found)
    census.add(0, writes + packed.pending_flushes.count(found))
  } else {
    count_unshared(packed, Part { open: found }, rivals.chunks(found.size).list(), edit census)
  }

  if packed.is_at_wait(found) { count_waiting(packed, found, rivals, edit census) }
}

// Counts the states in which the other cores have begun on their flushes.
fn count_waiting(packed: Space, found: [u64], rivals: [u64], edit census: Census) {
  stage = packed.stage(found)
  own = packed.pending_flushes.count(found)
  if own == stage.deliveries or group.has_stuck_flush(packed, found, stage) { return }

  var part = Part { open: found, delay: own + 1, other_steps: stage.deliveries - own - 1 }
  packed.pending_flushes.clear(edit part.open)
  waiting =
    rivals.chunks(found.size).filter(rival => { not group.has_stuck_flush(packed, rival, stage) })

  count_unshared(packed, part, waiting, edit census)
}

// Splits the part in two at each open step that its closest rival lacks. One half has nothing in
// common with that rival, and in the end the other is covered by it. Any rival would give the same
// count, but the closest also disposes of all those that it covers, whose splits would multiply.
fn count_unshared(packed: Space, take part: Part, rivals: [[u64]], edit census: Census) {
  stage = packed.stage(part.open)
  rival = rivals.min_by(other => lacking_count(other, part.open)) else {
    census.add_queues(part.delay, queue_lengths(packed, stage, part))
    return
  }

  // Going through the writes in order, each is the first that's still open in its cell.
  for slot in 0..stage.writes.count {
    if not packed.pending_writes.has(part.open, slot) { continue }
    if packed.pending_writes.has(rival, slot) { continue }
    var unlanded = copy part
    close_queue(packed, stage, edit unlanded.open, slot)
    sharing = rivals.filter(other => packed.pending_writes.has(other, slot))
    count_unshared(packed, unlanded, sharing, edit census)
    packed.pending_writes.flip(edit part.open, slot)
    part.delay += 1
  }

  for slot in 0..stage.flushes.count {
    if not packed.pending_flushes.has(part.open, slot) { continue }
    if packed.pending_flushes.has(rival, slot) { continue }
    packed.pending_flushes.flip(edit part.open, slot)
    sharing = rivals.filter(other => packed.pending_flushes.has(other, slot))
    var flushed = copy part
    flushed.delay += 1
    count_unshared(packed, flushed, sharing, edit census)
  }
}

// Returns how many of the open steps a rival lacks.
fn lacking_count(rival: [u64], open: [u64]) -> Int {
  var total = 0
  for i, word in open { total += (word & ~rival[i]).count_ones() }
  total
}

// Closes an open write that doesn't land, and those to the same cell that wait behind it.
fn close_queue(packed: Space, stage: Stage, edit open: [u64], first_slot: Size) {
  packed.pending_writes.flip(edit open, first_slot)
  var last = stage.writes.first + first_slot
  for slot in first_slot + 1..stage.writes.count {
    if packed.plan.writes[stage.writes.first + slot].previous != last { continue }
    packed.pending_writes.flip(edit open, slot)
    last = stage.writes.first + slot
  }
}

// The open writes to one cell make a queue, and so do the other cores' flushes. Each of the
// walker's is a queue by itself. Some of the lengths may be 0.
fn queue_lengths(packed: Space, stage: Stage, part: Part) -> List<Size> {
  var lengths = List.filled(stage.writes.count, Size(0))
  for slot in 0..stage.writes.count {
    if not packed.pending_writes.has(part.open, slot) { continue }
    lengths[slot] = 1
    previous = packed.plan.writes[stage.writes.first + slot].previous else continue
    if previous >= stage.writes.first {
      lengths[slot] += replace(edit lengths[previous - stage.writes.first], 0)
    }
  }

  lengths.grow_by(packed.pending_flushes.count(part.open), 1)
  lengths.push(part.other_steps)
  lengths
}
