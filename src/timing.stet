// Gives times to a new cooldown, after the groups that have been timed already.
import ./clock { Minute, day }
import ./lab { Fridge, Lab, Sample }
import ./plan { Conditions, Cycle, Turn }
import ./room { Gap, Room }
import ./sequence { Batch, Timed }
import ./steps
import ./turns { Request }

// Putting off one turn can push another back, and the opening with it, without end. So a batch of
// several samples gets only this many tries.
const max_tries = 4

// Uses the first of the refrigerator's gaps that will do. Returns none if it finds no times that
// keep the deadlines and the limits on being trapped.
pub fn time_batch(
  home: Lab,
  room: Room,
  samples: [Sample],
  earlier: [Timed],
  batch: Batch,
) -> Timed? {
  previous = sequence.last_unloading(earlier, batch.fridge)
  fridge = home.fridges[batch.fridge]
  var from = previous else home.start, due = Int.max_value()
  for member in batch.members {
    from = max(from, samples[member].ready)
    due = min(due, samples[member].deadline)
  }

  gaps = room.fridges[batch.fridge].gaps
  first = gaps.partition_point(gap => gap.refilled_at is some(at) and at <= from)
  for whole in gaps[first..] {
    if whole.emptied_at is some(at) and at >= due { break }
    var gap = whole
    if previous is some(at) { gap.emptied_at = max(at, whole.emptied_at else at) }

    if batch.members.any(member => soonest_out(gap, fridge, samples[member]) is none) { continue }
    if time_in_gap(home, room, samples, earlier, batch, gap) is some(timed) { return timed }
  }

  none
}

// A quick test, which saves timing most gaps. Returns a time before which a sample that used the
// gap couldn't be out again, or none if the gap is too short or too late for it.
pub fn soonest_out(gap: Gap, fridge: Fridge, sample: Sample) -> Minute? {
  from = max(sample.ready, gap.emptied_at else sample.ready)
  end = steps.cold_at(fridge, from) + sample.measuring_time
  out = end + fridge.warm_time
  if end <= sample.deadline and out <= (gap.refilled_at else out) { out } else { none }
}

// Times a batch within a gap, on the instruments that `earlier` leaves free.
pub fn time_in_gap(
  home: Lab,
  room: Room,
  samples: [Sample],
  earlier: [Timed],
  batch: Batch,
  gap: Gap,
) -> Timed? {
  require not batch.members.is_empty()

  fridge = home.fridges[batch.fridge]
  if batch.members.any(member => samples[member].max_trapped < fridge.warm_time) { return none }
  shared = try turns.choose_conditions(fridge, samples, batch.members, :shared)
  if time_at(home, room, samples, earlier, batch, gap, shared) is some(timed) { return timed }

  // Sharing can cost a sample time that it doesn't have, such as to settle for a neighbor's sake.
  own = try turns.choose_conditions(fridge, samples, batch.members, :own)
  if own == shared { none } else { time_at(home, room, samples, earlier, batch, gap, own) }
}

// `conditions` has those for each of the batch's members.
fn time_at(
  home: Lab,
  room: Room,
  samples: [Sample],
  earlier: [Timed],
  batch: Batch,
  gap: Gap,
  conditions: [Conditions],
) -> Timed? {
  fridge = home.fridges[batch.fridge]
  loaded_at = earliest_loading(home, room, samples, batch, gap)
  cold_at = steps.cold_at(fridge, loaded_at)
  end_by = gap.refilled_at else clock.last_minute
  var bookings = sequence.bookings_between(earlier, cold_at, end_by)
  others_bookings = bookings.size

  // Each try aims at the opening that the last one reached, and puts off any turn that would end
  // too long before it.
  var unloaded_at = cold_at, tries = 0
  while tries < max_tries or batch.members.size == 1 {
    tries += 1
    bookings.truncate(others_bookings)
    var placed = List<Turn>(), warming_at = cold_at
    placed.reserve(batch.members.size)
    for at, member in batch.members {
      sample = samples[member]
      earliest = max(
        steps.steady_at(fridge, loaded_at, conditions[at]),
        unloaded_at - sample.max_trapped - sample.measuring_time,
      )

      request = Request { sample: member, conditions: conditions[at], earliest, end_by }
      turn = try turns.earliest_turn(home, room, samples, fridge, placed, bookings, request)

      // The booking is just for the members that follow.
      if at + 1 < batch.members.size { turns.book(edit bookings, turn) }
      warming_at = max(warming_at, turn.end)
      placed.push(turn)
    }

    unloaded_at = home.next_opening(fridge, warming_at + fridge.warm_time)
    if gap.refilled_at is some(refilled_at) and unloaded_at + fridge.open_time > refilled_at {
      if unloaded_at > refilled_at { return none }
      unloaded_at = refilled_at  // There's no time for two openings, so they share one.
    }

    if unloaded_at + fridge.open_time > clock.last_minute { return none }
    if placed.all(turn => unloaded_at - turn.end <= samples[turn.sample].max_trapped) {
      return Timed {
        venue: :own(Cycle { fridge: batch.fridge, loaded_at, warming_at, unloaded_at }),
        turns: placed,
        quiet_from: max(warming_at, earlier.last()?.quiet_from else warming_at),
      }
    }
  }

  none
}

// If the samples are ready by then, they go in as the last ones come out.
fn earliest_loading(home: Lab, room: Room, samples: [Sample], batch: Batch, gap: Gap) -> Minute {
  fridge = home.fridges[batch.fridge]
  var ready = room.fridges[batch.fridge].free_from
  for member in batch.members { ready = max(ready, samples[member].ready) }
  if gap.emptied_at is some(emptied_at) {
    if ready <= emptied_at { return emptied_at }
    ready = max(ready, emptied_at + fridge.open_time)
  }

  home.next_opening(fridge, ready)
}

// Puts off the loading, a day at a time, while the refrigerator would only wait cold for its first
// turn. No turn moves, so no other cooldown is affected.
pub fn without_idle_days(home: Lab, take cycle: Cycle, placed: [Turn]) -> Cycle {
  fridge = home.fridges[cycle.fridge]
  loop {
    later = home.next_opening(fridge, cycle.loaded_at + max(day, fridge.open_time))
    if placed.any(turn => steps.latest_loading(fridge, turn) < later) { return cycle }
    cycle.loaded_at = later
  }
}

// Shortens a cooldown to suit the turns that are left in it, which don't move.
pub fn shortened(home: Lab, take cycle: Cycle, left: [Turn]) -> Cycle {
  fridge = home.fridges[cycle.fridge]
  cycle.warming_at = left.map(turn => turn.end).max() else panic("a cooldown has a turn")

  // The old opening may load the next cooldown, so a new one has to be over by then.
  sooner = home.next_opening(fridge, cycle.warming_at + fridge.warm_time)
  if sooner + fridge.open_time <= cycle.unloaded_at { cycle.unloaded_at = sooner }
  without_idle_days(home, cycle, left)
}
