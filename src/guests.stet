// Times a guest, which is a newcomer that joins a promised cooldown, its host. Nothing there moves.
import ./lab { Lab, Sample, Span }
import ./plan { Conditions, Cooldown, Cycle, Turn }
import ./timing { Timed }
import ./turns { Booking, Request }

// The turns of those in `earlier` that joined a host, which is a position in `promised`.
pub fn turns_in(earlier: [Timed], promised: [Cooldown], host: Size) -> List<Turn> {
  var found = List<Turn>()
  for _, timed in reverse earlier {
    if timed.quiet_from <= promised[host].cycle.loaded_at { break }
    if timed.host == host { found.extend(timed.turns) }
  }

  found
}

// Times a batch of guests, around those that joined earlier. This doesn't look at the wiring.
pub fn time(
  home: Lab,
  samples: [Sample],
  earlier: [Timed],
  promised: [Cooldown],
  host: Size,
  members: [Size],
) -> Timed? {
  cycle = promised[host].cycle
  if members.any(member => span_for(home, cycle, samples[member]) is none) { return none }
  var inside = promised[host].stays.map(stay => stay.turn) + turns_in(earlier, promised, host)
  var bookings = timing.bookings_between(earlier, cycle.loaded_at, cycle.unloaded_at)
  var quiet_from = earlier.last()?.quiet_from else cycle.loaded_at
  for member in members {
    turn = try turn_for(home, samples, cycle, inside, bookings, member)
    turns.book(edit bookings, turn)
    quiet_from = max(quiet_from, turn.end)
    inside.push(turn)
  }

  Timed { cycle, turns: inside.split_off(inside.size - members.size), quiet_from, host }
}

// The times that a guest's turn has to lie within, or none if they're too short for it.
fn span_for(home: Lab, cycle: Cycle, guest: Sample) -> Span? {
  fridge = home.fridges[cycle.fridge]
  cold_at = cycle.loaded_at + fridge.open_time + fridge.cool_time
  start = max(cold_at, cycle.unloaded_at - guest.max_trapped - guest.measuring_time)
  end = min(cycle.unloaded_at - fridge.warm_time, guest.deadline)
  if guest.ready > cycle.loaded_at or start + guest.measuring_time > end { return none }
  Span { start, end }
}

fn turn_for(
  home: Lab,
  samples: [Sample],
  cycle: Cycle,
  neighbors: [Turn],
  bookings: [Booking],
  guest: Size,
) -> Turn? {
  fridge = home.fridges[cycle.fridge]
  cold_at = cycle.loaded_at + fridge.open_time + fridge.cool_time
  span = try span_for(home, cycle, samples[guest])
  own = try turns.choose_conditions(fridge, samples, [guest], :own)
  members = neighbors.map(turn => turn.sample) + [guest]
  held = neighbors.map(turn => turn.conditions)
  for choices in [shareable(samples, neighbors, samples[guest]), own] {
    possible = choices.filter_map(conditions => {
      if not turns.keep_field_limits(samples, members, copy held + [conditions]) { return none }
      earliest = max(span.start, cold_at + timing.settling_time(fridge, conditions))
      request = Request { sample: guest, conditions, earliest, end_by: span.end }
      turns.earliest_turn(home, samples, fridge, neighbors, bookings, request)
    })

    if possible.min_by(it => it.start) is some(turn) { return turn }
  }

  none
}

// The conditions at which a sample could measure together with one of its neighbors.
fn shareable(samples: [Sample], neighbors: [Turn], sample: Sample) -> List<Conditions> {
  var found = List<Conditions>()
  for turn in neighbors {
    if not sample.is_exclusive()
        and not samples[turn.sample].is_exclusive()
        and sample.temperature_mk.has(turn.conditions.temperature_mk)
        and sample.field_mt.has(turn.conditions.field_mt) {
      found.push_unique(turn.conditions)
    }
  }

  found
}
