// Times a guest, which is a newcomer that joins a promised cooldown, its host. Nothing there moves.
import ./lab { Lab, Sample }
import ./plan { Conditions, Cooldown, Turn }
import ./timing { Timed }
import ./turns { Request }

// The turns of those in `earlier` that joined a host, which is a position in `promised`.
pub fn turns_in(earlier: [Timed], promised: [Cooldown], host: Size) -> List<Turn> {
  var found = List<Turn>()
  for _, timed in reverse earlier {
    if timed.quiet_from <= promised[host].cycle.loaded_at { break }
    if timed.host == host { found.extend(timed.turns) }
  }

  found
}

// Returns the guest's turn as a batch of its own. This doesn't look at the wiring.
pub fn time(
  home: Lab,
  samples: [Sample],
  earlier: [Timed],
  promised: [Cooldown],
  host: Size,
  guest: Size,
) -> Timed? {
  cycle = promised[host].cycle
  fridge = home.fridges[cycle.fridge]
  sample = samples[guest]
  cold_at = cycle.loaded_at + fridge.open_time + fridge.cool_time
  from = max(cold_at, cycle.unloaded_at - sample.max_trapped - sample.measuring_time)
  end_by = min(cycle.unloaded_at - fridge.warm_time, sample.deadline)
  if sample.ready > cycle.loaded_at or from + sample.measuring_time > end_by { return none }

  own = try turns.choose_conditions(fridge, samples, [guest], :own)
  neighbors = promised[host].stays.map(stay => stay.turn) + turns_in(earlier, promised, host)
  members = neighbors.map(turn => turn.sample) + [guest]
  held = neighbors.map(turn => turn.conditions)
  bookings = timing.bookings_between(earlier, from, end_by)
  for choices in [shareable(samples, neighbors, sample), own] {
    possible = choices.filter_map(conditions => {
      if not turns.keep_field_limits(samples, members, copy held + [conditions]) { return none }
      earliest = max(from, cold_at + timing.settling_time(fridge, conditions))
      request = Request { sample: guest, conditions, earliest, end_by }
      turns.earliest_turn(home, samples, fridge, neighbors, bookings, request)
    })

    turn = possible.min_by(it => it.start) else continue
    quiet_from = max(turn.end, earlier.last()?.quiet_from else turn.end)
    return Timed { cycle, turns: [turn], quiet_from, host }
  }

  none
}

// The conditions at which a sample could measure together with one of its neighbors.
fn shareable(samples: [Sample], neighbors: [Turn], sample: Sample) -> List<Conditions> {
  var found = List<Conditions>()
  for turn in neighbors {
    if not sample.is_exclusive()
        and not samples[turn.sample].is_exclusive()
        and sample.temperature_mk.has(turn.conditions.temperature_mk)
        and sample.field_mt.has(turn.conditions.field_mt) {
      found.push_unique(turn.conditions)
    }
  }

  found
}
