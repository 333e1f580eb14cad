// Times a guest, which is a newcomer that joins a promised cooldown, its host. Nothing there moves.
import ./lab { Lab, Sample }
import ./plan { Conditions, Cooldown, Cycle, Turn }
import ./room { Room, Span }
import ./sequence { Timed }
import ./steps
import ./turns { Booking, Request }

// The turns of those in `earlier` that joined a host, which is a position in `promised`.
pub fn turns_in(earlier: [Timed], promised: [Cooldown], host: Size) -> List<Turn> {
  var found = List<Turn>()
  for _, timed in reverse earlier {
    if timed.quiet_from <= promised[host].cycle.loaded_at { break }
    if timed.is_party_of(host) { found.extend(timed.turns) }
  }

  found
}

// Times a party of guests, around those that joined earlier. This doesn't look at the wiring.
pub fn time(
  home: Lab,
  room: Room,
  samples: [Sample],
  earlier: [Timed],
  promised: [Cooldown],
  host: Size,
  members: [Size],
) -> Timed? {
  cycle = promised[host].cycle
  if members.any(member => span_for(home, cycle, samples[member]) is none) { return none }
  var inside = promised[host].stays.map(stay => stay.turn)
  inside.append(turns_in(earlier, promised, host))

  // A guest's own field is the weakest that it could have, and a neighbor's is reached anyway. So
  // the limits are kept or broken alike, whichever of those it gets.
  own = try turns.choose_conditions(home.fridges[cycle.fridge], samples, members, :own)
  everyone = inside.map(turn => turn.sample) + members
  if not turns.keep_field_limits(samples, everyone, inside.map(turn => turn.conditions) + own) {
    return none
  }

  var on_offer = List<Conditions>()
  for turn in inside { offer(edit on_offer, samples, turn) }
  var bookings = sequence.bookings_between(earlier, cycle.loaded_at, cycle.unloaded_at)
  var quiet_from = earlier.last()?.quiet_from else cycle.loaded_at
  for at, member in members {
    shared = on_offer.filter(conditions => can_share(samples[member], conditions))
    turn = first_turn(home, room, samples, cycle, inside, bookings, member, shared)
      else try first_turn(home, room, samples, cycle, inside, bookings, member, [own[at]])

    // These are just for the guests that follow.
    if at + 1 < members.size {
      offer(edit on_offer, samples, turn)
      turns.book(edit bookings, turn)
    }

    quiet_from = max(quiet_from, turn.end)
    inside.push(turn)
  }

  Timed {
    venue: :hosted(cycle, host),
    turns: inside.split_off(inside.size - members.size),
    quiet_from,
  }
}

// The times that a guest's turn has to lie within, or none if they're too short for it.
fn span_for(home: Lab, cycle: Cycle, guest: Sample) -> Span? {
  fridge = home.fridges[cycle.fridge]
  cold_at = steps.cold_at(fridge, cycle.loaded_at)
  start = max(cold_at, cycle.unloaded_at - guest.max_trapped - guest.measuring_time)
  end = min(cycle.unloaded_at - fridge.warm_time, guest.deadline)
  if guest.ready > cycle.loaded_at or start + guest.measuring_time > end { return none }
  Span { start, end }
}

// Returns the earliest turn that a guest could have at any of `choices`.
fn first_turn(
  home: Lab,
  room: Room,
  samples: [Sample],
  cycle: Cycle,
  neighbors: [Turn],
  bookings: [Booking],
  guest: Size,
  choices: [Conditions],
) -> Turn? {
  fridge = home.fridges[cycle.fridge]
  span = try span_for(home, cycle, samples[guest])
  var best: Turn? = none, end_by = span.end
  for conditions in choices {
    earliest = max(span.start, steps.steady_at(fridge, cycle.loaded_at, conditions))
    request = Request { sample: guest, conditions, earliest, end_by }
    turn =
      turns.earliest_turn(home, room, samples, fridge, neighbors, bookings, request) else continue
    end_by = turn.end - 1
    best = turn
  }

  best
}

// Adds a turn's conditions to those at which a guest could measure together with a neighbor.
fn offer(edit on_offer: List<Conditions>, samples: [Sample], turn: Turn) {
  if not samples[turn.sample].is_exclusive() { on_offer.push_unique(turn.conditions) }
}

fn can_share(guest: Sample, conditions: Conditions) -> Bool {
  not guest.is_exclusive()
    and guest.temperature_mk.has(conditions.temperature_mk)
    and guest.field_mt.has(conditions.field_mt)
}
