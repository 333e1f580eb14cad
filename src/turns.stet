// Lays out the measurements of one cooldown: at what conditions, when, and on which instruments.
import ./clock { Minute }
import ./lab { Amount, Fridge, Lab, Range, Sample }
import ./plan { Conditions, Turn }
import ./room { Room }

// Samples that can measure at the same time, and the ranges that suit them all.
data Group { temperature_mk: Range, field_mt: Range, is_exclusive: Bool }

fn Group.with_sample(self, sample: Sample) -> Group? {
  Group {
    temperature_mk: try narrow(
      @temperature_mk,
      sample.temperature_mk,
      sample.sweeps.has(:temperature),
    ),
    field_mt: try narrow(@field_mt, sample.field_mt, sample.sweeps.has(:field)),
    is_exclusive: sample.is_exclusive(),
  }
}

// Returns the values at which a turn could begin. A sweep begins at its low end.
fn narrow(possible: Range, wanted: Range, is_swept: Bool) -> Range? {
  if not is_swept { return possible.intersection(wanted) }
  if possible.covers(wanted) { Range { low: wanted.low, high: wanted.low } } else { none }
}

// The coldest temperature and the weakest field that will do.
fn Group.conditions(self) -> Conditions {
  Conditions {
    temperature_mk: @temperature_mk.low,
    field_mt: min(max(0, @field_mt.low), @field_mt.high),
  }
}

// Whether samples whose ranges overlap get conditions that suit them all, or each gets its own.
pub type Sharing = shared | own

// Puts the sample in the first group that can take it, and returns that group's position.
fn join(edit groups: List<Group>, fridge: Fridge, sample: Sample, sharing: Sharing) -> Size? {
  for at in 0..groups.size {
    if sharing is :own or groups[at].is_exclusive or sample.is_exclusive() { continue }
    groups[at] = groups[at].with_sample(sample) else continue
    return at
  }

  whole = Group {
    temperature_mk: fridge.temperature_mk,
    field_mt: fridge.field_mt,
    is_exclusive: false,
  }

  groups.push(try whole.with_sample(sample))
  groups.size - 1
}

// Returns the conditions for each member, or none if the refrigerator can't reach what one needs,
// or that would take the field beyond another's limit.
pub fn choose_conditions(
  fridge: Fridge,
  samples: [Sample],
  members: [Size],
  sharing: Sharing,
) -> List<Conditions>? {
  var groups = List<Group>(), joined = List<Size>()
  joined.reserve(members.size)
  for member in members {
    joined.push(try join(edit groups, fridge, samples[member], sharing))
  }

  chosen = joined.map(group => groups[group].conditions())
  if keep_field_limits(samples, members, chosen) { chosen } else { none }
}

// `chosen` has the conditions for each of a cooldown's members.
pub fn keep_field_limits(samples: [Sample], members: [Size], chosen: [Conditions]) -> Bool {
  reached = fields_reached(samples, members, chosen)
  members.all(member => samples[member].tolerates(reached))
}

// All that the field goes through in a cooldown, which begins and ends at 0.
fn fields_reached(samples: [Sample], members: [Size], chosen: [Conditions]) -> Range {
  var low: Amount = 0, high: Amount = 0
  for at, member in members {
    low = min(low, chosen[at].field_mt)
    high = max(high, chosen[at].field_mt)
    if samples[member].sweeps.has(:field) { high = max(high, samples[member].field_mt.high) }
  }

  Range { low, high }
}

// A time when an instrument is taken.
pub data Booking { instrument: Size, start: Minute, end: Minute }

pub fn book(edit bookings: List<Booking>, turn: Turn) {
  for instrument in turn.instruments {
    bookings.push(Booking { instrument, start: turn.start, end: turn.end })
  }
}

// For each instrument, returns `start` if it's free from then until `end`. Otherwise it returns a
// later time, before which no turn of that length could begin.
fn free_times(room: Room, bookings: [Booking], start: Minute, end: Minute) -> List<Minute> {
  var times = room.instruments.map(instrument => {
    taken = instrument.taken
    last = taken[..taken.partition_point(span => span.start < end)].last()
    max(max(start, instrument.free_from), last?.end else start)
  })

  for booking in bookings {
    if booking.start < end and start < booking.end {
      times[booking.instrument] = max(times[booking.instrument], booking.end)
    }
  }

  times
}

type Availability = available(List<Size>) | not_before(Minute) | too_few

fn find_instruments(
  home: Lab,
  room: Room,
  bookings: [Booking],
  sample: Sample,
  start: Minute,
) -> Availability {
  if sample.instruments.is_empty() { return :available([]) }
  times = free_times(room, bookings, start, start + sample.measuring_time)
  var chosen = List<Size>()
  for kind in sample.instruments {
    var soonest: (Minute, Size)? = none
    for at, free in times {
      if soonest is some((best, _)) and best <= free { continue }
      if home.instruments[at].kind != kind or chosen.has(at) { continue }
      soonest = (free, at)
      if free == start { break }
    }

    (free, at) = soonest else return :too_few
    if free > start { return :not_before(free) }
    chosen.push(at)
  }

  :available(chosen)
}

// A turn that has yet to be given a time.
pub data Request {
  sample: Size,
  conditions: Conditions,
  earliest: Minute,
  end_by: Minute = clock.last_minute,
}

// Returns the earliest turn that clashes with none of `neighbors`, which are in the same
// refrigerator, and finds its instruments free. Returns none if it would end too late.
pub fn earliest_turn(
  home: Lab,
  room: Room,
  samples: [Sample],
  fridge: Fridge,
  neighbors: [Turn],
  bookings: [Booking],
  request: Request,
) -> Turn? {
  sample = samples[request.sample]
  var start = request.earliest
  while start + sample.measuring_time <= min(sample.deadline, request.end_by) {
    end = start + sample.measuring_time
    clash = neighbors.first_where(other => {
      (other.conditions != request.conditions
          or sample.is_exclusive()
          or samples[other.sample].is_exclusive())
        and other.start < end + fridge.settle_time
        and start < other.end + fridge.settle_time
    })

    if clash is some(other) {
      start = other.end + fridge.settle_time
      continue
    }

    match find_instruments(home, room, bookings, sample, start) {
      :available(instruments) => {
        return Turn {
          sample: request.sample,
          start,
          end,
          conditions: request.conditions,
          instruments,
        }
      }
      :not_before(later) => start = later
      :too_few => return none
    }
  }

  none
}
