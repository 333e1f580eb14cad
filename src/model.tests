// A slow, exact answer to whether some cooldowns are possible. It's written from README.md and
// NOTES.md, and calls none of the planner's wiring or timing.
import ./clock { Minute, day }
import ./lab { Fridge, Lab, Need, Range, Sample }
import ./rules
import ./sequence { Batch }

// Tries every slot for the first request, and so on for the rest.
fn can_serve<R, S: Copy>(requests: [R], slots: [S], suits: fn(S, R) -> Bool) -> Bool {
  if requests.is_empty() { return true }
  for at, slot in slots {
    if not suits(slot, requests[0]) { continue }
    if can_serve(requests[1..], slots[..at] + slots[at + 1..], suits) { return true }
  }

  false
}

pub fn can_wire(fridge: Fridge, samples: [Sample]) -> Bool {
  var needs = List<Need>()
  for sample in samples {
    for need in sample.lines { needs.grow_by(need.count, need) }
  }

  can_serve(samples, fridge.mounts, rules.is_roomy_enough)
    and can_serve(needs, fridge.lines, rules.is_good_enough)
}

pub data Cycle { fridge: Size, loaded_at: Minute, unloaded_at: Minute }

// `batch` is a position in the schedule's cycles.
pub data Slot { sample: Size, batch: Size, start: Minute, end: Minute }

pub data Schedule { cycles: List<Cycle>, slots: List<Slot> }

// Puts off one of a schedule's times, which is named by its position, until the given minute.
type Delay = loading(Size, Minute) | unloading(Size, Minute) | turn(Size, Minute)

// Finds the schedules for some batches, which use each refrigerator in the order given. It begins
// with everything at the lab's start. Where that breaks a rule, it tries each delay that could mend
// it, and so on. So any valid schedule is one of those that it returns, or later than one of them.
pub fn schedules(home: Lab, samples: [Sample], batches: [Batch]) -> List<Schedule> {
  for batch in batches {
    together = batch.members.map(member => samples[member])
    if spoils_one(together)
        or together.any(sample => sweeps_too_far(home.fridges[batch.fridge], sample)) {
      return []
    }
  }

  var pending: List<Schedule> = [all_at_once(home, samples, batches)]
  var seen = Set<Schedule>(), valid = List<Schedule>()
  while pending.pop() is some(schedule) {
    if schedule.slots.any(slot => slot.end > samples[slot.sample].deadline) { continue }
    delays = schedule.mend_opening(home)
      else schedule.mend_stay(home, samples)
      else schedule.mend_instruments(home, samples)
      else schedule.mend_conditions(home, samples) else {
        valid.push(schedule)
        continue
      }

    if delays.size > 1 and not seen.add(schedule) { continue }
    for delay in delays { pending.push(schedule.after(delay)) }
  }

  valid
}

// Whether one of them needs a field beyond another's limit, which no timing can mend.
fn spoils_one(together: [Sample]) -> Bool {
  together.any(mine => {
    limit = mine.max_field_mt else return false
    allowed = Range { low: -limit, high: limit }
    together.any(yours => if yours.sweeps.has(:field) {
      sticks_out(yours.field_mt, allowed)
    } else {
      not have_a_common_value([yours.field_mt, allowed])
    })
  })
}

fn sweeps_too_far(fridge: Fridge, sample: Sample) -> Bool {
  (sample.sweeps.has(:temperature) and sticks_out(sample.temperature_mk, fridge.temperature_mk))
    or (sample.sweeps.has(:field) and sticks_out(sample.field_mt, fridge.field_mt))
}

fn sticks_out(inner: Range, outer: Range) -> Bool {
  inner.low < outer.low or inner.high > outer.high
}

fn all_at_once(home: Lab, samples: [Sample], batches: [Batch]) -> Schedule {
  start = home.start
  var cycles = List<Cycle>(), slots = List<Slot>()
  for at, batch in batches {
    cycles.push(Cycle { fridge: batch.fridge, loaded_at: start, unloaded_at: start })
    for sample in batch.members {
      slots.push(Slot { sample, batch: at, start, end: start + samples[sample].measuring_time })
    }
  }

  Schedule { cycles, slots }
}

fn Schedule.after(self, delay: Delay) -> Schedule {
  var later = self
  match delay {
    :loading(at, until) => later.cycles[at].loaded_at = until
    :unloading(at, until) => later.cycles[at].unloaded_at = until
    :turn(at, until) => {
      later.slots[at].end += until - @slots[at].start
      later.slots[at].start = until
    }
  }

  later
}

// Each of the `mend_` methods returns none if its rules hold. Otherwise it returns some delays, of
// which any valid schedule has to make one.
fn Schedule.mend_opening(self, home: Lab) -> List<Delay>? {
  for at, cycle in @cycles {
    fridge = home.fridges[cycle.fridge]
    if closed_until(home, fridge, cycle.loaded_at) is some(then) { return [:loading(at, then)] }
    if closed_until(home, fridge, cycle.unloaded_at) is some(then) { return [:unloading(at, then)] }

    previous = @cycles[..at].find_last_where(other => other.fridge == cycle.fridge) else continue
    emptied_at = @cycles[previous].unloaded_at
    if cycle.loaded_at < emptied_at { return [:loading(at, emptied_at)] }
    if emptied_at < cycle.loaded_at < emptied_at + fridge.open_time {
      return [:loading(at, emptied_at + fridge.open_time), :unloading(previous, cycle.loaded_at)]
    }
  }

  none
}

// If an opening can't begin now, returns the next time at which one might.
fn closed_until(home: Lab, fridge: Fridge, now: Minute) -> Minute? {
  if now < fridge.free_from { return fridge.free_from }
  hours = try home.working_hours
  if rules.is_in_one_shift(hours, now, fridge.open_time) { return none }
  now + day - (now - hours.from).floor_mod(day)
}

fn Schedule.mend_stay(self, home: Lab, samples: [Sample]) -> List<Delay>? {
  for at, slot in @slots {
    sample = samples[slot.sample]
    cycle = @cycles[slot.batch]
    fridge = home.fridges[cycle.fridge]
    warm_at = slot.end + fridge.warm_time
    excess = cycle.unloaded_at - slot.end - sample.max_trapped
    if cycle.loaded_at < sample.ready { return [:loading(slot.batch, sample.ready)] }
    if slot.start < cold_at(fridge, cycle) { return [:turn(at, cold_at(fridge, cycle))] }
    if cycle.unloaded_at < warm_at { return [:unloading(slot.batch, warm_at)] }
    if excess > 0 { return [:turn(at, slot.start + excess)] }
  }

  none
}

fn cold_at(fridge: Fridge, cycle: Cycle) -> Minute {
  cycle.loaded_at + fridge.open_time + fridge.cool_time
}

// If too many want one kind at once, one of them waits until another instrument of it is free.
fn Schedule.mend_instruments(self, home: Lab, samples: [Sample]) -> List<Delay>? {
  for starting in @slots {
    now = starting.start
    for kind in samples[starting.sample].instruments {
      var users = List<Size>(), wanted = 0
      for at, slot in @slots {
        count = samples[slot.sample].instruments.count(other => other == kind)
        if count == 0 or not (slot.start <= now < slot.end) { continue }
        users.push(at)
        wanted += count
      }

      arrivals = home.instruments.filter(it => it.kind == kind).map(it => it.free_from)
      if wanted <= arrivals.count(arrival => arrival <= now) { continue }
      return users.filter_map(user => {
        ends = users.filter(other => other != user).map(other => @slots[other].end)
        Delay.turn(user, try (ends + arrivals).filter(then => then > now).min())
      })
    }
  }

  none
}

// Turns with no time to settle between them have the same conditions, which are the base ones if
// the refrigerator has only just got cold. If those don't suit them all, one of them has to wait.
fn Schedule.mend_conditions(self, home: Lab, samples: [Sample]) -> List<Delay>? {
  for first, slot in @slots {
    cycle = @cycles[slot.batch]
    fridge = home.fridges[cycle.fridge]
    var temperatures: List<Range> = [fridge.temperature_mk], fields: List<Range> = [fridge.field_mt]
    var delays = List<Delay>()
    settled_at = cold_at(fridge, cycle) + fridge.settle_time
    if slot.start < settled_at {
      temperatures[0].high = fridge.temperature_mk.low
      fields.push(Range { low: 0, high: 0 })
      delays.push(:turn(first, settled_at))
    }

    var linked: List<Size> = [first], next = 0
    while linked.get(next) is some(current) {
      next += 1
      mine = @slots[current]
      sample = samples[mine.sample]
      temperatures.push(starting_range(sample.temperature_mk, sample.sweeps.has(:temperature)))
      fields.push(starting_range(sample.field_mt, sample.sweeps.has(:field)))
      for at, yours in @slots {
        gap = max(yours.start - mine.end, mine.start - yours.end)
        if at == current or yours.batch != mine.batch or gap >= fridge.settle_time { continue }
        delays.push(:turn(at, mine.end + fridge.settle_time))
        if sample.measures_alone or not sample.sweeps.is_empty() {
          return [
            :turn(at, mine.end + fridge.settle_time),
            :turn(current, yours.end + fridge.settle_time),
          ]
        }

        linked.push_unique(at)
      }
    }

    if not (have_a_common_value(temperatures) and have_a_common_value(fields)) { return delays }
  }

  none
}

fn starting_range(range: Range, is_swept: Bool) -> Range {
  if is_swept { Range { ..range, high: range.low } } else { range }
}

fn have_a_common_value(ranges: [Range]) -> Bool {
  ranges.all(a => ranges.all(b => a.low <= b.high))
}
