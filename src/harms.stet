// What must never happen to a researcher, minute by minute, and the proofs that a plan which
// passes the rules never lets it.
import ./clock { Minute, WorkingHours, day }
import ./lab { Amount, Fridge, Lab, Line, Mount, Need, Range, Sample }
import ./plan { Cycle, Kept, Plan, Turn }
import ./rules

spec fn is_measuring(turn: Turn, at: Minute) -> Bool { turn.start <= at < turn.end }

spec fn is_open(fridge: Fridge, cycle: Cycle, at: Minute) -> Bool {
  cycle.loaded_at <= at < cycle.loaded_at + fridge.open_time
    or cycle.unloaded_at <= at < cycle.unloaded_at + fridge.open_time
}

// From when cooling begins until the warm-up has had all its time.
spec fn is_chilled(fridge: Fridge, cycle: Cycle, at: Minute) -> Bool {
  cycle.loaded_at + fridge.open_time <= at < cycle.warming_at + fridge.warm_time
}

// From when cooling has had all its time until the warm-up begins.
spec fn is_cold(fridge: Fridge, cycle: Cycle, at: Minute) -> Bool {
  cycle.loaded_at + fridge.open_time + fridge.cool_time <= at < cycle.warming_at
}

spec fn is_occupied(cycle: Cycle, at: Minute) -> Bool { cycle.loaded_at <= at < cycle.unloaded_at }

spec fn overlap(a: Range, b: Range) -> Bool { a.low <= b.high and b.low <= a.high }

spec fn is_within(amount: Amount, range: Range) -> Bool { range.low <= amount <= range.high }

// Day 0 was a Thursday, and `weekdays` begins with Monday.
spec fn is_somebody_there(hours: WorkingHours, at: Minute) -> Bool {
  hours.weekdays[(at.floor_div(day) + 3).floor_mod(7)]
    and (every holiday in hours.holidays { holiday != at.floor_div(day) })
    and hours.from <= at.floor_mod(day) < hours.until
}

spec fn is_wrong_mount(mount: Mount, sample: Sample) -> Bool {
  room = mount.size_mm
  size = sample.size_mm
  size.height > room.height
    or ((size.width > room.width or size.length > room.length)
      and (size.width > room.length or size.length > room.width))
    or any feature in sample.mount_features { not mount.features.has(feature) }
}

spec fn is_wrong_line(line: Line, need: Need) -> Bool {
  line.kind != need.kind
    or (need.band_ghz is some(wanted)
      and not (line.band_ghz is some(band)
        and is_within(wanted.low, band)
        and is_within(wanted.high, band)))
    or (need.attenuation_db is some(allowed)
      and not (line.attenuation_db is some(loss) and is_within(loss, allowed)))
    or (need.current_ma is some(current)
      and not (line.max_current_ma is some(most) and current <= most))
    or any feature in need.features { not line.features.has(feature) }
}

pub proof fn never_opened_while_cold(
  home: Lab,
  samples: [Sample],
  plan: Plan,
  kept: Kept,
  i: Size,
  j: Size,
  at: Minute,
) {
  require rules.hold(home, samples, plan, kept), i < plan.cooldowns.size, j < plan.cooldowns.size

  spec mine = plan.cooldowns[i].cycle
  spec yours = plan.cooldowns[j].cycle
  claim if mine.fridge == yours.fridge and is_chilled(home.fridges[mine.fridge], mine, at) {
    not is_open(home.fridges[mine.fridge], yours, at)
  }
}

pub proof fn never_open_unattended(
  home: Lab,
  samples: [Sample],
  plan: Plan,
  kept: Kept,
  i: Size,
  at: Minute,
) {
  require rules.hold(home, samples, plan, kept), i < plan.cooldowns.size

  spec cycle = plan.cooldowns[i].cycle
  spec fridge = home.fridges[cycle.fridge]
  spec is_under_way = kept.under_way.has(plan.cooldowns[i])
  claim if is_open(fridge, cycle, at) and not is_under_way {
    home.start <= at and fridge.free_from <= at and every last in kept.done {
      if last.fridge == cycle.fridge { last.at + fridge.open_time <= at }
    }
  }

  // The only opening that's let off is a loading that began before the lab's start.
  spec needs_people =
    is_open(fridge, cycle, at) and (home.start <= cycle.loaded_at or cycle.unloaded_at <= at)
  claim if needs_people and home.working_hours is some(hours) { is_somebody_there(hours, at) }

  // An opening never runs past midnight, so its minutes are all on the day that was checked.
  spec opening = if at < cycle.unloaded_at { cycle.loaded_at } else { cycle.unloaded_at }
  prove if needs_people and home.working_hours is not none {
    at.floor_div(day) == opening.floor_div(day)
  }
}

// This and the next are about any one sample of a plan: stay m of cooldown i.
pub proof fn never_badly_equipped(
  home: Lab,
  samples: [Sample],
  plan: Plan,
  kept: Kept,
  i: Size,
  m: Size,
) {
  require rules.hold(home, samples, plan, kept)
  require i < plan.cooldowns.size and m < plan.cooldowns[i].stays.size

  spec fridge = home.fridges[plan.cooldowns[i].cycle.fridge]
  spec mine = plan.cooldowns[i].stays[m]
  spec sample = samples[mine.turn.sample]
  spec wires = mine.hookup.wires
  spec instruments = mine.turn.instruments

  claim not is_wrong_mount(fridge.mounts[mine.hookup.mount], sample)

  // Each of my needs gets its count of lines. None is counted twice, and none falls short.
  claim every at, need in sample.lines { wires.count(wire => wire.need == at) == need.count }
  claim wires.all_distinct(wire => wire.line)
  claim every wire in wires {
    not is_wrong_line(fridge.lines[wire.line], sample.lines[wire.need])
  }

  // The same goes for my instruments.
  claim instruments.size == sample.instruments.size
  claim instruments.all_distinct(instrument => instrument)
  claim every at, kind in sample.instruments { home.instruments[instruments[at]].kind == kind }
}

pub proof fn never_badly_timed(
  home: Lab,
  samples: [Sample],
  plan: Plan,
  kept: Kept,
  i: Size,
  m: Size,
  at: Minute,
) {
  require rules.hold(home, samples, plan, kept)
  require i < plan.cooldowns.size and m < plan.cooldowns[i].stays.size

  spec cycle = plan.cooldowns[i].cycle
  spec fridge = home.fridges[cycle.fridge]
  spec turn = plan.cooldowns[i].stays[m].turn
  spec sample = samples[turn.sample]
  spec held = turn.conditions

  // I get my whole measuring time, in a cold refrigerator, and none of it is past my deadline.
  claim is_measuring(turn, at) == (turn.start <= at < turn.start + sample.measuring_time)
  claim if is_measuring(turn, at) { is_occupied(cycle, at) and is_cold(fridge, cycle, at) }
  claim if is_measuring(turn, at) { at < sample.deadline }

  // I measure at conditions that I asked for, and that the refrigerator can hold.
  claim is_within(held.temperature_mk, sample.temperature_mk)
    and is_within(held.field_mt, sample.field_mt)
  claim is_within(held.temperature_mk, fridge.temperature_mk)
    and is_within(held.field_mt, fridge.field_mt)

  // The refrigerator can hold both ends of each sweep of mine, and I begin at the low one.
  claim if sample.sweeps.has(:temperature) {
    held.temperature_mk == sample.temperature_mk.low
      and is_within(sample.temperature_mk.low, fridge.temperature_mk)
      and is_within(sample.temperature_mk.high, fridge.temperature_mk)
  }

  claim if sample.sweeps.has(:field) {
    held.field_mt == sample.field_mt.low
      and is_within(sample.field_mt.low, fridge.field_mt)
      and is_within(sample.field_mt.high, fridge.field_mt)
  }

  // If it has only just got cold, it's had no time to go to any others.
  claim if is_measuring(turn, at) and not is_cold(fridge, cycle, at - fridge.settle_time) {
    held.temperature_mk == fridge.temperature_mk.low and held.field_mt == 0
  }

  // No instrument of mine is still busy from before the plan, unless my turn began before it too.
  claim if is_measuring(turn, at) and home.start <= turn.start {
    every instrument in turn.instruments { home.instruments[instrument].free_from <= at }
  }

  // My sample isn't inside before it's ready, unless it was put in before the lab's start. Nor is
  // it inside once it's been trapped for as long as it may be.
  claim if is_occupied(cycle, at) and home.start <= cycle.loaded_at { sample.ready <= at }
  claim if is_occupied(cycle, at) { at < turn.end + sample.max_trapped }
}

// This is about any two samples of a plan: stay m of cooldown i, and stay n of cooldown j.
pub proof fn samples_never_collide(
  home: Lab,
  samples: [Sample],
  plan: Plan,
  kept: Kept,
  i: Size,
  m: Size,
  j: Size,
  n: Size,
  at: Minute,
) {
  require rules.hold(home, samples, plan, kept), i != j or m != n
  require i < plan.cooldowns.size and m < plan.cooldowns[i].stays.size
  require j < plan.cooldowns.size and n < plan.cooldowns[j].stays.size

  spec fridge = home.fridges[plan.cooldowns[i].cycle.fridge]
  spec mine = plan.cooldowns[i].stays[m]
  spec yours = plan.cooldowns[j].stays[n]
  spec are_inside_together = plan.cooldowns[i].cycle.fridge == plan.cooldowns[j].cycle.fridge
    and is_occupied(plan.cooldowns[i].cycle, at)
    and is_occupied(plan.cooldowns[j].cycle, at)
  spec both_measure = is_measuring(mine.turn, at) and is_measuring(yours.turn, at)

  // Nobody is on my mount or my lines.
  claim if are_inside_together { mine.hookup.mount != yours.hookup.mount }
  claim if are_inside_together {
    every a in mine.hookup.wires {
      every b in yours.hookup.wires { a.line != b.line }
    }
  }

  // Nobody measures beside me who needs a temperature or a field that I can't have.
  claim if both_measure and plan.cooldowns[i].cycle.fridge == plan.cooldowns[j].cycle.fridge {
    overlap(samples[mine.turn.sample].temperature_mk, samples[yours.turn.sample].temperature_mk)
      and overlap(samples[mine.turn.sample].field_mt, samples[yours.turn.sample].field_mt)
      and not samples[mine.turn.sample].measures_alone
      and samples[mine.turn.sample].sweeps.is_empty()
  }

  // Nor do I measure while the refrigerator is still settling from someone else's, or from a sweep.
  claim if are_inside_together
      and is_measuring(mine.turn, at)
      and yours.turn.start <= at < yours.turn.end + fridge.settle_time {
    mine.turn.conditions == yours.turn.conditions
      and not samples[yours.turn.sample].measures_alone
      and samples[yours.turn.sample].sweeps.is_empty()
  }

  // Nobody in the whole lab is using my instruments.
  claim if both_measure {
    every instrument in mine.turn.instruments { not yours.turn.instruments.has(instrument) }
  }
}

// My sample is stay m of cooldown i. Stay n of cooldown j is anyone's, and may be mine.
pub proof fn never_exposed(
  home: Lab,
  samples: [Sample],
  plan: Plan,
  kept: Kept,
  i: Size,
  m: Size,
  j: Size,
  n: Size,
  at: Minute,
) {
  require rules.hold(home, samples, plan, kept)
  require i < plan.cooldowns.size and m < plan.cooldowns[i].stays.size
  require j < plan.cooldowns.size and n < plan.cooldowns[j].stays.size

  spec mine = samples[plan.cooldowns[i].stays[m].turn.sample]
  spec turn = plan.cooldowns[j].stays[n].turn
  spec yours = samples[turn.sample]
  spec sits_through_it = plan.cooldowns[i].cycle.fridge == plan.cooldowns[j].cycle.fridge
    and is_occupied(plan.cooldowns[i].cycle, at)
    and is_measuring(turn, at)

  // While my sample is inside, nobody takes the field beyond my limit.
  claim if sits_through_it and mine.max_field_mt is some(limit) {
    -limit <= turn.conditions.field_mt <= limit
  }

  // Nor does any part of a sweep.
  claim if sits_through_it and yours.sweeps.has(:field) and mine.max_field_mt is some(limit) {
    every field: Amount {
      if is_within(field, yours.field_mt) { -limit <= field <= limit }
    }
  }
}

// My sample is measured once or named as left out once, and never both or neither.
pub proof fn never_lost(home: Lab, samples: [Sample], plan: Plan, kept: Kept, sample: Size) {
  require rules.hold(home, samples, plan, kept), sample < samples.size

  spec measured = plan.cooldowns.flat_map(cooldown => cooldown.stays.map(stay => stay.turn.sample))
  claim measured.count_of(sample) + plan.left_out.count_of(sample) == 1

  spec named = (measured + plan.left_out).sorted()
  prove named.size == samples.size and every at, other in named { other == at }
  prove named[sample] == sample and named.all_distinct(other => other)
}

// My sample is stay m of cooldown i of those that are under way.
pub proof fn never_disturbed(
  home: Lab,
  samples: [Sample],
  plan: Plan,
  kept: Kept,
  i: Size,
  m: Size,
  at: Minute,
) {
  require rules.hold(home, samples, plan, kept)
  require i < kept.under_way.size and m < kept.under_way[i].stays.size

  spec loaded = kept.under_way[i]

  // I'm still in the plan, with my mount, my lines and my turn.
  claim any cooldown in plan.cooldowns {
    cooldown.cycle == loaded.cycle and cooldown.stays.has(loaded.stays[m])
  }

  // Until I'm out, the plan has nothing in my refrigerator but what was loaded.
  claim every cooldown in plan.cooldowns {
    if cooldown.cycle.fridge == loaded.cycle.fridge
        and is_occupied(cooldown.cycle, at)
        and is_occupied(loaded.cycle, at) {
      cooldown.stays == loaded.stays
    }
  }
}

// My sample is stay m of cooldown i of those that are promised.
pub proof fn never_bumped(home: Lab, samples: [Sample], plan: Plan, kept: Kept, i: Size, m: Size) {
  require rules.hold(home, samples, plan, kept)
  require i < kept.promised.size and m < kept.promised[i].stays.size

  spec promised = kept.promised[i].cycle
  claim any cooldown in plan.cooldowns {
    cooldown.cycle == Cycle { ..promised, warming_at: cooldown.cycle.warming_at }
      and any stay in cooldown.stays { stay.turn == kept.promised[i].stays[m].turn }
  }
}
