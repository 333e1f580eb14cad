// The rules that a plan has to keep, numbered as in NOTES.md. They're written apart from the code
// that makes plans, and don't call it, so that one slip can't change both.
import ./clock { Minute, WorkingHours, day }
import ./lab { Fridge, Lab, Line, Mount, Need, PositiveMinutes, Sample }
import ./plan { Cooldown, Cycle, Hookup, Kept, Plan, Turn }

pub fn hold(home: Lab, samples: [Sample], plan: Plan, kept: Kept = Kept {}) -> Bool {
  cooldowns = plan.cooldowns
  (cooldowns.all(cooldown => hold_within(home, samples, cooldown)))
    and (every i in 0..cooldowns.size {
      every j in 0..cooldowns.size { i == j or hold_between(home, cooldowns[i], cooldowns[j]) }
    })
    and accounts_for_each(samples, plan)
    and cooldowns.all(
      cooldown => kept.under_way.has(cooldown) or is_ahead(home, kept, cooldown.cycle)
    )
    and keeps_places(kept, plan)
}

pub fn hold_within(home: Lab, samples: [Sample], cooldown: Cooldown) -> Bool {
  cycle = cooldown.cycle
  stays = cooldown.stays
  fridge = home.fridges.get(cycle.fridge) else return false
  opens_only_when_warm(home, fridge, cycle)
    and (stays.all(stay => {
      samples.get(stay.turn.sample) is some(sample)
        and is_well_wired(fridge, sample, stay.hookup)
        and (cycle.loaded_at < home.start or sample.ready <= cycle.loaded_at)
        and is_measured_cold(fridge, sample, cycle, stay.turn)
        and has_its_conditions(fridge, sample, stay.turn)
        and has_its_instruments(home, sample, stay.turn)
        and is_on_time(sample, cycle, stay.turn)
        and stays.all(other => keeps_field_limit(samples, sample, other.turn))
        and has_its_sweeps(fridge, sample, stay.turn)
    }))
    and (every i in 0..stays.size {
      every j in 0..stays.size {
        i == j
          or (share_no_wiring(stays[i].hookup, stays[j].hookup)
            and agree_on_conditions(fridge, samples, stays[i].turn, stays[j].turn)
            and share_no_instrument(stays[i].turn, stays[j].turn))
      }
    })
}

pub fn hold_between(home: Lab, a: Cooldown, b: Cooldown) -> Bool {
  fridge = home.fridges.get(a.cycle.fridge) else return false
  if a.cycle.fridge == b.cycle.fridge {
    return follows(fridge, a.cycle, b.cycle) or follows(fridge, b.cycle, a.cycle)
  }

  a.stays.all(first => b.stays.all(second => share_no_instrument(first.turn, second.turn)))
}

// Rule 1.
fn share_no_wiring(a: Hookup, b: Hookup) -> Bool {
  a.mount != b.mount and a.wires.all(mine => b.wires.all(yours => mine.line != yours.line))
}

// Rule 2.
fn is_well_wired(fridge: Fridge, sample: Sample, hookup: Hookup) -> Bool {
  wires = hookup.wires
  fridge.mounts.get(hookup.mount) is some(mount)
    and is_roomy_enough(mount, sample)
    and (wires.all(wire => {
      fridge.lines.get(wire.line) is some(line)
        and sample.lines.get(wire.need) is some(need)
        and is_good_enough(line, need)
    }))
    and (every at, need in sample.lines { wires.count(wire => wire.need == at) == need.count })
    and every i in 0..wires.size {
      every j in 0..i { wires[i].line != wires[j].line }
    }
}

pub fn is_roomy_enough(mount: Mount, sample: Sample) -> Bool {
  room = mount.size_mm
  size = sample.size_mm
  fits_straight = size.width <= room.width and size.length <= room.length
  fits_turned = size.length <= room.width and size.width <= room.length
  (fits_straight or fits_turned)
    and size.height <= room.height
    and sample.mount_features.all(feature => mount.features.has(feature))
}

pub fn is_good_enough(line: Line, need: Need) -> Bool {
  has_band = if need.band_ghz is some(wanted) {
    line.band_ghz is some(band) and band.low <= wanted.low and wanted.high <= band.high
  } else {
    true
  }

  has_attenuation = if need.attenuation_db is some(wanted) {
    line.attenuation_db is some(loss) and wanted.low <= loss <= wanted.high
  } else {
    true
  }

  has_current = if need.current_ma is some(wanted) {
    line.max_current_ma is some(most) and wanted <= most
  } else {
    true
  }

  line.kind == need.kind
    and has_band
    and has_attenuation
    and has_current
    and need.features.all(feature => line.features.has(feature))
}

// Rule 3. A loading that began before the lab's start has happened, whatever the files say now.
fn opens_only_when_warm(home: Lab, fridge: Fridge, cycle: Cycle) -> Bool {
  (cycle.loaded_at < home.start
      or (fridge.free_from <= cycle.loaded_at and is_staffed(home, fridge, cycle.loaded_at)))
    and cycle.loaded_at + fridge.open_time + fridge.cool_time <= cycle.warming_at
    and cycle.warming_at + fridge.warm_time <= cycle.unloaded_at
    and is_staffed(home, fridge, cycle.unloaded_at)
}

// It isn't loaded in the past, or while a cooldown that's done is still being unloaded.
pub fn is_ahead(home: Lab, kept: Kept, cycle: Cycle) -> Bool {
  fridge = home.fridges.get(cycle.fridge) else return false
  home.start <= cycle.loaded_at
    and kept.done.all(
      last => last.fridge != cycle.fridge or last.at + fridge.open_time <= cycle.loaded_at
    )
}

fn is_staffed(home: Lab, fridge: Fridge, opening: Minute) -> Bool {
  hours = home.working_hours else return true
  is_in_one_shift(hours, opening, fridge.open_time)
}

const first_monday = 4 * day  // 5 January 1970

pub fn is_in_one_shift(hours: WorkingHours, start: Minute, length: PositiveMinutes) -> Bool {
  midnight = start - start.floor_mod(day)
  since_monday = (midnight - first_monday).floor_mod(7 * day)
  hours.weekdays[since_monday / day]
    and not hours.holidays.has(midnight / day)
    and midnight + hours.from <= start
    and start + length <= midnight + hours.until
}

// Two cooldowns share an opening, or else the second is loaded after that opening is over.
fn follows(fridge: Fridge, first: Cycle, second: Cycle) -> Bool {
  second.loaded_at == first.unloaded_at or second.loaded_at >= first.unloaded_at + fridge.open_time
}

fn is_measured_cold(fridge: Fridge, sample: Sample, cycle: Cycle, turn: Turn) -> Bool {
  is_at_base =
    turn.conditions.temperature_mk == fridge.temperature_mk.low and turn.conditions.field_mt == 0
  settling = if is_at_base { 0 } else { fridge.settle_time }
  cycle.loaded_at + fridge.open_time + fridge.cool_time + settling <= turn.start
    and turn.end == turn.start + sample.measuring_time
    and turn.end <= cycle.warming_at
}

// Rule 4.
fn has_its_conditions(fridge: Fridge, sample: Sample, turn: Turn) -> Bool {
  temperature = turn.conditions.temperature_mk
  field = turn.conditions.field_mt
  sample.temperature_mk.low <= temperature <= sample.temperature_mk.high
    and fridge.temperature_mk.low <= temperature <= fridge.temperature_mk.high
    and sample.field_mt.low <= field <= sample.field_mt.high
    and fridge.field_mt.low <= field <= fridge.field_mt.high
}

fn agree_on_conditions(fridge: Fridge, samples: [Sample], a: Turn, b: Turn) -> Bool {
  (a.conditions == b.conditions
      and not samples[a.sample].measures_alone
      and samples[a.sample].sweeps.is_empty())
    or a.end + fridge.settle_time <= b.start
    or b.end + fridge.settle_time <= a.start
}

// Rule 5.
fn has_its_instruments(home: Lab, sample: Sample, turn: Turn) -> Bool {
  given = turn.instruments
  given.size == sample.instruments.size and every i in 0..given.size {
    home.instruments.get(given[i]) is some(instrument)
      and instrument.kind == sample.instruments[i]
      and (turn.start < home.start or instrument.free_from <= turn.start)
      and every j in 0..i { given[i] != given[j] }
  }
}

fn share_no_instrument(a: Turn, b: Turn) -> Bool {
  a.end <= b.start
    or b.end <= a.start
    or a.instruments.all(instrument => not b.instruments.has(instrument))
}

// Rule 6.
fn is_on_time(sample: Sample, cycle: Cycle, turn: Turn) -> Bool {
  turn.end <= sample.deadline and cycle.unloaded_at - turn.end <= sample.max_trapped
}

// Rule 7.
fn accounts_for_each(samples: [Sample], plan: Plan) -> Bool {
  planned = plan.cooldowns.flat_map(cooldown => cooldown.stays.map(stay => stay.turn.sample))
  (planned + plan.left_out).sorted() == List.filled_by(samples.size, at => at)
}

// Rule 8. `turn` is any in the sample's cooldown.
fn keeps_field_limit(samples: [Sample], sample: Sample, turn: Turn) -> Bool {
  limit = sample.max_field_mt else return true
  measured = samples.get(turn.sample) else return false
  if measured.sweeps.has(:field) {
    -limit <= measured.field_mt.low and measured.field_mt.high <= limit
  } else {
    -limit <= turn.conditions.field_mt <= limit
  }
}

// Rule 9. Rule 4's checks see to the low end, and that nobody measures beside a sweep.
fn has_its_sweeps(fridge: Fridge, sample: Sample, turn: Turn) -> Bool {
  sample.sweeps.all(sweep => match sweep {
    :temperature => turn.conditions.temperature_mk == sample.temperature_mk.low
      and sample.temperature_mk.high <= fridge.temperature_mk.high
    :field => turn.conditions.field_mt == sample.field_mt.low
      and sample.field_mt.high <= fridge.field_mt.high
  })
}

// Rule 10.
fn keeps_places(kept: Kept, plan: Plan) -> Bool {
  kept.under_way.all(cooldown => plan.cooldowns.has(cooldown))
    and kept.promised.all(promise => plan.cooldowns.any(cooldown => honors(cooldown, promise)))
}

fn honors(cooldown: Cooldown, promise: Cooldown) -> Bool {
  cooldown.cycle.fridge == promise.cycle.fridge
    and cooldown.cycle.loaded_at == promise.cycle.loaded_at
    and cooldown.cycle.unloaded_at == promise.cycle.unloaded_at
    and promise.stays.all(promised => cooldown.stays.any(stay => stay.turn == promised.turn))
}

// The planner's tests of a mount, a line and a time to open agree with the rules, so it overlooks
// none that would do.
claim every mount: Mount, sample: Sample { mount.holds(sample) == is_roomy_enough(mount, sample) }
claim every line: Line, need: Need { line.meets(need) == is_good_enough(line, need) }

claim every hours: WorkingHours, start: Minute, length: PositiveMinutes {
  hours.cover(start, length) == is_in_one_shift(hours, start, length)
}
