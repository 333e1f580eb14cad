// Each test breaks a good plan in one way, by as little as it can.
import ./clock
import ./fixtures { a_fridge, a_lab, a_sample, cube, hour, range, tag }
import ./lab { Amount, Magnitude, Range, Sweep }
import ./plan { Conditions, Stay, Unloading, Wire }

data Case { home: Lab, samples: List<Sample>, plan: Plan, kept: Kept = Kept {} }

fn stay_at(sample: Size, start: Int, place: Size, instruments: List<Size>) -> Stay {
  conditions = Conditions { temperature_mk: 10, field_mt: 0 }
  Stay {
    turn: Turn { sample, start: start * hour, end: (start + 10) * hour, conditions, instruments },
    hookup: Hookup { mount: place, wires: [Wire { need: 0, line: place }] },
  }
}

fn cycle_at(fridge: Size, loaded: Int, warming: Int) -> Cycle {
  Cycle {
    fridge,
    loaded_at: loaded * hour,
    warming_at: warming * hour,
    unloaded_at: (warming + 12) * hour,
  }
}

// Samples 0 and 1 measure together in Ada, and then 2 goes in as they come out. Sample 3 is in Bo,
// and has the instrument right after sample 0. Sample 4 is left out.
fn good_case() -> Case {
  var samples = List.filled_by(5, at => a_sample("s{at}", 10))
  for at in [0, 3] { samples[at].instruments = [tag("vna")] }
  cooldowns: List<Cooldown> = [
    Cooldown { cycle: cycle_at(0, 0, 34), stays: [stay_at(0, 24, 0, [0]), stay_at(1, 24, 1, [])] },
    Cooldown { cycle: cycle_at(0, 46, 80), stays: [stay_at(2, 70, 0, [])] },
    Cooldown { cycle: cycle_at(1, 0, 44), stays: [stay_at(3, 34, 0, [0])] },
  ]

  home = Lab { ..a_lab(), fridges: [a_fridge("Ada"), a_fridge("Bo")] }
  Case { home, samples, plan: Plan { cooldowns, left_out: [4] } }
}

fn passes(change: fn(edit Case)) -> Bool {
  var case = good_case()
  change(edit case)
  hold(case.home, case.samples, case.plan, case.kept)
}

fn Case.stay(self, cooldown: Size, at: Size) -> edit Stay { @plan.cooldowns[cooldown].stays[at] }

fn Turn.shift(edit self, minutes: Int) {
  @start += minutes
  @end += minutes
}

test "a good plan passes" {
  expect passes(_ => {})
}

test "rule 1: a shared mount or line is caught" {
  expect not passes(c => c.stay(0, 1).hookup.mount = 0)
  expect not passes(c => c.stay(0, 1).hookup.wires[0].line = 0)
}

test "rule 2: a small mount, a wrong line, a missing line and a line used twice are caught" {
  expect not passes(c => c.samples[1].size_mm = cube(21))
  expect not passes(c => c.stay(0, 1).hookup.wires[0].line = 2)
  expect not passes(c => c.samples[1].lines[0].band_ghz = range(4, 9))
  expect not passes(c => c.samples[2].lines[0].count = 2)
  expect not passes(c => {
    c.samples[2].lines[0].count = 2
    c.stay(1, 0).hookup.wires.push(Wire { need: 0, line: 0 })
  })
}

test "rule 3: opening too soon, or measuring while it isn't cold, is caught" {
  expect not passes(c => c.plan.cooldowns[2].cycle.unloaded_at -= 1)
  expect not passes(c => c.plan.cooldowns[1].cycle.loaded_at -= 1)
  expect not passes(c => c.plan.cooldowns[0].cycle = Cycle {
    ..cycle_at(0, 0, 34),
    unloaded_at: 46 * hour + 1,
  })

  expect not passes(c => c.stay(1, 0).turn.shift(each(-1, 1)))
  expect not passes(c => c.samples[2].ready = 46 * hour + 1)
  expect not passes(c => c.home.fridges[1].free_from = 1)
  expect not passes(c => c.home.start = 1)
  expect not passes(c => {
    c.home.working_hours = clock.WorkingHours {
      weekdays: [true; 7],
      from: 1,
      until: clock.day,
      holidays: Set(),
    }
  })
}

// The good plan's openings are on Thursday at 00:00, Friday at 22:00, Saturday at 08:00 and Sunday
// at 20:00. Here they take two hours each.
fn passes_with_hours(change: fn(edit WorkingHours)) -> Bool {
  var hours = WorkingHours { weekdays: [true; 7], from: 0, until: day, holidays: Set() }
  change(edit hours)
  passes(c => {
    c.home.working_hours = hours
    for edit fridge in c.home.fridges { fridge.open_time = 2 * hour }
  })
}

test "rule 3: an opening on a day off, or one that runs past closing time, is caught" {
  expect passes_with_hours(hours => hours.weekdays[each(0..3)] = false)
  expect not passes_with_hours(hours => hours.weekdays[each(3..7)] = false)
  expect passes_with_hours(hours => hours.holidays = Set.of([-1, 4]))
  expect not passes_with_hours(hours => hours.holidays = Set.of([each(0..4)]))
  expect not passes_with_hours(hours => hours.until = day - 1)
}

// Moves sample 1 to a field of its own, some minutes after sample 0 has finished.
fn use_a_field(edit c: Case, gap: Int) {
  c.plan.cooldowns[0].cycle = cycle_at(0, 0, 50)
  c.plan.cooldowns.truncate(1)
  c.plan.left_out = [2, 3, 4]
  c.samples[1].field_mt = range(100, 100)
  c.stay(0, 1).turn.conditions.field_mt = 100
  c.stay(0, 1).turn.shift(10 * hour + gap)
}

test "rule 4: wrong conditions, or no time to settle, are caught" {
  expect not passes(c => c.samples[1].temperature_mk = range(11, 20))
  expect not passes(c => c.samples[1].field_mt = range(1, 2))
  expect not passes(c => c.samples[each(0, 1)].measures_alone = true)
  expect not passes(c => c.stay(1, 0).turn.conditions.temperature_mk = each(9, 11))
  expect passes(c => use_a_field(edit c, hour))
  expect not passes(c => use_a_field(edit c, each(hour - 1, -5 * hour)))
}

test "rule 5: a shared, missing or wrong instrument is caught" {
  expect not passes(c => c.stay(2, 0).turn.shift(-1))
  expect not passes(c => c.stay(2, 0).turn.instruments = [])
  expect not passes(c => c.home.instruments[0].kind = tag("awg"))
  expect not passes(c => c.home.instruments[0].free_from = 24 * hour + 1)
  expect not passes(c => c.samples[2].measuring_time += 1)
  expect not passes(c => {
    c.samples[1].instruments = [tag("vna")]
    c.stay(0, 1).turn.instruments = [0]
  })

  expect not passes(c => {
    c.samples[3].instruments.push(tag("vna"))
    c.stay(2, 0).turn.instruments.push(0)
  })
}

test "rule 6: a late or trapped sample is caught" {
  expect passes(c => c.samples[0].deadline = 34 * hour)
  expect not passes(c => c.samples[0].deadline = 34 * hour - 1)
  expect passes(c => c.samples[0].max_trapped = 12 * hour)
  expect not passes(c => c.samples[0].max_trapped = 12 * hour - 1)
}

test "rule 7: a lost or repeated sample is caught" {
  expect not passes(c => c.plan.left_out = [])
  expect not passes(c => c.plan.left_out = [0])
  expect not passes(c => c.plan.left_out = [4, 0])
}

// Sample 0 has a limit, and is still inside when sample 1 measures at 100 mT.
fn passes_with_limit(limit: Magnitude, change: fn(edit Case)) -> Bool {
  passes(c => {
    use_a_field(edit c, hour)
    c.samples[0].max_field_mt = limit
    change(edit c)
  })
}

fn reverse_the_field(edit c: Case) {
  c.samples[1].field_mt = range(-200, -100)
  c.stay(0, 1).turn.conditions.field_mt = -100
}

test "rule 8: a neighbor's field that's beyond a limit is caught, in either direction" {
  expect passes_with_limit(100, _ => {}) and not passes_with_limit(99.999, _ => {})
  expect passes_with_limit(100, reverse_the_field)
  expect not passes_with_limit(99.999, reverse_the_field)
}

fn sweep_the_field(edit c: Case, high: Amount) {
  c.samples[1].sweeps = [:field]
  c.samples[1].field_mt = range(100, high)
}

test "rule 8: all of a neighbor's sweep counts" {
  expect passes_with_limit(300, c => sweep_the_field(edit c, 300))
  expect not passes_with_limit(300, c => sweep_the_field(edit c, 300.001))
}

// Sample 2 has its cooldown to itself, and begins at 10 mK and 0 mT.
fn passes_sweeping(sweep: Sweep, temperature_mk: Range, field_mt: Range) -> Bool {
  passes(c => c.samples[2] = Sample { ..c.samples[2], sweeps: [sweep], temperature_mk, field_mt })
}

test "rule 9: a sweep that isn't covered, or has company, is caught" {
  expect passes_sweeping(:temperature, range(10, 1000), range(0, 0))
  expect not passes_sweeping(:temperature, each(range(9.999, 20), range(10, 1000.001)), range(0, 0))
  expect passes_sweeping(:field, range(0, 20), range(0, 500))
  expect not passes_sweeping(:field, range(0, 20), each(range(-0.001, 500), range(0, 500.001)))
  expect not passes(c => {
    edit sample = c.samples[each(0, 1)]
    sample.sweeps = [:field]
    sample.field_mt = range(0, 500)
  })
}

// The first and the last cooldown were loaded an hour ago, and the other is promised.
fn passes_replanned(change: fn(edit Case)) -> Bool {
  passes(c => {
    [first, second, third] = c.plan.cooldowns else panic("there are three")
    c.kept = Kept { under_way: [first, third], promised: [second] }
    c.home.start = hour
    change(edit c)
  })
}

test "only a cooldown that's under way may have been loaded before it could be now" {
  expect passes_replanned(c => c.samples[0].ready = 99 * hour)
  expect passes_replanned(c => c.home.fridges[1].free_from = 99 * hour)
  expect not passes_replanned(c => c.samples[2].ready = 46 * hour + 1)
  expect not passes_replanned(c => c.home.fridges[0].free_from = 46 * hour + 1)
  expect not passes_replanned(c => c.kept.under_way.truncate(1))
}

test "an instrument's free_from applies to a turn unless that has begun" {
  start = each(24 * hour, 24 * hour + 1)
  expect (start > 24 * hour) == passes_replanned(c => {
    c.home.start = start
    c.home.instruments[0].free_from = 30 * hour
  })
}

test "working hours apply to the unloading of a cooldown that's under way, but not its loading" {
  holiday = each(0, 2)
  expect (holiday == 0) == passes_replanned(c => {
    for edit fridge in c.home.fridges { fridge.open_time = 2 * hour }
    c.home.working_hours = WorkingHours {
      weekdays: [true; 7],
      from: 0,
      until: day,
      holidays: Set.of([holiday]),
    }
  })
}

test "a loading while a done cooldown is still being unloaded is caught" {
  expect passes(c => c.kept.done = [Unloading { fridge: 1, at: -4 * hour }])
  expect not passes(c => c.kept.done = [Unloading { fridge: 1, at: 1 - 4 * hour }])
}

test "rule 10: any change to a cooldown that's under way is caught" {
  expect not passes_replanned(c => c.stay(2, 0).hookup.mount = 1)
  expect not passes_replanned(c => c.stay(2, 0).hookup.wires[0].line = 1)
  expect not passes_replanned(c => {
    c.plan.cooldowns[2].stays.push(stay_at(4, 34, 1, []))
    c.plan.left_out = []
  })

  expect not passes_replanned(c => {
    c.plan.cooldowns.truncate(2)
    c.plan.left_out = [3, 4]
  })
}

test "rule 10: a promised cooldown may be joined and wired again, but nothing in it may move" {
  expect passes_replanned(c => {
    c.plan.cooldowns[1].stays = [stay_at(4, 70, 0, []), stay_at(2, 70, 1, [])]
    c.plan.left_out = []
  })

  expect not passes_replanned(c => c.plan.cooldowns[1].cycle.unloaded_at += 1)
  expect not passes_replanned(c => c.kept.promised[0].cycle.loaded_at -= 1)
  expect not passes_replanned(c => c.kept.promised[0].cycle.fridge = 1)
  expect not passes_replanned(c => c.kept.promised[0].stays[0].turn.shift(1))
  expect not passes_replanned(c => {
    c.stay(1, 0).turn.sample = 4
    c.plan.left_out = [2]
  })
}
