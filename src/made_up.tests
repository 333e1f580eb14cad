// Made-up samples, and a lab in which they get in each other's way.
import random
import ./clock { WorkingHours, day }
import ./fixtures { a_fridge, a_lab, a_sample, cube, hour, range, tag }
import ./lab { Fridge, Instrument, Lab, Magnitude, Mount, Need, Sample, Sweep }

pub type Few = Int where 0 <= it <= 2
pub type Hours = Int where 1 <= it <= 80

// A sample, from few enough choices that two of them often want the same thing.
pub data Sketch {
  hours: Hours,
  ready: Hours,
  slack: Hours,
  patience: Hours,
  drives: Few,
  analyzers: Few,
  warmth: Few,
  field: Few,
  is_big: Bool,
  is_biased: Bool,
  measures_alone: Bool,
  field_limit: Few? = none,
  sweep: Sweep? = none,
}

// Each is the least that a sample with that choice of field may give.
const field_limits: List<Magnitude> = [0, 100, 200]

pub fn Sketch.sample(self) -> Sample {
  var lines = List.filled(@drives, Need { kind: tag("drive") })
  if @is_biased { lines.push(Need { kind: tag("dc") }) }

  // The first choices can't be swept: one begins at 0 mK, and the other is a single value.
  sweeps: List<Sweep> = match @sweep {
    some(:temperature) if @warmth > 0 => [:temperature]
    some(:field) if @field > 0 => [:field]
    else => []
  }

  Sample {
    ..a_sample("s", @hours),
    size_mm: cube(if @is_big { 40 } else { 10 }),
    lines,
    instruments: List.filled(@analyzers, tag("vna")),
    temperature_mk: [range(0, 20), range(15, 50), range(40, 60)][@warmth],
    field_mt: [range(0, 0), range(-100, 100), range(100, 200)][@field],
    measures_alone: @measures_alone,
    max_field_mt: @field_limit.map(limit => field_limits[max(limit, @field)]),
    sweeps,
    ready: @ready * hour,
    deadline: (@ready + @hours + 20 + 3 * @slack) * hour,
    max_trapped: (10 + @patience) * hour,
  }
}

// Two refrigerators that differ, and two analyzers of which one is busy at first.
pub fn busy_lab(has_hours: Bool) -> Lab {
  var bo = Fridge {
    ..a_fridge("Bo"),
    free_from: 30 * hour,
    cool_time: 30 * hour,
    field_mt: range(0, 0),
  }

  bo.mounts.push(Mount { name: "third", size_mm: cube(20) })
  var home = Lab { ..a_lab(), fridges: [a_fridge("Ada"), bo] }
  home.instruments.push(Instrument { name: "spare", kind: tag("vna"), free_from: 3 * day })
  if has_hours {
    weekdays = [true, true, true, true, true, false, false]
    home.working_hours = WorkingHours {
      weekdays,
      from: 9 * hour,
      until: 17 * hour,
      holidays: Set(),
    }
  }

  home
}

pub fn random_sketch(edit rng: random.Rng) -> Sketch {
  Sketch {
    hours: rng.between(1, 80),
    ready: rng.between(1, 80),
    slack: rng.between(10, 50),
    patience: rng.between(10, 80),
    drives: rng.below(2),
    analyzers: rng.below(3),
    warmth: rng.below(3),
    field: rng.below(3),
    is_big: rng.chance(0.3),
    is_biased: rng.chance(0.3),
    measures_alone: rng.chance(0.1),
  }
}

pub fn random_samples(edit rng: random.Rng, count: Size) -> List<Sample> {
  var samples = List<Sample>()
  for _ in 0..count { samples.push(random_sketch(edit rng).sample()) }
  samples
}
