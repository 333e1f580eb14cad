// A small lab for the tests to vary. Its times begin at 0.
import ./clock { day }
import ./lab { Amount, Dimensions, Fridge, Instrument, Lab, Line, Mount, Need, Range, Sample, Tag }

pub const hour = 60

pub fn tag(key: Str) -> Tag { Tag { key } }

pub fn range(low: Amount, high: Amount) -> Range { Range { low, high } }

pub fn cube(side: Amount) -> Dimensions { Dimensions { width: side, length: side, height: side } }

// It's cold 24 hours after it's opened, and takes 12 hours to warm.
pub fn a_fridge(name: Str) -> Fridge {
  Fridge {
    name,
    free_from: 0,
    open_time: 4 * hour,
    cool_time: 20 * hour,
    warm_time: 12 * hour,
    settle_time: hour,
    temperature_mk: range(10, 1000),
    field_mt: range(-500, 500),
    mounts: [Mount { name: "big", size_mm: cube(50) }, Mount { name: "small", size_mm: cube(20) }],
    lines: [
      Line { name: "wide", kind: tag("drive"), band_ghz: range(1, 18) },
      Line { name: "narrow", kind: tag("drive"), band_ghz: range(4, 8) },
      Line { name: "bias", kind: tag("dc") },
    ],
  }
}

// It has one refrigerator and one network analyzer.
pub fn a_lab() -> Lab {
  Lab {
    start: 0,
    max_trapped: 2 * day,
    cooldown_cost: 7 * day,
    working_hours: none,
    fridges: [a_fridge("Ada")],
    instruments: [Instrument { name: "VNA", kind: tag("vna"), free_from: 0 }],
  }
}

// It suits either mount and either drive line, and needs no instrument.
pub fn a_sample(name: Str, hours: Int) -> Sample {
  Sample {
    name,
    owner: none,
    size_mm: cube(10),
    mount_features: [],
    lines: [Need { kind: tag("drive") }],
    instruments: [],
    temperature_mk: range(0, 20),
    field_mt: range(0, 0),
    max_field_mt: none,
    sweeps: [],
    measures_alone: false,
    measuring_time: hours * hour,
    ready: 0,
    deadline: 365 * day,
    max_trapped: 2 * day,
  }
}
