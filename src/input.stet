// Reads the JSON files that describe the lab and its samples, and refuses what makes no sense.
import json { Json }
import scan
import time
import unicode
import ./clock { Minute, Minutes, Weekday, WorkingHours, day }
import ./lab {
  Amount, Dimensions, Fridge, Instrument, Lab, Line, Magnitude, Mount, Name, Need, Range, Sample,
  Sweep, Tag,
}

pub data Invalid { message: Text }

const default_cooldown_cost = 7 * day
const no_field = Range { low: 0, high: 0 }

data LabEntry is Json {
  start: Text,
  max_trapped: Text,
  cooldown_cost: Text?,
  working_hours: HoursEntry?,
  fridges: List<FridgeEntry>,
  instruments: List<InstrumentEntry> = [],
}

data HoursEntry is Json {
  days: List<Weekday>,
  from: Text,
  until: Text,
  holidays: List<time.Date> = [],
}

data FridgeEntry is Json {
  name: Name,
  free_from: Text?,
  open_time: Text,
  cool_time: Text,
  warm_time: Text,
  settle_time: Text,
  temperature_mk: Range,
  field_mt: Range?,
  mounts: List<Mount>,
  lines: List<LinesEntry>,
}

// Lines that are alike.
data LinesEntry is Json {
  names: List<Name>,
  kind: Tag,
  band_ghz: Range?,
  attenuation_db: Amount?,
  max_current_ma: Magnitude?,
  features: List<Tag> = [],
}

data InstrumentEntry is Json { name: Name, kind: Tag, free_from: Text? }

data SampleEntry is Json {
  name: Name,
  owner: Name?,
  size_mm: Dimensions,
  mount_features: List<Tag> = [],
  lines: List<Need>,
  instruments: List<Tag> = [],
  temperature_mk: Range,
  field_mt: Range?,
  max_field_mt: Magnitude?,
  sweeps: List<Sweep> = [],
  measures_alone: Bool = false,
  measuring_time: Text,
  ready: Text?,
  deadline: Text,
  max_trapped: Text?,
}

fn decode<T: Json + Owned>(source: [u8]) -> T {
  text = source.utf8() else fail Invalid { message: "the file isn't UTF-8" }
  json.decode_strict<T>(source) catch e {
    message = e.public_message()
    line = "line {scan.position(text, e.offset else fail Invalid { message }).line}"

    // Some of the library's messages give the line already.
    fail Invalid { message: if message.contains(line) { message } else { "{line}: {message}" } }
  }
}

fn read_time(text: Str, what: Str, default_time: Minutes = 0) -> Minute {
  clock.parse(text, default_time)
    else fail Invalid { message: "{what} must be a time such as 2027-01-11 or 2027-01-11 09:30" }
}

fn read_length(text: Str, what: Str) -> Minutes {
  clock.parse_length(text)
    else fail Invalid { message: "{what} must be a length in whole minutes, such as 90m or 2d 12h" }
}

fn read_positive_length(text: Str, what: Str) -> lab.PositiveMinutes {
  lab.PositiveMinutes.of(read_length(text, what))
    else fail Invalid { message: "{what} must be at least a minute" }
}

// Nothing is planned before `start`, so an earlier time, or none, means `start`.
fn read_time_from(start: Minute, text: Text?, what: Str) -> Minute {
  max(start, read_time(text else return start, what))
}

fn check_distinct(names: [Name], what: Str) {
  var seen = Set<Text>()
  for name in names {
    if not seen.add(unicode.name_key(name)) {
      fail Invalid { message: "{what} are both named {name}" }
    }
  }
}

fn read_hours(entry: HoursEntry) -> WorkingHours {
  (some(from), some(until)) = (
    clock.parse_time_of_day(entry.from),
    clock.parse_time_of_day(entry.until),
  ) else fail Invalid { message: "working_hours: from and until must be times such as 09:30" }
  if not from < until {
    fail Invalid { message: "working_hours: from must be before until" }
  }

  if entry.days.is_empty() {
    fail Invalid { message: "working_hours: days must not be empty" }
  }

  var weekdays = [false; 7]
  for weekday in entry.days { weekdays[Int(weekday)] = true }
  holidays = entry.holidays.map(date => Int(date.day_number()))
  WorkingHours { weekdays, from, until, holidays: Set.of(holidays) }
}

fn read_lines(entry: LinesEntry) -> List<Line> {
  entry.names.map(name => Line {
    name,
    kind: entry.kind,
    band_ghz: entry.band_ghz,
    attenuation_db: entry.attenuation_db,
    max_current_ma: entry.max_current_ma,
    features: entry.features,
  })
}

fn read_fridge(entry: FridgeEntry, start: Minute, working_hours: WorkingHours?) -> Fridge {
  name = entry.name
  fridge = Fridge {
    name,
    free_from: read_time_from(start, entry.free_from, "{name}: free_from"),
    open_time: read_positive_length(entry.open_time, "{name}: open_time"),
    cool_time: read_positive_length(entry.cool_time, "{name}: cool_time"),
    warm_time: read_positive_length(entry.warm_time, "{name}: warm_time"),
    settle_time: read_length(entry.settle_time, "{name}: settle_time"),
    temperature_mk: entry.temperature_mk,
    field_mt: entry.field_mt else no_field,
    mounts: entry.mounts,
    lines: entry.lines.flat_map(lines => read_lines(lines)),
  }

  check_distinct(fridge.mounts.map(mount => mount.name), "{name}: two mounts")
  check_distinct(fridge.lines.map(line => line.name), "{name}: two lines")
  if fridge.temperature_mk.low <= 0 {
    fail Invalid { message: "{name}: temperature_mk must be above 0" }
  }

  if not fridge.field_mt.has(0) { fail Invalid { message: "{name}: field_mt must include 0" } }
  if working_hours is some(hours) and fridge.open_time > hours.until - hours.from {
    fail Invalid { message: "{name}: open_time is longer than a working day" }
  }

  fridge
}

pub fn read_lab(source: [u8]) -> Lab {
  claim if succeeds { not result.fridges.is_empty() }

  entry = decode<LabEntry>(source)
  start = read_time(entry.start, "start")
  working_hours: WorkingHours? = if entry.working_hours is some(hours) {
    read_hours(hours)
  } else {
    none
  }

  if entry.fridges.is_empty() { fail Invalid { message: "fridges must not be empty" } }
  check_distinct(entry.fridges.map(fridge => fridge.name), "two refrigerators")
  check_distinct(entry.instruments.map(instrument => instrument.name), "two instruments")

  Lab {
    start,
    max_trapped: read_length(entry.max_trapped, "max_trapped"),
    cooldown_cost: if entry.cooldown_cost is some(cost) {
      read_length(cost, "cooldown_cost")
    } else {
      default_cooldown_cost
    },
    working_hours,
    fridges: entry.fridges.map(fridge => read_fridge(fridge, start, working_hours)),
    instruments: entry.instruments.map(instrument => Instrument {
      name: instrument.name,
      kind: instrument.kind,
      free_from: read_time_from(start, instrument.free_from, "{instrument.name}: free_from"),
    }),
  }
}

fn check_sweep(sample: Sample, sweep: Sweep, range: Range) {
  count = sample.sweeps.count(other => other == sweep)
  if count > 1 {
    fail Invalid { message: "{sample.name}: sweeps must not repeat {sweep.name}" }
  }

  if count == 1 and range.low == range.high {
    fail Invalid {
      message: "{sample.name}: sweeps has {sweep.name}, whose range is just one value",
    }
  }
}

fn read_sample(entry: SampleEntry, start: Minute, max_trapped: Minutes) -> Sample {
  name = entry.name
  if entry.temperature_mk.low < 0 {
    fail Invalid { message: "{name}: temperature_mk must not be negative" }
  }

  var sample = Sample {
    name,
    owner: entry.owner,
    size_mm: entry.size_mm,
    mount_features: entry.mount_features,
    lines: entry.lines,
    instruments: entry.instruments,
    temperature_mk: entry.temperature_mk,
    field_mt: entry.field_mt else no_field,
    max_field_mt: entry.max_field_mt,
    sweeps: entry.sweeps,
    measures_alone: entry.measures_alone,
    measuring_time: read_positive_length(entry.measuring_time, "{name}: measuring_time"),
    ready: read_time_from(start, entry.ready, "{name}: ready"),
    deadline: read_time(entry.deadline, "{name}: deadline", default_time: day - 1),
    max_trapped: if entry.max_trapped is some(limit) {
      read_length(limit, "{name}: max_trapped")
    } else {
      max_trapped
    },
  }

  if entry.ready is some(ready) { sample.own_ready = read_time(ready, "{name}: ready") }
  if entry.max_trapped is not none { sample.own_max_trapped = sample.max_trapped }
  if not sample.tolerates(sample.field_mt) {
    fail Invalid { message: "{name}: field_mt must not go beyond max_field_mt" }
  }

  check_sweep(sample, :temperature, sample.temperature_mk)
  check_sweep(sample, :field, sample.field_mt)
  sample
}

// Adds one file's samples to those that were read before it.
pub fn add_samples(edit samples: List<Sample>, source: [u8], home: Lab) {
  for entry in decode<List<SampleEntry>>(source) {
    samples.push(read_sample(entry, home.start, home.max_trapped))
  }

  check_distinct(samples.map(sample => sample.name), "two samples")
}
