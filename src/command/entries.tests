// The input files as records, so that a test can vary an entry by its fields. They follow
// README.md, and share nothing with input.stet. A field that's none is left out of the file.
import json { Json }

pub type Ends = [F64; 2]

pub data LabEntry is Json {
  start: Text,
  max_trapped: Text,
  cooldown_cost: Text? = none,
  working_hours: HoursEntry? = none,
  instruments: List<InstrumentEntry>? = none,
  fridges: List<FridgeEntry>,
}

pub data HoursEntry is Json { days: List<Text>, from: Text, until: Text, holidays: List<Text> }

pub data InstrumentEntry is Json { name: Text, kind: Text, free_from: Text? = none }

pub data FridgeEntry is Json {
  name: Text,
  free_from: Text? = none,
  open_time: Text,
  cool_time: Text,
  warm_time: Text,
  settle_time: Text,
  temperature_mk: Ends,
  field_mt: Ends? = none,
  mounts: List<MountEntry>,
  lines: List<LinesEntry>,
}

pub data MountEntry is Json { name: Text, size_mm: [F64; 3], features: List<Text>? = none }

pub data LinesEntry is Json {
  names: List<Text>,
  kind: Text,
  band_ghz: Ends? = none,
  attenuation_db: F64? = none,
  max_current_ma: F64? = none,
  features: List<Text>? = none,
}

pub data SampleEntry is Json {
  name: Text,
  owner: Text? = none,
  size_mm: [F64; 3],
  mount_features: List<Text>? = none,
  lines: List<NeedEntry>,
  instruments: List<Text>? = none,
  temperature_mk: Ends,
  field_mt: Ends? = none,
  max_field_mt: F64? = none,
  measures_alone: Bool? = none,
  sweeps: List<Text>? = none,
  measuring_time: Text,
  deadline: Text,
  ready: Text? = none,
  max_trapped: Text? = none,
}

pub data NeedEntry is Json {
  kind: Text,
  count: Int? = none,
  port: Text? = none,
  band_ghz: Ends? = none,
  attenuation_db: Ends? = none,
  current_ma: F64? = none,
  features: List<Text>? = none,
}

// It starts on a Monday morning.
pub fn lab_of(fridges: List<FridgeEntry>) -> LabEntry {
  LabEntry { start: "2027-02-01 09:00", max_trapped: "3d", fridges }
}

// The same lab with another start in 2027, such as "02-03 09:00".
pub fn LabEntry.at(self, start: Str) -> LabEntry { LabEntry { ..self, start: "2027-{start}" } }

pub const vna = InstrumentEntry { name: "VNA", kind: "vna" }

// Mount A has the feature "a", and so on.
pub fn a_mount(name: Str) -> MountEntry {
  MountEntry { name, size_mm: [20, 20, 20], features: [name.lower_ascii()] }
}

// It's cold 11 hours after it's opened, and has no magnet.
pub const aurora = FridgeEntry {
  name: "Aurora",
  open_time: "1h",
  cool_time: "10h",
  warm_time: "5h",
  settle_time: "2h",
  temperature_mk: [10, 1000],
  mounts: [a_mount("A"), a_mount("B")],
  lines: [],
}

// It needs the mount that has this feature, and no line or instrument.
pub fn a_sample(name: Str, mount: Str) -> SampleEntry {
  SampleEntry {
    name,
    size_mm: [10, 10, 5],
    mount_features: [mount],
    lines: [],
    temperature_mk: [0, 100],
    measuring_time: "6h",
    deadline: "2027-02-20",
  }
}
