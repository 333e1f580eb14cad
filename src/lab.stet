// What the lab has, what its researchers ask for, and whether the one suits the other.
import json { Json }
import unicode
import ./clock { Minute, Minutes, WorkingHours }

// A quantity in the unit that its field names.
pub type Amount = Decimal(3)
pub type Magnitude = Amount where it >= 0
pub type Length = Amount where it > 0

// Both ends are included.
pub data Range { low: Amount, high: Amount } where low <= high

pub Range is StandIn {
  rejection = "must be [low, high], with the lower number first"
  fn stand_in(self) -> [Amount; 2] { [@low, @high] }
  fn from_stand_in(take ends: [Amount; 2]) -> Range? {
    if ends[0] <= ends[1] { Range { low: ends[0], high: ends[1] } } else { none }
  }
}

pub fn Range.has(self, amount: Amount) -> Bool { @low <= amount <= @high }

pub fn Range.covers(self, other: Range) -> Bool { @has(other.low) and @has(other.high) }

pub fn Range.intersection(self, other: Range) -> Range? {
  low = max(@low, other.low)
  high = min(@high, other.high)
  if low <= high { Range { low, high } } else { none }
}

// Names are printed in the plan, so they can't hold anything that would garble it.
pub type Name = Text
  where not it.is_blank() and not it.char_list().any(c => c.is_unsafe_to_print() or c < ' '),
    "must not be blank or have control characters"

// A kind or a feature. It's kept in lower case, so that "Drive" and "drive" are the same.
pub data Tag { key: Text }

pub Tag is Shown {
  fn text(self) -> Text { @key }
}

pub Tag is FromText {
  misfit = "must not be blank or have control characters"
  fn read(text: Str) -> Tag? { Tag { key: unicode.name_key(try Name.of(copy text)) } }
}

pub data Dimensions { width: Length, length: Length, height: Length }

pub Dimensions is StandIn {
  fn stand_in(self) -> [Length; 3] { [@width, @length, @height] }
  fn from_stand_in(take sides: [Length; 3]) -> Dimensions? {
    Dimensions { width: sides[0], length: sides[1], height: sides[2] }
  }
}

pub data Mount is Json { name: Name, size_mm: Dimensions, features: List<Tag> = [] }

// A rating that's none is unknown, and so meets no need that asks about it.
pub data Line {
  name: Name,
  kind: Tag,
  band_ghz: Range? = none,
  attenuation_db: Amount? = none,
  max_current_ma: Magnitude? = none,
  features: List<Tag> = [],
}

pub type LineCount = Int where it >= 1
pub type PositiveMinutes = Int where it >= 1

// A request for `count` lines that are alike. `port` says where they go on the sample.
pub data Need is Json {
  kind: Tag,
  count: LineCount = 1,
  port: Name? = none,
  band_ghz: Range? = none,
  attenuation_db: Range? = none,
  current_ma: Magnitude? = none,
  features: List<Tag> = [],
}

pub data Fridge {
  name: Name,
  free_from: Minute,
  open_time: PositiveMinutes,
  cool_time: PositiveMinutes,
  warm_time: PositiveMinutes,
  settle_time: Minutes,  // to move from one temperature or field to another
  temperature_mk: Range,
  field_mt: Range,
  mounts: List<Mount>,
  lines: List<Line>,
}

pub data Instrument { name: Name, kind: Tag, free_from: Minute }

pub data Lab {
  start: Minute,
  max_trapped: Minutes,
  cooldown_cost: Minutes,  // how much waiting by samples is worth saving one cooldown
  working_hours: WorkingHours?,
  fridges: List<Fridge>,
  instruments: List<Instrument>,
}

pub type Sweep = temperature | field

pub Sweep is Json

// A sample needs all of a range that it sweeps. Otherwise any steady value in it will do.
pub data Sample is Json {
  name: Name,
  owner: Name?,
  size_mm: Dimensions,
  mount_features: List<Tag>,
  lines: List<Need>,
  instruments: List<Tag>,
  temperature_mk: Range,
  field_mt: Range,
  max_field_mt: Magnitude?,  // in either direction, for as long as it's inside
  sweeps: List<Sweep>,
  measures_alone: Bool,
  measuring_time: PositiveMinutes,
  ready: Minute,
  deadline: Minute,
  max_trapped: Minutes,

  // These are as its entry gives them, before the lab's start and the lab's limit have their say.
  own_ready: Minute? = none,
  own_max_trapped: Minutes? = none,
}

// Whether nobody else may measure in its refrigerator during its turn.
pub fn Sample.is_exclusive(self) -> Bool { @measures_alone or not @sweeps.is_empty() }

// Whether it can be inside while the field goes through all of a range.
pub fn Sample.tolerates(self, field_mt: Range) -> Bool {
  limit = @max_field_mt else return true
  -limit <= field_mt.low and field_mt.high <= limit
}

// A sample can be given a quarter turn on its mount, but can't be tipped over.
pub fn Mount.holds(self, sample: Sample) -> Bool {
  room = @size_mm
  size = sample.size_mm
  max(size.width, size.length) <= max(room.width, room.length)
    and min(size.width, size.length) <= min(room.width, room.length)
    and size.height <= room.height
    and sample.mount_features.all(feature => @features.has(feature))
}

pub fn Line.meets(self, need: Need) -> Bool {
  if @kind != need.kind { return false }
  if need.band_ghz is some(wanted) {
    band = @band_ghz else return false
    if not band.covers(wanted) { return false }
  }

  if need.attenuation_db is some(wanted) {
    if not wanted.has(@attenuation_db else return false) { return false }
  }

  if need.current_ma is some(wanted) {
    if wanted > (@max_current_ma else return false) { return false }
  }

  need.features.all(feature => @features.has(feature))
}

// Returns the first time, from `earliest` on, at which there are people to open the refrigerator.
pub fn Lab.next_opening(self, fridge: Fridge, earliest: Minute) -> Minute {
  hours = @working_hours else return earliest
  hours.next_start(earliest, fridge.open_time)
}
