// How the printed plan words quantities and lays out tables.
import unicode
import ./lab { Amount, Name, Range, Sample }
import ./plan { Conditions }

pub fn amount(value: Amount, unit: Str) -> Text { "{value.text().without_trailing_zeros()} {unit}" }

pub fn range(values: Range, unit: Str) -> Text {
  if values.low == values.high { return amount(values.low, unit) }
  "{values.low.text().without_trailing_zeros()} to {amount(values.high, unit)}"
}

pub fn conditions(held: Conditions) -> Text {
  "{amount(held.temperature_mk, "mK")} and {amount(held.field_mt, "mT")}"
}

// What a sample measures at, with the whole of each range that it sweeps.
pub fn turn_conditions(sample: Sample, held: Conditions) -> Text {
  var temperature = amount(held.temperature_mk, "mK"), field = amount(held.field_mt, "mT")
  if sample.sweeps.has(:temperature) { temperature = range(sample.temperature_mk, "mK") }
  if sample.sweeps.has(:field) { field = range(sample.field_mt, "mT") }
  "{temperature} and {field}"
}

pub fn name_and_owner(sample: Sample) -> Text { with_owner(sample.name, sample.owner) }

pub fn with_owner(name: Str, owner: Name?) -> Text {
  if owner is some(given) { "{name} ({given})" } else { name }
}

// Returns a line for each row, with the columns aligned.
pub fn columns(rows: [List<Text>]) -> List<Text> {
  unicode.format_table(rows, []).lines().map(line => copy line.trim_end())
}
