import ./fixtures { range, tag }

const lab_file: Str = embed "../example/lab.json"
const samples_file: Str = embed "../example/samples.json"

fn at(text: Str) -> Minute { clock.parse(text, 0) else panic("the test's time is valid") }

test "the example lab is read" {
  read = read_lab(lab_file)
  expect read.start == at("2027-01-11 09:00") and read.max_trapped == 3 * day
  expect read.cooldown_cost == 7 * day
  expect read.working_hours == WorkingHours {
    weekdays: [true, true, true, true, true, false, false],
    from: 540,
    until: 1080,
    holidays: Set.of([at("2027-01-18") / day]),
  }

  expect read.instruments.map(it => it.free_from)
    == [read.start, read.start, at("2027-01-15"), read.start]

  [aurora, boreas] = read.fridges else panic("there are two")
  expect [aurora.open_time, aurora.cool_time, aurora.warm_time, aurora.settle_time]
    == [240, 2160, 1440, 180]
  expect aurora.field_mt == range(0, 0) and boreas.field_mt == range(-6000, 6000)
  expect boreas.free_from == at("2027-01-12") and boreas.temperature_mk == range(25, 1500)
  expect aurora.mounts[1].size_mm == lab.Dimensions { width: 60, length: 90, height: 40 }
  expect aurora.lines[3]
    == Line { name: "D4", kind: tag("drive"), band_ghz: range(0.1, 8), attenuation_db: 70 }
  expect aurora.lines[4].features == [tag("twpa")] and boreas.lines[10].max_current_ma == 20
}

// Returns the complaint about the example lab after one edit.
fn lab_error(before: Str, after: Str) -> Text {
  _ = read_lab(lab_file.replace(before, after)) catch e { return e.message }
  "accepted"
}

test "a lab that makes no sense is refused, with the reason" {
  expect lab_error(`"Boreas"`, `"aurora"`) == "two refrigerators are both named aurora"
  expect lab_error(`"AWG-2"`, `"AWG-1"`) == "two instruments are both named AWG-1"
  expect lab_error(`"Plate-B"`, `"Can"`) == "Aurora: two mounts are both named Can"
  expect lab_error(`"R3"`, `"D1"`) == "Aurora: two lines are both named D1"
  expect lab_error(`"36h"`, `"0h"`) == "Aurora: cool_time must be at least a minute"
  expect lab_error(`"4h"`, `"9h 1m"`) == "Aurora: open_time is longer than a working day"
  expect lab_error(`"4h"`, `"9h"`) == "accepted"
  expect lab_error("[10, 800]", "[0, 800]") == "Aurora: temperature_mk must be above 0"
  expect lab_error("-6000", "1") == "Boreas: field_mt must include 0"
  expect lab_error(`"18:00"`, `"09:00"`) == "working_hours: from must be before until"
  expect lab_error(`"mon", "tue", "wed", "thu", "fri"`, "")
    == "working_hours: days must not be empty"
  expect lab_error("2027-01-12", "Tuesday")
    == "Boreas: free_from must be a time such as 2027-01-11 or 2027-01-11 09:30"
  expect lab_error(`"3d"`, `"3"`)
    == "max_trapped must be a length in whole minutes, such as 90m or 2d 12h"
}

test "a mistake in the JSON is reported with its line" {
  expect lab_error("[10, 800]", "[800, 10]")
    == `line 18: "fridges[0].temperature_mk": must be [low, high], with the lower number first`
  expect lab_error("[30, 50, 40]", "[30, 50, 0]")
    == `line 22: "fridges[0].mounts[2].size_mm[2]": must be more than 0`
  expect lab_error("max_current_ma", "max_ma").contains("line 29")
  expect lab_error(`"Can",`, `"Can"`).contains("line 20")
}

fn read_samples(source: Str) -> List<Sample> {
  var samples = List<Sample>()
  add_samples(edit samples, source, read_lab(lab_file))
  samples
}

test "the example samples are read, with their defaults" {
  samples = read_samples(samples_file)
  transmon = samples[0]
  expect transmon.ready == at("2027-01-11 09:00") and transmon.deadline == at("2027-01-22 23:59")
  expect transmon.max_trapped == 3 * day and transmon.field_mt == range(0, 0)
  expect transmon.measuring_time == 3 * day and transmon.mount_features == [tag("shield")]
  expect transmon.lines[0].attenuation_db == range(60, 80) and transmon.lines[0].count == 1
  expect samples[2].ready == at("2027-01-19") and samples[2].instruments.size == 3
  expect samples[3].max_trapped == 2 * day and samples[4].sweeps == [:field]
  expect transmon.max_field_mt is none and transmon.sweeps == [] and not transmon.measures_alone

  alone = samples_file.replace(`"sweeps": ["field"]`, `"measures_alone": true`)
  expect read_samples(alone)[4].measures_alone
}

fn samples_error(before: Str, after: Str) -> Text {
  _ = read_samples(samples_file.replace(before, after)) catch e { return e.message }
  "accepted"
}

test "a sample that makes no sense is refused, with the reason" {
  expect samples_error(`"3d"`, `"0m"`) == "transmon-7: measuring_time must be at least a minute"
  expect samples_error("[0, 20]", "[-1, 20]") == "transmon-7: temperature_mk must not be negative"
  expect samples_error("2027-01-22", "2027-02-30")
    == "transmon-7: deadline must be a time such as 2027-01-11 or 2027-01-11 09:30"
  expect samples_error(`"count": 4`, `"count": 0`).contains("lines[0].count")
  expect samples_error("nb-resonators", "Transmon-7") == "two samples are both named Transmon-7"
}

fn limit_error(field_mt: Str, limit: Str) -> Text {
  samples_error("[900, 1100]", "{field_mt}, \"max_field_mt\": {limit}")
}

test "a limit on the field can't be negative, or less than the sample's own field" {
  expect limit_error(each("[900, 1100]", "[-1100, -900]"), "1100") == "accepted"
  expect limit_error(each("[900, 1100]", "[-1100, -900]"), "1099.999")
    == "spin-dot: field_mt must not go beyond max_field_mt"
  expect limit_error("[0, 0]", "0") == "accepted"
  expect limit_error("[0, 0]", "-0.001") == `line 31: "[3].max_field_mt": must be at least 0`
}

// Gives the film, which has no field_mt, this temperature and these sweeps.
fn sweep_error(temperature_mk: Str, sweeps: Str) -> Text {
  samples_error("[300, 400]", "{temperature_mk}, \"sweeps\": {sweeps}")
}

test "a sweep is of the temperature or the field, once each, and over more than one value" {
  expect sweep_error("[300, 300.001]", `["temperature"]`) == "accepted"
  expect sweep_error("[300, 300]", "[]") == "accepted"
  expect sweep_error("[300, 300]", `["temperature"]`)
    == "kinetic-film: sweeps has temperature, whose range is just one value"
  expect sweep_error("[300, 400]", `["temperature", "field"]`)
    == "kinetic-film: sweeps has field, whose range is just one value"
  expect sweep_error("[300, 400]", `["temperature", "temperature"]`)
    == "kinetic-film: sweeps must not repeat temperature"
  expect sweep_error("[300, 400]", each(`["gate"]`, `["Temperature"]`, `"temperature"`, "[0]"))
    .contains("[5].sweeps")
}

test "a name can't be used again in a later file" {
  var samples = read_samples(samples_file)
  expect add_samples(edit samples, samples_file, read_lab(lab_file)) fails Invalid {
    message: "two samples are both named transmon-7",
  }
}

test "a need that's misspelled, repeated or too precise is refused, and never dropped or rounded" {
  expect samples_error("current_ma", "current_mA").contains("current_mA isn't allowed here")
  expect samples_error("mount_features", "features").contains("Did you mean mount_features?")
  expect samples_error(`"current_ma": 2`, `"current_ma": 9, "current_ma": 2`)
    == `line 9: "[0].lines[2].current_ma": appears twice`
  expect samples_error(`"current_ma": 2`, `"current_ma": 5.0004`)
    == `line 9: "[0].lines[2].current_ma": must have at most 3 digits after the point`
}

test "a lab can set the price of a cooldown" {
  priced = lab_file.replace(`"max_trapped"`, `"cooldown_cost": "90m", "max_trapped"`)
  expect read_lab(priced).cooldown_cost == 90
}
