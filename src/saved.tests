import ./fixtures { a_lab, a_sample, hour, tag }
import ./input
import ./search

fn a_saved_plan() -> Saved {
  samples = [
    Sample { ..a_sample("late", 10), deadline: 0 },
    Sample { ..a_sample("qubit", 10), owner: "Zoë", instruments: [tag("vna")] },
  ]

  of(a_lab(), samples, search.make_plan(a_lab(), samples), Saved { start: 0 })
}

test "a planned sample's place is saved by name" {
  [place] = a_saved_plan().places else panic("one sample is planned")
  expect place == Place {
    name: "qubit",
    owner: "Zoë",
    fingerprint: place.fingerprint,
    fridge: "Ada",
    loaded_at: 0,
    unloaded_at: 46 * hour,
    start: 24 * hour,
    end: 34 * hour,
    conditions: Conditions { temperature_mk: 10, field_mt: 0 },
    instruments: ["VNA"],
    mount: "big",
    connections: [Connection { line: "wide", port: none }],
    cooling_at: 4 * hour,
    adjusting_at: none,
  }
}

test "a saved plan reads back, unless it's cut short or any byte is changed" {
  file = a_saved_plan().encode().into_bytes()
  expect decode(file) == a_saved_plan()
  for at in 0..file.size {
    var changed = copy file
    changed[at] ^= 1
    expect decode(changed) is none and decode(file[..at]) is none
  }
}

const entry = `[{"name": "film", "size_mm": [5, 5, 5], "lines": [], "temperature_mk": [0, 20],`
  + ` "measuring_time": "24h", "ready": "1970-01-02", "deadline": "1970-03-01"}]`

fn fingerprint_of(text: Str, home: Lab = a_lab()) -> Text {
  var samples = List<Sample>()
  input.add_samples(edit samples, text, home)
  fingerprint(samples[0])
}

// If this changed, every sample in a lab's saved plan would count as edited.
expect fingerprint_of(entry) == "6a167ac91bf4d67c"

test "an entry is edited only if it says something different" {
  first = fingerprint_of(entry)
  expect fingerprint_of(entry, Lab { ..a_lab(), start: 99 * hour, max_trapped: hour }) == first
  expect fingerprint_of(entry.replace("24h", "1d").replace("[0, 20]", "[0.0,20]")) == first
  expect fingerprint_of(entry.replace("01-02", "01-03")) != first
  added = each(`"max_trapped": "2d"`, `"owner": "Ben"`, `"max_field_mt": 0`)
  expect fingerprint_of(entry.replace(`"lines"`, "{added}, \"lines\"")) != first
}

test "an entry isn't edited by putting its lists in another order" {
  features: List<lab.Tag> = [tag("shield"), tag("filter")]
  first = Sample {
    ..a_sample("film", 10),
    mount_features: features,
    lines: [lab.Need { kind: tag("drive"), features }, lab.Need { kind: tag("dc") }],
    instruments: [tag("vna"), tag("awg"), tag("vna")],
    sweeps: [:field, :temperature],
  }

  var second = copy first
  second.mount_features.reverse()
  second.lines[0].features.reverse()
  second.lines.reverse()
  second.instruments.swap(0, 1)
  second.sweeps.reverse()
  expect fingerprint(second) == fingerprint(first)

  _ = second.instruments.pop()
  expect fingerprint(second) != fingerprint(first)
}

test "a sample is done once its unloading has begun" {
  var plan = a_saved_plan()
  plan.advance(46 * hour)
  expect plan.places.size == 1 and not plan.is_done("qubit")
  plan.advance(46 * hour + 1)
  expect plan.places.is_empty() and plan.is_done("Qubit") and not plan.is_done("late")
}
