import ./fixtures { a_lab, a_sample, hour, tag }
import ./input
import ./lab { Lab }

const entry = `[{"name": "film", "size_mm": [5, 5, 5], "lines": [], "temperature_mk": [0, 20],`
  + ` "measuring_time": "24h", "ready": "1970-01-02", "deadline": "1970-03-01"}]`

fn fingerprint_of(text: Str, home: Lab = a_lab()) -> Text {
  var samples = List<Sample>()
  input.add_samples(edit samples, text, home)
  of(samples[0])
}

// If this changed, every sample in a lab's saved plan would count as edited.
expect fingerprint_of(entry) == "6a167ac91bf4d67c"

test "an entry is edited only if it says something different" {
  first = fingerprint_of(entry)
  expect fingerprint_of(entry, Lab { ..a_lab(), start: 99 * hour, max_trapped: hour }) == first
  expect fingerprint_of(entry.replace("24h", "1d").replace("[0, 20]", "[0.0,20]")) == first
  expect fingerprint_of(entry.replace("01-02", "01-03")) != first
  added = each(`"max_trapped": "2d"`, `"owner": "Ben"`, `"max_field_mt": 0`)
  expect fingerprint_of(entry.replace(`"lines"`, "{added}, \"lines\"")) != first
}

test "an entry isn't edited by putting its lists in another order" {
  features: List<lab.Tag> = [tag("shield"), tag("filter")]
  first = Sample {
    ..a_sample("film", 10),
    mount_features: features,
    lines: [lab.Need { kind: tag("drive"), features }, lab.Need { kind: tag("dc") }],
    instruments: [tag("vna"), tag("awg"), tag("vna")],
    sweeps: [:field, :temperature],
  }

  var second = copy first
  second.mount_features.reverse()
  second.lines[0].features.reverse()
  second.lines.reverse()
  second.instruments.swap(0, 1)
  second.sweeps.reverse()
  expect of(second) == of(first)

  _ = second.instruments.pop()
  expect of(second) != of(first)
}
