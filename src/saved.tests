import ./fixtures { a_lab, a_sample, hour, tag }
import ./search

pub fn a_saved_plan() -> Saved {
  samples = [
    Sample { ..a_sample("late", 10), deadline: 0 },
    Sample { ..a_sample("qubit", 10), owner: "Zoë", instruments: [tag("vna")] },
  ]

  of(a_lab(), samples, search.make_plan(a_lab(), samples), Saved { start: 0 })
}

test "a planned sample's place is saved by name" {
  [place] = a_saved_plan().places else panic("one sample is planned")
  expect place == Place {
    name: "qubit",
    owner: "Zoë",
    fingerprint: place.fingerprint,
    fridge: "Ada",
    loaded_at: 0,
    unloaded_at: 46 * hour,
    start: 24 * hour,
    end: 34 * hour,
    conditions: Conditions { temperature_mk: 10, field_mt: 0 },
    instruments: ["VNA"],
    mount: "big",
    connections: [Connection { line: "wide", port: none }],
    cooling_at: 4 * hour,
    adjusting_at: none,
  }
}

test "a sample is done once its unloading has begun" {
  var plan = a_saved_plan()
  plan.advance(46 * hour)
  expect plan.places.size == 1 and not plan.is_done("qubit")
  plan.advance(46 * hour + 1)
  expect plan.places.is_empty() and plan.is_done("Qubit") and not plan.is_done("late")
}
