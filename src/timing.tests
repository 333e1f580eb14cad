import ./clock { WorkingHours }
import ./fixtures { a_fridge, a_lab, a_sample, hour, range, tag }

// Times each batch in turn, and describes the last in hours: when it's loaded, when each turn
// starts, and when it's unloaded.
fn hours_of(home: Lab, samples: [Sample], batches: [Batch]) -> List<Int>? {
  var done = List<Timed>()
  for batch in batches { done.push(try time_batch(home, samples, done, batch)) }
  last = done[done.size - 1]
  cycle = without_idle_days(home, last)
  var minutes: List<Int> = [cycle.loaded_at]
  minutes.extend(last.turns.map(turn => turn.start))
  minutes.push(cycle.unloaded_at)
  minutes.map(at => at / hour)
}

fn in_ada(members: List<Size>) -> Batch { Batch { fridge: 0, members } }

fn on_vna(hours: Int) -> Sample { Sample { ..a_sample("s", hours), instruments: [tag("vna")] } }

test "a sample is cooled, measured and warmed" {
  expect hours_of(a_lab(), [a_sample("s", 10)], [in_ada([0])]) == [0, 24, 46]
  warmer = Sample { ..a_sample("s", 10), temperature_mk: range(50, 60) }
  expect hours_of(a_lab(), [warmer], [in_ada([0])]) == [0, 25, 47]
}

test "a deadline can be met to the minute" {
  just = Sample { ..a_sample("s", 10), deadline: 34 * hour }
  expect hours_of(a_lab(), [just], [in_ada([0])]) == [0, 24, 46]
  expect hours_of(a_lab(), [Sample { ..just, deadline: 34 * hour - 1 }], [in_ada([0])]) is none
}

test "the next batch shares the opening, or else waits until that's over" {
  first = a_sample("first", 10)
  batches = [in_ada([0]), in_ada([1])]
  expect hours_of(a_lab(), [first, Sample { ..first, ready: 46 * hour }], batches) == [46, 70, 92]
  expect hours_of(a_lab(), [first, Sample { ..first, ready: 47 * hour }], batches) == [50, 74, 96]
}

test "a short measurement is put off, so that it isn't trapped behind a long one" {
  samples = [a_sample("short", 2), a_sample("long", 100)]
  expect hours_of(a_lab(), samples, [in_ada([0, 1])]) == [0, 86, 24, 136]
  urgent = Sample { ..samples[0], deadline: 87 * hour }
  expect hours_of(a_lab(), [urgent, samples[1]], [in_ada([0, 1])]) is none
}

test "on one instrument, the long measurement has to go first" {
  samples = [on_vna(2), on_vna(100)]
  expect hours_of(a_lab(), samples, [in_ada([0, 1])]) is none
  expect hours_of(a_lab(), samples, [in_ada([1, 0])]) == [0, 24, 124, 138]
}

test "a limit that's shorter than the warm-up can't be kept" {
  hasty = Sample { ..a_sample("s", 1), max_trapped: 12 * hour - 1 }
  expect hours_of(a_lab(), [hasty], [in_ada([0])]) is none
}

test "a refrigerator that has to wait for an instrument is loaded later" {
  home = Lab { ..a_lab(), fridges: [a_fridge("Ada"), a_fridge("Bo")] }
  batches = [in_ada([0]), Batch { fridge: 1, members: [1] }]
  expect hours_of(home, [on_vna(100), on_vna(2)], batches) == [96, 124, 138]
}

test "a weekend counts as trapped" {
  // Time 0 is a Thursday, so Monday morning is hour 105.
  weekdays = [true, true, true, true, true, false, false]
  hours = WorkingHours { weekdays, from: 9 * hour, until: 17 * hour, holidays: Set() }
  home = Lab { ..a_lab(), working_hours: hours }
  expect hours_of(home, [a_sample("s", 10)], [in_ada([0])]) == [9, 47, 105]
}

test "nothing is planned past the end of the calendar" {
  late = Sample {
    ..a_sample("s", 1),
    ready: clock.last_minute - 30 * hour,
    deadline: clock.last_minute,
  }

  expect hours_of(a_lab(), [late], [in_ada([0])]) is none
}
