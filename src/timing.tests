import random
import ./clock { WorkingHours }
import ./fixtures { a_fridge, a_lab, a_sample, hour, range, tag }
import ./made_up { Sketch, busy_lab, random_samples }
import ./model

// Times each batch in turn, and describes the last in hours: when it's loaded, when each turn
// starts, and when it's unloaded.
fn hours_of(home: Lab, samples: [Sample], batches: [Batch]) -> List<Int>? {
  var done = List<Timed>()
  for batch in batches {
    done.push(try time_batch(home, Room(home), samples, done, batch))
  }

  last = done[done.size - 1]
  cycle = without_idle_days(home, last.venue.cycle(), last.turns)
  var minutes: List<Int> = [cycle.loaded_at]
  minutes.extend(last.turns.map(turn => turn.start))
  minutes.push(cycle.unloaded_at)
  minutes.map(at => at / hour)
}

fn in_ada(members: List<Size>) -> Batch { Batch { fridge: 0, members } }

fn on_vna(hours: Int) -> Sample { Sample { ..a_sample("s", hours), instruments: [tag("vna")] } }

test "a sample is cooled, measured and warmed" {
  expect hours_of(a_lab(), [a_sample("s", 10)], [in_ada([0])]) == [0, 24, 46]
  warmer = Sample { ..a_sample("s", 10), temperature_mk: range(50, 60) }
  expect hours_of(a_lab(), [warmer], [in_ada([0])]) == [0, 25, 47]
}

test "a deadline can be met to the minute" {
  just = Sample { ..a_sample("s", 10), deadline: 34 * hour }
  expect hours_of(a_lab(), [just], [in_ada([0])]) == [0, 24, 46]
  expect hours_of(a_lab(), [Sample { ..just, deadline: 34 * hour - 1 }], [in_ada([0])]) is none
}

test "the next batch shares the opening, or else waits until that's over" {
  first = a_sample("first", 10)
  batches = [in_ada([0]), in_ada([1])]
  expect hours_of(a_lab(), [first, Sample { ..first, ready: 46 * hour }], batches) == [46, 70, 92]
  expect hours_of(a_lab(), [first, Sample { ..first, ready: 47 * hour }], batches) == [50, 74, 96]
}

test "a short measurement is put off, so that it isn't trapped behind a long one" {
  samples = [a_sample("short", 2), a_sample("long", 100)]
  expect hours_of(a_lab(), samples, [in_ada([0, 1])]) == [0, 86, 24, 136]
  urgent = Sample { ..samples[0], deadline: 87 * hour }
  expect hours_of(a_lab(), [urgent, samples[1]], [in_ada([0, 1])]) is none
}

test "on one instrument, the long measurement has to go first" {
  samples = [on_vna(2), on_vna(100)]
  expect hours_of(a_lab(), samples, [in_ada([0, 1])]) is none
  expect hours_of(a_lab(), samples, [in_ada([1, 0])]) == [0, 24, 124, 138]
}

test "a limit that's shorter than the warm-up can't be kept" {
  hasty = Sample { ..a_sample("s", 1), max_trapped: 12 * hour - 1 }
  expect hours_of(a_lab(), [hasty], [in_ada([0])]) is none
}

test "a refrigerator that has to wait for an instrument is loaded later" {
  home = Lab { ..a_lab(), fridges: [a_fridge("Ada"), a_fridge("Bo")] }
  batches = [in_ada([0]), Batch { fridge: 1, members: [1] }]
  expect hours_of(home, [on_vna(100), on_vna(2)], batches) == [96, 124, 138]
}

test "a weekend counts as trapped" {
  // Time 0 is a Thursday, so Monday morning is hour 105.
  weekdays = [true, true, true, true, true, false, false]
  hours = WorkingHours { weekdays, from: 9 * hour, until: 17 * hour, holidays: Set() }
  home = Lab { ..a_lab(), working_hours: hours }
  expect hours_of(home, [a_sample("s", 10)], [in_ada([0])]) == [9, 47, 105]
}

test "nothing is planned past the end of the calendar" {
  late = Sample {
    ..a_sample("s", 1),
    ready: clock.last_minute - 30 * hour,
    deadline: clock.last_minute,
  }

  expect hours_of(a_lab(), [late], [in_ada([0])]) is none
}

test "a sample by itself finishes as soon as is possible at all" (sketch: Sketch, has_hours: Bool) {
  home = busy_lab(has_hours)
  samples = [sketch.sample()]
  alone = Batch { fridge: each(0, 1), members: [0] }
  expect time_batch(home, Room(home), samples, [], alone).map(timed => timed.turns[0].end)
    == model.schedules(home, samples, [alone]).map(schedule => schedule.slots[0].end).min()
}

fn fits_in_some_order(home: Lab, samples: [Sample], so_far: List<Size> = []) -> Bool {
  if so_far.size == samples.size {
    return time_batch(home, Room(home), samples, [], in_ada(so_far)) is not none
  }

  for next in 0..samples.size {
    if not so_far.has(next) and fits_in_some_order(home, samples, so_far + [next]) { return true }
  }

  false
}

// Makes up 2,000 batches, and returns how many are possible, and how many of those are refused.
fn refusals(size: Size) -> (Int, Int) {
  var rng = random.new(3), possible = 0, refused = 0
  for round in 0..2000 {
    home = busy_lab(round % 2 == 0)
    samples = random_samples(edit rng, size)
    fits = fits_in_some_order(home, samples)
    if model.schedules(home, samples, [in_ada(List.filled_by(size, at => at))]).is_empty() {
      expect not fits
    } else {
      possible += 1
      if not fits { refused += 1 }
    }
  }

  (possible, refused)
}

// The timing is greedy: a sample that could share conditions with either of two others takes the
// first. So this measures it on fixed batches. A number of refusals may only go down.
test "few cooldowns that are possible are refused" {
  set_time_limit(120s)
  expect [refusals(1), refusals(2), refusals(3)] == [(1872, 0), (961, 0), (339, 9)]
}

// Makes each sample due just as it finishes in a schedule, which leaves that schedule valid.
fn with_no_time_to_spare(take samples: List<Sample>, schedule: model.Schedule) -> List<Sample> {
  for slot in schedule.slots { samples[slot.sample].deadline = slot.end }
  samples
}

test "a pair that's possible isn't refused, even with no time to spare" {
  set_time_limit(120s)
  var rng = random.new(4)
  for round in 0..2000 {
    home = busy_lab(round % 2 == 0)
    pair = random_samples(edit rng, 2)
    for schedule in model.schedules(home, pair, [in_ada([0, 1])]) {
      expect fits_in_some_order(home, with_no_time_to_spare(pair, schedule))
    }
  }
}
