import ./best_plans { best_score, score_plan }
import ./clock { day }
import ./fixtures { a_lab, a_sample, cube, hour, tag }
import ./lab { Need }
import ./made_up { Sketch, busy_lab, random_samples }
import ./plan { Cooldown }
import ./sequence { Batch }
import ./timing
import ./wiring

// The samples of each cooldown.
fn groups(home: Lab, samples: [Sample]) -> List<List<Size>> {
  make_plan(home, samples).cooldowns.map(it => it.stays.map(stay => stay.turn.sample).sorted())
}

test "no samples need no cooldowns" {
  expect make_plan(a_lab(), []) == Plan { cooldowns: [], left_out: [] }
}

test "samples that can share a cooldown do" {
  expect groups(a_lab(), [a_sample("a", 10), a_sample("b", 20)]) == [[0, 1]]
}

test "samples that need the same line go in one after the other, the urgent one first" {
  biased = Sample { ..a_sample("a", 10), lines: [Need { kind: tag("dc") }] }
  expect groups(a_lab(), [biased, Sample { ..biased, deadline: 2 * day }]) == [[1], [0]]
}

test "an urgent sample isn't trapped behind a long one" {
  urgent = Sample { ..a_sample("urgent", 2), deadline: 2 * day }
  expect groups(a_lab(), [a_sample("long", 200), urgent]) == [[1], [0]]
}

test "the price of a cooldown decides whether a sample waits for company" {
  samples = [a_sample("now", 10), Sample { ..a_sample("later", 10), ready: 5 * day }]
  expect groups(Lab { ..a_lab(), cooldown_cost: 6 * day }, samples) == [[0, 1]]
  expect groups(Lab { ..a_lab(), cooldown_cost: 4 * day }, samples) == [[0], [1]]
}

test "what can't be planned is left out, and the rest goes ahead" {
  urgent = Sample { ..a_sample("urgent", 10), deadline: 2 * day }
  huge = Sample { ..a_sample("huge", 10), size_mm: cube(51) }
  expect make_plan(a_lab(), [huge, urgent, urgent, urgent]).left_out.size == 2
}

test "a sample that's in no hurry isn't left until last while the refrigerator stands idle" {
  set_time_limit(120s)
  var samples = List.filled_by(300, week => Sample {
    ..a_sample("weekly", 10),
    ready: (week + 1) * 7 * day,
    deadline: (week + 2) * 7 * day,
  })

  samples.push(Sample { ..a_sample("patient", 10), deadline: 9999 * day })
  first = make_plan(a_lab(), samples, 1).cooldowns[0]
  expect first.cycle.loaded_at <= 14 * day and first.stays.any(stay => stay.turn.sample == 300)
}

type Sketches = List<Sketch> where it.size <= 8

test "every plan keeps the rules" (sketches: Sketches, has_hours: Bool) {
  home = busy_lab(has_hours)
  samples = sketches.map(sketch => sketch.sample())
  expect rules.hold(home, samples, make_plan(home, samples))
}

test "with time enough, every sample that suits the lab is planned" (
  sketches: Sketches,
  has_hours: Bool,
) {
  samples = sketches.map(sketch => Sample {
    ..sketch.sample(),
    deadline: 999 * day,
    max_trapped: (12 + sketch.patience) * hour,
  })

  expect make_plan(busy_lab(has_hours), samples).left_out == []
}

test "one long sample gives way to two short ones" {
  long = Sample { ..a_sample("long", 40), lines: [Need { kind: tag("dc") }], deadline: 64 * hour }
  short = Sample { ..long, measuring_time: 2 * hour, deadline: 65 * hour }
  expect make_plan(a_lab(), [long, short, short], effort: 0).left_out == [1, 2]
  expect make_plan(a_lab(), [long, short, short]).left_out == [0]
}

test "the search never ends worse than its first draft" (sketches: Sketches) {
  problem = Problem(busy_lab(true), sketches.map(sketch => sketch.sample()))
  start = first_draft(problem, 1)
  expect improve(start, problem, 1).score(problem) <= start.score(problem)
}

// The search's changes can open up a place that it doesn't try itself. It happens in few labs, so
// these are fixed ones.
test "the search doesn't end with a place open for a waiting sample" {
  set_time_limit(120s)
  var rng = random.new(5)
  for _ in 0..12 {
    var samples = random_samples(edit rng, 200)
    for edit sample in samples {
      delay = rng.below(60 * day)
      sample.ready += delay
      sample.deadline += delay
    }

    problem = Problem(busy_lab(true), samples)
    var found = improve(first_draft(problem, 1), problem, 1)
    waiting = found.waiting
    place_waiting(edit found, problem, 1)
    expect found.waiting == waiting
  }
}

// Tries every way to go on from `done` and an unfinished batch, and returns the most samples of
// `left` that one of them places.
fn most_placed(problem: Problem, done: [Timed], batch: Batch, left: [Size]) -> Int {
  var most = 0
  for sample in left {
    grown = Batch { ..batch, members: batch.members + [sample] }
    fridge = problem.home.fridges[batch.fridge]
    if wiring.connect(fridge, problem.choices[batch.fridge], grown.members) is none { continue }
    rest = left.filter(other => other != sample)
    most = max(most, most_placed(problem, done, grown, rest))
    timed =
      timing.time_batch(problem.home, problem.room, problem.samples, done, grown) else continue
    most = max(most, grown.members.size + most_placed_after(problem, done + [timed], rest))
  }

  most
}

fn most_placed_after(problem: Problem, done: [Timed], left: [Size]) -> Int {
  var most = 0
  for fridge in 0..problem.home.fridges.size {
    most = max(most, most_placed(problem, done, Batch { fridge, members: [] }, left))
  }

  most
}

// The search promises no best plan, so this measures it on fixed labs and not on generated ones.
test "on a hundred crowded labs, it plans as many samples as trying every sequence does" {
  set_time_limit(120s)
  var rng = random.new(7), crowded = 0
  for round in 0..100 {
    samples = random_samples(edit rng, 6)
    home = busy_lab(round % 2 == 0)
    problem = Problem(home, samples)
    most = most_placed_after(problem, [], [0, 1, 2, 3, 4, 5])
    expect 6 - make_plan(home, samples).left_out.size == most
    if most < problem.fridges_for.count(fridges => not fridges.is_empty()) { crowded += 1 }
  }

  expect crowded >= 50
}

test "on the same labs, no valid plan takes more samples, and few cost less" {
  set_time_limit(120s)
  var rng = random.new(7), percent_dearer = List<Int>()
  for round in 0..100 {
    samples = random_samples(edit rng, 6)
    home = busy_lab(round % 2 == 0)
    (left_out, cost) = score_plan(home, samples, make_plan(home, samples))
    (fewest, least) = best_score(home, samples)
    expect left_out == fewest
    if cost > least { percent_dearer.push((100 * (cost - least)).ceil_div(least)) }
  }

  expect percent_dearer == [1, 3]  // These may only shrink or go.
}

test "with limits on the field and sweeps too, no valid plan takes more samples" {
  set_time_limit(120s)
  var rng = random.new(8)
  for round in 0..100 {
    samples = List.filled_by(5, _ => {
      var sketch = made_up.random_sketch(edit rng)
      if rng.chance(0.6) { sketch.field_limit = rng.below(2) }
      if rng.chance(0.4) {
        sketch.sweep = if rng.chance(0.5) { :field } else { :temperature }
      }

      sketch.sample()
    })

    home = busy_lab(round % 2 == 0)
    expect make_plan(home, samples).left_out.size == best_score(home, samples).0
  }
}

test "a plan is empty only if no sample could be planned" (sketches: Sketches, has_hours: Bool) {
  home = busy_lab(has_hours)
  samples = sketches.map(sketch => sketch.sample())
  expect make_plan(home, samples, each(0, 1)).cooldowns.is_empty()
    == samples.all(sample => best_score(home, [sample]).0 == 1)
}

test "the search goes by the cost that README.md describes" (sketches: Sketches, price: u16) {
  home = Lab { ..busy_lab(true), cooldown_cost: price }
  samples = sketches.map(sketch => sketch.sample())
  problem = Problem(home, samples)
  found = improve(first_draft(problem, 1), problem, 1)
  (left_out, cost) =
    score_plan(home, samples, assembly.to_plan(problem, found.sequence, found.waiting))

  // It doesn't count the samples that every plan leaves out.
  hopeless = problem.fridges_for.count(fridges => fridges.is_empty())
  expect found.score(problem) == (left_out - hopeless, cost)
}

// Promises each sample of a plan its place, apart from those that are `freed`.
fn promise_all_but(plan: Plan, freed: [Size]) -> Kept {
  var kept = Kept {}
  for cooldown in plan.cooldowns {
    stays = cooldown.stays.filter(stay => not freed.has(stay.turn.sample))
    if stays.is_empty() { continue }
    kept.promised.push(
      Cooldown.of(cooldown.cycle, stays.map(stay => stay.turn), stays.map(stay => stay.hookup))
    )
  }

  kept
}

test "newcomers are planned when it's known that there's room for them among the promises" {
  set_time_limit(120s)
  var rng = random.new(5), missed = List<Int>()
  for round in 0..300 {
    home = busy_lab(round % 2 == 0)
    samples = random_samples(edit rng, 7)
    whole = make_plan(home, samples, effort: 0)
    kept = promise_all_but(whole, [0, 1, 2, 3])
    if make_plan(home, samples, 3, kept).left_out.size > whole.left_out.size { missed.push(round) }
  }

  expect missed == []
}
