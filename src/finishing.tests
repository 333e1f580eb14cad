import ./assembly
import ./fixtures { a_lab, a_sample, hour, tag }
import ./lab { Need, Sample }
import ./made_up { Sketch, busy_lab }
import ./plan { Plan }
import ./rules

// The plan has to keep the rules.
fn checked_plan(problem: Problem, finished: Finished) -> Plan {
  plan = assembly.to_plan(problem, finished.groups, finished.waiting)
  expect rules.hold(problem.home, problem.samples, plan)
  plan
}

// Sample 1 is waiting, and would be out again at hour 46. Sample 0 is loaded at `booked_at`, too
// late for sample 1 to follow it. Returns when sample 1 comes out.
fn unloaded_before(booked_at: Int, max_trapped: Int = 48 * hour) -> Int? {
  samples = [
    Sample { ..a_sample("booked", 10), ready: booked_at },
    Sample { ..a_sample("waiting", 10), deadline: 34 * hour, max_trapped },
  ]

  problem = Problem(a_lab(), samples)
  var current = Draft { waiting: [1] }, work = 0
  current.insert(problem, 0, 0, 0, edit work)
  finished = finish(current, problem)
  _ = checked_plan(problem, finished)
  finished.groups.get(1)?.venue.cycle().unloaded_at
}

test "a waiting sample fills a gap, and shares the next opening if there's no time for two" {
  expect unloaded_before(50 * hour) == 46 * hour
  expect unloaded_before(50 * hour - 1) == 50 * hour - 1
  expect unloaded_before(46 * hour) == 46 * hour
  expect unloaded_before(46 * hour - 1) is none
  expect unloaded_before(47 * hour, max_trapped: 13 * hour - 1) is none
}

// Sample 0 is measured from hour 24 to hour 34. Returns whether sample 1 gets in beside it.
fn is_taken_along(waiting: Sample) -> Bool {
  samples = [a_sample("booked", 10), waiting]
  problem = Problem(a_lab(), samples)
  var current = Draft { waiting: [1] }, work = 0
  current.insert(problem, 0, 0, 0, edit work)
  finished = finish(current, problem)
  _ = checked_plan(problem, finished)
  finished.groups[0].turns.size == 2
}

test "a waiting sample joins a cooldown that has the time and the lines for it" {
  expect is_taken_along(a_sample("waiting", 10))
  expect not is_taken_along(a_sample("longer", 11))
  expect not is_taken_along(Sample { ..a_sample("late", 10), ready: 1 })

  both_drives = Need { kind: tag("drive"), count: 2 }
  expect not is_taken_along(Sample { ..a_sample("greedy", 10), lines: [both_drives] })
}

// Sample 0 is ready at once, but begins in a cooldown with sample 1, which is ready at hour 100.
// Returns each cooldown's two openings, in hours.
fn hours_after_finishing(cooldown_cost: Int) -> List<(Int, Int)> {
  samples = [a_sample("long", 30), Sample { ..a_sample("short", 10), ready: 100 * hour }]
  problem = Problem(Lab { ..a_lab(), cooldown_cost }, samples)
  both = Batch { fridge: 0, members: [0, 1] }
  together =
    timing.time_batch(problem.home, problem.room, samples, [], both) else panic("they fit together")
  finished = finish(Draft { sequence: [together] }, problem)
  plan = checked_plan(problem, finished)
  plan.cooldowns.map(it => (it.cycle.loaded_at / hour, it.cycle.unloaded_at / hour))
}

test "a sample moves to idle time if that saves more than a cooldown's price" {
  // It's out 100 hours sooner, and the other is out 20 hours sooner and trapped 20 hours less.
  expect hours_after_finishing(140 * hour - 1) == [(0, 66), (100, 146)]
  expect hours_after_finishing(140 * hour) == [(100, 166)]
}

type Arrivals = List<(Sketch, Bool)> where it.size <= 12

test "filling the gaps breaks no rule, and never makes a plan worse" (
  arrivals: Arrivals,
  has_hours: Bool,
) {
  // Spreading the samples over some weeks leaves gaps between them.
  samples = arrivals.map(((sketch, _)) => {
    sample = sketch.sample()
    Sample { ..sample, ready: 6 * sample.ready, deadline: sample.deadline + 5 * sample.ready }
  })

  problem = Problem(busy_lab(has_hours), samples)
  var current = Draft {}, work = 0
  for at, (_, waits) in arrivals {
    if problem.fridges_for[at].is_empty() { continue }
    if waits {
      current.waiting.push(at)
    } else {
      current.insert(problem, at, 0, current.sequence.size, edit work)
    }
  }

  before = current.score(problem)
  finished = finish(current, problem)
  _ = checked_plan(problem, finished)
  expect problem.score(finished.groups, finished.waiting) <= before
}
