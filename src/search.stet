// Looks for the plan that takes the most samples, at the least cost.
import ./draft { Draft, Problem }
import ./lab { Lab, Sample }
import ./plan { Plan }
import ./rules

// How many neighboring positions in the sequence are tried for a sample at one time.
const window = 12

pub fn make_plan(home: Lab, samples: [Sample]) -> Plan {
  claim rules.hold(home, samples, result)

  problem = Problem(home, samples)
  var best = first_draft(problem)
  place_waiting(edit best, problem)
  plan = best.to_plan(problem)
  if not rules.hold(home, samples, plan) { panic("the planner made a plan that breaks a rule") }
  plan
}

// Takes the samples by their deadlines, and puts each near the end of the sequence.
fn first_draft(problem: Problem) -> Draft {
  var order = List<Size>.filled_by(problem.samples.size, at => at)
  order.retain(sample => not problem.fridges_for[sample].is_empty())
  order.sort_by(sample => (problem.samples[sample].deadline, problem.samples[sample].ready))

  var current = Draft {}, work = 0
  for sample in order {
    end = current.sequence.size
    current.insert(problem, sample, max(end - window, 0), end, edit work)
  }

  current
}

// Before a sample is left out, it's tried at every position.
fn place_waiting(edit current: Draft, problem: Problem) {
  var work = 0
  for sample in replace(edit current.waiting, []) {
    current.insert(problem, sample, 0, current.sequence.size, edit work)
  }
}
