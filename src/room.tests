import ./fixtures { a_fridge, a_lab, a_sample, hour, tag }
import ./lab { Sample }
import ./plan { Plan, Unloading }
import ./search

// Each cooldown's samples, and its two openings in hours.
fn outline(plan: Plan) -> List<(List<Size>, Int, Int)> {
  plan.cooldowns.map(it => (it.members(), it.cycle.loaded_at / hour, it.cycle.unloaded_at / hour))
}

// Plans the first sample, and then the others around it. It has both drive lines.
fn plan_around(home: Lab, take first: Sample, others: List<Sample>) -> Plan {
  first.lines[0].count = 2
  samples: List<Sample> = [first]
  kept = Kept { promised: search.make_plan(home, samples).cooldowns }
  search.make_plan(home, samples + others, kept: kept)
}

test "newcomers share a cooldown in a gap that's long enough, or else go after it" {
  promised = Sample { ..a_sample("promised", 10), ready: 48 * hour }
  expect outline(plan_around(a_lab(), promised, [a_sample("a", 12), a_sample("b", 5)]))
    == [([1, 2], 0, 48), ([0], 48, 94)]
  expect outline(plan_around(a_lab(), promised, [a_sample("a", 13), a_sample("b", 5)]))
    == [([0], 48, 94), ([1, 2], 94, 143)]
}

test "newcomers are left out rather than move a promise that has time to spare" {
  urgent = Sample { ..a_sample("urgent", 10), deadline: 34 * hour }
  expect plan_around(a_lab(), a_sample("patient", 10), [urgent, urgent]).left_out == [1, 2]
}

test "a newcomer has an instrument before or after a promised turn in another refrigerator" {
  home = Lab { ..a_lab(), fridges: [a_fridge("Ada"), a_fridge("Bo")] }
  promised = Sample { ..a_sample("promised", 10), instruments: [tag("vna")], ready: 5 * hour }
  (hours, out) = each((5, 41), (6, 57))
  newcomer = Sample { ..a_sample("new", hours), instruments: [tag("vna")] }
  expect outline(plan_around(home, promised, [newcomer])) == [([1], 0, out), ([0], 5, 51)]
}

test "a refrigerator is free once a done cooldown's unloading is over" {
  kept = Kept { done: [Unloading { fridge: 0, at: -hour }] }
  expect outline(search.make_plan(a_lab(), [a_sample("new", 10)], kept: kept)) == [([0], 3, 49)]
}
