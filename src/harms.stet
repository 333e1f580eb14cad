// What must never happen to a researcher, minute by minute, and the proofs that a plan which
// passes the rules never lets it.
import ./clock { Minute }
import ./lab { Fridge, Lab, Range, Sample }
import ./plan { Cycle, Plan, Turn }
import ./rules

spec fn is_measuring(turn: Turn, at: Minute) -> Bool { turn.start <= at < turn.end }

spec fn is_open(fridge: Fridge, cycle: Cycle, at: Minute) -> Bool {
  cycle.loaded_at <= at < cycle.loaded_at + fridge.open_time
    or cycle.unloaded_at <= at < cycle.unloaded_at + fridge.open_time
}

// From when cooling begins until the warm-up has had all its time.
spec fn is_chilled(fridge: Fridge, cycle: Cycle, at: Minute) -> Bool {
  cycle.loaded_at + fridge.open_time <= at < cycle.warming_at + fridge.warm_time
}

spec fn is_occupied(cycle: Cycle, at: Minute) -> Bool { cycle.loaded_at <= at < cycle.unloaded_at }

spec fn overlap(a: Range, b: Range) -> Bool { a.low <= b.high and b.low <= a.high }

pub proof fn never_opened_while_cold(
  home: Lab,
  samples: [Sample],
  plan: Plan,
  i: Size,
  j: Size,
  at: Minute,
) {
  require rules.hold(home, samples, plan), i < plan.cooldowns.size, j < plan.cooldowns.size

  spec mine = plan.cooldowns[i].cycle
  spec yours = plan.cooldowns[j].cycle
  claim if mine.fridge == yours.fridge and is_chilled(home.fridges[mine.fridge], mine, at) {
    not is_open(home.fridges[mine.fridge], yours, at)
  }
}

// This is about any two samples of a plan: stay m of cooldown i, and stay n of cooldown j.
pub proof fn samples_never_collide(
  home: Lab,
  samples: [Sample],
  plan: Plan,
  i: Size,
  m: Size,
  j: Size,
  n: Size,
  at: Minute,
) {
  require rules.hold(home, samples, plan), i != j or m != n
  require i < plan.cooldowns.size and m < plan.cooldowns[i].stays.size
  require j < plan.cooldowns.size and n < plan.cooldowns[j].stays.size

  spec mine = plan.cooldowns[i].stays[m]
  spec yours = plan.cooldowns[j].stays[n]
  spec are_inside_together = plan.cooldowns[i].cycle.fridge == plan.cooldowns[j].cycle.fridge
    and is_occupied(plan.cooldowns[i].cycle, at)
    and is_occupied(plan.cooldowns[j].cycle, at)
  spec both_measure = is_measuring(mine.turn, at) and is_measuring(yours.turn, at)

  // Nobody is on my mount or my lines.
  claim if are_inside_together { mine.hookup.mount != yours.hookup.mount }
  claim if are_inside_together {
    every a in mine.hookup.wires {
      every b in yours.hookup.wires { a.line != b.line }
    }
  }

  // Nobody measures beside me who needs a temperature or a field that I can't have.
  claim if both_measure and plan.cooldowns[i].cycle.fridge == plan.cooldowns[j].cycle.fridge {
    overlap(samples[mine.turn.sample].temperature_mk, samples[yours.turn.sample].temperature_mk)
      and overlap(samples[mine.turn.sample].field_mt, samples[yours.turn.sample].field_mt)
      and not samples[mine.turn.sample].measures_alone
  }

  // Nobody in the whole lab is using my instruments.
  claim if both_measure {
    every instrument in mine.turn.instruments { not yours.turn.instruments.has(instrument) }
  }
}
