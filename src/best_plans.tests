// Finds the best plan for a small lab, by trying every way to group its samples in the exact model.
import ./lab { Lab, Sample }
import ./model { Cycle, Schedule, Slot }
import ./plan { Plan }
import ./sequence { Batch }

// How many samples are left out, and then the cost, as README.md gives it. Less is better.
pub type Score = (Int, Int)

fn score_schedule(home: Lab, samples: [Sample], schedule: Schedule) -> Score {
  var waited = 0, trapped = 0
  for slot in schedule.slots {
    out = schedule.cycles[slot.batch].unloaded_at
    waited += out - samples[slot.sample].ready
    trapped += out - slot.end
  }

  (samples.size - schedule.slots.size, waited + trapped + schedule.cycles.size * home.cooldown_cost)
}

pub fn score_plan(home: Lab, samples: [Sample], plan: Plan) -> Score {
  var cycles = List<Cycle>(), slots = List<Slot>()
  for batch, cooldown in plan.cooldowns {
    cycle = cooldown.cycle
    cycles.push(Cycle {
      fridge: cycle.fridge,
      loaded_at: cycle.loaded_at,
      unloaded_at: cycle.unloaded_at,
    })

    for turn in cooldown.stays.map(stay => stay.turn) {
      slots.push(Slot { sample: turn.sample, batch, start: turn.start, end: turn.end })
    }
  }

  score_schedule(home, samples, Schedule { cycles, slots })
}

// No valid plan leaves out fewer samples. The cost is the least among plans that put off no
// measurement needlessly, since the planner doesn't look for a saving that way.
pub fn best_score(home: Lab, samples: [Sample]) -> Score {
  var best: Score = (samples.size, 0)
  try_the_rest(home, samples, [], 0, edit best)
  best
}

// `batches` is possible, and has the samples before `next` that aren't left out. Adding a sample
// never makes impossible batches possible, so those aren't followed up.
fn try_the_rest(home: Lab, samples: [Sample], batches: [Batch], next: Size, edit best: Score) {
  left_out = next - batches.sum(batch => batch.members.size)
  if next == samples.size or left_out > best.0 { return }
  for grown in ways_to_add(home, samples, batches, next) {
    schedules = model.schedules(home, samples, grown)
    for schedule in schedules {
      if schedules.any(other => measures_sooner(other, schedule)) { continue }
      score = score_schedule(home, samples, schedule)
      if score < best { best = score }
    }

    if not schedules.is_empty() { try_the_rest(home, samples, grown, next + 1, edit best) }
  }

  try_the_rest(home, samples, batches, next + 1, edit best)
}

fn measures_sooner(a: Schedule, b: Schedule) -> Bool {
  a.slots != b.slots and every at, slot in a.slots { slot.start <= b.slots[at].start }
}

// A sample joins a batch, or has a new one. The batches are kept in order of their refrigerators.
fn ways_to_add(home: Lab, samples: [Sample], batches: [Batch], sample: Size) -> List<List<Batch>> {
  var ways = List<List<Batch>>()
  for at, batch in batches {
    joined = Batch { ..batch, members: batch.members + [sample] }
    if can_wire(home, samples, joined) { ways.push(batches[..at] + [joined] + batches[at + 1..]) }
  }

  for fridge in 0..home.fridges.size {
    alone = Batch { fridge, members: [sample] }
    if not can_wire(home, samples, alone) { continue }
    for at in batches.count(it => it.fridge < fridge)..=batches.count(it => it.fridge <= fridge) {
      ways.push(batches[..at] + [alone] + batches[at..])
    }
  }

  ways
}

fn can_wire(home: Lab, samples: [Sample], batch: Batch) -> Bool {
  model.can_wire(home.fridges[batch.fridge], batch.members.map(member => samples[member]))
}
