// Turns timed groups into a plan, by giving each sample its mount and lines.
import ./guests
import ./plan { Cooldown, Held, Plan, Turn }
import ./problem { Problem }
import ./sequence { Timed }
import ./wiring

// The plan has the kept cooldowns too, and lists them all in the order that they're loaded.
pub fn to_plan(problem: Problem, groups: [Timed], waiting: [Size]) -> Plan {
  var cooldowns = problem.kept.under_way
  for host, promise in problem.kept.promised {
    cooldowns.push(
      with_guests(problem, promise, guests.turns_in(groups, problem.kept.promised, host))
    )
  }

  for timed in groups {
    :own(cycle) = timed.venue else continue
    fridge = problem.home.fridges[cycle.fridge]
    hookups = wiring.connect(fridge, problem.choices[cycle.fridge], timed.members())
      else panic("a sample only joins a batch that can be wired")
    cooldowns.push(Cooldown.of(cycle, timed.turns, hookups))
  }

  left_out = copy waiting + problem.newcomers.filter(sample => not problem.has_room_for(sample))
  cooldowns.sort_by(cooldown => (cooldown.cycle.loaded_at, cooldown.cycle.fridge))
  Plan { cooldowns, left_out: left_out.sorted() }
}

fn with_guests(problem: Problem, promise: Cooldown, added: [Turn]) -> Cooldown {
  fridge = promise.cycle.fridge
  turns = promise.stays.map(stay => stay.turn) + added.sorted_by(turn => turn.sample)
  var held = promise.stays.map(stay => problem.kept.rewired.get(stay.turn.sample) else stay.held())
  held.grow_by(added.size, Held {})
  choices = turns.map(turn => problem.choices[fridge][turn.sample])
  hookups = wiring.reconnect(problem.home.fridges[fridge], choices, held)
    else panic("a guest only joins a cooldown that can be wired")
  Cooldown.of(promise.cycle, turns, hookups)
}
