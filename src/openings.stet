// The times when a plan has a refrigerator open.
import ./clock { Minute }
import ./plan { Plan }

// `unloads` and `loads` are positions in the plan's cooldowns.
pub data Opening { fridge: Size, at: Minute, unloads: Size? = none, loads: Size? = none }

// Lists the openings from `start` on, in order. One opening may end a cooldown and begin the next.
pub fn list(plan: Plan, start: Minute) -> List<Opening> {
  var found = Map<(Minute, Size), Opening>()
  for index, cooldown in plan.cooldowns {
    fridge = cooldown.cycle.fridge
    first = cooldown.cycle.loaded_at
    last = cooldown.cycle.unloaded_at
    found.get_or_insert((first, fridge), Opening { fridge, at: first }).loads = index
    found.get_or_insert((last, fridge), Opening { fridge, at: last }).unloads = index
  }

  found.retain((_, opening) => opening.at >= start)
  found.values().sorted_by(opening => (opening.at, opening.fridge))
}
