// The room that's left in the lab around the cooldowns that are kept from an earlier plan.
import ./clock { Minute }
import ./lab { Lab }
import ./plan { Cycle, Kept }

// A time when a refrigerator stands empty, between two openings. Either may be missing.
pub data Gap { emptied_at: Minute? = none, refilled_at: Minute? = none }

pub data Span { start: Minute, end: Minute }

pub data Room {
  free_from: List<Minute>,  // by refrigerator, its own free_from or the end of its last unloading
  gaps: List<List<Gap>>,    // by refrigerator, what's left for new cooldowns, in order
  taken: List<List<Span>>,  // by instrument, the kept turns that use it, in order
}

// With nothing kept, this is all the time that the lab has.
pub fn Room.new(home: Lab, kept: Kept = Kept {}) -> Room {
  var free_from = home.fridges.map(fridge => fridge.free_from)
  for last in kept.done {
    over_at = last.at + home.fridges[last.fridge].open_time
    free_from[last.fridge] = max(free_from[last.fridge], over_at)
  }

  cooldowns = kept.cooldowns()
  cycles = cooldowns.map(cooldown => cooldown.cycle)
  gaps = List.filled_by(
    home.fridges.size,
    at => split([Gap {}], cycles.filter(cycle => cycle.fridge == at)),
  )

  var taken = List.filled(home.instruments.size, List<Span>())
  turns = cooldowns.flat_map(cooldown => cooldown.stays.map(stay => stay.turn))
  for turn in turns.sorted_by(turn => turn.start) {
    for at in turn.instruments { taken[at].push(Span { start: turn.start, end: turn.end }) }
  }

  Room { free_from, gaps, taken }
}

// Returns what's left of a refrigerator's gaps, given cycles that each lie within one of them.
pub fn split(gaps: [Gap], cycles: [Cycle]) -> List<Gap> {
  in_order = cycles.sorted_by(cycle => cycle.loaded_at)
  var left = List<Gap>(), next = 0
  for gap in gaps {
    var rest = gap
    while in_order.get(next) is some(cycle)
        and cycle.loaded_at < (gap.refilled_at else Int.max_value()) {
      left.push(Gap { ..rest, refilled_at: cycle.loaded_at })
      rest.emptied_at = cycle.unloaded_at
      next += 1
    }

    left.push(rest)
  }

  // There's no gap between two cooldowns that share an opening.
  left.filter(gap => gap.emptied_at is none or gap.emptied_at != gap.refilled_at)
}
