// The room that's left in the lab around the cooldowns that are kept from an earlier plan.
import ./lab { Gap, Lab, Span }
import ./plan { Cycle, Kept }

pub fn left_by(kept: Kept, take home: Lab) -> Lab {
  for last in kept.done {
    edit fridge = home.fridges[last.fridge]
    fridge.free_from = max(fridge.free_from, last.at + fridge.open_time)
  }

  cooldowns = kept.cooldowns()
  cycles = cooldowns.map(cooldown => cooldown.cycle)
  for at in 0..home.fridges.size {
    home.fridges[at].gaps = split([Gap {}], cycles.filter(cycle => cycle.fridge == at))
  }

  turns = cooldowns.flat_map(cooldown => cooldown.stays.map(stay => stay.turn))
  for turn in turns.sorted_by(turn => turn.start) {
    for at in turn.instruments {
      home.instruments[at].taken.push(Span { start: turn.start, end: turn.end })
    }
  }

  home
}

// Returns what's left of a refrigerator's gaps, given cycles that each lie within one of them.
pub fn split(gaps: [Gap], cycles: [Cycle]) -> List<Gap> {
  in_order = cycles.sorted_by(cycle => cycle.loaded_at)
  var left = List<Gap>(), next = 0
  for gap in gaps {
    var rest = gap
    while in_order.get(next) is some(cycle)
        and cycle.loaded_at < (gap.refilled_at else Int.max_value()) {
      left.push(Gap { ..rest, refilled_at: cycle.loaded_at })
      rest.emptied_at = cycle.unloaded_at
      next += 1
    }

    left.push(rest)
  }

  // There's no gap between two cooldowns that share an opening.
  left.filter(gap => gap.emptied_at is none or gap.emptied_at != gap.refilled_at)
}
