// The room that's left in the lab around the cooldowns that are kept from an earlier plan.
import ./clock { Minute }
import ./lab { Lab }
import ./plan { Cycle, Kept }

// A time when a refrigerator stands empty, between two openings. Either may be missing.
pub data Gap { emptied_at: Minute? = none, refilled_at: Minute? = none }

pub data Span { start: Minute, end: Minute }

// `free_from` allows for the last done cooldown's unloading. The gaps are in order.
pub data FridgeRoom { free_from: Minute, gaps: List<Gap> }

// `taken` has the kept turns that use it, in order.
pub data InstrumentRoom { free_from: Minute, taken: List<Span> = [] }

// These are in the same order as the lab's.
pub data Room { fridges: List<FridgeRoom>, instruments: List<InstrumentRoom> }

// With nothing kept, this is all the time that the lab has.
pub fn Room.new(home: Lab, kept: Kept = Kept {}) -> Room {
  cooldowns = kept.cooldowns()
  cycles = cooldowns.map(cooldown => cooldown.cycle)
  var fridges = List.filled_by(home.fridges.size, at => FridgeRoom {
    free_from: home.fridges[at].free_from,
    gaps: split([Gap {}], cycles.filter(cycle => cycle.fridge == at)),
  })

  for last in kept.done {
    edit fridge = fridges[last.fridge]
    fridge.free_from = max(fridge.free_from, last.at + home.fridges[last.fridge].open_time)
  }

  var instruments = home.instruments.map(it => InstrumentRoom { free_from: it.free_from })
  turns = cooldowns.flat_map(cooldown => cooldown.stays.map(stay => stay.turn))
  for turn in turns.sorted_by(turn => turn.start) {
    for at in turn.instruments {
      instruments[at].taken.push(Span { start: turn.start, end: turn.end })
    }
  }

  Room { fridges, instruments }
}

// Returns what's left of a refrigerator's gaps, given cycles that each lie within one of them.
pub fn split(gaps: [Gap], cycles: [Cycle]) -> List<Gap> {
  in_order = cycles.sorted_by(cycle => cycle.loaded_at)
  var left = List<Gap>(), next = 0
  for gap in gaps {
    var rest = gap
    while in_order.get(next) is some(cycle)
        and cycle.loaded_at < (gap.refilled_at else Int.max_value()) {
      left.push(Gap { ..rest, refilled_at: cycle.loaded_at })
      rest.emptied_at = cycle.unloaded_at
      next += 1
    }

    left.push(rest)
  }

  // There's no gap between two cooldowns that share an opening.
  left.filter(gap => gap.emptied_at is none or gap.emptied_at != gap.refilled_at)
}
