// The steps that lead up to a cooldown's turns. A plan doesn't give their times, which follow from
// the refrigerator's, so they move when those are corrected.
import ./clock { Minute }
import ./lab { Fridge, Sample }
import ./plan { Cooldown, Cycle }
import ./words

pub data Step { at: Minute, text: Text }

pub fn cooling(fridge: Fridge, cycle: Cycle) -> Step {
  Step { at: cycle.loaded_at + fridge.open_time, text: "Start cooling" }
}

// The changes of conditions, by the start of the turns that they're for.
pub fn adjustments(fridge: Fridge, samples: [Sample], cooldown: Cooldown) -> Map<Minute, Step> {
  var found = Map<Minute, Step>(), held = plan.base_conditions(fridge), may_have_moved = false
  for turn in cooldown.stays.map(stay => stay.turn).sorted_by(turn => turn.start) {
    if turn.conditions != held or may_have_moved {
      text = "Go to {words.conditions(turn.conditions)}"
      found[turn.start] = Step { at: turn.start - fridge.settle_time, text }
    }

    // A sample that measures alone may sweep the temperature or the field.
    held = turn.conditions
    may_have_moved = samples[turn.sample].is_exclusive()
  }

  found
}
