// When a cooldown's steps happen. A plan gives the times of its openings and turns. The rest follow
// from the refrigerator's times, so they move when those are corrected.
import ./clock { Minute, Minutes }
import ./lab { Fridge, Sample }
import ./plan { Conditions, Cooldown, Cycle, Turn }
import ./words

// From the start of a loading until the refrigerator is cold.
pub fn time_to_cold(fridge: Fridge) -> Int { fridge.open_time + fridge.cool_time }

// From when the refrigerator is cold until it could be steady at these conditions.
fn time_to_settle(fridge: Fridge, conditions: Conditions) -> Minutes {
  if conditions == plan.base_conditions(fridge) { 0 } else { fridge.settle_time }
}

pub fn cold_at(fridge: Fridge, loaded_at: Minute) -> Minute { loaded_at + time_to_cold(fridge) }

// The soonest that a turn at these conditions could begin.
pub fn steady_at(fridge: Fridge, loaded_at: Minute, conditions: Conditions) -> Minute {
  cold_at(fridge, loaded_at) + time_to_settle(fridge, conditions)
}

// When a refrigerator would have to be loaded, at any hour, to be steady just as a turn begins.
pub fn latest_loading(fridge: Fridge, turn: Turn) -> Minute {
  turn.start - time_to_settle(fridge, turn.conditions) - time_to_cold(fridge)
}

// A line of the calendar.
pub data Step { at: Minute, text: Text }

pub fn cooling(fridge: Fridge, cycle: Cycle) -> Step {
  Step { at: cycle.loaded_at + fridge.open_time, text: "Start cooling" }
}

pub fn cold(fridge: Fridge, cycle: Cycle) -> Step {
  temperature = words.amount(plan.base_conditions(fridge).temperature_mk, "mK")
  Step { at: cold_at(fridge, cycle.loaded_at), text: "Cold at {temperature}" }
}

// The changes of conditions, by the start of the turns that they're for.
pub fn adjustments(fridge: Fridge, samples: [Sample], cooldown: Cooldown) -> Map<Minute, Step> {
  var found = Map<Minute, Step>()
  var held: Conditions? = plan.base_conditions(fridge)
  for turn in cooldown.turns() {
    if held != turn.conditions {
      text = "Go to {words.conditions(turn.conditions)}"
      found[turn.start] = Step { at: turn.start - fridge.settle_time, text }
    }

    held = conditions_after(samples, turn)
  }

  found
}

pub fn warming(fridge: Fridge, samples: [Sample], cooldown: Cooldown) -> Step {
  last = copy (cooldown.turns().last() else panic("a cooldown has a turn"))
  has_magnet = fridge.field_mt.low < fridge.field_mt.high
  may_have_field = has_magnet and conditions_after(samples, last)?.field_mt != 0
  text = if may_have_field { "Go to 0 mT, then start warming" } else { "Start warming" }
  Step { at: cooldown.cycle.warming_at, text }
}

// They're unknown after a sample that measures alone, which may sweep the temperature or the field.
fn conditions_after(samples: [Sample], turn: Turn) -> Conditions? {
  if samples[turn.sample].is_exclusive() { none } else { turn.conditions }
}
