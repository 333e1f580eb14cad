// A plan. It names samples, refrigerators and the rest by their positions in the input's lists.
import ./clock { Minute }
import ./lab { Amount, Fridge }

// What a refrigerator is held at.
pub data Conditions { temperature_mk: Amount, field_mt: Amount }

// A sample's measurement, from `start` up to `end`. `instruments` has one for each that the sample
// asked for, in that order.
pub data Turn {
  sample: Size,
  start: Minute,
  end: Minute,
  conditions: Conditions,
  instruments: List<Size>,
}

// One of the refrigerator's lines, and which of the sample's needs it serves.
pub data Wire { need: Size, line: Size }

pub data Hookup { mount: Size, wires: List<Wire> }

// The parts of a sample's earlier hookup that would still do.
pub data Held { mount: Size? = none, wires: List<Wire>? = none }

// One sample's part in a cooldown.
pub data Stay { turn: Turn, hookup: Hookup }

pub fn Stay.held(self) -> Held { Held { mount: @hookup.mount, wires: @hookup.wires } }

// The refrigerator is opened at `loaded_at`, and then closed and cooled. It begins to warm at
// `warming_at`, and is opened again at `unloaded_at`. That opening may load the next cooldown too.
pub data Cycle { fridge: Size, loaded_at: Minute, warming_at: Minute, unloaded_at: Minute }

pub data Cooldown { cycle: Cycle, stays: List<Stay> }

// `hookups` has one for each turn. Warming starts when the last turn ends.
pub fn Cooldown.of(cycle: Cycle, turns: [Turn], hookups: [Hookup]) -> Cooldown {
  warming_at = turns.map(turn => turn.end).max() else panic("a cooldown has a turn")
  stays = List.filled_by(turns.size, at => Stay { turn: turns[at], hookup: hookups[at] })
  Cooldown {
    cycle: Cycle { ..cycle, warming_at },
    stays: stays.sorted_by(stay => (stay.turn.start, stay.turn.sample)),
  }
}

pub fn Cooldown.members(self) -> List<Size> { @stays.map(stay => stay.turn.sample) }

// In the order that they begin.
pub fn Cooldown.turns(self) -> List<Turn> {
  @stays.map(stay => stay.turn).sorted_by(turn => turn.start)
}

pub data Plan { cooldowns: List<Cooldown>, left_out: List<Size> }

// What a new plan has to keep of an earlier one.
pub data Kept {
  done: List<Unloading> = [],
  under_way: List<Cooldown> = [],
  promised: List<Cooldown> = [],

  // After an edit, a hookup in `promised` may be just one way to wire the sample. For each such
  // sample, this has what it really holds.
  rewired: Map<Size, Held> = Map(),
}

pub fn Kept.cooldowns(self) -> List<Cooldown> { @under_way + @promised }

// An opening that began before the lab's start, and may not be over yet.
pub data Unloading { fridge: Size, at: Minute }

// A refrigerator arrives at these when it has cooled.
pub fn base_conditions(fridge: Fridge) -> Conditions {
  Conditions { temperature_mk: fridge.temperature_mk.low, field_mt: 0 }
}
