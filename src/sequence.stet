// The search works on a sequence of groups of newcomers, each timed after those before it. A group
// either gets a new cooldown or joins a promised one, as its guests.
import ./clock { Minute }
import ./plan { Cycle, Turn }
import ./turns { Booking }

// Samples that get a new cooldown together. The earlier ones get first pick of the turns.
pub data Batch { fridge: Size, members: List<Size> }

// Samples that join a promised cooldown together. `host` is its position among those promised.
pub data Party { host: Size, members: List<Size> }

// timing.stet times a batch, and guests.stet a party.
pub type Group = batch(Batch) | party(Party)

pub fn Group.members(self) -> [Size] {
  match self {
    :batch(batch) => batch.members
    :party(party) => party.members
  }
}

// The cooldown that a group is in.
pub type Venue =
  | own(Cycle)                        // a batch's, which is timed to suit it
  | hosted(cycle: Cycle, host: Size)  // a party's host, as it was promised

// A group with its times. By `quiet_from`, it and all before it have finished measuring.
pub data Timed { venue: Venue, turns: List<Turn>, quiet_from: Minute }

// For a party this is its host's, and doesn't reflect the guests' turns.
pub fn Venue.cycle(self) -> Cycle {
  match self {
    :own(cycle) | :hosted(cycle, _) => cycle
  }
}

pub fn Timed.members(self) -> List<Size> { @turns.map(turn => turn.sample) }

// The same group, to be timed again.
pub fn Timed.group(self) -> Group { @regrouped(@members()) }

// A group for the same refrigerator or host, with other members.
pub fn Timed.regrouped(self, take members: List<Size>) -> Group {
  match @venue {
    :own(cycle) => :batch(Batch { fridge: cycle.fridge, members })
    :hosted(_, host) => :party(Party { host, members })
  }
}

pub fn Timed.is_party_of(self, host: Size) -> Bool { @venue is :hosted(_, it) and it == host }

// The new cooldowns in a refrigerator.
pub fn own_cycles(groups: [Timed], fridge: Size) -> List<Cycle> {
  groups.filter_map(timed => if timed.venue is :own(cycle) and cycle.fridge == fridge {
    cycle
  } else {
    none
  })
}

// When the last of those is unloaded.
pub fn last_unloading(earlier: [Timed], fridge: Size) -> Minute? {
  for _, timed in reverse earlier {
    if timed.venue is :own(cycle) and cycle.fridge == fridge { return cycle.unloaded_at }
  }

  none
}

pub fn bookings_between(earlier: [Timed], from: Minute, until: Minute) -> List<Booking> {
  var bookings = List<Booking>()
  for _, timed in reverse earlier {
    if timed.quiet_from <= from { break }
    cycle = timed.venue.cycle()
    if cycle.loaded_at >= until or cycle.unloaded_at <= from { continue }
    for turn in timed.turns {
      if turn.end > from { turns.book(edit bookings, turn) }
    }
  }

  bookings
}
