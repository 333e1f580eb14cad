// What the search has to solve, and the questions that each part of it asks: what fits, when, and
// at what cost.
import ./clock { Minute }
import ./guests
import ./lab { Lab, Sample }
import ./plan { Kept }
import ./room { Room }
import ./sequence { Batch, Group, Timed }
import ./steps
import ./timing
import ./wiring { Choices }

// The input, with what's worked out from it once.
pub data Problem {
  home: Lab,
  samples: List<Sample>,
  kept: Kept,
  room: Room,
  newcomers: List<Size>,          // the samples that have no place yet
  choices: List<List<Choices>>,   // by refrigerator, and then by sample
  fridges_for: List<List<Size>>,  // by sample, the refrigerators that could take it by itself
  hosts_for: List<List<Size>>,    // likewise the promised cooldowns, in the order of unloading

  // By sample, the soonest that it's any use to load it in one of those. That's long after it's
  // ready if it would only sit cold, waiting for an instrument.
  loadable_at: List<Minute>,
}

pub fn Problem.new(home: Lab, samples: [Sample], kept: Kept = Kept {}) -> Problem {
  room = Room(home, kept)
  placed = Set.of(kept.cooldowns().flat_map(cooldown => cooldown.members()))
  newcomers = List<Size>.filled_by(samples.size, at => at).filter(sample => not placed.has(sample))
  choices = home.fridges.map(fridge => samples.map(sample => wiring.choices_for(fridge, sample)))
  var fridges_for = List.filled(samples.size, List<Size>())
  var loadable_at = List<Minute>.filled(samples.size, clock.last_minute)
  for at, fridge in home.fridges {
    for sample in newcomers {
      alone = Batch { fridge: at, members: [sample] }
      if wiring.connect(fridge, choices[at], alone.members) is none { continue }
      timed = timing.time_batch(home, room, samples, [], alone) else continue
      fridges_for[sample].push(at)
      loadable_at[sample] = min(loadable_at[sample], steps.latest_loading(fridge, timed.turns[0]))
    }
  }

  var hosts_for = List.filled(samples.size, List<Size>())
  hosts = List<Size>.filled_by(kept.promised.size, at => at)
  for host in hosts.sorted_by(at => kept.promised[at].cycle.unloaded_at) {
    fridge = kept.promised[host].cycle.fridge
    members = kept.promised[host].members()
    if members.size == home.fridges[fridge].mounts.size { continue }
    for sample in newcomers {
      if guests.time(home, room, samples, [], kept.promised, host, [sample]) is not none
          and wiring.connect(home.fridges[fridge], choices[fridge], copy members + [sample])
            is not none {
        hosts_for[sample].push(host)
        loadable_at[sample] = min(loadable_at[sample], kept.promised[host].cycle.loaded_at)
      }
    }
  }

  Problem { home, samples, kept, room, newcomers, choices, fridges_for, hosts_for, loadable_at }
}

// Whether a newcomer would fit if it were the only one.
pub fn Problem.has_room_for(self, sample: Size) -> Bool {
  not @fridges_for[sample].is_empty() or not @hosts_for[sample].is_empty()
}

// The time until each sample is back, with the time that it's trapped counted twice, plus the
// price of the cooldown itself, unless that's promised already.
pub fn Problem.cost(self, timed: Timed) -> Int {
  (out, price) = match timed.venue {
    :own(cycle) => (cycle.unloaded_at, @home.cooldown_cost)
    :hosted(cycle, _) => (cycle.unloaded_at, 0)
  }

  price + timed.turns.sum(turn => (out - @samples[turn.sample].ready) + (out - turn.end))
}

// Less is better: first the samples that are left waiting, and then the cost.
pub fn Problem.score(self, groups: [Timed], waiting: [Size]) -> (Int, Int) {
  (waiting.size, groups.sum(timed => @cost(timed)))
}

// Times a group after `earlier`, and adds to `work`, which is counted in turns timed.
pub fn Problem.time(self, earlier: [Timed], group: Group, edit work: Int) -> Timed? {
  match group {
    :batch(batch) => {
      work += batch.members.size
      timing.time_batch(@home, @room, @samples, earlier, batch)
    }
    :party(party) => {
      // Each guest may try several conditions.
      work += 2 * party.members.size + @kept.promised[party.host].stays.size
      guests.time(@home, @room, @samples, earlier, @kept.promised, party.host, party.members)
    }
  }
}

// Returns the cheapest way for a sample to join one of `hosts`, with none of `groups` moved.
pub fn Problem.time_as_guest(
  self,
  groups: [Timed],
  sample: Size,
  hosts: [Size],
  edit work: Int,
  cost_below: Int = Int.max_value(),
) -> Timed? {
  promised = @kept.promised
  var best: Timed? = none, least = cost_below
  for host in hosts {
    cycle = promised[host].cycle
    if cycle.unloaded_at - @samples[sample].ready >= least { break }
    fridge = @home.fridges[cycle.fridge]
    inside =
      promised[host].members() + guests.turns_in(groups, promised, host).map(turn => turn.sample)
    work += inside.size
    if inside.size == fridge.mounts.size or inside.has(sample) { continue }
    timed = guests.time(@home, @room, @samples, groups, promised, host, [sample]) else continue
    if @cost(timed) >= least { continue }
    if not @can_wire(cycle.fridge, inside + [sample], edit work) { continue }
    least = @cost(timed)
    best = timed
  }

  best
}

// Matching this many pairs of a request and a line takes about as long as timing one turn.
const pairs_per_turn = 200

pub fn Problem.can_wire(self, fridge: Size, members: [Size], edit work: Int) -> Bool {
  choices = @choices[fridge]
  work += members.sum(member => choices[member].pairs()) / pairs_per_turn
  wiring.connect(@home.fridges[fridge], choices, members) is not none
}

// Long measurements usually have to go first, or they'd trap the short ones.
pub fn Problem.ways_to_join(self, joined: Batch, sample: Size) -> List<Batch> {
  length = @samples[sample].measuring_time
  by_length = joined.members.find_where(other => @samples[other].measuring_time < length)
  var places: List<Size> = [0, by_length else joined.members.size, joined.members.size]
  places.dedup()
  places.map(place => {
    var batch = joined
    batch.members.insert(place, sample)
    batch
  })
}
