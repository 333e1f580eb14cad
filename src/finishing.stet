// The last pass over a draft, which uses the room that's left with no other cooldown moved. A
// waiting sample joins a cooldown or gets one of its own, and a planned newcomer moves to a
// promised one or one of its own if that lowers the cost. `Draft.insert` can miss those, since it
// times the later groups again.
import ./draft { Draft }
import ./lab { Lab }
import ./problem { Problem }
import ./room { Gap }
import ./sequence { Batch, Timed, Venue }
import ./timing
import ./wiring

// This isn't a Draft, since a refrigerator's batches are no longer in order, and so can't be timed
// again.
pub data Finished { groups: List<Timed>, waiting: List<Size> }

pub fn finish(take best: Draft, problem: Problem) -> Finished {
  var finished = Finished { groups: take best.sequence, waiting: take best.waiting }
  finished.use_room(problem)
  finished
}

fn Finished.use_room(edit self, problem: Problem) {
  for at in 0..@groups.size { @fill_cooldown(problem, at) }
  for edit timed in @groups { skip_idle_days(edit timed, problem.home) }

  // A sample that moves may leave room for another. Each move lowers the cost, so this ends.
  loop {
    for sample in replace(edit @waiting, []) {
      if @time_alone(problem, sample) is some(timed) {
        @groups.push(timed)
      } else {
        @waiting.push(sample)
      }
    }

    var has_moved = false
    for sample in @groups.flat_map(timed => timed.members()) {
      if @move_if_cheaper(problem, sample) { has_moved = true }
    }

    if not has_moved { return }
  }
}

fn skip_idle_days(edit timed: Timed, home: Lab) {
  :own(cycle) = timed.venue else return
  timed.venue = :own(timing.without_idle_days(home, cycle, timed.turns))
}

// Lets each waiting sample join a new cooldown, if there's room for it between the two openings.
fn Finished.fill_cooldown(edit self, problem: Problem, at: Size) {
  if @waiting.is_empty() { return }
  :own(cycle) = @groups[at].venue else return
  alongside = @groups.filter(timed => {
    other = timed.venue.cycle()
    other.fridge != cycle.fridge
      and other.loaded_at < cycle.unloaded_at
      and cycle.loaded_at < other.unloaded_at
  })

  for sample in replace(edit @waiting, []) {
    if time_joined(problem, alongside, @groups[at], sample) is some(timed) {
      @set_group(at, timed)
    } else {
      @waiting.push(sample)
    }
  }
}

fn time_joined(problem: Problem, alongside: [Timed], joined: Timed, sample: Size) -> Timed? {
  cycle = joined.venue.cycle()
  fridge = problem.home.fridges[cycle.fridge]
  gap = Gap { emptied_at: cycle.loaded_at, refilled_at: cycle.unloaded_at }
  if joined.turns.size == fridge.mounts.size
      or not problem.fridges_for[sample].has(cycle.fridge)
      or timing.soonest_out(gap, fridge, problem.samples[sample]) is none {
    return none
  }

  before = Batch { fridge: cycle.fridge, members: joined.members() }
  for batch in problem.ways_to_join(before, sample) {
    timed = timing.time_in_gap(problem.home, problem.room, problem.samples, alongside, batch, gap)
      else continue
    _ = try wiring.connect(fridge, problem.choices[cycle.fridge], batch.members)
    return timed
  }

  none
}

// Replaces one group, and keeps `quiet_from` true of it and those after it.
fn Finished.set_group(edit self, at: Size, timed: Timed) {
  @groups[at] = Timed { ..timed, quiet_from: @groups[at].quiet_from }
  for edit later in @groups[at..] {
    later.quiet_from = max(later.quiet_from, timed.venue.cycle().warming_at)
  }
}

// Moves a sample to a group of its own if that lowers the cost, and returns whether it did.
fn Finished.move_if_cheaper(edit self, problem: Problem, sample: Size) -> Bool {
  at = @groups.find_where(timed => timed.turns.any(turn => turn.sample == sample))
    else panic("the sample is in the sequence")
  others = without_sample(problem.home, @groups[at], sample)
  saving = problem.cost(@groups[at]) - (others.map(timed => problem.cost(timed)) else 0)
  alone = @time_alone(problem, sample, cost_below: saving) else return false
  @groups.push(alone)
  if others is some(timed) { @set_group(at, timed) } else { _ = @groups.remove(at) }
  true
}

// The others' turns don't move. Returns none if there are no others.
fn without_sample(home: Lab, timed: Timed, sample: Size) -> Timed? {
  left = timed.turns.filter(turn => turn.sample != sample)
  if left.is_empty() { return none }
  venue: Venue = match timed.venue {
    :own(cycle) => :own(timing.shortened(home, cycle, left))
    :hosted(_, _) => timed.venue
  }

  Timed { ..timed, venue, turns: left }
}

// Returns the cheapest group that a sample could have to itself, as a guest or in a new cooldown.
fn Finished.time_alone(
  self,
  problem: Problem,
  sample: Size,
  cost_below: Int = Int.max_value(),
) -> Timed? {
  var work = 0
  var best =
    problem.time_as_guest(@groups, sample, problem.hosts_for[sample], edit work, cost_below)
  var least = best.map(timed => problem.cost(timed)) else cost_below
  for fridge in problem.fridges_for[sample] {
    alone = Batch { fridge, members: [sample] }
    cycles = sequence.own_cycles(@groups, fridge)
    for gap in room.split(problem.room.fridges[fridge].gaps, cycles) {
      out = timing.soonest_out(gap, problem.home.fridges[fridge], problem.samples[sample])
        else continue
      if problem.home.cooldown_cost + out - problem.samples[sample].ready >= least { break }
      var timed = timing.time_in_gap(
        problem.home, problem.room, problem.samples, @groups, alone, gap,
      ) else continue
      if problem.cost(timed) >= least { continue }
      least = problem.cost(timed)
      skip_idle_days(edit timed, problem.home)
      best = timed
    }
  }

  best
}
