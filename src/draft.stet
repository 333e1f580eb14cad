// A plan in the making: a sequence of groups, each timed after those before it.
import ./lab { Lab }
import ./problem { Problem }
import ./room { Gap }
import ./sequence { Batch, Group, Party, Timed, Venue }
import ./timing
import ./wiring

// `waiting` has the newcomers that aren't placed, but would fit without the others.
pub data Draft { sequence: List<Timed> = [], waiting: List<Size> = [] }

pub fn Draft.score(self, problem: Problem) -> (Int, Int) { problem.score(@sequence, @waiting) }

// Takes samples out of their groups, and returns them. Taking one out can shift a later group so
// that it no longer fits, and then that group's samples are returned too.
pub fn Draft.remove(edit self, problem: Problem, samples: [Size], edit work: Int) -> List<Size> {
  var removed = List<Size>()
  first = @sequence.find_where(timed => timed.turns.any(turn => samples.has(turn.sample)))
    else return removed
  for timed in @sequence.split_off(first) {
    var members = timed.members()
    removed.append(members.filter(member => samples.has(member)))
    members.retain(member => not samples.has(member))
    if members.is_empty() { continue }
    group = timed.regrouped(members)
    if @push(problem, group, edit work) is none { removed.extend(group.members()) }
  }

  removed
}

// A change to the sequence: `group` goes in at `at`, and replaces `replaced` groups there.
data Move { at: Size, replaced: Size, group: Group }

// Puts a sample where it adds the least cost, among the positions from `first` to `last` of the
// sequence, or else among those that are waiting. Adds to `work`, which is counted in turns timed.
pub fn Draft.insert(
  edit self,
  problem: Problem,
  sample: Size,
  first: Size,
  last: Size,
  edit work: Int,
) {
  require first <= last <= @sequence.size

  guest_moves = @guest_moves(problem, sample, first, last, edit work)

  // The groups are put back one by one, so that the sequence is always what precedes a move.
  rest = @sequence.split_off(first)
  var best: (Int, Move)? = none
  for at in first..=last {
    after = rest[at - first..]
    var moves = moves_at(problem, sample, at, after.first(), edit work)
    moves.append(guest_moves.filter(move => move.at == at))
    for move in moves {
      added = @extend(problem, move.group, after[move.replaced..], edit work)
      @sequence.truncate(at)
      cost = (added else continue) - after.sum(timed => problem.cost(timed))
      if best is some((least, other)) {
        // Once the start of the sequence is out of reach, a later position wins a tie. A group put
        // further back would soon be out of reach too, for the samples that could have joined it.
        wins_tie = first > 0 and at > other.at
        if least < cost or (least == cost and not wins_tie) { continue }
      }

      best = (cost, move)
    }

    if at < last { @sequence.push(after[0]) }
  }

  (_, move) = best else {
    @sequence.extend(rest[last - first..])
    @waiting.push(sample)
    return
  }

  @sequence.truncate(move.at)
  _ = @extend(problem, move.group, rest[move.at - first + move.replaced..], edit work)
    else panic("the same move worked a moment ago")
}

// The ways to put a sample into the best host for it, among those of about the same time as the
// positions from `first` to `last`. A guest that was far out of order would slow all later timing.
fn Draft.guest_moves(
  self,
  problem: Problem,
  sample: Size,
  first: Size,
  last: Size,
  edit work: Int,
) -> List<Move> {
  if problem.hosts_for[sample].is_empty() { return [] }
  nearby = @sequence[max(first - 1, 0)..min(last + 1, @sequence.size)]
  hosts = problem.hosts_for[sample].filter(host => {
    cycle = problem.kept.promised[host].cycle
    (first == 0 or nearby.any(timed => timed.venue.cycle().loaded_at <= cycle.unloaded_at))
      and (last == @sequence.size
        or nearby.any(timed => cycle.loaded_at <= timed.venue.cycle().unloaded_at))
  })

  alone = problem.time_as_guest(@sequence, sample, hosts, edit work) else return []
  :hosted(cycle, host) = alone.venue else panic("a guest has a host")

  // A host's guests stay in one party, so that they don't crowd the others out of these positions.
  if @sequence[first..last].find_last_where(timed => timed.is_party_of(host)) is some(offset) {
    members = @sequence[first + offset].members() + [sample]
    return [Move { at: first + offset, replaced: 1, group: :party(Party { host, members }) }]
  }

  group = alone.group()
  later =
    @sequence[first..last].find_where(timed => timed.venue.cycle().loaded_at > cycle.loaded_at)
  [
    Move { at: first + (later else last - first), replaced: 0, group },
    Move { at: last, replaced: 0, group },
  ]
}

// The ways to put a sample into a new cooldown: its own just before `next`, or that one's.
fn moves_at(
  problem: Problem,
  sample: Size,
  at: Size,
  next: read Timed?,
  edit work: Int,
) -> List<Move> {
  fridges = problem.fridges_for[sample]
  var moves = fridges.map(fridge => Move {
    at,
    replaced: 0,
    group: :batch(Batch { fridge, members: [sample] }),
  })

  :batch(joined) = (next else return moves).group() else return moves
  if not fridges.has(joined.fridge) { return moves }
  if not problem.can_wire(joined.fridge, joined.members + [sample], edit work) { return moves }

  for batch in problem.ways_to_join(joined, sample) {
    moves.push(Move { at, replaced: 1, group: :batch(batch) })
  }

  moves
}

// Adds a group, and then times `after` again behind it. Returns the cost of all that it added, or
// none, having stopped partway, if one of them no longer fits.
fn Draft.extend(edit self, problem: Problem, group: Group, after: [Timed], edit work: Int) -> Int? {
  var cost = try @push(problem, group, edit work)
  for timed in after { cost += try @push(problem, timed.group(), edit work) }
  cost
}

// Adds a group at the end, and returns its cost, or none if it doesn't fit.
fn Draft.push(edit self, problem: Problem, group: Group, edit work: Int) -> Int? {
  timed = try problem.time(@sequence, group, edit work)
  cost = problem.cost(timed)
  @sequence.push(timed)
  cost
}

// Uses the room that's left, with no other cooldown moved. A waiting sample joins a cooldown or
// gets one of its own, and a planned newcomer moves to a promised one or one of its own if that
// lowers the cost. `insert` can miss those, since it times the later batches again. This has to be
// the last change, as a refrigerator's batches are then no longer in order.
pub fn Draft.finish(edit self, problem: Problem) {
  for at in 0..@sequence.size { @fill_cooldown(problem, at) }
  for edit timed in @sequence { skip_idle_days(edit timed, problem.home) }

  // A sample that moves may leave room for another. Each move lowers the cost, so this ends.
  loop {
    for sample in replace(edit @waiting, []) {
      if @time_alone(problem, sample) is some(timed) {
        @sequence.push(timed)
      } else {
        @waiting.push(sample)
      }
    }

    var has_moved = false
    for sample in @sequence.flat_map(timed => timed.members()) {
      if @move_if_cheaper(problem, sample) { has_moved = true }
    }

    if not has_moved { return }
  }
}

fn skip_idle_days(edit timed: Timed, home: Lab) {
  :own(cycle) = timed.venue else return
  timed.venue = :own(timing.without_idle_days(home, cycle, timed.turns))
}

// Lets each waiting sample join a new cooldown, if there's room for it between the two openings.
fn Draft.fill_cooldown(edit self, problem: Problem, at: Size) {
  if @waiting.is_empty() { return }
  :own(cycle) = @sequence[at].venue else return
  alongside = @sequence.filter(timed => {
    other = timed.venue.cycle()
    other.fridge != cycle.fridge
      and other.loaded_at < cycle.unloaded_at
      and cycle.loaded_at < other.unloaded_at
  })

  for sample in replace(edit @waiting, []) {
    if time_joined(problem, alongside, @sequence[at], sample) is some(timed) {
      @set_group(at, timed)
    } else {
      @waiting.push(sample)
    }
  }
}

fn time_joined(problem: Problem, alongside: [Timed], joined: Timed, sample: Size) -> Timed? {
  cycle = joined.venue.cycle()
  fridge = problem.home.fridges[cycle.fridge]
  gap = Gap { emptied_at: cycle.loaded_at, refilled_at: cycle.unloaded_at }
  if joined.turns.size == fridge.mounts.size
      or not problem.fridges_for[sample].has(cycle.fridge)
      or timing.soonest_out(gap, fridge, problem.samples[sample]) is none {
    return none
  }

  before = Batch { fridge: cycle.fridge, members: joined.members() }
  for batch in problem.ways_to_join(before, sample) {
    timed = timing.time_in_gap(problem.home, problem.room, problem.samples, alongside, batch, gap)
      else continue
    _ = try wiring.connect(fridge, problem.choices[cycle.fridge], batch.members)
    return timed
  }

  none
}

// Replaces one group, and keeps `quiet_from` true of it and those after it.
fn Draft.set_group(edit self, at: Size, timed: Timed) {
  @sequence[at] = Timed { ..timed, quiet_from: @sequence[at].quiet_from }
  for edit later in @sequence[at..] {
    later.quiet_from = max(later.quiet_from, timed.venue.cycle().warming_at)
  }
}

// Moves a sample to a group of its own if that lowers the cost, and returns whether it did.
fn Draft.move_if_cheaper(edit self, problem: Problem, sample: Size) -> Bool {
  at = @sequence.find_where(timed => timed.turns.any(turn => turn.sample == sample))
    else panic("the sample is in the sequence")
  others = without_sample(problem.home, @sequence[at], sample)
  saving = problem.cost(@sequence[at]) - (others.map(timed => problem.cost(timed)) else 0)
  alone = @time_alone(problem, sample, cost_below: saving) else return false
  @sequence.push(alone)
  if others is some(timed) { @set_group(at, timed) } else { _ = @sequence.remove(at) }
  true
}

// The others' turns don't move. Returns none if there are no others.
fn without_sample(home: Lab, timed: Timed, sample: Size) -> Timed? {
  left = timed.turns.filter(turn => turn.sample != sample)
  if left.is_empty() { return none }
  venue: Venue = match timed.venue {
    :own(cycle) => :own(timing.shortened(home, cycle, left))
    :hosted(_, _) => timed.venue
  }

  Timed { ..timed, venue, turns: left }
}

// Returns the cheapest group that a sample could have to itself, as a guest or in a new cooldown.
fn Draft.time_alone(
  self,
  problem: Problem,
  sample: Size,
  cost_below: Int = Int.max_value(),
) -> Timed? {
  var work = 0
  var best =
    problem.time_as_guest(@sequence, sample, problem.hosts_for[sample], edit work, cost_below)
  var least = best.map(timed => problem.cost(timed)) else cost_below
  for fridge in problem.fridges_for[sample] {
    alone = Batch { fridge, members: [sample] }
    for gap in room.split(problem.room.gaps[fridge], sequence.own_cycles(@sequence, fridge)) {
      out = timing.soonest_out(gap, problem.home.fridges[fridge], problem.samples[sample])
        else continue
      if problem.home.cooldown_cost + out - problem.samples[sample].ready >= least { break }
      var timed = timing.time_in_gap(
        problem.home, problem.room, problem.samples, @sequence, alone, gap,
      ) else continue
      if problem.cost(timed) >= least { continue }
      least = problem.cost(timed)
      skip_idle_days(edit timed, problem.home)
      best = timed
    }
  }

  best
}
