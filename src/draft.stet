// A plan in the making, which the search changes by taking samples out and putting them in. Each
// change times the later groups again.
import ./problem { Problem }
import ./sequence { Batch, Group, Party, Timed }

// Each refrigerator's batches are in the order of their cooldowns, which timing them again relies
// on. `waiting` has the newcomers that aren't placed, but would fit without the others.
pub data Draft { sequence: List<Timed> = [], waiting: List<Size> = [] }

pub fn Draft.score(self, problem: Problem) -> (Int, Int) { problem.score(@sequence, @waiting) }

// Takes samples out of their groups, and returns them. Taking one out can shift a later group so
// that it no longer fits, and then that group's samples are returned too.
pub fn Draft.remove(edit self, problem: Problem, samples: [Size], edit work: Int) -> List<Size> {
  var removed = List<Size>()
  first = @sequence.find_where(timed => timed.turns.any(turn => samples.has(turn.sample)))
    else return removed
  for timed in @sequence.split_off(first) {
    var members = timed.members()
    removed.append(members.filter(member => samples.has(member)))
    members.retain(member => not samples.has(member))
    if members.is_empty() { continue }
    group = timed.regrouped(members)
    if @push(problem, group, edit work) is none { removed.extend(group.members()) }
  }

  removed
}

// A change to the sequence: `group` goes in at `at`, and replaces `replaced` groups there.
data Move { at: Size, replaced: Size, group: Group }

// Puts a sample where it adds the least cost, among the positions from `first` to `last` of the
// sequence, or else among those that are waiting. Adds to `work`, which is counted in turns timed.
pub fn Draft.insert(
  edit self,
  problem: Problem,
  sample: Size,
  first: Size,
  last: Size,
  edit work: Int,
) {
  require first <= last <= @sequence.size

  guest_moves = @guest_moves(problem, sample, first, last, edit work)

  // The groups are put back one by one, so that the sequence is always what precedes a move.
  rest = @sequence.split_off(first)
  var best: (Int, Move)? = none
  for at in first..=last {
    after = rest[at - first..]
    var moves = moves_at(problem, sample, at, after.first(), edit work)
    moves.append(guest_moves.filter(move => move.at == at))
    for move in moves {
      added = @extend(problem, move.group, after[move.replaced..], edit work)
      @sequence.truncate(at)
      cost = (added else continue) - after.sum(timed => problem.cost(timed))
      if best is some((least, other)) {
        // Once the start of the sequence is out of reach, a later position wins a tie. A group put
        // further back would soon be out of reach too, for the samples that could have joined it.
        wins_tie = first > 0 and at > other.at
        if least < cost or (least == cost and not wins_tie) { continue }
      }

      best = (cost, move)
    }

    if at < last { @sequence.push(after[0]) }
  }

  (_, move) = best else {
    @sequence.extend(rest[last - first..])
    @waiting.push(sample)
    return
  }

  @sequence.truncate(move.at)
  _ = @extend(problem, move.group, rest[move.at - first + move.replaced..], edit work)
    else panic("the same move worked a moment ago")
}

// The ways to put a sample into the best host for it, among those of about the same time as the
// positions from `first` to `last`. A guest that was far out of order would slow all later timing.
fn Draft.guest_moves(
  self,
  problem: Problem,
  sample: Size,
  first: Size,
  last: Size,
  edit work: Int,
) -> List<Move> {
  if problem.hosts_for[sample].is_empty() { return [] }
  nearby = @sequence[max(first - 1, 0)..min(last + 1, @sequence.size)]
  hosts = problem.hosts_for[sample].filter(host => {
    cycle = problem.kept.promised[host].cycle
    (first == 0 or nearby.any(timed => timed.venue.cycle().loaded_at <= cycle.unloaded_at))
      and (last == @sequence.size
        or nearby.any(timed => cycle.loaded_at <= timed.venue.cycle().unloaded_at))
  })

  alone = problem.time_as_guest(@sequence, sample, hosts, edit work) else return []
  :hosted(cycle, host) = alone.venue else panic("a guest has a host")

  // A host's guests stay in one party, so that they don't crowd the others out of these positions.
  if @sequence[first..last].find_last_where(timed => timed.is_party_of(host)) is some(offset) {
    members = @sequence[first + offset].members() + [sample]
    return [Move { at: first + offset, replaced: 1, group: :party(Party { host, members }) }]
  }

  group = alone.group()
  later =
    @sequence[first..last].find_where(timed => timed.venue.cycle().loaded_at > cycle.loaded_at)
  [
    Move { at: first + (later else last - first), replaced: 0, group },
    Move { at: last, replaced: 0, group },
  ]
}

// The ways to put a sample into a new cooldown: its own just before `next`, or that one's.
fn moves_at(
  problem: Problem,
  sample: Size,
  at: Size,
  next: read Timed?,
  edit work: Int,
) -> List<Move> {
  fridges = problem.fridges_for[sample]
  var moves = fridges.map(fridge => Move {
    at,
    replaced: 0,
    group: :batch(Batch { fridge, members: [sample] }),
  })

  :batch(joined) = (next else return moves).group() else return moves
  if not fridges.has(joined.fridge) { return moves }
  if not problem.can_wire(joined.fridge, joined.members + [sample], edit work) { return moves }

  for batch in problem.ways_to_join(joined, sample) {
    moves.push(Move { at, replaced: 1, group: :batch(batch) })
  }

  moves
}

// Adds a group, and then times `after` again behind it. Returns the cost of all that it added, or
// none, having stopped partway, if one of them no longer fits.
fn Draft.extend(edit self, problem: Problem, group: Group, after: [Timed], edit work: Int) -> Int? {
  var cost = try @push(problem, group, edit work)
  for timed in after { cost += try @push(problem, timed.group(), edit work) }
  cost
}

// Adds a group at the end, and returns its cost, or none if it doesn't fit.
fn Draft.push(edit self, problem: Problem, group: Group, edit work: Int) -> Int? {
  timed = try problem.time(@sequence, group, edit work)
  cost = problem.cost(timed)
  @sequence.push(timed)
  cost
}
