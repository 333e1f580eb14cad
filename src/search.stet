// Looks for the plan that takes the most samples, at the least cost.
import random
import ./assembly
import ./clock { Minute }
import ./draft { Draft }
import ./finishing
import ./lab { Lab, Sample, Tag }
import ./plan { Kept, Plan }
import ./problem { Problem }
import ./rules
import ./sequence { Timed }
import ./steps

// How many neighboring positions in the sequence are tried for a sample at one time.
const window = 12

// For each unit of effort, the search stops after this many rounds for each sample, or after as
// much work as timing this many turns. It counts work and not seconds, so that the same input gives
// the same plan.
const rounds_per_sample = 15
const turns_timed = 1_000_000

pub type Effort = u32
pub const default_effort: Effort = 10

fn work_limit(effort: Effort) -> Int { Int(effort) * turns_timed }

pub fn make_plan(
  home: Lab,
  samples: [Sample],
  effort: Effort = default_effort,
  kept: Kept = Kept {},
) -> Plan {
  claim rules.hold(home, samples, result, kept)

  problem = Problem(home, samples, kept)
  best = improve(first_draft(problem, effort), problem, effort)
  finished = finishing.finish(best, problem)
  plan = assembly.to_plan(problem, finished.groups, finished.waiting)
  if not rules.hold(home, samples, plan, kept) {
    panic("the planner made a plan that breaks a rule")
  }

  plan
}

// The time that a first draft takes to be "now", given its recent loadings. It takes the most
// urgent of the samples that are loadable by then.
type Horizon =
  | unlimited  // every sample counts as loadable
  | latest_loading
  | median_loading

// No one order of taking the samples suits every lab, so each of these makes a first draft.
//
// `short_first` puts short measurements first among equally urgent ones, which usually gets a long
// queue further. With `heeds_queues`, a sample isn't loadable while its instruments are booked.
table Strategy      | horizon: Horizon | short_first: Bool | heeds_queues: Bool {
  // This keeps room for the urgent samples. But it puts a patient one last, however long the lab
  // stands idle after it's loadable. It's also the one that tries without the short ones first.
  by_deadline       | :unlimited       | false             | false

  // This suits a crowded lab. The queue for an instrument can carry the latest loading ahead, and
  // hold up those that need no such instrument, so here they go first.
  by_latest_loading | :latest_loading  | true              | true

  // One refrigerator's queue can carry the latest loading far ahead too, but not the median.
  by_median_loading | :median_loading  | true              | false
}

fn first_draft(problem: Problem, effort: Effort) -> Draft {
  drafts = Strategy.all.map(strategy => draft_by(strategy, problem))
  var best = copy (drafts.min_by(it => it.score(problem)) else panic("there's a strategy"))
  place_waiting(edit best, problem, effort)
  best
}

// Takes the samples one by one, and puts each near the end of the sequence.
fn draft_by(strategy: Strategy, problem: Problem) -> Draft {
  samples = problem.samples
  var left = problem.newcomers.filter(sample => problem.has_room_for(sample))
  if strategy.short_first { left.sort_by(sample => samples[sample].measuring_time) }
  left.sort_by(sample => (samples[sample].deadline, problem.loadable_at[sample]))

  var current = Draft {}, work = 0
  while not left.is_empty() {
    end = current.sequence.size
    first = max(end - window, 0)
    next = find_next(strategy, problem, left, current.sequence[first..])
    current.insert(problem, left.remove(next), first, end, edit work)
  }

  current
}

// Returns a position in `left`, which has the most urgent first.
fn find_next(strategy: Strategy, problem: Problem, left: [Size], recent: [Timed]) -> Size {
  loadings = recent.map(timed => timed.venue.cycle().loaded_at).sorted()
  now = match strategy.horizon {
    :unlimited => return 0
    :latest_loading => loadings.last() else problem.home.start
    :median_loading => loadings.get(loadings.size / 2) else problem.home.start
  }

  booked = if strategy.heeds_queues { queue_ends(problem.home, recent) } else { Map() }
  left.find_min_by(sample => {
    var at = max(problem.loadable_at[sample], now)
    for kind in problem.samples[sample].instruments {
      if booked.get(kind) is some(until) { at = max(at, until) }
    }

    at
  }) else panic("some are left")
}

// For each kind of instrument, when the slowest refrigerator would have to be loaded to be cold
// just as the first of them comes free.
fn queue_ends(home: Lab, recent: [Timed]) -> Map<Tag, Minute> {
  var free_at = home.instruments.map(instrument => instrument.free_from)
  for timed in recent {
    for turn in timed.turns {
      for at in turn.instruments { free_at[at] = max(free_at[at], turn.end) }
    }
  }

  cooling = home.fridges.map(fridge => steps.time_to_cold(fridge)).max()
    else panic("a sample has room in some refrigerator")
  var ends = Map<Tag, Minute>()
  for at, instrument in home.instruments {
    edit end = ends.get_or_insert(instrument.kind, free_at[at] - cooling)
    end = min(end, free_at[at] - cooling)
  }

  ends
}

// Takes a few samples out and puts them back, over and over. Early on it accepts a slightly higher
// cost, to get past drafts that no one such change improves.
fn improve(take start: Draft, problem: Problem, effort: Effort) -> Draft {
  if start.sequence.is_empty() { return start }
  max_rounds = Int(effort) * rounds_per_sample * problem.newcomers.size
  max_work = work_limit(effort)
  var current = start, best = start, best_score = start.score(problem)
  var rng = random.new(1), work = 0

  // At first, a change may add half of what an average sample costs.
  first_allowance = F64(best_score.1) / F64(2 * start.sequence.sum(timed => timed.turns.size))
  for round in 0..max_rounds {
    if work >= max_work { break }
    progress = max(F64(round) / F64(max_rounds), F64(work) / F64(max_work))
    allowance = first_allowance * (1.0 - progress) * rng.float()
    changed = shake(current, problem, edit rng, edit work)
    (waiting_before, cost_before) = current.score(problem)
    (waiting, cost) = changed.score(problem)
    if (waiting, cost) < best_score {
      best = changed
      best_score = (waiting, cost)
    }

    is_as_good = waiting == waiting_before and F64(cost - cost_before) <= allowance
    if waiting < waiting_before or is_as_good { current = changed }
  }

  if best != start { place_waiting(edit best, problem, effort) }
  best
}

// Takes out some samples, and puts them and a few waiting ones into one stretch of the sequence,
// in a random order.
fn shake(take changed: Draft, problem: Problem, edit rng: random.Rng, edit work: Int) -> Draft {
  size = changed.sequence.size
  first = rng.below(max(size - window, 0) + 1)
  stretch = changed.sequence[first..min(first + window, size)]
  hopefuls = rng.sample(waiting_during(problem, changed.waiting, stretch), 2)
  var chosen = List<Size>()
  for _ in 0..rng.between(1, 3) {
    at = if rng.chance(0.1) { rng.below(size) } else { first + rng.below(stretch.size) }
    members = changed.sequence[at].members()
    if rng.chance(0.4) {
      chosen.extend(members)
    } else {
      chosen.push(members[rng.below(members.size)])
    }
  }

  var loose = changed.remove(problem, chosen, edit work)
  changed.waiting.retain(sample => not hopefuls.has(sample))
  loose.extend(hopefuls)
  rng.shuffle(edit loose)
  for sample in loose {
    end = changed.sequence.size
    changed.insert(problem, sample, min(first, end), min(first + window, end), edit work)
  }

  changed
}

// The waiting samples that are ready before a stretch of the sequence ends, and due after it
// begins.
fn waiting_during(problem: Problem, waiting: [Size], stretch: [Timed]) -> List<Size> {
  waiting.filter(at => {
    sample = problem.samples[at]
    stretch.any(timed => sample.ready <= timed.venue.cycle().unloaded_at)
      and stretch.any(timed => timed.venue.cycle().loaded_at <= sample.deadline)
  })
}

// Before a sample is left out, it's tried at every position from when it's ready until it's due.
// In a full lab each try times all the later groups again, so this has a limit on its work too.
fn place_waiting(edit current: Draft, problem: Problem, effort: Effort) {
  var work = 0
  for at in replace(edit current.waiting, []) {
    if work >= work_limit(effort) {
      current.waiting.push(at)
      continue
    }

    sample = problem.samples[at]
    end = current.sequence.size
    first =
      current.sequence.find_where(timed => sample.ready <= timed.venue.cycle().unloaded_at) else end
    last =
      current.sequence.find_last_where(timed => timed.venue.cycle().loaded_at <= sample.deadline)
    current.insert(problem, at, first, max(first, (last else -1) + 1), edit work)
  }
}
