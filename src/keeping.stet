// Decides which places of a saved plan still stand under today's files.
import unicode
import ./clock { Minute }
import ./fingerprints
import ./input { Invalid }
import ./lab { Fridge, Lab, Name, Sample }
import ./matching
import ./plan { Cooldown, Cycle, Held, Kept, Turn, Unloading, Wire }
import ./rules
import ./saved { Connection, Place, Saved }
import ./steps { Step }
import ./wiring { Choices }

// Where each name is in one of today's lists.
data Names { positions: Map<Text, Size> }

fn Names.of(names: [Name]) -> Names {
  var positions = Map<Text, Size>()
  for at, name in names { positions[unicode.name_key(name)] = at }
  Names { positions }
}

fn Names.find(self, name: Str) -> Size? { try @positions.get(unicode.name_key(name)) }

// `mounts` and `lines` are by refrigerator.
data LabNames { fridges: Names, instruments: Names, mounts: List<Names>, lines: List<Names> }

fn LabNames.of(home: Lab) -> LabNames {
  LabNames {
    fridges: Names.of(home.fridges.map(fridge => fridge.name)),
    instruments: Names.of(home.instruments.map(instrument => instrument.name)),
    mounts: home.fridges.map(fridge => Names.of(fridge.mounts.map(mount => mount.name))),
    lines: home.fridges.map(fridge => Names.of(fridge.lines.map(line => line.name))),
  }
}

// Why a place doesn't stand.
table Obstacle | text: Str {
  no_sample    | "it isn't in the sample files"
  no_fridge    | "the lab has no such refrigerator"
  instruments  | "its instruments are gone, or aren't what it asks for"
  mount        | "its mount is gone, or doesn't suit it"
  lines        | "its lines are gone, or aren't what it asks for"
  rule         | "its times or conditions there would break a rule under these files"
}

fn refusal(place: Place, obstacle: Obstacle) -> Invalid {
  Invalid { message: "{place.name} is inside {place.fridge}, but {obstacle.text}" }
}

// A place, by the positions in today's lists, with the times that its steps were saved with.
data Member {
  cycle: Cycle,
  turn: Turn,
  held: Held,
  choices: Choices,
  cooling_at: Minute?,
  adjusting_at: Minute?,
}

// A saved cooldown, with those that have kept their places in it so far.
data Standing { members: List<Member>, cooldown: Cooldown }

// `earlier` is as of the lab's start, and none of `samples` is done.
pub fn carry_over(earlier: Saved, home: Lab, samples: [Sample]) -> Kept {
  names = LabNames.of(home)
  var kept = Kept {}, standing = Map<(Size, Minute), Standing>()
  for name, at in earlier.emptied_at {
    kept.done.push(Unloading { fridge: names.fridges.find(name) else continue, at })
  }

  for (sample, place) in by_priority(earlier, samples) {
    admit(
      edit standing,
      home,
      samples,
      kept,
      look_up(home, names, samples, sample, place),
    ) catch e {
      if place.loaded_at < home.start { fail refusal(place, e) }
    }
  }

  for _, it in standing {
    if it.cooldown.cycle.loaded_at < home.start {
      check_steps(home, samples, it)
      kept.under_way.push(it.cooldown)
    } else {
      kept.promised.push(it.cooldown)
    }

    for member in it.members {
      if not it.cooldown.stays.any(
        stay => stay.turn == member.turn and stay.held() == member.held
      ) {
        kept.rewired[member.turn.sample] = member.held
      }
    }
  }

  kept
}

// The calendar begins at the lab's start. So this fails if a step that nobody has done yet would
// now come before that.
fn check_steps(home: Lab, samples: [Sample], under_way: Standing) {
  cooldown = under_way.cooldown
  fridge = home.fridges[cooldown.cycle.fridge]
  adjustments = steps.adjustments(fridge, samples, cooldown)
  for member in under_way.members.sorted_by(member => member.turn.start) {
    check_step(home, fridge, steps.cooling(fridge, cooldown.cycle), member.cooling_at)
    if adjustments.get(member.turn.start) is some(step) {
      check_step(home, fridge, step, member.adjusting_at)
    }
  }
}

fn check_step(home: Lab, fridge: Fridge, step: Step, saved_at: Minute?) {
  if saved_at is some(due) and step.at < home.start <= due {
    fail Invalid {
      message: "{fridge.name}'s step \"{step.text}\" is due at {clock.text(due)}, and these files"
        + " would move it to before start. Make the correction once the step is past",
    }
  }
}

// Pairs each place with its sample, unless that's withdrawn. Of two that clash, the second gives
// way.
fn by_priority(earlier: Saved, samples: [Sample]) -> List<(Size, Place)> {
  names = Names.of(samples.map(sample => sample.name))
  var ranked = List<(Bool, Bool, Size, Size)>()
  for at, place in earlier.places {
    is_promised = place.loaded_at >= earlier.start
    if names.find(place.name) is some(sample) {
      is_edited = fingerprints.of(samples[sample]) != place.fingerprint
      ranked.push((is_promised, is_edited, sample, at))
    } else if not is_promised {
      fail refusal(place, :no_sample)
    }
  }

  ranked.sorted().map(((_, _, sample, at)) => (sample, earlier.places[at]))
}

fn look_up(home: Lab, names: LabNames, samples: [Sample], at: Size, place: Place) -> Member {
  sample = samples[at]
  fridge = names.fridges.find(place.fridge) else fail Obstacle.no_fridge
  instruments = held_instruments(home, names.instruments, sample, place.instruments)
    else fail Obstacle.instruments
  choices = wiring.choices_for(home.fridges[fridge], sample)
  var held = Held {
    wires: held_wires(home.fridges[fridge], names.lines[fridge], sample, place.connections),
  }

  if names.mounts[fridge].find(place.mount) is some(mount) and choices.mounts.has(mount) {
    held.mount = mount
  }

  Member {
    cycle: Cycle {
      fridge,
      loaded_at: place.loaded_at,
      warming_at: place.end,
      unloaded_at: place.unloaded_at,
    },
    turn: Turn {
      sample: at,
      start: place.start,
      end: place.end,
      conditions: place.conditions,
      instruments,
    },
    held,
    choices,
    cooling_at: place.cooling_at,
    adjusting_at: place.adjusting_at,
  }
}

// Returns the instruments that a sample had, in the order that it asks for them now.
fn held_instruments(home: Lab, names: Names, sample: Sample, had: [Name]) -> List<Size>? {
  if had.size != sample.instruments.size { return none }
  found = had.filter_map(name => names.find(name))
  requests = sample.instruments.map(kind => found.filter(at => home.instruments[at].kind == kind))
  matching.assign(requests, home.instruments.size)
}

// Returns the lines that a sample had, if they serve its needs now. Those may have been reordered,
// so a line stays with its port's label.
fn held_wires(fridge: Fridge, names: Names, sample: Sample, had: [Connection]) -> List<Wire>? {
  var lines = List<Size>()
  for connection in had { lines.push(try names.find(connection.line)) }
  labels = had.map(connection => label(connection.port))

  // A port with no label, or a new one, looks first at the lines that no label has a claim on.
  ports = sample.lines.map(need => label(need.port))
  positions = List<Size>
    .filled_by(had.size, at => at)
    .sorted_by(at => had[at].port is not none and ports.has(labels[at]))

  var needs = List<Size>(), requests = List<List<Size>>()
  for at, need in sample.lines {
    if need.count > had.size - needs.size { return none }
    suitable = positions.filter(it => fridge.lines[lines[it]].meets(need))
    for _ in 0..need.count {
      has_claim = need.port is not none
        and needs.count(it => ports[it] == ports[at]) < labels.count(it => it == ports[at])
      requests.push(suitable.filter(it => labels[it] == ports[at] or not has_claim))
      needs.push(at)
    }
  }

  if needs.size != had.size { return none }
  chosen = try matching.assign(requests, had.size)
  List.filled_by(needs.size, at => Wire { need: needs[at], line: lines[chosen[at]] })
}

fn label(port: Name?) -> Text { unicode.name_key(port else "") }

// Adds a member to its cooldown, or fails if that would break a rule.
fn admit(
  edit standing: Map<(Size, Minute), Standing>,
  home: Lab,
  samples: [Sample],
  kept: Kept,
  member: Member,
) {
  cycle = member.cycle
  if cycle.loaded_at < home.start {
    if member.held.mount is none { fail Obstacle.mount }
    if member.held.wires is none { fail Obstacle.lines }
  } else if not rules.is_ahead(home, kept, cycle) {
    fail Obstacle.rule
  }

  key = (cycle.fridge, cycle.loaded_at)
  var members: List<Member> = copy standing.get(key)?.members else []
  members.push(member)
  hookups = wiring.reconnect(
    home.fridges[cycle.fridge],
    members.map(it => it.choices),
    members.map(it => it.held),
  ) else fail Obstacle.rule
  cooldown = Cooldown.of(cycle, members.map(it => it.turn), hookups)
  if not rules.hold_within(home, samples, cooldown) { fail Obstacle.rule }

  // No turn has changed, so cooldowns can only have come to clash through longer openings.
  for other_key, other in standing {
    if other_key == key or other.cooldown.cycle.fridge != cycle.fridge { continue }
    if not rules.hold_between(home, cooldown, other.cooldown) { fail Obstacle.rule }
  }

  standing[key] = Standing { members, cooldown }
}
