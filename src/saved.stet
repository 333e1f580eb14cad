// What one run remembers for the next: each sample's place, and which samples are done. It goes by
// names, since the files may change meanwhile.
import unicode
import ./clock { Minute }
import ./fingerprints
import ./input { Invalid }
import ./lab { Lab, Name, Sample }
import ./plan { Conditions, Cycle, Plan, Stay }
import ./steps { Step }

// A line, and the label of the port that it goes to.
pub data Connection { line: Name, port: Name? }

// All that a plan gives one sample. Those with the same refrigerator and loading share a cooldown.
// plan_file.stet writes it just as it is, so these fields are part of the file's format.
pub data Place {
  name: Name,
  owner: Name?,
  fingerprint: Text,
  fridge: Name,
  loaded_at: Minute,
  unloaded_at: Minute,
  start: Minute,
  end: Minute,
  conditions: Conditions,
  instruments: List<Name>,
  mount: Name,
  connections: List<Connection>,

  // When the calendar had "Start cooling", and any "Go to" for this turn. Older plans have neither.
  cooling_at: Minute? = none,
  adjusting_at: Minute? = none,
}

// A sample that has been unloaded, with the fingerprint that its place had. That's unknown if an
// older release marked it as done.
pub data Done { fingerprint: Text? }

pub data Saved {
  start: Minute,
  places: List<Place> = [],  // in the order of the sample files

  // These go by unicode.name_key.
  done: Map<Text, Done> = Map(),          // every sample that has ever been unloaded
  emptied_at: Map<Text, Minute> = Map(),  // each refrigerator's last unloading
}

// Moves on to a later start. A sample is done if its unloading began before that.
pub fn Saved.advance(edit self, start: Minute) {
  claim @start == start and @places == (old @places).filter(place => place.unloaded_at >= start)
  claim every place in old @places {
    if place.unloaded_at < start {
      @is_done(place.name) and @done.get(unicode.name_key(place.name))?.fingerprint is not none
    }
  }

  // No mark is forgotten, and each new or changed one is from a done place of that name.
  claim every name, _ in old @done { @done.has(name) }
  claim every name, mark in @done {
    (old @done).get(name) == mark or (old @places).any(place => {
      place.unloaded_at < start
        and unicode.name_key(place.name) == name
        and mark.fingerprint == place.fingerprint
    })
  }

  for place in @places {
    if place.unloaded_at >= start { continue }
    @done[unicode.name_key(place.name)] = Done { fingerprint: place.fingerprint }
    edit last = @emptied_at.get_or_insert(unicode.name_key(place.fridge), place.unloaded_at)
    last = max(last, place.unloaded_at)
  }

  @places.retain(place => place.unloaded_at >= start)
  @start = start
}

pub fn Saved.is_done(self, name: Str) -> Bool { @done.has(unicode.name_key(name)) }

// Returns the samples that aren't done. It fails if a done sample's name is on a different entry,
// which would never be measured.
pub fn Saved.not_done(self, listed: [Sample]) -> List<Sample> {
  claim if succeeds { result == listed.filter(sample => not @is_done(sample.name)) }
  claim succeeds == listed.all(sample => {
    known = @done.get(unicode.name_key(sample.name))?.fingerprint
    known is none or known == fingerprints.of(sample)
  })

  for sample in listed {
    measured = @done.get(unicode.name_key(sample.name))?.fingerprint else continue
    if fingerprints.of(sample) != measured {
      fail Invalid {
        message: "{sample.name} is done, but its entry has changed since it was planned."
          + " Delete the entry, or give it a new name",
      }
    }
  }

  listed.filter(sample => not @is_done(sample.name))
}

// `earlier` is the plan that this one follows, as of the lab's start.
pub fn of(home: Lab, samples: [Sample], plan: Plan, earlier: Saved) -> Saved {
  claim result.done == earlier.done

  var places = List<Place?>.filled(samples.size, none)
  for cooldown in plan.cooldowns {
    cycle = cooldown.cycle
    adjustments = steps.adjustments(home.fridges[cycle.fridge], samples, cooldown)
    for stay in cooldown.stays {
      turn = stay.turn
      places[turn.sample] =
        place_of(home, samples[turn.sample], cycle, stay, adjustments.get(turn.start))
    }
  }

  Saved { ..earlier, places: places.filter_map(place => place) }
}

fn place_of(home: Lab, sample: Sample, cycle: Cycle, stay: Stay, adjustment: read Step?) -> Place {
  fridge = home.fridges[cycle.fridge]
  Place {
    name: sample.name,
    owner: sample.owner,
    fingerprint: fingerprints.of(sample),
    fridge: fridge.name,
    loaded_at: cycle.loaded_at,
    unloaded_at: cycle.unloaded_at,
    start: stay.turn.start,
    end: stay.turn.end,
    conditions: stay.turn.conditions,
    instruments: stay.turn.instruments.map(at => home.instruments[at].name),
    mount: fridge.mounts[stay.hookup.mount].name,
    connections: stay.hookup.wires.map(wire => Connection {
      line: fridge.lines[wire.line].name,
      port: sample.lines[wire.need].port,
    }),
    cooling_at: steps.cooling(fridge, cycle).at,
    adjusting_at: adjustment?.at,
  }
}
