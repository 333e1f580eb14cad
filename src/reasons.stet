// Tells a researcher why a sample was left out, in terms of what they could change.
import ./clock
import ./lab { Fridge, Lab, Need, Sample, Sweep }
import ./room { Room }
import ./sequence { Batch }
import ./timing
import ./wiring
import ./words

// Returns at least one line for each refrigerator, unless the lab lacks the instruments.
pub fn explain(home: Lab, sample: Sample) -> List<Text> {
  claim home.fridges.is_empty() or not result.is_empty()

  var reasons = missing_instruments(home, sample)
  has_instruments = reasons.is_empty()
  empty = Room(home)
  for at, fridge in home.fridges {
    var found = shortcomings(fridge, sample)
    if found.is_empty() and has_instruments { found.push(lack_of_time(home, empty, at, sample)) }
    for reason in found { reasons.push("{fridge.name} {reason}") }
  }

  reasons
}

fn missing_instruments(home: Lab, sample: Sample) -> List<Text> {
  var reasons = List<Text>()
  for kind in sample.instruments {
    wanted = sample.instruments.count(other => other == kind)
    there = home.instruments.count(instrument => instrument.kind == kind)
    if there < wanted {
      count = wanted.with_noun("instrument", "instruments")
      reasons.push_unique("It needs {count} of the kind {kind.key}, and the lab has {there}")
    }
  }

  reasons
}

// What would keep the sample out of this refrigerator, however much time there was.
fn shortcomings(fridge: Fridge, sample: Sample) -> List<Text> {
  var found = List<Text>()
  choices = wiring.choices_for(fridge, sample)
  if choices.mounts.is_empty() {
    features = sample.mount_features.map(feature => feature.key).join(", ")
    also = if features.is_empty() { "" } else { " and has: {features}" }
    found.push("has no mount that's large enough{also}")
  }

  for at, choice in choices.needs {
    if choice.lines.size >= choice.count { continue }
    there = choice.lines.size.with_noun("line", "lines")
    found.push("has {there} to meet this need: {need_text(sample.lines[at])}")
  }

  if found.is_empty() and wiring.connect(fridge, [choices], [0]) is none {
    found.push("has lines for each need, but not for all of them at once")
  }

  ranges = [
    (Sweep.temperature, fridge.temperature_mk, sample.temperature_mk, "mK"),
    (Sweep.field, fridge.field_mt, sample.field_mt, "mT"),
  ]

  for (sweep, possible, wanted, unit) in ranges {
    if sample.sweeps.has(sweep) {
      if not possible.covers(wanted) { found.push("can't sweep {words.range(wanted, unit)}") }
    } else if possible.intersection(wanted) is none {
      found.push("can't hold {words.range(wanted, unit)}")
    }
  }

  if fridge.warm_time > sample.max_trapped {
    warm_up = clock.length_text(fridge.warm_time)
    limit = clock.length_text(sample.max_trapped)
    found.push("takes {warm_up} to warm, and the sample may be trapped for only {limit}")
  }

  found
}

fn need_text(need: Need) -> Text {
  var parts: List<Text> = ["{need.count} {need.kind.key}"]
  if need.band_ghz is some(band) { parts.push(words.range(band, "GHz")) }
  if need.attenuation_db is some(loss) { parts.push(words.range(loss, "dB")) }
  if need.current_ma is some(current) { parts.push(words.amount(current, "mA")) }
  for feature in need.features { parts.push(feature.key) }
  parts.join(", ")
}

// This is for a refrigerator that suits the sample.
fn lack_of_time(home: Lab, empty: Room, fridge: Size, sample: Sample) -> Text {
  unhurried = Sample { ..sample, deadline: clock.last_minute }
  alone = timing.time_batch(home, empty, [unhurried], [], Batch { fridge, members: [0] })
    else return "couldn't finish it before the year 10000"
  end = alone.turns[0].end
  if end > sample.deadline {
    "couldn't finish it until {clock.text(end)}, even with the lab to itself"
  } else {
    "could take it, but no room was found among the other samples before its deadline"
  }
}
