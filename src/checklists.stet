// What to unplug, take out, put in and plug in at each opening.
import unicode
import ./clock
import ./lab { Fridge, Lab, Line, Sample }
import ./openings { Opening }
import ./plan { Hookup, Plan, Stay }
import ./steps
import ./words

pub fn render(home: Lab, samples: [Sample], plan: Plan) -> Text {
  var out = "CHECKLISTS\n"
  for at, opening in openings.list(plan, home.start) {
    out.add("\n{checklist(home, samples, plan, opening, at + 1)}")
  }

  out
}

fn checklist(home: Lab, samples: [Sample], plan: Plan, opening: Opening, number: Int) -> Text {
  fridge = home.fridges[opening.fridge]
  var out = "Opening {number}: {fridge.name}, {clock.text(opening.at)}\n"
  out.add("  [ ] Check that {fridge.name} is warm, and open it\n")

  // Everything comes out first, since the new samples may need the same mounts and lines.
  if opening.unloads is some(at) {
    for stay in plan.cooldowns[at].stays { out.add(unloading(fridge, samples, stay)) }
  }

  if opening.loads is some(at) {
    for stay in plan.cooldowns[at].stays { out.add(loading(fridge, samples, stay)) }
    cooling = steps.cooling(fridge, plan.cooldowns[at].cycle)
    out.add("  [ ] Close {fridge.name}, and start cooling at {clock.text(cooling.at)}\n")
  } else {
    out.add("  [ ] Close {fridge.name}, and leave it warm\n")
  }

  out
}

fn unloading(fridge: Fridge, samples: [Sample], stay: Stay) -> Text {
  sample = samples[stay.turn.sample]
  var out = "  Take out {words.name_and_owner(sample)}\n"
  ports = port_names(sample, stay.hookup)
  for at, wire in stay.hookup.wires {
    out.add("    [ ] Disconnect {fridge.lines[wire.line].name} from {ports[at]}\n")
  }

  out.add("    [ ] Remove from {fridge.mounts[stay.hookup.mount].name}\n")
  out
}

fn loading(fridge: Fridge, samples: [Sample], stay: Stay) -> Text {
  sample = samples[stay.turn.sample]
  ports = port_names(sample, stay.hookup)
  var rows = List<List<Text>>()
  for at, wire in stay.hookup.wires {
    line = fridge.lines[wire.line]
    rows.push(["Connect {line.name} to {ports[at]}", "({ratings(line)})"])
  }

  var out = "  Put in {words.name_and_owner(sample)}\n"
  out.add("    [ ] Mount on {fridge.mounts[stay.hookup.mount].name}\n")
  for row in words.columns(rows) { out.add("    [ ] {row}\n") }
  out
}

// Names the place on the sample where each wire goes. Places whose names read alike are numbered,
// in the order that the sample's file lists them, skipping any number that would give another
// place's name.
fn port_names(sample: Sample, hookup: Hookup) -> List<Text> {
  names = hookup.wires.map(wire => {
    need = sample.lines[wire.need]
    if need.port is some(port) { unicode.trim(port) } else { need.kind.key[..] }
  })

  keys = names.map(name => unicode.name_key(name))
  var ports = List<Text>(), last_numbers = Map<Text, Int>()
  for at, name in names {
    key = keys[at]
    if keys.count(other => other == key) == 1 {
      ports.push(name)
      continue
    }

    edit number = last_numbers.get_or_insert(key, 0)
    number += 1
    while keys.has("{key} {number}") { number += 1 }
    ports.push("{name} {number}")
  }

  ports
}

fn ratings(line: Line) -> Text {
  var parts: List<Text> = [line.kind.key]
  if line.band_ghz is some(band) { parts.push(words.range(band, "GHz")) }
  if line.attenuation_db is some(loss) { parts.push(words.amount(loss, "dB")) }
  if line.max_current_ma is some(most) { parts.push("up to {words.amount(most, "mA")}") }
  for feature in line.features { parts.push(feature.key) }
  parts.join(", ")
}
