// The calendar: all that happens in the lab, day by day.
import ./clock { Minute }
import ./lab { Lab, Sample }
import ./openings { Opening }
import ./plan { Cooldown, Plan }
import ./steps { Step }
import ./words

// Events of the same minute are listed in this order, so that things are given up before they're
// taken again.
type Kind = finish | warm | open | cool | cold | adjust | start

data Event { at: Minute, kind: Kind, fridge: Size, text: Text }

pub fn render(home: Lab, samples: [Sample], plan: Plan) -> Text {
  var events = List<Event>()
  for at, opening in openings.list(plan, home.start) {
    events.push(opening_event(samples, plan, opening, at + 1))
  }

  for cooldown in plan.cooldowns { events.append(cooldown_events(home, samples, cooldown)) }
  events.retain(event => event.at >= home.start)
  events.sort_by(event => (event.at, Int(event.kind), event.fridge))

  rows: List<List<Text>> =
    events.map(event => [clock.time_text(event.at), home.fridges[event.fridge].name, event.text])
  var out = "CALENDAR\n", today = ""
  for at, line in words.columns(rows) {
    date = clock.date_text(events[at].at)
    if date != today { out.add("\n{date}\n") }
    today = date
    out.add("  {line}\n")
  }

  out
}

fn opening_event(samples: [Sample], plan: Plan, opening: Opening, number: Int) -> Event {
  var jobs = List<Text>()
  if opening.unloads is some(at) { jobs.push("take out {names(samples, plan.cooldowns[at])}") }
  if opening.loads is some(at) { jobs.push("put in {names(samples, plan.cooldowns[at])}") }
  text = "Opening {number}: {jobs.join("; ")}"
  Event { at: opening.at, kind: :open, fridge: opening.fridge, text }
}

fn names(samples: [Sample], cooldown: Cooldown) -> Text {
  cooldown.stays.map(stay => samples[stay.turn.sample].name[..]).join(", ")
}

fn cooldown_events(home: Lab, samples: [Sample], cooldown: Cooldown) -> List<Event> {
  cycle = cooldown.cycle
  fridge = home.fridges[cycle.fridge]
  var found: List<(Kind, Step)> = [
    (:cool, steps.cooling(fridge, cycle)),
    (:cold, steps.cold(fridge, cycle)),
    (:warm, steps.warming(fridge, samples, cooldown)),
  ]

  for _, step in steps.adjustments(fridge, samples, cooldown) { found.push((:adjust, step)) }
  for turn in cooldown.turns() {
    sample = samples[turn.sample]
    instruments = turn.instruments.map(at => home.instruments[at].name[..]).join(", ")
    using = if instruments.is_empty() { "" } else { ", on {instruments}" }
    conditions = words.turn_conditions(sample, turn.conditions)
    found.push(
      (:start, Step { at: turn.start, text: "Start {sample.name} at {conditions}{using}" })
    )
    found.push((:finish, Step { at: turn.end, text: "Finish {sample.name}" }))
  }

  found.map(((kind, step)) => Event { at: step.at, kind, fridge: cycle.fridge, text: step.text })
}
