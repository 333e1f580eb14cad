// Puts the printed plan together.
import ./calendar
import ./checklists
import ./clock
import ./lab { Lab, Sample }
import ./plan { Cooldown, Kept, Plan }
import ./reasons
import ./rules
import ./words

pub fn render(
  home: Lab,
  samples: [Sample],
  plan: Plan,
  kept: Kept = Kept {},
  changes: [Text] = [],
) -> Text {
  proved require rules.hold(home, samples, plan, kept)

  planned = samples.size - plan.left_out.size
  total = samples.size.with_noun("sample", "samples")
  cooldowns = plan.cooldowns.size.with_noun("cooldown", "cooldowns")
  var sections: List<Text> = ["Planned {planned.with_commas()} of {total}, in {cooldowns}.\n"]
  if not plan.left_out.is_empty() {
    sections.push("LEFT OUT\n")
    for at in plan.left_out { sections.push(refusal(home, samples[at])) }
  }

  if not changes.is_empty() { sections.push("CHANGES\n\n{changes.join("\n")}\n") }
  if not plan.cooldowns.is_empty() {
    sections.push("COOLDOWNS\n")
    for cooldown in plan.cooldowns {
      sections.push(summary(home, samples, cooldown, kept.under_way.has(cooldown)))
    }

    sections.push(calendar.render(home, samples, plan))
    sections.push(checklists.render(home, samples, plan))
  }

  sections.join("\n")
}

fn refusal(home: Lab, sample: Sample) -> Text {
  var out = "{words.name_and_owner(sample)}, due {clock.text(sample.deadline)}\n"
  for reason in reasons.explain(home, sample) { out.add("  {reason}\n") }
  out
}

fn summary(home: Lab, samples: [Sample], cooldown: Cooldown, is_under_way: Bool) -> Text {
  cycle = cooldown.cycle
  var rows: List<List<Text>> = [["Sample", "Finishes", "Deadline", "Trapped"]]
  for stay in cooldown.stays {
    sample = samples[stay.turn.sample]
    trapped = clock.length_text(cycle.unloaded_at - stay.turn.end)
    rows.push([
      words.name_and_owner(sample),
      clock.text(stay.turn.end),
      clock.text(sample.deadline),
      "{trapped} (limit {clock.length_text(sample.max_trapped)})",
    ])
  }

  name = home.fridges[cycle.fridge].name
  note = if is_under_way { ", under way" } else { "" }
  var out = "{name}, {clock.text(cycle.loaded_at)} to {clock.text(cycle.unloaded_at)}{note}\n"
  for line in words.columns(rows) { out.add("  {line}\n") }
  out
}
