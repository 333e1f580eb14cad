// Lets samples give up their places in a saved plan, so that they're planned like newcomers.
import unicode
import ./input { Invalid }
import ./lab { Sample }
import ./saved { Saved }

// Returns the plan without the named samples' places. `earlier` is as of the lab's start, and
// `listed` has all the samples in today's files, even those that are done.
pub fn release(earlier: Saved, listed: [Sample], names: [Text]) -> Saved {
  known = Set.of(listed.map(sample => unicode.name_key(sample.name)))
  under_way = earlier.places.filter(place => place.loaded_at < earlier.start)
  inside = Set.of(under_way.map(place => unicode.name_key(place.name)))
  for name in names {
    key = unicode.name_key(name)
    if not known.has(key) { fail refusal(name, "it isn't in the sample files") }
    if earlier.is_done(name) { fail refusal(name, "it's done") }
    if inside.has(key) { fail refusal(name, "its cooldown is under way") }
  }

  released = Set.of(names.map(name => unicode.name_key(name)))
  places = earlier.places.filter(place => not released.has(unicode.name_key(place.name)))
  Saved { ..earlier, places }
}

fn refusal(name: Str, reason: Str) -> Invalid {
  Invalid { message: "{name} can't be released, since {reason}" }
}
