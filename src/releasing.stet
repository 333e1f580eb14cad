// Lets samples give up their places in a saved plan, so that they're planned like newcomers.
import unicode
import ./input { Invalid }
import ./lab { Sample }
import ./saved { Place, Saved }

// Returns the plan without the named samples' places. `earlier` is as of the lab's start, and
// `listed` has all the samples in today's files, even those that are done.
pub fn release(earlier: Saved, listed: [Sample], names: [Text]) -> Saved {
  // Just the named samples give up their places, and all else is as it was.
  claim if succeeds {
    result
      == Saved { ..earlier, places: earlier.places.filter(place => not is_named(place, names)) }
  }

  // Whatever is named, nobody is taken out of a refrigerator that has been loaded.
  claim if succeeds {
    every place in earlier.places {
      if place.loaded_at < earlier.start { result.places.has(place) }
    }
  }

  claim succeeds == names.all(name => can_release(earlier, listed, name))

  known = Set.of(listed.map(sample => unicode.name_key(sample.name)))
  under_way = earlier.places.filter(place => place.loaded_at < earlier.start)
  inside = Set.of(under_way.map(place => unicode.name_key(place.name)))
  prove every place in earlier.places {
    if place.loaded_at < earlier.start { inside.has(unicode.name_key(place.name)) }
  }

  for at, name in names {
    invariant every passed in names[..at] { can_release(earlier, listed, passed) }

    key = unicode.name_key(name)
    if not known.has(key) { fail refusal(name, "it isn't in the sample files") }
    if earlier.is_done(name) { fail refusal(name, "it's done") }
    if inside.has(key) { fail refusal(name, "its cooldown is under way") }
  }

  released = Set.of(names.map(name => unicode.name_key(name)))
  places = earlier.places.filter(place => not released.has(unicode.name_key(place.name)))
  Saved { ..earlier, places }
}

fn refusal(name: Str, reason: Str) -> Invalid {
  Invalid { message: "{name} can't be released, since {reason}" }
}

spec fn is_same_name(a: Str, b: Str) -> Bool { unicode.name_key(a) == unicode.name_key(b) }

spec fn is_named(place: Place, names: [Text]) -> Bool {
  names.any(name => is_same_name(name, place.name))
}

spec fn can_release(earlier: Saved, listed: [Sample], name: Str) -> Bool {
  listed.any(sample => is_same_name(sample.name, name))
    and not earlier.is_done(name)
    and not earlier.places.any(
      place => is_same_name(place.name, name) and place.loaded_at < earlier.start
    )
}
