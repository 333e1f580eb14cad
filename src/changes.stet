// What has become of each sample since the plan was saved.
import unicode
import ./lab { Sample }
import ./saved { Place, Saved }
import ./words

type Change = new | moved | dropped | done

// Returns the lines of the section CHANGES. Both plans are as of the lab's start, and `listed` has
// all the samples in today's files, even those that are done.
pub fn list(earlier: Saved, latest: Saved, listed: [Sample]) -> List<Text> {
  before = by_name(earlier)
  after = by_name(latest)
  var lines = List<Text>(), seen = Set<Text>()
  for sample in listed {
    key = unicode.name_key(sample.name)
    change: Change? = if earlier.is_done(sample.name) {
      :done
    } else {
      compare(before.get(key), after.get(key))
    }

    if change is some(it) { lines.push("{words.name_and_owner(sample)}: {it.name}") }
    seen.add(key)
  }

  for key, place in before {
    if not seen.has(key) {
      lines.push("{words.with_owner(place.name, place.owner)}: withdrawn")
    }
  }

  lines
}

fn by_name(plan: Saved) -> Map<Text, Place> {
  Map.of(plan.places, place => (unicode.name_key(place.name), place))
}

fn compare(before: read Place?, after: read Place?) -> Change? {
  was = before else return after.map(_ => Change.new)
  now = after else return :dropped
  is_same = unicode.name_key(was.fridge) == unicode.name_key(now.fridge)
    and (was.loaded_at, was.unloaded_at) == (now.loaded_at, now.unloaded_at)
    and (was.start, was.end) == (now.start, now.end)
  if is_same { none } else { :moved }
}
