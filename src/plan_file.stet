// The file that --save writes and --keep reads.
import json { Json }
import xxh
import ./clock { Minute }
import ./saved { Done, Place, Saved }

// A plan as the file has it. The done samples' fingerprints came later than their names, and so are
// in a field of their own, which older files lack.
data Stored {
  start: Minute,
  places: List<Place> = [],
  done: Set<Text> = Set(),
  emptied_at: Map<Text, Minute> = Map(),
  done_as: Map<Text, Text> = Map(),
}

Stored is Json { is_saved = true }

fn Stored.of(plan: Saved) -> Stored {
  claim every name: Text { result.done.has(name) == plan.done.has(name) }
  claim every name: Text { result.done_as.get(name) == plan.done.get(name)?.fingerprint }

  var stored = Stored { start: plan.start, places: plan.places, emptied_at: plan.emptied_at }
  for name, mark in plan.done {
    stored.done.add(name)
    if mark.fingerprint is some(known) { stored.done_as[name] = known }
  }

  stored
}

fn Stored.into_plan(take self) -> Saved {
  claim every name: Text { result.done.has(name) == @done.has(name) }
  claim every name in @done { result.done.get(name)?.fingerprint == @done_as.get(name) }

  var done = Map<Text, Done>()
  for name in @done { done[name] = Done { fingerprint: @done_as.get(name) } }
  Saved { start: @start, places: take @places, done, emptied_at: take @emptied_at }
}

const checksum_size = 16

fn checksum(bytes: [u8]) -> Text { xxh.xxh64(bytes).hex(checksum_size) }

const title = "cooldowns plan "

fn heading_for(body: [u8]) -> Text { "{title}{checksum(body)}" }

// The file has a line with a checksum, and then a line of JSON.
pub fn encode(plan: Saved) -> Text {
  body = "{json.encode(Stored.of(plan))}\n"
  "{heading_for(body)}\n{body}"
}

// How much of a file it takes to tell whether it begins like a saved plan.
pub const beginning_size = title.size + checksum_size + 2

// Somebody's notes might have the same title. So that has to be followed by the checksum, as far as
// the file goes, or by the start of the JSON if the checksum is what's damaged.
pub fn begins_like_a_plan(source: [u8]) -> Bool {
  rest = source.first_items(beginning_size).strip_prefix(title) else return false
  rest.first_items(checksum_size).all(byte => byte.to_digit(16) is not none)
    or rest.contains("\n\{")
}

// Returns none if the file is damaged.
pub fn decode(source: [u8]) -> Saved? {
  (heading, some(body)) = source.cut('\n') else return none
  if heading != heading_for(body).bytes { return none }
  stored = json.decode_saved<Stored>(body) catch _ { return none }
  stored.into_plan()
}
