// The file that --save writes and --keep reads.
import json
import xxh
import ./saved { Saved }

const checksum_size = 16

fn checksum(bytes: [u8]) -> Text { xxh.xxh64(bytes).hex(checksum_size) }

const title = "cooldowns plan "

fn heading_for(body: [u8]) -> Text { "{title}{checksum(body)}" }

// The file has a line with a checksum, and then a line of JSON.
pub fn encode(plan: Saved) -> Text {
  body = "{json.encode(plan)}\n"
  "{heading_for(body)}\n{body}"
}

// How much of a file it takes to tell whether it begins like a saved plan.
pub const beginning_size = title.size + checksum_size + 2

// Somebody's notes might have the same title. So that has to be followed by the checksum, as far as
// the file goes, or by the start of the JSON if the checksum is what's damaged.
pub fn begins_like_a_plan(source: [u8]) -> Bool {
  rest = source.first_items(beginning_size).strip_prefix(title) else return false
  rest.first_items(checksum_size).all(byte => byte.to_digit(16) is not none)
    or rest.contains("\n\{")
}

// Returns none if the file is damaged.
pub fn decode(source: [u8]) -> Saved? {
  (heading, some(body)) = source.cut('\n') else return none
  if heading != heading_for(body).bytes { return none }
  json.decode_saved<Saved>(body) catch _ { return none }
}
