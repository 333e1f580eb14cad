import ./saved { a_saved_plan }

test "a saved plan reads back, unless it's cut short or any byte is changed" {
  file = encode(a_saved_plan()).into_bytes()
  expect decode(file) == a_saved_plan()
  for at in 0..file.size {
    var changed = copy file
    changed[at] ^= 1
    expect decode(changed) is none and decode(file[..at]) is none
  }
}

test "done samples keep their order in the file, whether or not their fingerprints are known" {
  done: Map<Text, Done> = Map.of_pairs([
    ("old", Done { fingerprint: none }),
    ("qubit", Done { fingerprint: "1" }),
    ("film", Done { fingerprint: "2" }),
  ])

  file = encode(Saved { start: 0, done })
  expect file.ends_with(
    `"done":["old","qubit","film"],"emptied_at":{},"done_as":{"qubit":"1","film":"2"}}` + "\n"
  )
  expect encode(decode(file) else panic("it was just written")) == file
}

test "any plan reads back" (plan: Saved) { expect decode(encode(plan)) == plan }
