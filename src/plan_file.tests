import ./saved { a_saved_plan }

test "a saved plan reads back, unless it's cut short or any byte is changed" {
  file = encode(a_saved_plan()).into_bytes()
  expect decode(file) == a_saved_plan()
  for at in 0..file.size {
    var changed = copy file
    changed[at] ^= 1
    expect decode(changed) is none and decode(file[..at]) is none
  }
}
