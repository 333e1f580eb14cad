test "earlier requests move aside for a later one" {
  expect assign([[0, 1], [1, 2], [0]], 3) == [1, 2, 0]
}

test "no requests need no slots" { expect assign([], 0) == [] }

// Tries every slot for the first request, and so on for the rest.
fn can_serve(choices: [List<Size>], taken: [Size]) -> Bool {
  first = choices.first() else return true
  first.any(slot => not taken.has(slot) and can_serve(choices[1..], taken + [slot]))
}

test "a matching is found whenever there is one, for all four requests among four slots" {
  slots: List<Size> = [0, 1, 2, 3]
  for bits in 0..1 << 16 {
    choices =
      List.filled_by(4, request => slots.filter(slot => (bits >> (request * 4 + slot)) % 2 == 1))
    expect (assign(choices, 4) is not none) == can_serve(choices, [])
  }
}
