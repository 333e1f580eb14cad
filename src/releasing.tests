import ./fixtures { a_lab, a_sample, hour }
import ./search

// Zoë's cooldown is from hour 0 to 46. Film and dot share one much later, and late is left out.
fn samples() -> List<Sample> {
  [
    Sample { ..a_sample("Zoë", 10), deadline: 34 * hour },
    Sample { ..a_sample("film", 10), ready: 200 * hour },
    Sample { ..a_sample("dot", 10), ready: 200 * hour },
    Sample { ..a_sample("late", 10), deadline: 0 },
  ]
}

// Returns the names of those that still have places, or else the complaint.
fn holders(names: [Text], start: Int = 0, listed: [Sample] = samples()) -> Text {
  plan = search.make_plan(a_lab(), samples())
  var earlier = saved.of(a_lab(), samples(), plan, Saved { start: 0 })
  earlier.advance(start)
  rest = release(earlier, listed, names) catch e { return e.message }
  rest.places.map(place => place.name[..]).join(" ")
}

test "just the named samples give up their places, apart from case and repeats" {
  expect holders([]) == "Zoë film dot"
  expect holders(["film"]) == "Zoë dot"
  expect holders(["dot", "ZOË", "Dot"]) == "film"
}

test "naming a sample that has no saved place changes nothing" {
  expect holders(["late"]) == "Zoë film dot"
  expect holders(["new"], listed: samples() + [a_sample("new", 10)]) == "Zoë film dot"
}

test "a name has to be in today's files, even if it's in the saved plan" {
  expect holders(["dot", "flim", "x"])
    == "flim can't be released, since it isn't in the sample files"
  expect holders(["dot"], listed: samples()[..2])
    == "dot can't be released, since it isn't in the sample files"
}

test "a sample can be released until its loading has begun" {
  expect holders(["zoë"], start: 0) == "film dot"
  expect holders(["zoë"], start: each(1, 46 * hour))
    == "zoë can't be released, since its cooldown is under way"
  expect holders(["zoë"], start: 46 * hour + 1) == "zoë can't be released, since it's done"
  expect holders(["film"], start: 1) == "Zoë dot"
}
