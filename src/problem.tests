import ./fixtures { a_lab, a_sample, hour, tag }

test "a sample isn't loadable until it could measure as soon as it's cold" {
  var home = a_lab()
  home.instruments[0].free_from = 100 * hour
  samples = [
    Sample { ..a_sample("plain", 10), ready: 5 * hour },
    Sample { ..a_sample("analyzed", 10), ready: 5 * hour, instruments: [tag("vna")] },
  ]

  expect Problem(home, samples).loadable_at == [5 * hour, 76 * hour]
}
