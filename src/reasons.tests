import ./fixtures { a_fridge, a_lab, a_sample, cube, hour, range, tag }

fn why(change: fn(edit Sample)) -> Text {
  var sample = a_sample("s", 10)
  change(edit sample)
  explain(a_lab(), sample).join("\n")
}

test "a missing mount or line is named" {
  expect why(s => s.size_mm = cube(51)) == "Ada has no mount that's large enough"
  expect why(s => s.mount_features = [tag("shield")])
    == "Ada has no mount that's large enough and has: shield"
  expect why(s => s.lines = [Need { kind: tag("drive"), count: 2, band_ghz: range(2, 3) }])
    == "Ada has 1 line to meet this need: 2 drive, 2 to 3 GHz"
  expect why(s => s.lines = [Need { kind: tag("dc") }, Need { kind: tag("dc") }])
    == "Ada has lines for each need, but not for all of them at once"
}

test "every shortcoming is listed, and not only the first" {
  expect why(s => {
    s.instruments = [tag("vna"), tag("vna")]
    s.temperature_mk = range(0, 5)
    s.field_mt = range(900, 900)
    s.max_trapped = hour
  }) == """
    It needs 2 instruments of the kind vna, and the lab has 1
    Ada can't hold 0 to 5 mK
    Ada can't hold 900 mT
    Ada takes 12h to warm, and the sample may be trapped for only 1h
    """
}

test "a deadline that can't be met is told apart from a crowded lab" {
  expect why(s => s.deadline = 34 * hour - 1)
    == "Ada couldn't finish it until Fri 1970-01-02 10:00, even with the lab to itself"
  expect why(s => s.deadline = 34 * hour)
    == "Ada could take it, but no room was found among the other samples before its deadline"
  expect why(s => s.ready = clock.last_minute) == "Ada couldn't finish it before the year 10000"
}

test "each refrigerator has its own reason" {
  home = Lab { ..a_lab(), fridges: [Fridge { ..a_fridge("Ada"), mounts: [] }, a_fridge("Bo")] }
  expect explain(home, a_sample("s", 1)).map(reason => copy reason.first_bytes(9))
    == ["Ada has n", "Bo could "]
}
