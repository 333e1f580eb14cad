import ./fixtures { a_sample, cube, range, tag }

fn sized(width: Length, length: Length, height: Length) -> Sample {
  Sample { ..a_sample("s", 1), size_mm: Dimensions { width, length, height } }
}

test "a sample may be turned on its mount, but not tipped over" {
  mount = Mount { name: "m", size_mm: Dimensions { width: 20, length: 40, height: 10 } }
  expect mount.holds(sized(20, 40, 10)) and mount.holds(sized(40, 20, 10))
  expect not mount.holds(sized(10, 40, 20))
  expect not mount.holds(sized(20.001, 21, 1)) and not mount.holds(sized(1, 40.001, 1))
}

test "a mount has to have the features that a sample asks for" {
  sample = Sample { ..a_sample("s", 1), mount_features: [tag("shield")] }
  plain = Mount { name: "m", size_mm: cube(50) }
  expect not plain.holds(sample)
  expect Mount { ..plain, features: [tag("window"), tag("shield")] }.holds(sample)
}

fn rated_line() -> Line {
  Line {
    name: "D1",
    kind: tag("drive"),
    band_ghz: range(4, 8),
    attenuation_db: 60,
    max_current_ma: 2,
    features: [tag("ir filter")],
  }
}

test "a line meets a need up to its ratings, and no further" {
  line = rated_line()
  any_drive = Need { kind: tag("drive") }
  expect line.meets(any_drive) and not line.meets(Need { kind: tag("flux") })
  expect line.meets(Need { ..any_drive, band_ghz: range(4, 8), attenuation_db: range(60, 60) })
  expect line.meets(Need { ..any_drive, current_ma: 2, features: [tag("ir filter")] })
  expect not line.meets(Need { ..any_drive, band_ghz: each(range(3.999, 8), range(4, 8.001)) })
  expect not line.meets(Need { ..any_drive, attenuation_db: each(range(0, 59), range(61, 70)) })
  expect not line.meets(Need { ..any_drive, current_ma: 2.001 })
  expect not line.meets(Need { ..any_drive, features: [tag("ir filter"), tag("twpa")] })
}

test "an unknown rating meets no need that asks about it" {
  line = Line { name: "D1", kind: tag("drive") }
  any_drive = Need { kind: tag("drive") }
  expect line.meets(any_drive)
  expect not line.meets(Need { ..any_drive, band_ghz: range(5, 5) })
  expect not line.meets(Need { ..any_drive, attenuation_db: range(0, 100) })
  expect not line.meets(Need { ..any_drive, current_ma: 0 })
}

test "kinds ignore case, and names can't garble the plan" {
  expect Tag.read(" Drive") == tag("drive")
  expect Name.of(copy each("", " ", "a\nb", "a\tb", "\u{1b}[2J")) is none
}
