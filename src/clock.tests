fn at(written: Str) -> Minute { parse(written, 0) else panic("the test's time is valid") }

test "times are read and printed" {
  expect text(at("2027-01-11 09:30")) == "Mon 2027-01-11 09:30"
  expect text(at("1969-12-31 23:59")) == "Wed 1969-12-31 23:59"
  expect text(at("2028-02-28 24:00")) == "Tue 2028-02-29 00:00"
  expect parse("2027-01-11", 90) == at("2027-01-11 01:30")
  expect at("9999-12-31 23:59") == last_minute
}

test "what isn't a time is refused" {
  bad = each("", "2027-02-30", "2027-01-11 9:30", "2027-01-11 09:30:15", "9999-12-31 24:00")
  expect parse(bad, 0) is none
}

test "lengths are whole minutes, and never negative" {
  expect parse_length("2d 12h") == 3600 and parse_length("1.5h") == 90
  expect parse_length(each("", "12", "90s", "-1h", "soon")) is none
  expect length_text(3601) == "2d 12h 1m" and length_text(0) == "0m" and length_text(day) == "1d"
}

test "a printed length reads back" (length: u32) {
  expect parse_length(length_text(length)) == Int(length)
}

// Nine to five on weekdays, with Monday 18 January off.
fn office_hours() -> WorkingHours {
  WorkingHours {
    weekdays: [true, true, true, true, true, false, false],
    from: 9 * 60,
    until: 17 * 60,
    holidays: Set.of([at("2027-01-18") / day]),
  }
}

test "a job waits for the morning, the end of the weekend and the end of a holiday" {
  hours = office_hours()
  expect hours.next_start(at("2027-01-11 03:00"), 240) == at("2027-01-11 09:00")
  expect hours.next_start(at("2027-01-11 13:00"), 240) == at("2027-01-11 13:00")
  expect hours.next_start(at("2027-01-11 13:01"), 240) == at("2027-01-12 09:00")
  expect hours.next_start(at("2027-01-15 16:00"), 240) == at("2027-01-19 09:00")
}

test "no earlier start is missed" (offset: u16, extra: u8) {
  hours = office_hours()
  earliest = at("2027-01-01") + offset
  length = Int(extra) + 1
  var first = earliest
  while not hours.cover(first, length) { first += 1 }
  expect hours.next_start(earliest, length) == first
}
