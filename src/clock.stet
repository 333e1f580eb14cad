// Times on the lab's wall clock, to the minute, and the hours when a refrigerator can be opened.
import time

// A time, counted from the start of 1970.
pub type Minute = Int

// A length of time.
pub type Minutes = Int where it >= 0

pub const day = 24 * 60

// The last minute of the year 9999, which is the last that has a date.
pub const last_minute = 2_932_897 * day - 1

pub type Weekday = mon | tue | wed | thu | fri | sat | sun

const weekday_titles: [Str; 7] = ["Mon", "Tue", "Wed", "Thu", "Fri", "Sat", "Sun"]

// Monday is 0. The first day of 1970 was a Thursday.
pub fn weekday_index(day_number: Int) -> Int { (day_number + 3).floor_mod(7) }

// Reads "09:30" as minutes since midnight. "24:00" is the end of the day.
pub fn parse_time_of_day(text: Str) -> Minutes? {
  if text == "24:00" { return day }
  if text.size != 5 { return none }
  parsed = try time.TimeOfDay.parse(text)
  parsed.hour * 60 + parsed.minute
}

// Reads "2027-01-11 09:30". A date alone means that day at `default_time`.
pub fn parse(text: Str, default_time: Minutes) -> Minute? {
  (date_text, time_text) = text.cut(' ')
  date = try time.Date.parse(date_text)
  since_midnight = if time_text is some(given) {
    try parse_time_of_day(given)
  } else {
    default_time
  }

  at = date.day_number() * day + since_midnight
  if at <= last_minute { at } else { none }
}

// Reads a length such as "36h" or "2d 12h", which has to be a whole number of minutes.
pub fn parse_length(text: Str) -> Minutes? {
  micros = (try time.parse_duration(text)).micros()
  if micros % 60_000_000 != 0 { return none }
  Minutes.of(micros / 60_000_000)
}

pub fn date_text(at: Minute) -> Text {
  day_number = at.floor_div(day)
  "{weekday_titles[weekday_index(day_number)]} {time.Date.from_day_number(day_number)}"
}

pub fn time_text(at: Minute) -> Text {
  since_midnight = at.floor_mod(day)
  "{(since_midnight / 60).zero_pad(2)}:{(since_midnight % 60).zero_pad(2)}"
}

pub fn text(at: Minute) -> Text { "{date_text(at)} {time_text(at)}" }

pub fn length_text(length: Minutes) -> Text {
  var parts = List<Text>()
  if length >= day { parts.push("{length / day}d") }
  if length % day >= 60 { parts.push("{length % day / 60}h") }
  if length % 60 > 0 or length == 0 { parts.push("{length % 60}m") }
  parts.join(" ")
}

// When people are there to open a refrigerator. `from` and `until` count from midnight.
pub data WorkingHours { weekdays: [Bool; 7], from: Minutes, until: Minutes, holidays: Set<Int> }
  where from < until <= day and weekdays.has(true)

// Whether a job that begins at `start` lies within the hours of one working day.
pub fn WorkingHours.cover(self, start: Minute, length: Minutes) -> Bool {
  day_number = start.floor_div(day)
  @weekdays[weekday_index(day_number)]
    and not @holidays.has(day_number)
    and @from <= start.floor_mod(day)
    and start.floor_mod(day) + length <= @until
}

// Returns the first time, from `earliest` on, at which such a job can begin.
pub fn WorkingHours.next_start(self, earliest: Minute, length: Minutes) -> Minute {
  require 0 < length <= @until - @from
  claim result >= earliest and @cover(result, length)
  claim every sooner in earliest..result { not @cover(sooner, length) }

  var day_number = earliest.floor_div(day)
  loop {
    invariant every sooner in earliest..Int.max_value() {
      if sooner < day_number * day { not @cover(sooner, length) }
    }

    start = max(earliest, day_number * day + @from)
    if @cover(start, length) { return start }
    day_number += 1
  }
}
