// Reading and writing the times that clocks show.
import time
import ./rate { Rate, second }

pub const millisecond = 1000
pub const minute = 60 * second
pub const hour = 60 * minute
pub const day = 24 * hour

// A length of time, such as the tolerance. Only the sheet and its dialog count that in
// milliseconds.
pub type Microseconds = Size

// What a clock shows, in microseconds from the start of 1970. A time with no date counts from that
// same midnight. The range is 300 years each way, which has room for any clock that was never set.
pub type Reading = Int where -max_reading <= it <= max_reading
pub const max_reading = 110_000 * day

// A time with no date carries on past midnight, as in 25:30:00.
const undated_hours = 100

// Reads "14:03:22.480", with or without a date before it, or a timecode that counts at `rate`.
pub fn parse(text: Str, rate: Rate) -> Reading? {
  if not has_date(text) {
    return Reading.of(try (parse_time(text, undated_hours) else parse_timecode(text, rate)))
  }

  [date, time_of_day] =
    text.trim_suffix("Z").replace("T", " ").words().map(word => "{word}") else return none
  days = (try time.Date.parse(date)).day_number()
  Reading.of(days * day + try parse_time(time_of_day, 24))
}

pub fn has_date(text: Str) -> Bool { text.contains("-") }

// Whether a clock that wraps at midnight could show this: it has no date, and its hours are below
// 24. That goes by the text, since at 29.97 a timecode's 24 hours take over a day.
pub fn is_time_of_day(text: Str) -> Bool { below(text.cut(':').0, 24) is not none }

// Reads a time of day as if 24 had been added to its hours.
pub fn parse_as_next_day(text: Str, rate: Rate) -> Reading? {
  (hours, rest) = text.cut(':')
  parse("{(try below(hours, 24)) + 24}:{try rest}", rate)
}

fn parse_time(text: Str, hour_limit: Int) -> Int? {
  (whole, fraction) = text.cut('.')
  digits = fraction else "0"
  _ = try digits.to_u64()
  microseconds = try digits.pad_end(6, '0').first_bytes(6).to_int()
  (try parse_seconds(whole, hour_limit)) * second + microseconds
}

fn parse_seconds(text: Str, hour_limit: Int) -> Int? {
  [hours, minutes, seconds] = text.split(':').list() else return none
  (try below(hours, hour_limit)) * 3600 + (try below(minutes, 60)) * 60 + try below(seconds, 60)
}

// A timecode names a frame and not a time, so at 29.97 it falls behind the clock on the wall.
// Drop-frame timecode, which has a semicolon, catches up by skipping the first numbers of each
// minute but every tenth.
fn parse_timecode(text: Str, rate: Rate) -> Int? {
  if not rate.has_timecode() { return none }

  is_drop_frame = text.contains(";")
  (whole, last) = text.cut_last(if is_drop_frame { ';' } else { ':' })
  base = timecode_base(rate)
  if is_drop_frame and (rate.seconds != 1001 or base % 30 != 0) { return none }

  seconds = try parse_seconds(whole, undated_hours)
  frame = try below(try last, base)
  minutes = seconds / 60
  skipped = if is_drop_frame { base / 15 } else { 0 }
  if seconds % 60 == 0 and minutes % 10 != 0 and frame < skipped { return none }
  Int.of(rate.time_of(seconds * base + frame - skipped * (minutes - minutes / 10)))
}

// How many frames a timecode counts as one second.
fn timecode_base(rate: Rate) -> Int {
  // No other count would keep the timecode closer to the clock.
  claim result >= 1 and every other: Int {
    if other >= 1 {
      (result * rate.seconds - rate.frames).abs() <= (other * rate.seconds - rate.frames).abs()
    }
  }

  max((2 * rate.frames + rate.seconds) / (2 * rate.seconds), 1)
}

fn below(digits: Str, limit: Int) -> Int? {
  number = try Int.of(try digits.to_u64())
  if number < limit { number } else { none }
}

// Writes a time on a clock to the nearest millisecond, such as "2026-06-20 14:03:22.480".
pub fn full_text(reading: Int) -> Text {
  shown = rounded(reading)
  if is_undated(shown) { return length_text(shown) }

  // Each link in a chain of wrong dates can add centuries, until the calendar runs out.
  days = time.DayNumber.of(shown.floor_div(day)) else return length_text(shown)
  "{time.Date.from_day_number(days)} {length_text(shown.floor_mod(day))}"
}

// The same, without the date.
pub fn clock_text(reading: Int) -> Text {
  shown = rounded(reading)
  length_text(if is_undated(shown) { shown } else { shown.floor_mod(day) })
}

// The hour and the minute alone.
pub fn minute_text(reading: Int) -> Text { clock_text(reading).cut_last(':').0 }

fn is_undated(reading: Int) -> Bool { reading.abs() < undated_hours * hour }

fn rounded(exact: Int) -> Int {
  (exact + millisecond / 2).floor_div(millisecond) * millisecond
}

// Writes a length of time, such as "00:12:30.040".
pub fn length_text(length: Int) -> Text {
  size = rounded(length.abs())
  sign = if length < 0 { "-" } else { "" }
  "{sign}{seconds_text(size / second)}.{(size % second / millisecond).zero_pad(3)}"
}

// Writes a frame's number as a timecode that drops no frames, such as "00:12:30:01".
pub fn timecode(frame: i128, rate: Rate) -> Text {
  base = timecode_base(rate)
  "{seconds_text(Int(frame / base))}:{Int(frame % base).zero_pad(2)}"
}

fn seconds_text(seconds: Int) -> Text {
  [seconds / 3600, seconds / 60 % 60, seconds % 60].map(field => field.zero_pad(2)).join(":")
}

// Writes a length of time in seconds, such as "750.040", cut off after one to six places.
pub fn decimal_seconds(length: Int, places: Size) -> Text {
  require length >= 0

  claim if places == 6 { result == exact_seconds(length) }

  "{length / second}.{(length % second).zero_pad(6).first_bytes(places)}"
}

pub spec fn exact_seconds(microseconds: Int) -> [u8] {
  signed_decimal(microseconds / 1_000_000) + "." + zero_padded(microseconds % 1_000_000, 6)
}
