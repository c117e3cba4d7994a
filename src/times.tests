import ./rate { Term }

const pal = Rate { frames: 25, seconds: 1 }
const ntsc = Rate { frames: 30_000, seconds: 1001 }

fn reread(text: Str) -> Text? { full_text(try parse(text, pal)) }

test "a time may have a fraction and a date" {
  expect parse("1:02:03.5", pal) == hour + 2 * minute + 3500 * millisecond
  expect parse("00:00:00.123456789", pal) == 123_456
  expect reread("2026-06-20 14:03:22") == "2026-06-20 14:03:22.000"
  expect reread("2026-06-20T14:03:22.480000Z") == "2026-06-20 14:03:22.480"
  expect reread("1904-01-01 23:59:59.999") == "1904-01-01 23:59:59.999"
}

test "a microsecond before midnight is shown as the next day" {
  expect reread("2026-06-20 23:59:59.999999") == "2026-06-21 00:00:00.000"
}

test "a time with no date carries on past midnight, both ways" {
  expect reread("25:30:00") == "25:30:00.000"
  expect full_text(-90 * second) == "-00:01:30.000"
}

test "a timecode counts frames at the exact rate" {
  expect parse("10:00:00:12", pal) == 10 * hour + 480 * millisecond
  expect parse("10:00:00:00", ntsc) == 10 * hour + 36 * second
  expect parse("10:00:00:49", Rate { frames: 50, seconds: 1 }) == 10 * hour + 980 * millisecond
}

test "drop-frame timecode skips two numbers in nine minutes out of ten" {
  expect parse("00:00:59;29", ntsc) == Int(ntsc.time_of(1799))
  expect parse("00:01:00;02", ntsc) == Int(ntsc.time_of(1800))
  expect parse("00:10:00;00", ntsc) == Int(ntsc.time_of(17_982))
  expect parse("01:00:00;00", ntsc) == Int(ntsc.time_of(107_892))
  expect parse("00:01:00;01", ntsc) is none
  expect parse("00:01:00;02", pal) is none
}

test "at each drop-frame rate, the timecodes that exist count the frames one by one" {
  (base, dropped) = each((30, 2), (60, 4), (120, 8))
  rate = Rate { frames: Term(base * 1000), seconds: 1001 }
  var count = 0
  for seconds in 0..11 * 60 {
    for number in 0..base {
      read = parse("0:{seconds / 60}:{seconds % 60};{number}", rate)
      if seconds % 60 == 0 and seconds % 600 != 0 and number < dropped {
        expect read is none
      } else {
        expect read == count * 1001 * second / (base * 1000)
        count += 1
      }
    }
  }
}

test "a frame's timecode reads back as that frame's time" (frame: u16, hours: u8) {
  rate =
    Rate.parse(each("23.976", "25", "29.97", "50", "59.94", "119.88")) else panic("it's a rate")
  count = Int(frame) + Int(hours) * 30_011
  expect parse(timecode(count, rate), rate) == Int(rate.time_of(count))
}

test "a device's timecode is read as the time that it stands for, or else refused" (frame: u16) {
  // A camera's timecode counts its own frames. That of a recorder, a time-lapse or a phone whose
  // rate wanders counts those of some camera.
  counted = Rate.parse(each("23.976", "25", "29.97", "50")) else panic("it's a rate")
  other = each("8000", "44100", "48000", "192000", "1/60", "25.02", "29.98", "30.02")
  own = each(counted, Rate.parse(other) else panic("it's a rate"))
  if parse(timecode(frame, counted), own) is some(reading) {
    expect reading == Int(counted.time_of(frame))
  }
}

test "anything else is refused" {
  expect parse(each("", "14:03", "14:60:00", "14:03:22.", "14:03:22:25", "-1:00:00"), pal) is none
}

test "so is a date that no clock shows" {
  expect parse(each("2026-02-30 10:00:00", "2026-06-20 24:00:00", "9999-01-01 10:00:00"), pal)
    is none
}

test "a time reads back from its text, to the nearest millisecond" (reading: Reading) {
  // A clip can't start at a negative time, which is how the days just before 1970 are written.
  if reading >= 0 or not is_undated(rounded(reading)) {
    expect parse(full_text(reading), pal) == (reading + 500).floor_div(millisecond) * millisecond
  }
}

test "no text or rate makes it panic" (text: Text, rate: Rate) {
  _ = parse(each(text, "99:59:59:{text}", "00:00:00.{text}"), rate)
}
