const ntsc = Rate { frames: 30_000, seconds: 1001 }

test "a rate is a whole number, a fraction or a decimal" {
  expect Rate.parse(each("30", "30.00", "60/2")) == Rate { frames: 30, seconds: 1 }
  expect Rate.parse("12.5") == Rate { frames: 25, seconds: 2 }
  expect Rate.parse("48000") == Rate { frames: 48_000, seconds: 1 }
}

test "an NTSC decimal stands for its exact fraction" {
  expect Rate.parse(each("29.97", "29.970", "30000/1001")) == ntsc
  expect Rate.parse(each("23.976", "23.98")) == Rate { frames: 24_000, seconds: 1001 }
}

test "anything else is refused" {
  expect Rate.parse(each("", "0", "-25", "25/0", "1/2/3", "2.5.1", "fast", "99999999999")) is none
}

test "a rate reads back from its text" (text: Text) {
  if Rate.parse(text) is some(rate) { expect Rate.parse(rate.text()) == rate }
}

test "ten hours of frames end on the exact microsecond" {
  expect ntsc.time_of(1) == 33_366
  expect ntsc.time_of(1_080_000) == 36_036 * second
}

test "a frame's time leads back to that frame" (frame: u32) {
  expect ntsc.nearest_frame(Int(ntsc.time_of(frame))) == frame
}
