const ntsc = Rate { frames: 30_000, seconds: 1001 }

test "a rate is a whole number, a fraction or a decimal" {
  expect Rate.parse(each("30", "30.00", "60/2")) == Rate { frames: 30, seconds: 1 }
  expect Rate.parse("12.5") == Rate { frames: 25, seconds: 2 }
  expect Rate.parse("48000") == Rate { frames: 48_000, seconds: 1 }
}

test "an NTSC decimal stands for its exact fraction" {
  expect Rate.parse(each("29.97", "29.970", "30000/1001")) == ntsc
  expect Rate.parse(each("23.976", "23.98")) == Rate { frames: 24_000, seconds: 1001 }
}

test "an NTSC decimal is exact when it's cut short or written out in full" {
  expect Rate.parse(each("23.97", "23.976023976023978")) == Rate { frames: 24_000, seconds: 1001 }
  expect Rate.parse("95.904") == Rate { frames: 96_000, seconds: 1001 }
}

// Each decimal that people write for an NTSC rate, and the whole rate that it's 1000/1001 of.
const ntsc_decimals: List<(Text, Int)> = [
  ("23.976", 24),
  ("23.98", 24),
  ("29.97", 30),
  ("47.952", 48),
  ("47.95", 48),
  ("59.94", 60),
  ("119.88", 120),
  ("239.76", 240),
]

test "every NTSC rate is 1000/1001 of a whole one" {
  (decimal, whole) = each(ntsc_decimals)
  expect Rate.parse(each(decimal, "{decimal}0"))
    == Rate { frames: Term(whole * 1000), seconds: 1001 }
}

test "an NTSC rate is exact however many places it's rounded or cut to" {
  whole = each(24, 30) * each(1..=10)
  (places, exact) = (each(2..=15), F64(whole) / 1.001)
  typed = each(exact.to_fixed(places), cut_to(exact, places))
  expect Rate.parse(typed) is some(rate) and rate.frames * 1001 == whole * 1000 * rate.seconds
}

fn cut_to(number: F64, places: Size) -> Text {
  (whole, fraction) = number.to_fixed(20).cut('.')
  "{whole}.{(fraction else "").first_bytes(places)}"
}

test "up to 250, no decimal is read as another rate, and only the NTSC ones are changed at all" {
  var spellings = Set<Text>()
  for whole in 1..=250 {
    if whole % 24 != 0 and whole % 30 != 0 { continue }
    exact = F64(whole) / 1.001
    for places in 2..=3 {
      spellings.add(exact.to_fixed(places).without_trailing_zeros())
      spellings.add(cut_to(exact, places).without_trailing_zeros())
    }
  }

  for thousandths in 1..=250_000 {
    typed = "{thousandths / 1000}.{(thousandths % 1000).zero_pad(3)}"
    rate = Rate.parse(typed) else panic("{typed} is a rate")
    error = (rate.frames * 1000 - thousandths * rate.seconds).abs()
    expect error < 10 * rate.seconds
    expect error == 0 or spellings.has(typed.without_trailing_zeros())
  }
}

test "a fraction keeps its exact value" (frames: Term, seconds: Term) {
  expect Rate.parse("{frames}/{seconds}") is some(rate)
    and i128(rate.frames) * seconds == i128(frames) * rate.seconds
}

test "sound begins at 8,000 a second, however the rate is written" {
  expect Rate.parse(each("8000", "16001/2", "44100"))?.is_sound() == true
  expect Rate.parse(each("7999", "15999/2", "239.76"))?.is_sound() == false
}

test "anything else is refused" {
  expect Rate.parse(each("", "0", "-25", "25/0", "1/2/3", "2.5.1", "fast", "99999999999")) is none
}

test "a rate reads back from its text" (text: Text) {
  if Rate.parse(text) is some(rate) { expect Rate.parse(rate.text()) == rate }
}

test "ten hours of frames end on the exact microsecond" {
  expect ntsc.time_of(1) == 33_366
  expect ntsc.time_of(1_080_000) == 36_036 * second
}

test "a frame's time leads back to that frame" (frame: u32) {
  expect ntsc.nearest_frame(Int(ntsc.time_of(frame))) == frame
}

fn timebase_of(text: Str) -> (Int, Bool)? {
  timebase = try (Rate.parse(text) else panic("it's a rate")).timebase()
  (timebase.frames, timebase.is_ntsc)
}

test timebase_of {
  "1"           => (1, false)
  "25"          => (25, false)
  "3000"        => (3000, false)
  "7999"        => (7999, false)
  "23.976"      => (24, true)
  "29.97"       => (30, true)
  "119.88"      => (120, true)
  "168000/1001" => (168, true)
  "25000/1001"  => none
  "30001/1001"  => none
  "2997/100"    => none
  "12.5"        => none
  "1/2"         => none
  "8000"        => none
}
