// Frame rates as exact fractions. All times in this program are whole microseconds, and a frame
// count becomes a time by one multiplication and one rounding, never by adding up frame lengths.

pub const second = 1_000_000

// Video files store each side of a rate in 32 bits.
pub type Term = Int where 1 <= it < 1 << 32

// So many frames in so many seconds. A sound recorder's frames are its samples.
pub data Rate { frames: Term, seconds: Term }

// People write the NTSC rates as decimals that are slightly off.
table ntsc_frames(decimal: Str) -> Term? {
  "23.976" or "23.98" => 24_000
  "29.97"             => 30_000
  "47.952" or "47.95" => 48_000
  "59.94"             => 60_000
  "119.88"            => 120_000
  "239.76"            => 240_000
  else                => none
}

// Reads "25", "30000/1001", "12.5" or "29.97", which means 30000/1001.
pub fn Rate.parse(text: Str) -> Rate? {
  if text.cut('/') is (frames, some(seconds)) {
    return in_lowest_terms(try frames.to_int(), try seconds.to_int())
  }

  decimal = text.without_trailing_zeros()
  if ntsc_frames(decimal) is some(frames) { return Rate { frames, seconds: 1001 } }

  (whole, fraction) = decimal.cut('.')
  places = fraction else ""
  in_lowest_terms(try "{whole}{places}".to_int(), try 10.checked_pow(places.size))
}

fn in_lowest_terms(frames: Int, seconds: Int) -> Rate? {
  if frames < 1 or seconds < 1 { return none }
  common = frames.gcd(seconds)
  Rate { frames: try Term.of(frames / common), seconds: try Term.of(seconds / common) }
}

pub fn Rate.text(self) -> Text {
  if @seconds == 1 { "{@frames}" } else { "{@frames}/{@seconds}" }
}

// No sound is recorded at a lower rate than this, and no wedding is filmed at one so high.
pub fn Rate.is_sound(self) -> Bool { @frames >= 8000 * @seconds }

// Timecodes count at whole and NTSC rates. That of a recorder, a time-lapse or a phone whose rate
// wanders counts some other frames than the clip's own, and nothing says how long those are.
pub fn Rate.has_timecode(self) -> Bool { not @is_sound() and @seconds is 1 | 1001 }

// The microseconds that `count` frames take, which is also when frame number `count` begins.
pub fn Rate.time_of(self, count: Size) -> i128 {
  // However many frames there are, this is less than a microsecond short of the exact time.
  claim result * @frames <= count * @seconds * second < (result + 1) * @frames
  claim never panics

  i128(count) * @seconds * second / @frames
}

// The number of the frame that begins nearest to a time, where frame 0 begins at time 0.
pub fn Rate.nearest_frame(self, time: Int) -> i128 {
  require time >= 0

  claim @is_nearest_frame(result, time)

  (2 * i128(time) * @frames + @seconds * second) / (2 * @seconds * second)
}

// However late the time is, the frame begins within half a frame of it.
pub spec fn Rate.is_nearest_frame(self, frame: Int, time: Int) -> Bool {
  2 * (frame * @seconds * second - time * @frames).abs() <= @seconds * second
}
