// Frame rates as exact fractions. All times in this program are whole microseconds, and a frame
// count becomes a time by one multiplication and one rounding, never by adding up frame lengths.

pub const second = 1_000_000

// Video files store each side of a rate in 32 bits.
pub type Term = Int where 1 <= it < 1 << 32

// So many frames in so many seconds. A sound recorder's frames are its samples.
pub data Rate { frames: Term, seconds: Term }

// Reads "25", "30000/1001", "12.5" or "29.97", which means 30000/1001.
pub fn Rate.parse(text: Str) -> Rate? {
  if text.cut('/') is (frames, some(seconds)) {
    return in_lowest_terms(try frames.to_int(), try seconds.to_int())
  }

  (whole, fraction) = text.without_trailing_zeros().cut('.')
  places = fraction else ""
  if not places.bytes.all(byte => byte.is_digit()) { return none }
  ntsc_rate(whole, places)
    else in_lowest_terms(try "{whole}{places}".to_int(), try 10.checked_pow(places.size))
}

// An NTSC rate is 1000/1001 of a multiple of 24 or 30. People write it as a decimal that's rounded
// or cut short, after two places or more.
fn ntsc_rate(whole: Str, places: Str) -> Rate? {
  nominal = Int(try u16.of(try whole.to_int())) + 1
  if not has_ntsc_rate(nominal) { return none }

  // Beyond six places, a script may have printed its own rounding errors.
  compared = places.first_bytes(6).pad_end(2, '0')
  typed = try "{whole}{compared}".to_int()
  scaled = nominal * 1000 * 10.pow(compared.size)
  if typed != scaled / 1001 and typed != (scaled + 500) / 1001 { return none }
  in_lowest_terms(nominal * 1000, 1001)
}

fn has_ntsc_rate(nominal: Int) -> Bool { nominal % 24 == 0 or nominal % 30 == 0 }

fn in_lowest_terms(frames: Int, seconds: Int) -> Rate? {
  if frames < 1 or seconds < 1 { return none }
  common = frames.gcd(seconds)
  Rate { frames: try Term.of(frames / common), seconds: try Term.of(seconds / common) }
}

pub fn Rate.text(self) -> Text {
  if @seconds == 1 { "{@frames}" } else { "{@frames}/{@seconds}" }
}

// No sound is recorded at a lower rate than this, and no wedding is filmed at one so high.
pub fn Rate.is_sound(self) -> Bool { @frames >= 8000 * @seconds }

// Timecodes count at whole and NTSC rates. That of a recorder, a time-lapse or a phone whose rate
// wanders counts some other frames than the clip's own, and nothing says how long those are.
pub fn Rate.has_timecode(self) -> Bool { not @is_sound() and @seconds is 1 | 1001 }

// A rate as an editing program states it: so many frames a second, or if it's NTSC, 1000/1001 of
// that.
pub data Timebase { frames: Int, is_ntsc: Bool }

// Returns none unless this is video, at a whole or NTSC rate.
pub fn Rate.timebase(self) -> Timebase? {
  // The rate that's stated is exactly this one.
  claim if result is some(stated) {
    stated.frames * 1000 * @seconds == @frames * if stated.is_ntsc { 1001 } else { 1000 }
  }

  if @is_sound() { return none }
  if @frames % @seconds == 0 {
    return Timebase { frames: @frames / @seconds, is_ntsc: false }
  }

  nominal = @frames * 1001 / (@seconds * 1000)
  if nominal * @seconds * 1000 != @frames * 1001 or not has_ntsc_rate(nominal) { return none }
  Timebase { frames: nominal, is_ntsc: true }
}

// How many whole frames at this rate fit in the time that `count` frames take at the other.
pub fn Rate.frames_within(self, count: Size, other: Rate) -> i128 {
  claim @is_length_of(result, count, other)

  i128(count) * other.seconds * @frames / (i128(other.frames) * @seconds)
}

// However many frames there are, `length` is less than one frame short of their exact time.
pub spec fn Rate.is_length_of(self, length: Int, count: Int, other: Rate) -> Bool {
  length * other.frames * @seconds
    <= count * other.seconds * @frames
    < (length + 1) * other.frames * @seconds
}

// The microseconds that `count` frames take, which is also when frame number `count` begins.
pub fn Rate.time_of(self, count: Size) -> i128 {
  // However many frames there are, this is less than a microsecond short of the exact time.
  claim result * @frames <= count * @seconds * second < (result + 1) * @frames
  claim never panics

  i128(count) * @seconds * second / @frames
}

// The number of the frame that begins nearest to a time, where frame 0 begins at time 0.
pub fn Rate.nearest_frame(self, time: Int) -> i128 {
  require time >= 0

  claim @is_nearest_frame(result, time)

  (2 * i128(time) * @frames + @seconds * second) / (2 * @seconds * second)
}

// However late the time is, the frame begins within half a frame of it.
pub spec fn Rate.is_nearest_frame(self, frame: Int, time: Int) -> Bool {
  2 * (frame * @seconds * second - time * @frames).abs() <= @seconds * second
}
