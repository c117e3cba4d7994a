// How one device's clock differs from the reference clock.
import ./times { Reading }

// Gains are counted in parts so small that rounding one costs only microseconds in a century.
pub const one_ppm = 1_000_000_000
pub const gain_scale = 1_000_000 * one_ppm

// How much a clock gains, out of `gain_scale`. Real clocks stay within a tenth of this range,
// which also has room for a camera that calls 29.97 frames a second 30. Anything more is a wrong
// entry.
pub type Gain = Int where -max_gain <= it <= max_gain
pub const max_gain = 2000 * one_ppm
pub const max_real_gain = max_gain / 10

pub data Drift {
  gain: Gain,
  // Set if it was measured against a device whose own drift is unknown, and was taken to be zero.
  is_relative: Bool = false,
}

pub fn Drift.ppm(self) -> F64 { F64(@gain) / F64(one_ppm) }

// Whether a real clock may drift this much.
pub fn Drift.is_plausible(self) -> Bool { @gain.abs() <= max_real_gain }

// When the device's clock showed `anchor`, it was `offset` ahead of the reference clock.
pub data DeviceClock { anchor: Reading = 0, offset: Int = 0, drift: Drift? = none }

// What the reference clock showed when this one showed `reading`.
pub fn DeviceClock.common_time(self, reading: Reading) -> Int {
  claim result == @corrected(reading)

  // The correction is rounded once, so it's as exact hours from the anchor as it is beside it.
  claim ((reading - @offset - result) * gain_scale - (reading - @anchor) * @gain()).abs()
    < gain_scale

  reading - @offset - Int(i128(reading - @anchor) * @gain() / gain_scale)
}

pub spec fn DeviceClock.corrected(self, reading: Int) -> Int {
  reading - @offset - (reading - @anchor) * @gain() / gain_scale
}

// A clock whose drift is unknown is taken to keep pace with the reference.
pub fn DeviceClock.gain(self) -> Gain { @drift?.gain else 0 }

// No correction puts a later frame before an earlier one.
pub proof fn order_is_kept(clock: DeviceClock, earlier: Reading, later: Reading) {
  require earlier <= later

  claim clock.common_time(earlier) <= clock.common_time(later)
}

test "a clock that gains 50 ppm is 180 ms further ahead each hour" {
  clock = DeviceClock { anchor: times.hour, offset: 7, drift: Drift { gain: 50 * one_ppm } }
  expect clock.common_time(times.hour) == times.hour - 7
  expect clock.common_time(2 * times.hour) == 2 * times.hour - 7 - 180_000
  expect clock.common_time(0) == -7 + 180_000
}
