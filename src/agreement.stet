// Whether the entries of one moment agree, which is when they land within the tolerance of each
// other on the reference clock.
import ./device_clock { DeviceClock }
import ./grid { Row }
import ./times { Microseconds, Reading }

// Where each of a moment's entries lands on the reference clock.
pub fn landings(row: Row, clocks: [DeviceClock?]) -> List<Int?> {
  require row.size == clocks.size

  List.filled_by(row.size, device => some((try clocks[device]).common_time(try row[device])))
}

pub fn is_scattered(row: Row, clocks: [DeviceClock?], tolerance: Microseconds) -> Bool {
  claim result == not all_land_together(row, clocks, tolerance)

  landed = landings(row, clocks)
  landed.any(
    late => landed.any(early => late is some(a) and early is some(b) and a - b > tolerance)
  )
}

pub spec fn all_land_together(
  row: [Reading?],
  clocks: [DeviceClock?],
  tolerance: Microseconds,
) -> Bool {
  every first in 0..row.size {
    every other in 0..row.size { land_together(row, clocks, first, other, tolerance) }
  }
}

pub spec fn land_together(
  row: [Reading?],
  clocks: [DeviceClock?],
  first: Int,
  other: Int,
  tolerance: Microseconds,
) -> Bool {
  if row.get(first) is some(some(a))
      and row.get(other) is some(some(b))
      and clocks.get(first) is some(some(a_clock))
      and clocks.get(other) is some(some(b_clock)) {
    a_clock.corrected(a) - b_clock.corrected(b) <= tolerance
  } else {
    true
  }
}
