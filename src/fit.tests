import ./helpers { Wedding, grid_of, tolerance }
import ./times { millisecond }

// Each clock's offset in seconds and its drift in ppm, with a ~ if that's relative.
fn estimates(rows: [Str]) -> List<Text> {
  Fit.of(grid_of(rows), 0, tolerance).clocks.map(found => {
    clock = found else return "unsynchronized"
    offset = seconds(clock.offset).to_fixed(3)
    drift = clock.drift else return offset
    "{offset} {if drift.is_relative { "~" } else { "" }}{drift.ppm().to_fixed(1)}"
  })
}

test "one moment gives an offset and no drift" {
  expect estimates(["100 130 -"]) == ["0.000", "30.000", "unsynchronized"]
}

test "two claps in a row are averaged, and give no drift" {
  expect estimates(["100 130", "102 132.04"]) == ["0.000", "30.020"]
}

test "a moment that leads only to a dead end isn't a second moment for drift" {
  expect estimates(["0 0 -", "430 430.04 -"]) == ["0.000", "0.020", "unsynchronized"]
  expect estimates(["0 0 -", "430 430.04 -", "- 5000 77"]) == ["0.000", "0.020", "-4922.980"]
}

test "two separate moments give a drift, which is positive for a fast clock" {
  expect estimates(["0 30 -5", "10000 10030.5 9994.8"]) == ["0.000", "30.000 50.0", "-5.000 -20.0"]
}

test "offset and drift carry along a chain" {
  expect estimates(["0 30 -", "10000 10030.5 -", "- 2030.1 1000", "- 8030.4 7000.06"])
    == ["0.000", "30.000 50.0", "-1000.000 10.0"]
}

test "devices that agree only with each other stay unsynchronized" {
  expect estimates(["5 - -", "- 0 1", "- 9000 9001"])
    == ["0.000", "unsynchronized", "unsynchronized"]
}

test "a drift that's measured against an unknown one is relative" {
  expect estimates(["0 30 -", "- 130 0", "- 10130 10000.5"])
    == ["0.000", "30.000", "-100.000 ~50.0"]
}

test "in a ring, the device with the longest stretch takes the drift" {
  expect estimates(["0 0 -", "- 20001 20000", "21000 - 21000"]) == ["0.000", "0.000 50.0", "0.000"]
}

test "in a ring, a far moment doesn't let a drift rest on a pair that's too close" {
  ring = grid_of(["0.96 0 -", "601 601 -", "- 20000 20000", "0 - 0"])
  expect Fit.of(ring, 0, tolerance).clocks[1]?.drift is not none
  expect Fit.of(ring, 0, tolerance: second).clocks[1]?.drift is none
}

test "a drift that no clock could have isn't believed" {
  expect estimates(["0 0", "1000 1100"]) == ["0.000", "50.000"]
}

test "a drift is believed up to 2,000 ppm, either way" {
  expect estimates(["0 0 0", "998.001 1000 -", "1001.999 - 1000"])
    == ["0.000", "0.000 1999.0", "0.000 -1999.0"]
  expect estimates(["0 0 0", "997.998 1000 -", "1002.002 - 1000"])
    .all(estimate => not estimate.contains(" "))
}

test "an entry has a strain only if others can check it" {
  strains = Fit.of(grid_of(["0 0 0", "10 11 -", "20 - -"]), 0, tolerance).strains
  expect strains.keys().map(cell => (cell.moment, cell.device)) == [(0, 0), (0, 1), (1, 0), (1, 1)]
  expect strains.values().all(strain => strain.to_fixed(3) == "0.250")
}

test "entries that are rounded to frames give clocks within a frame and a half" (seed: u32) {
  wedding = Wedding.new(seed, moments: 6)
  for device, found in Fit.of(wedding.grid(), 0, tolerance).clocks {
    clock = found else panic("every device is linked")
    for time in wedding.moments {
      expect (clock.common_time(wedding.reading(device, time)) - time).abs() < 60 * millisecond
    }
  }
}
