import random
import ./helpers { Mistyped, Wedding, grid_of, mistyped_tables, tolerance, verdicts }
import ./rate { second }
import ./times { Reading, hour, millisecond, minute }

type Slip = Int where second <= it <= 10 * hour

test "a wrong entry is outvoted, even on the reference, and moves nothing" {
  entered = grid_of(["0 30 60", "13 40 70", "20 50 80"])
  expect verdicts(entered) == "aaa Xaa aaa"

  found = Sync.of(entered, 0, tolerance)
  expect found.clocks.map(clock => clock?.offset) == [0, 30 * second, 60 * second]
  expect found.time_of(1) == 10 * second
}

test "where nothing says which entry is wrong, all the suspects are disputed" {
  expect verdicts(grid_of(["0 30", "10 43", "20 50"])) == "aa ?? aa"
  expect verdicts(grid_of(["0 30 60", "10 43 70"])) == "a?a a?a"
  expect verdicts(grid_of(["0 30", "5000 5130"])) == "?? ??"
}

test "of three moments, the one to blame is the one that would need a wild drift" {
  // The two that remain fix the offset and the drift, with nothing over to check them.
  expect verdicts(grid_of(["0 0", "5000 5000.1", "10000 10004"])) == "uu uu ??"
}

test "drifts that real clocks have don't clear a suspect" {
  // Either of the reference's two entries may be the one that's 50 minutes out.
  rows = ["342.40 - 342.41 342.36", "1356.80 4340.39 4341.21 -", "- 7828.35 7829.85 7828.60"]
  expect verdicts(grid_of(rows)) == "?-uu ?uu- -uuu"
}

test "an outvoted entry doesn't count as a second moment for drift" {
  entered = grid_of(["0 0 0", "5 5 5", "5000 5000 9000"])
  expect verdicts(entered) == "aaa aaa uuX"
  expect Sync.of(entered, 0, tolerance).clocks[2] == DeviceClock {}
}

test "an entry that was left out goes back in if a later second thought clears it" {
  entered = grid_of(["0 0 -", "3000.5 3000 3000.1", "6000 6000.5 6000", "9000 9000 9000"])
  expect verdicts(entered) == "??- ??? ??? ??a"
  expect Sync.of(entered, 0, tolerance).trusted
    == grid_of(["0 0 -", "- 3000 3000.1", "6000 - 6000", "9000 9000 9000"])
}

test "entries exactly the tolerance apart still agree" {
  expect verdicts(grid_of(["0 30", "10 40.16"])) == "aa aa"
  expect verdicts(grid_of(["0 30", "10 40.162"])) == "?? ??"
}

test "a moment that only unsynchronized devices caught has no time" {
  expect Sync.of(grid_of(["- 1 2"]), 0, tolerance).time_of(0) is none
}

test "honest entries are never highlighted" (seed: u32) {
  expect verdicts(Wedding.new(seed, moments: 4).grid()) == "aaaa aaaa aaaa aaaa"
}

test "one slip of a second or more is the only entry highlighted" (
  seed: u32,
  place: u8,
  slip: Slip,
  is_early: Bool,
) {
  (moment, device) = (Int(place) % 6, Int(place) / 6 % 4)
  var rows = Wedding.new(seed, moments: 6).grid().rows
  rows[moment][device] =
    rows[moment][device].map(reading => Reading(reading + if is_early { -slip } else { slip }))
  letters = verdicts(Grid { devices: 4, rows })
  expect letters.count("a") == 23 and letters[moment * 5 + device] == 'X'
}

test "if one wrong entry causes any highlight, it's highlighted itself" {
  set_time_limit(120s)
  for seed in 0..mistyped_tables {
    table = Mistyped.new(u32(seed))
    found = Sync.of(table.entered, 0, tolerance)
    highlighted = table.entered.filled_cells().filter(cell => found.verdict(cell).is_highlighted)
    expect highlighted.is_empty() or highlighted.has(table.wrong)
  }
}

test "at any tolerance, rounding doesn't give a perfect clock a large drift" {
  set_time_limit(120s)
  for seed in 0..5000 {
    var rng = random.new(u32(seed))
    step = (1 + rng.below(3000)) * millisecond
    rows: List<Row> = Mistyped.new(u32(seed)).wedding.moments
      .map(time => List.filled_by(4, _ => if rng.below(2) == 0 {
        Reading.of(time - rng.below(step))
      } else {
        none
      }))

    // Two steps in 7,500 are 267 ppm, and a chain has up to three links.
    for found in Sync.of(Grid { devices: 4, rows }, 0, tolerance: step).clocks {
      if found is some(clock) { expect clock.gain().abs() <= 800 * device_clock.one_ppm }
    }
  }
}

test "however wild the entries, leaving some out never breaks a chain" (
  rows: List<[Reading?; 4]>,
  stretch: Bool,
) {
  // Generated numbers are mostly tiny, so half of the runs turn them into minutes.
  entered = Grid {
    devices: 4,
    rows: rows.map(row => row.map(entry => if stretch {
      Reading.of((try entry) % 1000 * minute)
    } else {
      entry
    })),
  }

  expect Sync.of(entered, 0, tolerance).clocks.map(clock => clock is none)
    == entered.chain_lengths(0).map(length => length is none)
}

test "moments that are decades apart don't disagree by rounding" {
  expect verdicts(grid_of(["0 2044976481.991459 2047010927.089472", "- 0.252501 0"])) == "uuu -uu"
}
