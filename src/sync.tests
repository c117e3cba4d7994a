import random
import ./helpers { Mistyped, Wedding, grid_of, tolerance }
import ./rate { second }
import ./times { Reading, hour, millisecond, minute }

table letter(verdict: Verdict) -> Str {
  :agrees    => "a"
  :unchecked => "u"
  :outvoted  => "X"
  :disputed  => "?"
}

// A word for each moment, with a letter for each device.
fn verdicts(entered: Grid) -> Text {
  found = Sync.of(entered, 0, tolerance)
  List
    .filled_by(
      entered.rows.size,
      moment => List
        .filled_by(entered.devices, device => {
          if entered.rows[moment][device] is none {
            "-"
          } else {
            letter(found.verdict(Cell { moment, device }))
          }
        })
        .join(""),
    )
    .join(" ")
}

test "an entry agrees only if something checks it" {
  expect verdicts(grid_of(["0 30 5", "10 40 -", "20 - -"])) == "aau aa- u--"
  expect verdicts(grid_of(["0 30", "10000 10031"])) == "uu uu"
}

test "two claps in a row don't vouch for a moment that's hours away" {
  // The last is nine seconds out, which passes for drift.
  expect verdicts(grid_of(["0 0", "20 20", "5000 5009"])) == "aa aa uu"
}

test "an entry has no tick if a mistake would part its moments enough to pass for drift" {
  (last, expected) = each(("599.5", "au au"), ("598.9", "au au"), ("598.7", "aa aa"))
  expect verdicts(grid_of(["0 0", "{last} {last}"])) == expected
}

test "an entry has no tick if the errors of the rest would hide a mistake in it" {
  expect verdicts(grid_of(["0 0", "1850 1850", "10000 10000"])) == "aa aa aa"
  expect verdicts(grid_of(["0 0", "1850 1850.04", "10000 10000"])) == "aa aa uu"
}

test "a wrong entry is outvoted, even on the reference, and moves nothing" {
  entered = grid_of(["0 30 60", "13 40 70", "20 50 80"])
  expect verdicts(entered) == "aaa Xaa aaa"

  found = Sync.of(entered, 0, tolerance)
  expect found.clocks.map(clock => clock?.offset) == [0, 30 * second, 60 * second]
  expect found.time_of(1) == 10 * second
}

test "where nothing says which entry is wrong, all the suspects are disputed" {
  expect verdicts(grid_of(["0 30", "10 43", "20 50"])) == "aa ?? aa"
  expect verdicts(grid_of(["0 30 60", "10 43 70"])) == "a?a a?a"
  expect verdicts(grid_of(["0 30", "5000 5130"])) == "?? ??"
}

test "of three moments, the one to blame is the one that would need a wild drift" {
  // The two that remain fix the offset and the drift, with nothing over to check them.
  expect verdicts(grid_of(["0 0", "5000 5000.1", "10000 10004"])) == "uu uu ??"
}

test "drifts that real clocks have don't clear a suspect" {
  // Either of the reference's two entries may be the one that's 50 minutes out.
  rows = ["342.40 - 342.41 342.36", "1356.80 4340.39 4341.21 -", "- 7828.35 7829.85 7828.60"]
  expect verdicts(grid_of(rows)) == "?-uu ?uu- -uuu"
}

test "a device whose drift comes from a disputed one is disputed, though its offset isn't" {
  entered = grid_of(["0 0 0", "5000 5000 -", "10000 10004 -", "- 9004 9000"])
  expect verdicts(entered) == "uuu ??- ??- -uu"
  expect Sync.of(entered, 0, tolerance).is_undisputed == [true, false, false]
}

test "an outvoted entry doesn't stand in for the disputed ones that a drift rests on" {
  entered = grid_of([
    "758.6 758.56 758.68",
    "1622.2 1622.12 1621.96",
    "2322.48 2322.52 2322.88",
    "3086.28 3086.08 3086.64",
    "- 3872.36 3872.76",
  ])
  expect verdicts(entered) == "aa? aaX ?a? aXa -aa"
  expect Sync.of(entered, 0, tolerance).is_undisputed == [true, false, false]
}

test "an outvoted entry doesn't count as a second moment for drift" {
  entered = grid_of(["0 0 0", "5 5 5", "5000 5000 9000"])
  expect verdicts(entered) == "aaa aaa uuX"
  expect Sync.of(entered, 0, tolerance).clocks[2] == DeviceClock {}
}

test "an entry that was left out goes back in if a later second thought clears it" {
  entered = grid_of(["0 0 -", "3000.5 3000 3000.1", "6000 6000.5 6000", "9000 9000 9000"])
  expect verdicts(entered) == "??- ??? ??? ??a"
  expect Sync.of(entered, 0, tolerance).trusted
    == grid_of(["0 0 -", "- 3000 3000.1", "6000 - 6000", "9000 9000 9000"])
}

test "entries exactly the tolerance apart still agree" {
  expect verdicts(grid_of(["0 30", "10 40.16"])) == "aa aa"
  expect verdicts(grid_of(["0 30", "10 40.162"])) == "?? ??"
}

test "a moment that only unsynchronized devices caught has no time" {
  expect Sync.of(grid_of(["- 1 2"]), 0, tolerance).time_of(0) is none
}

test "honest entries are never highlighted" (seed: u32) {
  expect verdicts(Wedding.new(seed, moments: 4).grid()) == "aaaa aaaa aaaa aaaa"
}

type Slip = Int where second <= it <= 10 * hour

test "one slip of a second or more is the only entry highlighted" (
  seed: u32,
  place: u8,
  slip: Slip,
  is_early: Bool,
) {
  (moment, device) = (Int(place) % 6, Int(place) / 6 % 4)
  var rows = Wedding.new(seed, moments: 6).grid().rows
  rows[moment][device] =
    rows[moment][device].map(reading => Reading(reading + if is_early { -slip } else { slip }))
  letters = verdicts(Grid { devices: 4, rows })
  expect letters.count("a") == 23 and letters[moment * 5 + device] == 'X'
}

// The tables that trip the search up are rare, so these tests go through many.
const mistyped_tables = 20_000

test "an entry that's seconds out never gets a tick" {
  set_time_limit(120s)
  for seed in 0..mistyped_tables {
    table = Mistyped.new(u32(seed))
    expect Sync.of(table.entered, 0, tolerance).verdict(table.wrong) != :agrees
  }
}

test "if one wrong entry causes any highlight, it's highlighted itself" {
  set_time_limit(120s)
  for seed in 0..mistyped_tables {
    table = Mistyped.new(u32(seed))
    found = Sync.of(table.entered, 0, tolerance)
    highlighted = table.entered.filled_cells().filter(cell => found.verdict(cell).is_highlighted)
    expect highlighted.is_empty() or highlighted.has(table.wrong)
  }
}

test "a highlighted mistake doesn't move a device that's shown as synchronized" {
  set_time_limit(120s)
  for seed in 0..mistyped_tables {
    table = Mistyped.new(u32(seed))
    found = Sync.of(table.entered, 0, tolerance)
    if not found.verdict(table.wrong).is_highlighted { continue }

    mended = Fit.of(table.entered.without(Set.of([table.wrong])), 0, tolerance)
    for device in 1..4 {
      (some(shown), some(right)) = (found.clocks[device], mended.clocks[device]) else continue
      if found.is_undisputed[device] and shown.drift?.is_relative == false {
        for time in table.wedding.moments {
          reading = table.wedding.reading(device, time)
          expect (shown.common_time(reading) - right.common_time(reading)).abs() < second
        }
      }
    }
  }
}

// Two to four perfect clocks, and moments in bunches that not every device caught. The day is
// longer for a larger tolerance, as it must be to give drifts.
fn exact_grid(edit rng: random.Rng, allowed: Size) -> Grid {
  devices = 2 + rng.below(3)
  var rows = List<Row>(), time = 0
  for _ in 0..2 + rng.below(7) {
    time += rng.below(grid.min_separation(allowed) * [1, 1, 6, 36][rng.below(4)])
    rows.push(List.filled_by(devices, device => if rng.below(5) == 0 {
      none
    } else {
      Reading.of(time + device * hour)
    }))
  }

  Grid { devices, rows }
}

fn slipped(entered: Grid, cell: Cell, slip: Int) -> Grid {
  var rows = copy entered.rows
  rows[cell.moment][cell.device] = rows[cell.moment][cell.device].map(time => Reading(time + slip))
  Grid { ..entered, rows }
}

// Calls `check` with each entry of many such tables, and the table's tolerance.
fn for_each_exact_entry(check: fn(Grid, Cell, Size)) {
  for seed in 0..1500 {
    var rng = random.new(u32(seed))
    allowed = [10, 80, 80, 1000][rng.below(4)] * millisecond
    exact = exact_grid(edit rng, allowed)
    for cell in exact.filled_cells() { check(exact, cell, allowed) }
  }
}

test "an entry that's out by ten times the tolerance or more never has a tick" {
  set_time_limit(120s)
  tolerances = each(10, -10, 15, -40, 1000)
  for_each_exact_entry((exact, cell, allowed) => {
    expect Sync.of(slipped(exact, cell, tolerances * allowed), 0, allowed).verdict(cell) != :agrees
  })
}

// Whether this mistake in an entry, made early or late, would cause no highlight.
fn might_pass(exact: Grid, cell: Cell, slip: Int, allowed: Size) -> Bool {
  [slip, -slip].any(signed => {
    entered = slipped(exact, cell, signed)
    Sync.of(entered, 0, allowed).trusted == entered
  })
}

test "a right entry has a tick if a mistake would show clearly, and none if one would pass" {
  set_time_limit(120s)
  for_each_exact_entry((exact, cell, allowed) => {
    if Sync.of(exact, 0, allowed).verdict(cell) is :agrees {
      expect not might_pass(exact, cell, 10 * allowed, allowed)
    } else {
      expect might_pass(exact, cell, 7 * allowed, allowed)
    }
  })
}

test "at any tolerance, rounding doesn't give a perfect clock a large drift" {
  set_time_limit(120s)
  for seed in 0..5000 {
    var rng = random.new(u32(seed))
    step = (1 + rng.below(3000)) * millisecond
    rows: List<Row> = Mistyped.new(u32(seed)).wedding.moments
      .map(time => List.filled_by(4, _ => if rng.below(2) == 0 {
        Reading.of(time - rng.below(step))
      } else {
        none
      }))

    // Two steps in 7,500 are 267 ppm, and a chain has up to three links.
    for found in Sync.of(Grid { devices: 4, rows }, 0, tolerance: step).clocks {
      if found is some(clock) { expect clock.gain().abs() <= 800 * device_clock.one_ppm }
    }
  }
}

test "however wild the entries, leaving some out never breaks a chain" (
  rows: List<[Reading?; 4]>,
  stretch: Bool,
) {
  // Generated numbers are mostly tiny, so half of the runs turn them into minutes.
  entered = Grid {
    devices: 4,
    rows: rows.map(row => row.map(entry => if stretch {
      Reading.of((try entry) % 1000 * minute)
    } else {
      entry
    })),
  }

  expect Sync.of(entered, 0, tolerance).clocks.map(clock => clock is none)
    == entered.chain_lengths(0).map(length => length is none)
}

test "moments that are decades apart don't disagree by rounding" {
  expect verdicts(grid_of(["0 2044976481.991459 2047010927.089472", "- 0.252501 0"])) == "uuu -uu"
}
