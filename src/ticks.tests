import random
import ./app { App }
import ./grid { Row }
import ./helpers {
  Day, Mistyped, caught_at, example_day, grid_of, mistyped_tables, tolerance, verdicts,
}
import ./screen_helpers { down, press, right }
import ./sync { Sync }
import ./times { hour, millisecond }

// Two to four perfect clocks, and moments in bunches that not every device caught. The day is
// longer for a larger tolerance, as it must be to give drifts.
fn exact_grid(edit rng: random.Rng, allowed: Microseconds) -> Grid {
  devices = 2 + rng.below(3)
  var rows = List<Row>(), time = 0
  for _ in 0..2 + rng.below(7) {
    time += rng.below(grid.min_separation(allowed) * [1, 1, 6, 36][rng.below(4)])
    rows.push(List.filled_by(devices, device => if rng.below(5) == 0 {
      none
    } else {
      Reading.of(time + device * hour)
    }))
  }

  Grid { devices, rows }
}

fn slipped(entered: Grid, cell: Cell, slip: Int) -> Grid {
  var rows = copy entered.rows
  rows[cell.moment][cell.device] = rows[cell.moment][cell.device].map(time => Reading(time + slip))
  Grid { ..entered, rows }
}

// Calls `check` with each entry of many such tables, and the table's tolerance.
fn for_each_exact_entry(check: fn(Grid, Cell, Microseconds)) {
  for seed in 0..1500 {
    var rng = random.new(u32(seed))
    allowed = [10, 80, 80, 1000][rng.below(4)] * millisecond
    exact = exact_grid(edit rng, allowed)
    for cell in exact.filled_cells() { check(exact, cell, allowed) }
  }
}

// Whether this mistake in an entry, made early or late, would cause no highlight.
fn might_pass(exact: Grid, cell: Cell, slip: Int, allowed: Microseconds) -> Bool {
  [slip, -slip].any(signed => {
    entered = slipped(exact, cell, signed)
    Sync.of(entered, 0, allowed).trusted == entered
  })
}

// The first few of four devices catch moments at these frames, but Ben's last is typed as given.
fn app_with_bens_last(devices: Size, frames: List<Int>, typed: Int) -> App {
  takes: List<Str> = ["Ana A1", "Ben B1", "Cy C1", "Di D1"]
  bens = frames[..frames.size - 1] + [typed]
  Day(
    takes[..devices].map(name => name.replace(" ", ",") + ",14:00:00,540000,25"),
    caught_at(takes[..devices].map(name => (name, if name == "Ben B1" { bens } else { frames }))),
  ).app()
}

test "an entry agrees only if something checks it" {
  expect verdicts(grid_of(["0 30 5", "10 40 -", "20 - -"])) == "aau aa- u--"
  expect verdicts(grid_of(["0 30", "10000 10031"])) == "uu uu"
}

test "two claps in a row don't vouch for a moment that's hours away" {
  // The last is nine seconds out, which passes for drift.
  expect verdicts(grid_of(["0 0", "20 20", "5000 5009"])) == "aa aa uu"
}

test "an entry has no tick if a mistake would part its moments enough to pass for drift" {
  (last, expected) = each(("599.5", "au au"), ("598.9", "au au"), ("598.7", "aa aa"))
  expect verdicts(grid_of(["0 0", "{last} {last}"])) == expected
}

test "an entry has no tick if the errors of the rest would hide a mistake in it" {
  expect verdicts(grid_of(["0 0", "1850 1850", "10000 10000"])) == "aa aa aa"
  expect verdicts(grid_of(["0 0", "1850 1850.04", "10000 10000"])) == "aa aa uu"
}

test "an entry that's seconds out never gets a tick" {
  set_time_limit(120s)
  for seed in 0..mistyped_tables {
    table = Mistyped.new(u32(seed))
    expect Sync.of(table.entered, 0, tolerance).verdict(table.wrong) != :agrees
  }
}

test "an entry that's out by ten times the tolerance or more never has a tick" {
  set_time_limit(120s)
  tolerances = each(10, -10, 15, -40, 1000)
  for_each_exact_entry((exact, cell, allowed) => {
    expect Sync.of(slipped(exact, cell, tolerances * allowed), 0, allowed).verdict(cell) != :agrees
  })
}

test "a right entry has a tick if a mistake would show clearly, and none if one would pass" {
  set_time_limit(120s)
  for_each_exact_entry((exact, cell, allowed) => {
    if Sync.of(exact, 0, allowed).verdict(cell) is :agrees {
      expect not might_pass(exact, cell, 10 * allowed, allowed)
    } else {
      expect might_pass(exact, cell, 7 * allowed, allowed)
    }
  })
}

test "a moment that's four hours after the rest has no ticks, right or wrong" {
  typed = each(405_000, 405_030, 405_020, 404_980)
  var app = app_with_bens_last(4, [0, 1500, 45_000, 46_500, 405_000], typed)
  screen = press(edit app, "")
  expect screen.contains("405000 {typed} 405000 405000 ─") and screen.count("✓") == 16
}

test "an entry whose mistake passes for drift isn't said to agree" {
  var app = app_with_bens_last(2, [0, 1500, 3000, 45_000, 46_500, 48_000, 382_500], 382_525)
  screen = press(edit app, right + down.repeat(6))
  expect screen.contains("382500 382525 ─") and not screen.contains("agrees")
  expect screen.contains("B1, frame 382525. Nothing checks it closely")
}

test "once the example is mended, every entry has a tick" {
  var app = example_day().app()
  expect press(edit app, "{right}{down.repeat(4)}14252\r").count("✓") == 19
}
