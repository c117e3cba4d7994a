import random
import ./app { App }
import ./helpers {
  Day, Mistyped, bells, caught_at, clap, csv_column, grid_of, mistyped_tables, three_takes,
  tolerance, usual_rows, verdicts, xml_of,
}
import ./rate { second }
import ./screen_helpers { down, press, right }
import ./sheet { Entry, SharedMoment, Sheet }
import ./timeline { Timeline }

const too_much_drift = "more than a real clock drifts. Check its entries and its rate."

// Ben has an evening clip, and two moments of which the first is frame 0 for both.
fn app_with_second_moment(ana: Int, ben: Int) -> App {
  Day(
    ["Ana,A1,10:00:00,900000,25", "Ben,B1,10:00:00,900000,25", "Ben,B2,22:00:00,1500,25"],
    ["Clap, Ana A1 0, Ben B1 0", "Kiss, Ana A1 {ana}, Ben B1 {ben}"],
  ).app()
}

const careless_devices: List<Str> = ["Main", "Side", "Rear", "Roof"]

// A day whose moments come in bunches, on clocks that are up to 220 ppm out. Not every device
// catches every moment, and up to three entries are mistyped, by a few frames or by many.
fn careless_sheet(seed: u32) -> Sheet {
  var rng = random.new(seed), sheet = Sheet { reference: "Main" }, frame = 2000
  ppms = List.filled_by(3 + rng.below(2), device => min(device, 1) * (rng.below(441) - 220))
  for _ in 0..3 + rng.below(4) {
    frame += rng.below(if rng.below(2) == 0 { 30_000 } else { 160_000 })
    var moment = SharedMoment { name: "Clap" }
    for device, ppm in ppms {
      if rng.below(5) == 0 { continue }
      moment.entries[careless_devices[device]] = Entry {
        clip: "A",
        frame: frame + frame * ppm / 1_000_000,
      }
    }

    sheet.moments.push(moment)
  }

  for _ in 0..1 + rng.below(3) {
    edit moment = sheet.moments[rng.below(sheet.moments.size)]
    edit entry = moment.entries.get(careless_devices[rng.below(ppms.size)]) else continue
    reach = if rng.below(4) == 0 { 500 } else { 40 }
    entry.frame += rng.below(2 * reach + 1) - reach
  }

  sheet
}

fn Timeline.with_disputed_erased(self) -> Timeline {
  var erased = copy @sheet
  for cell in @highlighted() {
    if @state(cell) == :judged(:disputed) {
      _ = erased.moments[cell.moment].entries.swap_remove(@devices[cell.device])
    }
  }

  Timeline.of(@clips, erased)
}

test "a device whose place is in doubt says so" {
  wrong_clip = Day(usual_rows, [clap, "Kiss, Main A2 45000, Side B1 18"])
  expect wrong_clip.timeline().status(1) == :disputed

  one_link = Day(usual_rows, [clap, bells, "Toast, Side B1 170000, Sound S1 33600000"])
  expect one_link.timeline().status(2) == :relative_drift
}

test "a dispute reaches the devices that are only linked through it" {
  wrong_clip = "Kiss, Main A2 45000, Side B1 18"
  timeline = Day(usual_rows, [clap, wrong_clip, bells, "Wave, Main A1 0, Drone D1 0"]).timeline()
  expect timeline.statuses == [:reference, :disputed, :disputed, :offset_only]
}

test "a device whose drift comes from a disputed one is disputed, though its offset isn't" {
  entered = grid_of(["0 0 0", "5000 5000 -", "10000 10004 -", "- 9004 9000"])
  expect verdicts(entered) == "uuu ??- ??- -uu"
  expect reached_by_dispute(Sync.of(entered, 0, tolerance), entered, 0, tolerance)
    == [false, true, true]
}

test "an outvoted entry doesn't stand in for the disputed ones that a drift rests on" {
  entered = grid_of([
    "758.6 758.56 758.68",
    "1622.2 1622.12 1621.96",
    "2322.48 2322.52 2322.88",
    "3086.28 3086.08 3086.64",
    "- 3872.36 3872.76",
  ])
  expect verdicts(entered) == "aa? aaX ?a? aXa -aa"
  expect reached_by_dispute(Sync.of(entered, 0, tolerance), entered, 0, tolerance)
    == [false, true, true]
}

test "a highlighted mistake doesn't move a device that's shown as synchronized" {
  set_time_limit(120s)
  for seed in 0..mistyped_tables {
    table = Mistyped.new(u32(seed))
    found = Sync.of(table.entered, 0, tolerance)
    if not found.verdict(table.wrong).is_highlighted { continue }

    is_reached = reached_by_dispute(found, table.entered, 0, tolerance)
    mended = Fit.of(table.entered.without(Set.of([table.wrong])), 0, tolerance)
    for device in 1..4 {
      (some(shown), some(correct)) = (found.clocks[device], mended.clocks[device]) else continue
      if not is_reached[device] and shown.drift?.is_relative == false {
        for time in table.wedding.moments {
          reading = table.wedding.reading(device, time)
          expect (shown.common_time(reading) - correct.common_time(reading)).abs() < second
        }
      }
    }
  }
}

test "a synchronized device is still synchronized once the ? entries are erased" {
  set_time_limit(120s)
  list = Day(careless_devices.map(device => "{device},A,10:00:00,999999,25")).clips()
  var survivors = 0
  for seed in 0..20_000 {
    timeline = Timeline.of(list, careless_sheet(u32(seed)))
    if timeline.sync.disputed.is_empty() { continue }
    erased = timeline.with_disputed_erased()
    for device, status in timeline.statuses {
      if status is not :synchronized { continue }
      expect erased.status(device) == :synchronized
      survivors += 1
    }
  }

  // A dispute doesn't simply take in every device.
  expect survivors > 1000
}

test "a drift that no real clock has is disputed, on screen and in both exports" {
  var app = app_with_second_moment(360_000, 360_500)
  screen = press(edit app, right)
  expect screen.contains("Clock reference disputed") and screen.contains("Drift - +1387.0 ppm")
  expect screen.contains("0 0 Kiss 14:00 360000 360500 ─") and screen.contains(too_much_drift)
  expect csv_column(app.timeline.value, "status")[1] == "disputed"
    and csv_column(app.timeline.value, "status")[2] == "disputed"
  expect csv_column(app.timeline.value, "start_frame")[2] == "1078502"
  expect xml_of(app.timeline.value).contains("B2 [disputed]")

  mended = press(edit app, "{down}360000\r")
  expect mended.contains("Clock reference synchronized") and not mended.contains(too_much_drift)
  expect csv_column(app.timeline.value, "start_frame")[2] == "1080000"
}

test "a device is synchronized up to 200 ppm, either way" {
  (ana, ben, status, drift) = each(
    (500_000, 500_099, "synchronized", "+198.0"),
    (500_000, 499_901, "synchronized", "-198.0"),
    (499_900, 500_000, "synchronized", "+200.0"),
    (500_100, 500_000, "synchronized", "-200.0"),
    (500_000, 500_101, "disputed", "+202.0"),
    (500_000, 499_899, "disputed", "-202.0"),
  )
  var app = app_with_second_moment(ana, ben)
  screen = press(edit app, right)
  expect screen.contains("Clock reference {status}") and screen.contains("Drift - {drift} ppm")
  expect screen.contains(too_much_drift) == (status == "disputed")
}

test "long names don't push the warning about a drift off the screen" {
  (ben, clip) = ("Sony_A7S_III_of_Benjamin", "DJI_20260620140000_0001_D.MP4")
  var app = Day(
    ["Ana,A1,10:00:00,900000,25", "{ben},{clip},2000-01-01 10:00:00,900000,25"],
    caught_at([("Ana A1", [0, 360_000]), ("{ben} {clip}", [0, 360_500])]),
  ).app()
  expect press(edit app, right).contains(too_much_drift)
}

test "two mistakes that pass for a large drift dispute only their own device" {
  frames: List<Int> = [0, 1500, 640_000, 652_500, 662_500]
  bens: List<Int> = [0, 2400, 640_000, 652_500, 662_470]
  var app =
    Day(three_takes, caught_at([("Ana A1", frames), ("Ben B1", bens), ("Cy C1", frames)])).app()
  screen = press(edit app, "")
  expect screen.contains("Clock reference disputed synchronized") and screen.contains("-1410.2 ppm")
}

test "a relative drift isn't disputed or warned of, however large" {
  var app = Day(three_takes, [
    "Clap, Ana A1 0, Ben B1 0, Cy C1 0",
    "Kiss, Ben B1 360000, Cy C1 360500",
  ]).app()
  screen = press(edit app, right + right)
  expect screen.contains("Clock reference offset only relative drift")
  expect screen.contains("Drift - unknown +1387.0 ppm")
  expect screen.contains("It gains 4993 ms an hour on a device whose own drift is unknown. ")
  expect not screen.contains("real clock")
  expect csv_column(app.timeline.value, "status") == ["reference", "offset only", "relative drift"]
}

test "a device with a ? entry is still warned of a drift that no real clock has" {
  moments = caught_at([("Ana A1", [0, 360_000, 360_100]), ("Ben B1", [0, 360_500, 360_700])])
  var app = Day(three_takes, moments).app()
  advice = "The entries marked ? can't all be right. Check each of them, or add another moment."
  screen = press(edit app, down + down)
  expect screen.contains("360100 ? 360700 ?") and screen.contains("2 entries to check")
  expect screen.contains("A1, frame 360100. {advice} Ana is the reference")
  expect screen.contains("Clock reference disputed") and screen.contains("Drift - +1387.0 ppm")

  on_ben = press(edit app, right)
  expect on_ben.contains("B1, frame 360700. {advice} Ben was")
  expect on_ben.contains("which is {too_much_drift}")
}

test "a device whose drift rests on ? entries is disputed, on screen and in both exports" {
  var app = Day(three_takes + ["Cy,C2,22:00:00,1500,25"], caught_at([
    ("Ana A1", [0, 719_970, 765_000]),
    ("Ben B1", [0, 719_970, 764_968]),
    ("Cy C1", [0, 719_985, 764_984]),
  ])).app()
  screen = press(edit app, "")
  expect screen.contains("719970 ?") and screen.contains("765000 ?")
  expect screen.contains("2 entries to check")
    and screen.contains("Clock reference disputed disputed")
  expect csv_column(app.timeline.value, "status")[each(1..=3)] == "disputed"
  expect xml_of(app.timeline.value).contains("{each("B1", "C1", "C2")} [disputed]")

  mended = press(edit app, "{down}720000\r")
  expect mended.contains("Clock reference synchronized synchronized")
  expect mended.contains("Drift - -41.8 ppm -20.9 ppm")
  expect csv_column(app.timeline.value, "reference_clock")[3] == "22:00:00.902"
}
