import ./clips { Clip }
import ./export
import ./helpers {
  Day, bells, caught_at, clap, csv_column, kiss, sheet_of, three_takes, usual_rows, xml_of,
}
import ./rate { Rate }
import ./screen_helpers { down, escape, press, render, right }
import ./sheet { Entry, SharedMoment, Sheet, Tolerance }
import ./times { Reading }

test "every screen can be drawn at any size" (columns: u8, rows: u8, screen: Screen) {
  var app = Day(usual_rows, [clap, kiss, bells]).app()
  app.screen = screen
  var session = ui.Session.new((Int(columns), Int(rows)))
  _ = render(edit session, edit app)
}

// Ben has an evening clip, and two moments of which the first is frame 0 for both.
fn app_with_second_moment(ana: Int, ben: Int) -> App {
  Day(
    ["Ana,A1,10:00:00,900000,25", "Ben,B1,10:00:00,900000,25", "Ben,B2,22:00:00,1500,25"],
    ["Clap, Ana A1 0, Ben B1 0", "Kiss, Ana A1 {ana}, Ben B1 {ben}"],
  ).app()
}

const too_much_drift = "more than a real clock drifts. Check its entries and its rate."

test "a drift that no real clock has is disputed, on screen and in both exports" {
  var app = app_with_second_moment(360_000, 360_500)
  screen = press(edit app, right)
  expect screen.contains("Clock reference disputed") and screen.contains("Drift - +1387.0 ppm")
  expect screen.contains("0 0 Kiss 14:00 360000 360500 ─") and screen.contains(too_much_drift)
  expect csv_column(app.timeline.value, "status")[1] == "disputed"
    and csv_column(app.timeline.value, "status")[2] == "disputed"
  expect csv_column(app.timeline.value, "start_frame")[2] == "1078502"
  expect xml_of(app.timeline.value).contains("B2 [disputed]")

  mended = press(edit app, "{down}360000\r")
  expect mended.contains("Clock reference synchronized") and not mended.contains(too_much_drift)
  expect csv_column(app.timeline.value, "start_frame")[2] == "1080000"
}

test "a device is synchronized up to 200 ppm, either way" {
  (ana, ben, status, drift) = each(
    (500_000, 500_099, "synchronized", "+198.0"),
    (500_000, 499_901, "synchronized", "-198.0"),
    (499_900, 500_000, "synchronized", "+200.0"),
    (500_100, 500_000, "synchronized", "-200.0"),
    (500_000, 500_101, "disputed", "+202.0"),
    (500_000, 499_899, "disputed", "-202.0"),
  )
  var app = app_with_second_moment(ana, ben)
  screen = press(edit app, right)
  expect screen.contains("Clock reference {status}") and screen.contains("Drift - {drift} ppm")
  expect screen.contains(too_much_drift) == (status == "disputed")
}

test "long names don't push the warning about a drift off the screen" {
  (ben, clip) = ("Sony_A7S_III_of_Benjamin", "DJI_20260620140000_0001_D.MP4")
  var app = Day(
    ["Ana,A1,10:00:00,900000,25", "{ben},{clip},2000-01-01 10:00:00,900000,25"],
    caught_at([("Ana A1", [0, 360_000]), ("{ben} {clip}", [0, 360_500])]),
  ).app()
  expect press(edit app, right).contains(too_much_drift)
}

test "two mistakes that pass for a large drift dispute only their own device" {
  frames: List<Int> = [0, 1500, 640_000, 652_500, 662_500]
  bens: List<Int> = [0, 2400, 640_000, 652_500, 662_470]
  var app =
    Day(three_takes, caught_at([("Ana A1", frames), ("Ben B1", bens), ("Cy C1", frames)])).app()
  screen = press(edit app, "")
  expect screen.contains("Clock reference disputed synchronized") and screen.contains("-1410.2 ppm")
}

test "a relative drift isn't disputed or warned of, however large" {
  var app = Day(three_takes, [
    "Clap, Ana A1 0, Ben B1 0, Cy C1 0",
    "Kiss, Ben B1 360000, Cy C1 360500",
  ]).app()
  screen = press(edit app, right + right)
  expect screen.contains("Clock reference offset only relative drift")
  expect screen.contains("Drift - unknown +1387.0 ppm")
  expect screen.contains("It gains 4993 ms an hour on a device whose own drift is unknown. ")
  expect not screen.contains("real clock")
  expect csv_column(app.timeline.value, "status") == ["reference", "offset only", "relative drift"]
}

test "a device with a ? entry is still warned of a drift that no real clock has" {
  moments = caught_at([("Ana A1", [0, 360_000, 360_100]), ("Ben B1", [0, 360_500, 360_700])])
  var app = Day(three_takes, moments).app()
  advice = "The entries marked ? can't all be right. Check each of them, or add another moment."
  screen = press(edit app, down + down)
  expect screen.contains("360100 ? 360700 ?") and screen.contains("2 entries to check")
  expect screen.contains("A1, frame 360100. {advice} Ana is the reference")
  expect screen.contains("Clock reference disputed") and screen.contains("Drift - +1387.0 ppm")

  on_ben = press(edit app, right)
  expect on_ben.contains("B1, frame 360700. {advice} Ben was")
  expect on_ben.contains("which is {too_much_drift}")
}

test "a device whose drift rests on ? entries is disputed, on screen and in both exports" {
  var app = Day(three_takes + ["Cy,C2,22:00:00,1500,25"], caught_at([
    ("Ana A1", [0, 719_970, 765_000]),
    ("Ben B1", [0, 719_970, 764_968]),
    ("Cy C1", [0, 719_985, 764_984]),
  ])).app()
  screen = press(edit app, "")
  expect screen.contains("719970 ?") and screen.contains("765000 ?")
  expect screen.contains("2 entries to check")
    and screen.contains("Clock reference disputed disputed")
  expect csv_column(app.timeline.value, "status")[each(1..=3)] == "disputed"
  expect xml_of(app.timeline.value).contains("{each("B1", "C1", "C2")} [disputed]")

  mended = press(edit app, "{down}720000\r")
  expect mended.contains("Clock reference synchronized synchronized")
  expect mended.contains("Drift - -41.8 ppm -20.9 ppm")
  expect csv_column(app.timeline.value, "reference_clock")[3] == "22:00:00.902"
}

test "no keys move the cursor off the table" (choices: List<u8>) {
  set_time_limit(120s)
  var app = Day(usual_rows, [clap, "Toast, Phone P1 7"]).app(), session = ui.Session.new((80, 24))
  _ = render(edit session, edit app)
  for choice in choices {
    events = session.active_events()
    session.send_event(events[choice % events.size])
    _ = render(edit session, edit app)
    expect app.cursor.device < app.timeline.devices.size
    expect app.cursor.moment < max(app.sheet().moments.size, 1)
  }
}

test "a party that runs past midnight has its clips in order, and its entries agree" {
  var app = Day(
    [
      "A,A1,23:50:00:00,15000,25", "B,B1,20:00:00,60000,25", "A,A2,00:10:00:00,15000,25",
      "A,A3,00:25:00:00,1500,25",
    ],
    ["Dance, A A1 0, B B1 0", "Exit, A A2 0, B B1 30000"],
  ).app()
  screen = press(edit app, "")
  expect screen.contains("Clock reference synchronized") and not screen.contains("to check")
  expect press(edit app, "\t").contains(" 0 gaps ")
  expect export.to_csv(app.timeline.value).lines()[3..] == [
    "A,A2,reference,,1200.000000,1800.000000,30000,45000,00:20:00:00,25,24:10:00.000",
    "A,A3,reference,,2100.000000,2160.000000,52500,54000,00:35:00:00,25,24:25:00.000",
  ]
}

test "a reload that removes the selected rows and the reference's clips leaves a working screen" {
  (tabs, expected) = each(
    ("", "Clap 0 45000 !"),
    ("\t", "The reference has no clips"),
    ("\t\t", "Side B1 50 unsynchronized"),
  )
  var app = Day(usual_rows, [clap, kiss, bells]).app()
  _ = press(edit app, tabs + down.repeat(9))
  app.replace_clips(Day(["Side,B1,13:30:00,9,50"]).clips())
  expect press(edit app, "").contains(expected)
  expect app.sheet() == sheet_of([clap, kiss, bells])
}

// A clip of one of four devices, and for each of four moments, a frame that may be one of its own.
data OddClip { device: u8, start: Reading, frames: u32, rate: Rate, caught: [u32?; 4] }
type OddClips = List<OddClip> where it.size <= 10

fn odd_app(odd: [OddClip], tolerance_ms: Tolerance) -> App {
  var list = Day(["0,first,0:00:00,1,25"]).clips()
  var moments = List.filled(4, SharedMoment { name: "Clap" })
  for at, clip in odd {
    (device, name, frames) = ("{clip.device % 4}", "{at}", Int(clip.frames) + 1)
    if clip.start + clip.rate.time_of(frames) > times.max_reading { continue }
    list.push(Clip { device, name, start: clip.start, frames, rate: clip.rate })
    for moment, caught in clip.caught {
      if caught is some(frame) {
        moments[moment].entries[device] = Entry { clip: name, frame: frame % (frames + 1) }
      }
    }
  }

  App.new(list, Sheet { reference: list[list.size - 1].device, tolerance_ms, moments })
}

test "however odd the clips and the entries, every screen is drawn and every clip exported" (
  odd: OddClips,
  tolerance_ms: Tolerance,
) {
  set_time_limit(120s)
  var app = odd_app(odd, tolerance_ms)
  screen = press(edit app, "")
  marks = (screen.cut_text("─ Clap").1 else panic("it has a table")).cut_text("─").0
  expect marks.count("✗") + marks.count("?") + marks.count("!") == app.timeline.highlighted().size

  _ = press(edit app, "{right}{down}\r{escape}")
  _ = press(edit app, "{right}{down}{right}{down}\tg{down}\t")
  expect app.screen == :clips

  clips_screen = press(edit app, "")
  for span in app.timeline.spans.filter_map(span => span) {
    expect clips_screen.contains(" {times.clock_text(span.start)} {times.clock_text(span.end)} ")
  }

  expect export.to_csv(app.timeline.value).lines().size == app.timeline.clips.size + 1
  expect xml_of(app.timeline.value).count("<pathurl>") == app.timeline.clips.size
}
