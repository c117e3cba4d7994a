import random
import ./clips { Clip }
import ./helpers { Day, bells, caught_at, clap, usual_rows }
import ./screen_helpers { down, filler, press, render, screen_after }
import ./sheet { Entry, SharedMoment }

const half_hour = "2026-06-20 14:00:00.000 to 14:30:00.000"

// Each device has one clip, of which one moment is the first frame.
fn day_of_takes(takes: [(Text, Text)]) -> Day {
  var day = Day(takes.map(((device, clip)) => "{device},{clip},2026-06-20 14:00:00,45000,25"))

  // These names may have spaces, so the moment can't be given as text.
  entries = Map.of(day.clips(), clip => (clip.device, Entry { clip: clip.name, frame: 0 }))
  day.sheet.moments.push(SharedMoment { name: "Clap", entries })
  day
}

// Coverage's screen, and those that follow while it names a key for more of these things.
fn App.pages(edit self, things: Str) -> List<Text> {
  var session = ui.Session.new((80, 24)), pages = List<Text>()
  loop {
    page = render(edit session, edit self).text()
    if pages.has(page) { return pages }
    pages.push(page)
    (before, some(_)) = page.cut_text(" for more {things}") else return pages
    session.send_keys(before.words().last() else panic("it names a key"))
  }
}

// What's between the last rule and the keys, with no spaces.
fn lines_below_the_list(page: Str) -> Text {
  lines = page.lines()
  rule = lines.find_last_where(line => line.contains("──")) else panic("it has a rule")
  lines[rule + 1..lines.size - 1].join("").replace(" ", "")
}

test "the coverage screen lists each part's clips, and adds up the gaps" {
  screen = screen_after([clap, bells], "\t{down}")
  expect screen.contains("10:30:00.000 00:30:00.000 A1, B1")
  expect screen.contains("11:30:00.000 00:15:00.000 sound only: S1")
  expect screen.contains("11:45:00.000 00:15:00.000 GAP")
  expect screen.contains("picture 03:00:00.000 ▒ sound only 00:15:00.000 ░ 1 gap 00:15:00.000")
  expect screen.contains("10:30:00.000 to 11:00:00.000: A1 (Main), B1 (Side)")
  expect screen.contains("Drone unsynchronized")
}

test "coverage names all four of a part's clips at once, with their devices" {
  var app = Day(
    [
      "Ana,A001C003_260620_R1AB.MXF,2026-06-20 14:00:00,45000,25",
      "Ben,A001_06201400_C001.braw,2026-06-20 14:00:00,45000,25",
      "Drone,DJI_20260620140000_0001_D.MP4,2026-06-20 14:00:00,45000,25",
      "Recorder,260620_140000_Tr1.WAV,2026-06-20 14:00:00,86400000,48000",
    ],
    caught_at([
      ("Ana A001C003_260620_R1AB.MXF", [0]),
      ("Ben A001_06201400_C001.braw", [0]),
      ("Drone DJI_20260620140000_0001_D.MP4", [0]),
      ("Recorder 260620_140000_Tr1.WAV", [0]),
    ]),
  ).app()
  screen = press(edit app, "\t")
  expect screen.contains(half_hour) and not screen.contains("for more")
  for clip in app.timeline.clips { expect screen.contains("{clip.name} ({clip.device})") }
}

test "with 16 devices, coverage names the key that reaches all of a part's clips" {
  takes = List.filled_by(16, at => ("Drone{at}", "DJI_20260620140000_{at.zero_pad(4)}_D.MP4"))
  var app = day_of_takes(takes).app()
  _ = press(edit app, "\t")
  pages = app.pages("clips").join("\n")
  expect pages.contains(half_hour)
  for (device, clip) in takes { expect pages.contains("{clip} ({device})") }
}

test "every part's times, clips and devices can be read, however many and long" (seed: u32) {
  set_time_limit(120s)
  var rng = random.new(seed)
  longest = [10, 40, 200][rng.below(3)]
  takes = List.filled_by(
    1 + rng.below(30),
    at => (
      "D{at}_{filler(edit rng, rng.below(20))}x",
      "{filler(edit rng, rng.below(longest))}{at}",
    ),
  )

  // Clips of three lengths give up to three parts.
  var app = day_of_takes(takes).app()
  app.replace_clips(app.timeline.clips.map(clip => Clip {
    ..clip,
    frames: 1500 * (1 + rng.below(3)),
  }))

  _ = press(edit app, "\t")
  for part in copy app.timeline.parts {
    pages = app.pages("clips")
    expect pages.all(page => page.contains(times.length_text(part.span.length())))
    text = pages.map(lines_below_the_list).join("")
    expect text.starts_with(
      "{times.full_text(part.span.start)}to{times.clock_text(part.span.end)}".replace(" ", "")
    )
    for at, clip in app.timeline.clips {
      expect text.contains("{clip.name}({clip.device})".replace(" ", "")) or not part.clips.has(at)
    }

    // The next part starts at its first page, wherever this one was left.
    _ = press(edit app, "c{down}")
  }

  lanes = app.pages("devices").join("\n")
  for at in 0..takes.size { expect lanes.contains("\nD{at}_") }
}

test "g goes to the next gap, and round again" {
  expect screen_after([clap, bells], each("\tg", "\tgg"))
    .contains("11:45:00.000 to 12:00:00.000: no synchronized")
}

test "a gap of one second shows in the chart of a long day" {
  var app = Day(usual_rows.map(row => row.replace("12:00:00", "11:00:01"))).app()
  expect press(edit app, "\t").contains("█░")
}

test "the axis of a half-hour day has a label every five minutes" {
  var app = Day(["Ana,A1,10:00:00,45000,25"]).app()
  screen = press(edit app, "\t")
  expect screen.contains("└10:00 └10:05 └10:10 └10:15 └10:20 └10:25") and screen.count("└") == 6
}

test "clips that are days apart get their two ends in place of an axis" {
  var app = Day(["Ana,A1,2026-06-20 10:00:00,1500,25", "Ana,A2,2026-06-25 10:00:00,1500,25"]).app()
  screen = press(edit app, "\t")
  expect screen.contains("2026-06-20 10:00:00.000 to 2026-06-25 10:01:00.000")
  expect screen.contains("1 gap 119:59:00.000") and not screen.contains("└")
}

test "a seam is listed, but g finds no gap in it" {
  var app = Day(usual_rows.map(row => row.replace("12:00:00", "11:00:00.039"))).app()
  screen = press(edit app, "\tg")
  expect screen.contains("11:00:00.000 00:00:00.039 less than a frame")
  expect screen.contains("0 gaps 00:00:00.000") and screen.contains("There are no gaps.")
}

test "a shorter day leaves one of its own parts selected" {
  var app = Day(usual_rows, [clap, bells]).app()
  _ = press(edit app, "\t" + down.repeat(9))
  app.replace_clips(Day(["Main,A1,10:00:00,25,25"]).clips())
  expect press(edit app, "").contains("10:00:00.000 to 10:00:01.000: A1 (Main)")
}
