import ./clips { Clip }
import ./helpers { Day, bells, clap, kiss, sheet_of, usual_rows, xml_of }
import ./rate { Rate }
import ./screen_helpers { down, escape, press, render, right }
import ./sheet { Entry, SharedMoment, Sheet, Tolerance }
import ./timeline_csv
import ./times { Reading }

// A clip of one of four devices, and for each of four moments, a frame that may be one of its own.
data OddClip { device: u8, start: Reading, frames: u32, rate: Rate, caught: [u32?; 4] }
type OddClips = List<OddClip> where it.size <= 10

fn odd_app(odd: [OddClip], tolerance_ms: Tolerance) -> App {
  var list = Day(["0,first,0:00:00,1,25"]).clips()
  var moments = List.filled(4, SharedMoment { name: "Clap" })
  for at, clip in odd {
    (device, name, frames) = ("{clip.device % 4}", "{at}", Int(clip.frames) + 1)
    if clip.start + clip.rate.time_of(frames) > times.max_reading { continue }
    list.push(Clip { device, name, start: clip.start, frames, rate: clip.rate })
    for moment, caught in clip.caught {
      if caught is some(frame) {
        moments[moment].entries[device] = Entry { clip: name, frame: frame % (frames + 1) }
      }
    }
  }

  App.new(list, Sheet { reference: list[list.size - 1].device, tolerance_ms, moments })
}

test "every screen can be drawn at any size" (columns: u8, rows: u8, screen: Screen) {
  var app = Day(usual_rows, [clap, kiss, bells]).app()
  app.screen = screen
  var session = ui.Session.new((Int(columns), Int(rows)))
  _ = render(edit session, edit app)
}

test "no keys move the cursor off the table" (choices: List<u8>) {
  set_time_limit(120s)
  var app = Day(usual_rows, [clap, "Toast, Phone P1 7"]).app(), session = ui.Session.new((80, 24))
  _ = render(edit session, edit app)
  for choice in choices {
    events = session.active_events()
    session.send_event(events[choice % events.size])
    _ = render(edit session, edit app)
    expect app.cursor.device < app.timeline.devices.size
    expect app.cursor.moment < max(app.sheet().moments.size, 1)
  }
}

test "a reload that removes the selected rows and the reference's clips leaves a working screen" {
  (tabs, expected) = each(
    ("", "Clap 0 45000 !"),
    ("\t", "The reference has no clips"),
    ("\t\t", "Side B1 50 unsynchronized"),
  )
  var app = Day(usual_rows, [clap, kiss, bells]).app()
  _ = press(edit app, tabs + down.repeat(9))
  app.replace_clips(Day(["Side,B1,13:30:00,9,50"]).clips())
  expect press(edit app, "").contains(expected)
  expect app.sheet() == sheet_of([clap, kiss, bells])
}

test "however odd the clips and the entries, every screen is drawn and every clip exported" (
  odd: OddClips,
  tolerance_ms: Tolerance,
) {
  set_time_limit(120s)
  var app = odd_app(odd, tolerance_ms)
  screen = press(edit app, "")
  marks = (screen.cut_text("─ Clap").1 else panic("it has a table")).cut_text("─").0
  expect marks.count("✗") + marks.count("?") + marks.count("!") == app.timeline.highlighted().size

  _ = press(edit app, "{right}{down}\r{escape}")
  _ = press(edit app, "{right}{down}{right}{down}\tg{down}\t")
  expect app.screen == :clips

  clips_screen = press(edit app, "")
  for span in app.timeline.spans.filter_map(span => span) {
    expect clips_screen.contains(" {times.clock_text(span.start)} {times.clock_text(span.end)} ")
  }

  expect timeline_csv.of(app.timeline.value).lines().size == app.timeline.clips.size + 1
  expect xml_of(app.timeline.value).count("<pathurl>") == app.timeline.clips.size
}
