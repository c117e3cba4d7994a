// A Session runs the view with no terminal.
import ./helpers { bells, clap, clip_csv, clips_of, kiss, sheet_of }

const down = "\x1b[B"
const right = "\x1b[C"

fn app_with(moments: [Str]) -> App { App.new(clips_of(clip_csv), sheet_of(moments)) }

fn render(edit session: ui.Session, edit app: App) -> tui.Frame {
  session.render((edit provider) => with ui.View = edit provider { show(edit app) })
}

// Types the keys, and returns the words on the screen with one space between them.
fn App.press(edit self, keys: Str) -> Text {
  var session = ui.Session.new((80, 24))
  session.send_keys(keys, uses_alt: false)
  render(edit session, edit self).text().words().list().join(" ")
}

fn screen_after(moments: [Str], keys: Str) -> Text {
  var app = app_with(moments)
  app.press(keys)
}

test "an empty table says how to begin" {
  screen = screen_after([], right)
  expect screen.contains("Clock reference unsynchronized unsynchronized unsynchronized")
  expect screen.contains("Press a to add a moment")
  expect screen.contains("Side has no chain of shared moments to Main")
}

test "the table shows each clock's offset and drift" {
  screen = screen_after([clap, kiss, bells], right)
  expect screen.contains("Clock reference synchronized offset only unsynchronized")
  expect screen.contains("Offset - +03:00:00.000 +10,956 days unknown")
  expect screen.contains("Drift - +50.0 ppm unknown unknown")
  expect screen.contains("Kiss 12:30 45000 18 · ·")
  expect screen.contains("Side was 03:00:00.000 ahead at 10:30. It gains 180 ms an hour.")
}

test "r makes the cursor's device the reference" {
  screen = screen_after([clap, kiss], right + "r")
  expect screen.contains("Offset -03:00:00.000 - unknown") and screen.contains("Drift -50.0 ppm -")
}

test "an outvoted entry is marked, with the frame that the others suggest" {
  screen = screen_after(
    [
      "One, Main A1 45000, Side B1 0, Sound S1 0",
      "Two, Main A1 45250, Side B1 50, Sound S1 480000",
      "Three, Main A1 45500, Side B1 1000, Sound S1 960000",
    ],
    down + right,
  )
  expect screen.contains("1 entry to check") and screen.contains("45250 ✓ 50 ✗ 480000 ✓")
  expect screen.contains("it's 9.000 s early. The others put it near B1, frame 500.")
}

test "disputed and stale entries are marked" {
  screen = screen_after([clap, "Again, Main A1 45100, Side B1 0, Drone D9 7"], "")
  expect screen.contains("5 entries to check") and screen.contains("45100 ? 0 ? · 7 !")
}

test "the table scrolls both ways to follow the cursor" {
  screen = screen_after(List.filled(30, "Toast, Phone P1 77"), down.repeat(40) + right.repeat(9))
  expect screen.contains("Device 2-5 of 5 Side") and screen.contains("-30 of 30")
}

test "every screen can be drawn at any size" (columns: u8, rows: u8, screen: Screen) {
  var app = App { ..app_with([clap, kiss, bells]), screen }
  var session = ui.Session.new((Int(columns), Int(rows)))
  _ = render(edit session, edit app)
}
