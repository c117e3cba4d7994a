import ./helpers { Day, bells, caught_at, clap, example_day, kiss, three_takes, usual_rows }
import ./screen_helpers { backspace, down, press, render, right, screen_after }

const page_up = "\x1b[5~"
const page_down = "\x1b[6~"
const delete = "\x1b[3~"

const long_takes: List<Text> = ["A,A1,10:00:00,900000,25", "B,B1,10:00:00,900000,25"]

test "an empty table says how to begin" {
  screen = screen_after([], right)
  expect screen.contains("Clock reference unsynchronized unsynchronized unsynchronized")
  expect screen.contains("Clips 3 unsynchronized")
  expect screen.contains("Press a to add a moment")
  expect screen.contains("Side has no chain of shared moments to Main")
}

test "the table shows each clock's offset and drift" {
  screen = screen_after([clap, kiss, bells], right)
  expect screen.contains("Clock reference synchronized offset only unsynchronized")
  expect screen.contains("Offset - +03:00:00.000 +10,956 days unknown")
  expect screen.contains("Drift - +50.0 ppm unknown unknown")
  expect screen.contains("Kiss 12:30 45000 18 · ·")
  expect screen.contains("Side was 03:00:00.000 ahead at 10:30. It gains 180 ms an hour.")
}

test "r makes the cursor's device the reference" {
  screen = screen_after([clap, kiss], right + "r")
  expect screen.contains("Offset -03:00:00.000 - unknown") and screen.contains("Drift -50.0 ppm -")
}

test "an outvoted entry is marked, with the frame that the others suggest" {
  screen = screen_after(
    [
      "One, Main A1 45000, Side B1 0, Sound S1 0",
      "Two, Main A1 45250, Side B1 50, Sound S1 480000",
      "Three, Main A1 45500, Side B1 1000, Sound S1 960000",
    ],
    down + right,
  )
  expect screen.contains("1 entry to check") and screen.contains("45250 ✓ 50 ✗ 480000 ✓")
  expect screen.contains("it's 9.000 s early. The others put it near B1, frame 500.")
}

test "disputed and stale entries are marked" {
  screen = screen_after([clap, "Again, Main A1 45100, Side B1 0, Drone D9 7"], "")
  expect screen.contains("5 entries to check") and screen.contains("45100 ? 0 ? · 7 !")
}

test "an entry with no chain has no mark, but a stale one beside it is still to be checked" {
  var app = Day(three_takes, ["Clap, Ben B1 5, Cy C1 900000"]).app()
  screen = press(edit app, right)
  expect screen.contains("Clap · 5 900000 !")
  expect screen.contains("Clips 1 entry to check 2 unsynchronized")
  expect screen.contains("B1, frame 5. No synchronized device has an entry for this moment.")
  expect press(edit app, right)
    .contains("C1, frame 900000. The clip list has no such frame, so it's left out.")
}

test "the entries to check are the ones that are drawn in red" {
  var app =
    Day(usual_rows, [clap, "Again, Main A1 45100, Side B1 1, Drone D9 7", "Alone, Main A1 5"]).app()
  var session = ui.Session.new((80, 24))
  rows = render(edit session, edit app).runs()[6..9]
  expect rows.map(
    row => row
      .filter(run => run.style.color == styles.bad.color)
      .map(run => run.text)
      .join(" ")
      .words()
      .list()
      .join(" ")
  ) == ["45000 ? 0 ?", "45100 ? 1 ? 7 !", ""]
}

test "the table scrolls both ways to follow the cursor" {
  screen = screen_after(List.filled(30, "Toast, Phone P1 77"), down.repeat(40) + right.repeat(9))
  expect screen.contains("Device 2-5 of 5 Side") and screen.contains("-30 of 30")
}

test "Page Down and Page Up move ten moments, and stop at the ends" {
  frames = List.filled_by(25, frame => frame)
  var app = Day(["Ana,A1,10:00:00,90000,25"], caught_at([("Ana A1", frames)])).app()
  for frame in [10, 20, 24] {
    expect press(edit app, page_down).contains("A1, frame {frame}.")
  }

  for frame in [14, 4, 0] {
    expect press(edit app, page_up).contains("A1, frame {frame}.")
  }
}

test "Delete erases an entry, d deletes its moment, and u brings back both" {
  var app = example_day().app()
  before = press(edit app, down + right)
  erased = press(edit app, delete)
  expect erased.contains("12327 ✓ · 62232622 ✓")
  expect erased.contains("No entry. The others put it near C0003.MP4, frame 17283.")

  deleted = press(edit app, "d")
  expect deleted.contains("Deleted Door opens. Press u to bring it back.")
  expect not deleted.contains("12327")
  expect press(edit app, "uu") == before and app.sheet() == example_day().sheet
  expect press(edit app, right)
    .contains("Recorder was 9,667 days 11:23:20.190 behind at 11:35. It loses 76 ms an hour.")
}

test "erasing the only link marks everything beyond it as unsynchronized" {
  expect screen_after([clap, bells], backspace)
    .contains("reference unsynchronized unsynchronized unsynchronized")
}

test "a wider tolerance settles a small dispute" {
  var app = Day(usual_rows, [clap, "Again, Main A1 45100, Side B1 220"]).app()
  expect press(edit app, "").contains("4 entries to check")
  expect not press(edit app, "t0\r").contains("to check")
}

test "start times in whole seconds don't pass for drift" {
  var app = Day(
    [
      "A,A1,10:00:00,900000,25", "B,B1,10:00:00,1500,25", "B,B2,10:10:01,1500,25",
      "B,B3,19:00:00,1500,25",
    ],
    ["Clap, A A1 24, B B1 0", "Kiss, A A1 15025, B B2 0"],
    tolerance_ms: 1000,
  ).app()
  screen = press(edit app, right)
  expect screen.contains("Clock reference offset only") and screen.contains("Drift - unknown")
  expect screen.contains("two moments, 125 minutes apart") and not screen.contains("to check")
  expect press(edit app, "\t\t").contains("B B3 25 19:00:00.480")
}

test "changing the tolerance, or undoing that, changes at once which moments give a drift" {
  var app = Day(
    long_takes,
    ["Clap, A A1 0, B B1 0", "Kiss, A A1 187500, B B1 187500"],
    tolerance_ms: 1000,
  ).app()
  expect press(edit app, right).contains("Clock reference synchronized")

  screen = press(edit app, "t{backspace}1\r")
  expect screen.contains("Clock reference offset only") and screen.contains("126 minutes apart")
  expect press(edit app, "u").contains("Clock reference synchronized")
}

test "up to a tolerance of 80 ms, a drift needs ten minutes" {
  (frame, expected) =
    each((14_999, "two moments, 10 minutes apart"), (15_000, "Clock reference synchronized"))
  later = "Kiss, A A1 {frame}, B B1 {frame}"
  var app = Day(long_takes, ["Clap, A A1 0, B B1 0", later], tolerance_ms: each(1, 40, 80)).app()
  expect press(edit app, right).contains(expected)
}
