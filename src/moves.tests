import ./app { App, Screen }
import ./helpers { Day, csv_column, sheet_of, xml_of }
import ./screen_helpers { down, keys_to, left, press, right, screen_after, up }
import ./sequence { Sequence }
import ./timeline_csv

const rows: List<Text> = [
  "Main,A1,10:00:00,90000,25", "Ben,B1,11:00:00,1500,25", "New,B1,12:00:00,3000,25",
  "New,B2,00:00:00,1500,25", "Cy,B2,00:00:00,3000,25",
]

fn move_to_new(moments: [Str]) -> Move { to_device("New", sheet_of(moments), Day(rows).clips()) }

// Ben's clock was reset, so his second clip is now listed under Ben2.
fn app_after_reset(moments: [Str]) -> App {
  Day(["Ana,A1,10:00:00,90000,25", "Ben,B1,11:00:00,1500,25", "Ben2,B2,00:00:00,1500,25"], moments)
    .app()
}

const before_reset: List<Str> = ["Clap, Ana A1 250, Ben B1 0", "Kiss, Ana A1 45000, Ben B2 100"]

// Ben's clips from `reset_at` on are listed under New. Cy and Dee have left the list since their
// entries were typed, so their columns come last.
fn reset_list(reset_at: Size, has_cy_and_dee: Bool) -> List<Clip> {
  bens = List.filled_by(3, at => "{ben_or_new(at, reset_at)},B{at},1{at}:00:00,9000,25")
  others = if has_cy_and_dee { "Cy,C1,9:00:00,9000,25\nDee,D1,9:00:00,9000,25" } else { "" }
  Day(["Ana,A1,10:00:00,900000,25", bens.join("\n"), others]).clips()
}

fn ben_or_new(clip: Size, reset_at: Size) -> Str {
  if clip < reset_at { "Ben" } else { "New" }
}

// Which of Ben's clips caught a moment, how many frames his entry is out, and who else caught it.
data Caught { clip: u8, slip: u8, others: [Bool; 3] }
type CaughtList = List<Caught> where it.size <= 5

fn type_in(moments: [Caught], reset_at: Size) -> App {
  var app = App.new(reset_list(reset_at, has_cy_and_dee: true), Sheet { reference: "Ana" })
  for row, caught in moments {
    _ = press(edit app, "aMoment {row}\r")
    clip = Int(caught.clip) % 3
    position = if clip < reset_at { clip } else { clip - reset_at }
    keys = keys_to(app, row, ben_or_new(clip, reset_at)) else panic("it has clips")
    _ = press(
      edit app,
      "{keys}{100 * row + caught.slip % 8}{up.repeat(2)}{down.repeat(position)}\r",
    )
    for at, device in ["Ana", "Cy", "Dee"] {
      if not caught.others[at] { continue }
      frame = 100 * row + if device == "Ana" { 90_000 * clip } else { 0 }
      _ = press(edit app, "{keys_to(app, row, device) else panic("it has clips")}{frame}\r")
    }
  }

  app
}

test "entries move from any device in every moment, whoever else lists their clip" {
  expect move_to_new(["Clap, Main A1 5, Ben B2 0", "Vows", "Kiss, Gone B2 1499, Ben B1 7"])
    == Move {
      sheet: sheet_of(["Clap, Main A1 5, New B2 0", "Vows", "Kiss, New B2 1499, Ben B1 7"]),
      moved: 2,
    }
}

test "an entry stays if its device lists its clip, or the target hasn't that very frame" {
  entry =
    each("Ben B1 7", "Ben B1 2000", "Cy B2 7", "Ben B2 1500", "Ben b2 0", "Ben A1 0", "New B9 0")
  expect move_to_new(["Clap, {entry}"]) == Move { sheet: sheet_of(["Clap, {entry}"]) }
}

test "an entry that's in the cell is never overwritten, even if it's stale" {
  taken = "Clap, Ben B2 7, New {each("B2 8", "B1 7", "B9 7")}"
  expect move_to_new([taken, "Kiss, Ben B2 9"])
    == Move { sheet: sheet_of([taken, "Kiss, New B2 9"]), moved: 1, held_back: 1 }
}

test "different entries that would share an empty cell all stay" {
  rivals = "Clap, Ben B2 7, Gone B2 7, Lost {each("B2 8", "B1 7")}"
  expect move_to_new([rivals]) == Move { sheet: sheet_of([rivals]), held_back: 3 }
}

test "entries with the same clip and frame become one" {
  expect move_to_new(["Clap, Ben B2 7, Gone B2 7"])
    == Move { sheet: sheet_of(["Clap, New B2 7"]), moved: 2 }
  expect move_to_new(["Clap, Gone B2 8, Ben B2 7, New B2 7"])
    == Move { sheet: sheet_of(["Clap, Gone B2 8, New B2 7"]), moved: 1, held_back: 1 }
}

test "the entries that stay keep their order" {
  after = move_to_new(["Clap, Ben B2 7, Gone G1 0, Lost L1 0"]).sheet
  expect after.moments[0].entries.keys() == ["Gone", "Lost", "New"]
}

test "m moves an entry to the cursor's device, from any row" {
  var app = app_after_reset(before_reset)
  expect press(edit app, right + right + each("", down)).contains("45000 100 ! ·")

  screen = press(edit app, "m")
  expect screen.contains("Moved 1 entry to Ben2.") and screen.contains("45000 · 100")
  expect not screen.contains("to check") and not screen.contains("in place")
  expect screen.contains("Clock reference offset only offset only")
  expect screen.contains("-10:29:56.000")
  expect csv_column(app.timeline.value, "start_frame") == ["0", "250", "44900"]
  expect Sequence.of(app.timeline.value)?.bin.is_empty() == true
}

test "a move of no entries leaves nothing to undo" {
  var app = app_after_reset(before_reset)
  expect press(edit app, "m").contains("No entries to move to Ana.")
  expect press(edit app, "u").contains("There's nothing to undo.")
  expect press(edit app, "{right}{right}mm").contains("No entries to move to Ben2.")
  expect press(edit app, "u").contains("45000 100 ! ·")

  var empty = app_after_reset([])
  expect press(edit empty, "m").contains("No entries to move to Ana.")
}

test "m does nothing on the other screens, or over the help" {
  var app = app_after_reset(before_reset)
  before = press(edit app, right + right + each("\t", "\t\t", "?"))
  expect press(edit app, "m") == before and app.timeline.highlighted().size == 1
}

test "in a moment's name, m is just a letter" {
  var app = app_after_reset(before_reset)
  _ = press(edit app, "{right}{right}nm\r")
  expect app.sheet().moments == sheet_of(["Clapm, Ana A1 250, Ben B1 0", before_reset[1]]).moments
}

test "a corrected name takes all of the old one's entries, and one u brings its column back" {
  var app = Day(
    [
      "Ana,A1,10:00:00,200000,25", "Benjamin,B1,10:00:00,90009,25",
      "Benjamin,B2,11:00:00.360,1500,25",
    ],
    ["Clap, Ana A1 0, Ben B1 0", "Kiss, Ana A1 90000, Ben B2 0"],
  ).app()
  before = press(edit app, right)
  expect before.contains("Device Ana Benjamin Ben Clock") and before.contains("2 entries to check")

  screen = press(edit app, "m")
  expect screen.contains("Moved 2 entries to Benjamin.")
  expect screen.contains("Device Ana Benjamin Clock reference synchronized")
  expect screen.contains("Drift - +100.0 ppm")
    and csv_column(app.timeline.value, "start_frame")[2] == "90000"
  expect press(edit app, "u") == before
}

test "only an entry whose very clip and frame the device has is moved" {
  var app = app_after_reset(["W, Ben B2 1499", "X, Ben B2 1500", "Y, Ben b2 0", "Z, Ben B9 0"])
  screen = press(edit app, "{right}{right}m")
  expect screen.contains("Moved 1 entry to Ben2.")
  expect screen.contains("W · · 1499 X · 1500 ! · Y · 0 ! · Z · 0 ! ·")
  expect screen.contains("Clock reference unsynchronized unsynchronized")
}

test "entries don't move until their own device stops listing a clip of that name" {
  (ana, cy) = ("Ana,C1,10:00:00,3000,25", "Cy,C1,12:00:00,3000,25")
  var app = Day(
    [ana, "Ben,C1,11:00:00,1500,25", cy],
    ["Clap, Ana C1 2500, Ben C1 2000", "Kiss, Ben C1 100"],
  ).app()
  screen = press(edit app, "{right}{right}m")
  expect screen.contains("No entries to move to Cy.") and screen.contains("2500 2000 ! ·")

  app.replace_clips(Day([ana, cy]).clips())
  moved = press(edit app, "{left}m")
  expect moved.contains("Moved 2 entries to Cy.")
  expect moved.contains("Device Ana Cy Clock reference offset only")
  expect csv_column(app.timeline.value, "start_frame") == ["0", "500"]
}

test "a reference whose entries have moved keeps its column until another is chosen" {
  var app = Day(
    ["Anna,A1,10:00:00,1500,25", "Ben,B1,11:00:00,1500,25"],
    ["Clap, Ana A1 250, Ben B1 0"],
    reference: "Ana",
  ).app()
  screen = press(edit app, "m")
  expect screen.contains("Moved 1 entry to Anna.") and screen.contains("Clap 250 0 ·")
  expect screen.contains("Device Anna Ben Ana Clock unsynchronized unsynchronized reference")
  expect press(edit app, "r").contains("Device Anna Ben Clock reference offset only")
  expect csv_column(app.timeline.value, "start_frame") == ["0", "250"]
}

test "m says how many entries it left, so as not to overwrite others" {
  var app = app_after_reset(["Vows, Ben B2 7, Ben2 B2 8", "Kiss, Ben B2 100"])
  left_one = "Left 1 entry in place, since Ben2 can have only one for each moment."
  screen = press(edit app, "{right}{right}m")
  expect screen.contains("Moved 1 entry to Ben2. {left_one}")
  expect screen.contains("Vows · 7 ! 8 Kiss · · 100")
  expect press(edit app, "m").contains("No entries to move to Ben2. {left_one}")
}

test "the help lists m" {
  expect screen_after([], "?").contains("m move entries to this device")
}

test "after a move, all is as if the entries had been typed under that device" (
  moments: CaughtList,
) {
  set_time_limit(120s)
  reset_at = each(0..3)
  var moved = type_in(moments, reset_at: 3), typed = type_in(moments, reset_at)
  moved.replace_clips(reset_list(reset_at, has_cy_and_dee: false))
  typed.replace_clips(reset_list(reset_at, has_cy_and_dee: false))
  _ = press(edit moved, (keys_to(moved, 0, "New") else panic("it has clips")) + "m")
  _ = press(edit typed, keys_to(typed, 0, "New") else panic("it has clips"))

  expect moved.sheet() == typed.sheet() and moved.timeline.devices == typed.timeline.devices
  for _ in Screen.all { expect press(edit moved, "\t") == press(edit typed, "\t") }
  expect timeline_csv.of(moved.timeline.value) == timeline_csv.of(typed.timeline.value)
  expect xml_of(moved.timeline.value) == xml_of(typed.timeline.value)
}
