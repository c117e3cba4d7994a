import random
import extra/tui
import ./helpers { Day }
import ./screen_helpers { down, filler, press, render, right, up }

test "each device has the beginning that all of its own names share, in whole letters" {
  names = ["A,Vows12", "B,Cafe\u{301}", "A,Vows13", "C,Alone", "B,Cafe", "A,Vows2"]
  list = Day(names.map(name => "{name},9:00:00,1,25")).clips()
  expect shared_beginnings(each(list, list.reversed()))
    == Map.of_pairs([("A", "Vows"), ("B", "Caf"), ("C", "Alone")])
}

test "long names lose the beginning that they share, and the selected one is shown whole" {
  (first, second) = ("DJI_20260620101500_0001_D.MP4", "DJI_20260620111500_0002_D.MP4")
  var app = Day(["A,{first},10:15:00,1500,25", "A,{second},11:15:00,1500,25"]).app()
  screen = press(edit app, "\t\t")
  expect screen.contains("A …01500_0001… 25") and screen.contains("A …11500_0002… 25")
  expect screen.contains(first) and press(edit app, down).contains(second)
}

test "so do those in the frame dialog" {
  (first, second) =
    ("Wedding_of_Ana_and_Ben_20260620_0001.MP4", "Wedding_of_Ana_and_Ben_20260620_0002.MP4")
  var app = Day(["A,{first},10:15:00,1500,25", "A,{second},11:15:00,1500,25"], ["Clap"]).app()
  screen = press(edit app, "\r")
  expect screen.contains(" …nd_Ben_20260620_0001.MP4 10:15")
    and screen.contains(" …nd_Ben_20260620_0002.MP4 11:15")
  expect screen.contains(first) and press(edit app, down).contains(second)
}

test "a list that's loaded again has its own shared beginnings" {
  (first, second) = ("DJI_20260620101500_0001_D.MP4", "DJI_20260620111500_0002_D.MP4")
  var app = Day(["A,Other,10:15:00,1500,25"]).app()
  app.replace_clips(Day(["A,{first},10:15:00,1500,25", "A,{second},11:15:00,1500,25"]).clips())
  expect press(edit app, "\t\t").contains("A …11500_0002… 25")
}

test "the fullest frame dialog still has the selected name, though its words break badly" {
  beginning = "Ana {"x".repeat(58)} {"y".repeat(35)}"
  rows = List.filled_by(30, at => "B,{beginning}{at + 10},10:{at}:00,1500,25").join("\n")
  var app = Day(["A,A1,10:00:00,90000,25", rows], ["Clap, A A1 50", "Kiss, A A1 0"]).app()
  screen = press(edit app, "{right}{down}0\r{up}9999\r{down.repeat(12)}")
  expect screen.contains("has frames 0 to 1499.") and screen.contains("Frame: 9999")
  expect screen.contains("─ │ │ Ana │ │ {"x".repeat(58)} │ │ {"y".repeat(35)}22 │ │ The others")
}

test "a clip's row shows where its name differs, and up to 100 columns can be read whole" (
  seed: u32,
) {
  set_time_limit(120s)
  var rng = random.new(seed)
  beginning = filler(edit rng, rng.below(100))
  room = 99 - tui.display_width(beginning)
  ending = filler(edit rng, min(rng.below(2 * room + 1), room))
  marks = "αβγδεζηθικλμνξοπρστυφχψω".char_list()
  names = marks[..2 + rng.below(23)].map(mark => "{beginning}{mark}{ending}")
  rows = List.filled_by(names.size, at => "A,{names[at]},10:{at}:00,25,25")
  selected = rng.below(names.size)

  // A refused frame adds the most to the dialog.
  is_dialog = each(false, true)
  var app = Day([rows.join("\n"), "B,Other,10:00:00,25,25"], ["Clap"]).app()
  var session = ui.Session.new((80, 24))
  session.send_keys((if is_dialog { "99\r" } else { "\t\t" }) + down.repeat(selected))
  frame = render(edit session, edit app)
  expect ui.highlighted_text(frame).contains("{marks[selected]}")

  lines = frame.text()
    .lines()
    .map(line => "{if is_dialog { line.split_text("│").get(1) else "" } else { line }}")
  expect lines.join("").replace(" ", "").contains(names[selected].replace(" ", ""))
}
