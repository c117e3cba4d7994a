import ./helpers { Day, clap, kiss, sheet_of, usual_rows }
import ./screen_helpers { backspace, down, escape, press, right, screen_after }

test "moments and frames are typed in, and the running clip is offered first" {
  var app = Day(usual_rows).app()
  _ = press(edit app, "aClap\r45000\r{right}0\raKiss\r18{down}\r\x1b[D")
  expect press(edit app, "\r").contains("The others put it near A2, frame 45009.")
  expect press(edit app, "45000\r").contains("+50.0 ppm")
  expect app.sheet() == sheet_of([clap, kiss])
}

test "clips are offered in the order of recording, and the last frame can be typed" {
  var app = Day(usual_rows.map(row => row.replace("12:00:00", "8:00:00")), ["Clap"]).app()
  _ = press(edit app, "89999{down}\r")
  expect app.sheet() == sheet_of(["Clap, Main A1 89999"])
}

test "a new moment goes below the cursor" {
  var app = Day(usual_rows, [clap, kiss]).app()
  _ = press(edit app, "aquiet vows\rn!\r")
  expect app.sheet() == sheet_of([clap, "quiet vows!", kiss])
}

test "what's refused stays in its dialog, and Esc changes nothing" {
  (keys, problem) = each(
    ("90000\r", "A1 has frames 0 to 89999."),
    ("\rx\r", "Frame: 45000x"),
    ("a \r", "A moment needs a name."),
    ("t{backspace}{backspace}0\r", "Type a whole number"),
  )
  var app = Day(usual_rows, [clap]).app()
  expect press(edit app, keys).contains(problem)
  _ = press(edit app, escape)
  expect app.overlay.form is none and app.sheet() == sheet_of([clap])
}

test "a frame can't be typed for a device that has no clips" {
  var app = Day(usual_rows, ["Toast, Phone P1 7"]).app()
  expect press(edit app, right.repeat(4) + "5").contains("The clip list has no clips from Phone.")
  expect app.overlay.form is none
}

test "? opens the help, and Esc closes it" {
  expect screen_after([], "?").contains("nothing to check it.")
  expect not screen_after([], "?" + escape).contains("Keys and marks")
}
