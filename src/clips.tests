const header = "device,clip,start,frames,rate\n"

fn problem_in(text: Str) -> Text {
  _ = parse(text) catch e { return "{e.line}: {e.problem}" }
  "none"
}

test "a spreadsheet's list is read, whatever its separator and its order of columns" {
  expect parse(
    "\u{feff}Rate; Clip ;Notes;Device;Frames;Start\r\n25; A1 ;vows;Main;50;0:00:01\r\n;;;;;\r\n"
  )
    == [
      Clip {
        device: "Main",
        name: "A1",
        start: second,
        frames: 50,
        rate: Rate { frames: 25, seconds: 1 },
      },
    ]
}

test "two devices may use a clip name, but one device may not use it twice" {
  expect parse(header + "A,1,9:00:00,5,25\nB,1,9:00:00,5,25").size == 2
  expect problem_in(header + "A,1,9:00:00,5,25\nA,1,9:00:00,5,25")
    == "3: A already has a clip named 1"
}

test "a mistake is reported with its line" {
  expect problem_in("") == "1: there's no column named device"
  expect problem_in(header) == "1: there are no clips below the header"
  expect problem_in(header + ",1,9:00:00,5,25") == "2: the device and the clip each need a name"
  expect problem_in(header + "A,1,9:00:00,0,25") == "2: frames must be a whole number above 0"
  expect problem_in(header + "A,1,9:00:00,5,PAL") == "2: rate must be like 25, 29.97 or 30000/1001"
  expect problem_in(header + "A,1,noon,5,25").starts_with("2: start must be like")
  expect problem_in(header + "A,1,9:00:00,9999999999999999,1/60")
    == "2: the clip ends centuries from now"
  expect problem_in(header + "A,1,9:00:00,5,25\nA,2,2026-06-20 9:00:00,5,25")
    == "3: give a date for all of A's clips, or for none"
  expect problem_in(header + "A,1").starts_with("2: ")
}

test "a ten-hour clip at 29.97 ends on the exact microsecond" {
  expect parse(header + "A,1,9:00:00,1080000,29.97")[0].end() == 19 * times.hour + 36 * second
}

test "a recorder's timecode is refused, since its rate doesn't say how long a frame is" {
  expect problem_in(header + "A,1,10:00:00:24,480000,48000")
    == "2: at this rate, start must be like 14:03:22.5 or 2026-06-20 14:03:22, and not a timecode"
}

// How these starts are read, as those of one device's clips in this order.
fn starts_read(written: Str) -> Text {
  var text = "{header}"
  for at, start in written.split_text(", ").list() { text.add("A,{at},{start},1500,25\n") }
  parse(text).map(clip => times.full_text(clip.start)).join(", ")
}

test starts_read {
  "22:00:00, 10:00:00"                       => "22:00:00.000, 10:00:00.000"
  "22:00:00, 09:59:59"                       => "22:00:00.000, 33:59:59.000"
  "24:30:00, 09:00:00"                       => "24:30:00.000, 09:00:00.000"
  "23:50:00, 00:10:00, 23:55:00"             => "23:50:00.000, 24:10:00.000, 23:55:00.000"
  "23:50:00, 00:10:00, 24:00:00"             => "23:50:00.000, 00:10:00.000, 24:00:00.000"
  "2026-06-20 23:50:00, 2026-06-20 00:10:00" => "2026-06-20 23:50:00.000, 2026-06-20 00:10:00.000"
}
