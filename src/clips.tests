const header = "device,clip,frames,rate\n"

fn problem_in(text: Str) -> Text {
  _ = parse(text) catch e { return "{e.line}: {e.problem}" }
  "none"
}

test "a spreadsheet's list is read, whatever its separator and its order of columns" {
  expect parse("\u{feff}Rate; Clip ;Notes;Device;Frames\r\n25; A1 ;vows;Main;50\r\n;;;;\r\n")
    == [Clip { device: "Main", name: "A1", frames: 50, rate: Rate { frames: 25, seconds: 1 } }]
}

test "two devices may use a clip name, but one device may not use it twice" {
  expect parse(header + "A,1,5,25\nB,1,5,25").size == 2
  expect problem_in(header + "A,1,5,25\nA,1,5,25") == "3: A already has a clip named 1"
}

test "a mistake is reported with its line" {
  expect problem_in("") == "1: there's no column named device"
  expect problem_in(header) == "1: there are no clips below the header"
  expect problem_in(header + ",1,5,25") == "2: the device and the clip each need a name"
  expect problem_in(header + "A,1,0,25") == "2: frames must be a whole number above 0"
  expect problem_in(header + "A,1,5,PAL") == "2: rate must be like 25, 29.97 or 30000/1001"
  expect problem_in(header + "A,1").starts_with("2: ")
}
