import random
import ./helpers { csv_of }

const header = csv_of([])

fn problem_in(text: Str) -> Text {
  _ = parse(text) catch e { return "{e.line}: {e.problem}" }
  "none"
}

data Shot { device: Int, first_second: Int, seconds: Int, rate: Int }

fn Shot.is_filming(self, at: Int) -> Bool { @rate < 8000 and 0 <= at - @first_second < @seconds }

test "a spreadsheet's list is read, whatever its separator and its order of columns" {
  expect parse(
    "\u{feff}Rate; Clip ;Notes;Device;Frames;Start\r\n25; A1 ;vows;Main;50;0:00:01\r\n;;;;;\r\n"
  )
    == [
      Clip {
        device: "Main",
        name: "A1",
        start: second,
        frames: 50,
        rate: Rate { frames: 25, seconds: 1 },
      },
    ]
}

test "two devices may use a clip name, but one device may not use it twice" {
  expect parse(header + "A,1,9:00:00,5,25\nB,1,9:00:00,5,25").size == 2
  expect problem_in(header + "A,1,9:00:00,5,25\nA,1,9:00:00,5,25")
    == "3: A already has a clip named 1"
}

test "a mistake is reported with its line" {
  expect problem_in("") == "1: there's no column named device"
  expect problem_in(header) == "1: there are no clips below the header"
  expect problem_in(header + ",1,9:00:00,5,25") == "2: the device and the clip each need a name"
  expect problem_in(header + "A,1,9:00:00,0,25") == "2: frames must be a whole number above 0"
  expect problem_in(header + "A,1,9:00:00,5,PAL") == "2: rate must be like 25, 29.97 or 30000/1001"
  expect problem_in(header + "A,1,noon,5,25").starts_with("2: start must be like")
  expect problem_in(header + "A,1,9:00:00,9999999999999999,1/60")
    == "2: the clip ends centuries from now"
  expect problem_in(header + "A,1,9:00:00,5,25\nA,2,2026-06-20 9:00:00,5,25")
    == "3: give a date for all of A's clips, or for none"
  expect problem_in(header + "A,1").starts_with("2: ")
  expect problem_in(header + "A,1,noon,5,25\nA,2").starts_with("2: start must be like")
}

test "of a row's mistakes, its cells come first, then its name, and then its date" {
  (row, problem) = each(
    (",1,noon,0,PAL,17", "the device and the clip"),
    ("A,1,noon,0,PAL,17", "frames must"),
    ("A,1,noon,5,PAL,17", "rate must"),
    ("A,1,noon,5,25,17", "start must"),
    ("A,1,2026-06-20 9:00:00,9999999999999999,25,17", "the clip ends"),
    ("A,1,2026-06-20 9:00:00,5,25,17", "channels must"),
    ("A,1,2026-06-20 9:00:00,5,25,2", "A already has"),
    ("A,2,2026-06-20 9:00:00,5,25,2", "give a date"),
  )

  // Neither a later mistake, nor a broken row, nor an earlier overlap is reported in its place.
  list = csv_of(
    ["A,0,9:00:00,1500,25,2", "A,1,9:00:00,1500,25,2", row, "B,1,noon,5,25,2", "B,2"],
    extra_column: "channels",
  )
  expect problem_in(list).starts_with("4: {problem}")
}

test "a ten-hour clip at 29.97 ends on the exact microsecond" {
  expect parse(header + "A,1,9:00:00,1080000,29.97")[0].end() == 19 * times.hour + 36 * second
}

test "a recorder's timecode is refused, since its rate doesn't say how long a frame is" {
  expect problem_in(header + "A,1,10:00:00:24,480000,48000")
    == "2: at this rate, start must be like 14:03:22.5 or 2026-06-20 14:03:22, and not a timecode"
}

test "a camera's clips may overlap by two seconds and no more, and sound by any amount" {
  pair = header + "A,A1,10:00:00,1550,25\nA,A2,10:01:00,1500,25\n"
  expect problem_in(pair) == "none"
  expect problem_in(pair + "R,Tr1,10:00:00,28800000,48000\nR,Tr2,10:00:00,28800000,48000") == "none"
  expect problem_in(pair + "A,Tr1,10:00:00,28800000,48000") == "none"
  expect problem_in(pair.replace("1550", "1551"))
    .starts_with("3: A films A1 and A2 at once for 00:00:02.040.")
}

test "an overlap is judged after the midnight rule" {
  expect problem_in(header + "A,A1,23:59:00,3000,25\nA,A2,00:00:00,1500,25")
    .starts_with("3: A films A1 and A2 at once")
  expect problem_in(header + "A,A1,09:00:00,1500,25\nA,A2,22:00:00,1500,25\nA,A3,09:00:00,1500,25")
    == "none"
}

test "a list is refused just when a device films two clips at once, and those are named" (
  seed: u32,
) {
  var rng = random.new(seed), text = "{header}", problems = List<Text>()
  shots = List.filled_by(2 + rng.below(8), _ => Shot {
    device: rng.below(2),
    first_second: rng.below(20),
    seconds: 1 + rng.below(8),
    rate: [25, 50, 48_000][rng.below(3)],
  })

  for later, shot in shots {
    text.add(
      "D{shot.device},C{later},9:00:{shot.first_second},{shot.seconds * shot.rate},{shot.rate}\n"
    )
    for earlier, other in shots[..later] {
      together =
        List.filled_by(60, at => at).count(at => shot.is_filming(at) and other.is_filming(at))
      if shot.device == other.device and together > 2 {
        problems.push(
          "{later + 2}: D{shot.device} films C{earlier} and C{later} at once for 00:00:0{together}.000"
        )
      }
    }
  }

  problem = problem_in(text)
  expect if problems.is_empty() {
    problem == "none"
  } else {
    problems.any(known => problem.starts_with(known))
  }
}

test "a clip has two channels and no path, unless the list gives them" {
  given = parse("""
    device,clip,start,frames,rate, Path ,CHANNELS
    A,A1,10:00:00,1500,25, card 2/A1.MP4 ,16
    A,A2,10:01:00,1500,25,/A2.MP4, 0
    A,A3,10:02:00,1500,25, ,
    R,R1,10:00:00,48000,48000,,1
    """)
  expect given.map(clip => clip.path) == ["card 2/A1.MP4", "/A2.MP4", none, none]
  expect given.map(clip => clip.channels) == [16, 0, 2, 1]
  expect parse(header + "A,A1,10:00:00,1500,25")[0] is Clip { path: none, channels: 2, .. }
}

test "a wrong count of channels is reported with its line" {
  top = csv_of([], extra_column: "channels")
  wrong = each("17", "-1", "stereo", "1.5", "99999999999999999999")
  expect problem_in(top + "A,A1,10:00:00,1500,25,{wrong}")
    == "2: channels must be a whole number from 0 to 16"
  expect problem_in(top + "R,R1,10:00:00,48000,48000,0")
    == "2: channels must be at least 1 for a sound clip"
}
