import random
import ./helpers { csv_of }

const header = csv_of([])

fn problem_in(text: Str) -> Text {
  _ = parse(text) catch e { return "{e.line}: {e.problem}" }
  "none"
}

test "a spreadsheet's list is read, whatever its separator and its order of columns" {
  expect parse(
    "\u{feff}Rate; Clip ;Notes;Device;Frames;Start\r\n25; A1 ;vows;Main;50;0:00:01\r\n;;;;;\r\n"
  )
    == [
      Clip {
        device: "Main",
        name: "A1",
        start: second,
        frames: 50,
        rate: Rate { frames: 25, seconds: 1 },
      },
    ]
}

test "two devices may use a clip name, but one device may not use it twice" {
  expect parse(header + "A,1,9:00:00,5,25\nB,1,9:00:00,5,25").size == 2
  expect problem_in(header + "A,1,9:00:00,5,25\nA,1,9:00:00,5,25")
    == "3: A already has a clip named 1"
}

test "a mistake is reported with its line" {
  expect problem_in("") == "1: there's no column named device"
  expect problem_in(header) == "1: there are no clips below the header"
  expect problem_in(header + ",1,9:00:00,5,25") == "2: the device and the clip each need a name"
  expect problem_in(header + "A,1,9:00:00,0,25") == "2: frames must be a whole number above 0"
  expect problem_in(header + "A,1,9:00:00,5,PAL") == "2: rate must be like 25, 29.97 or 30000/1001"
  expect problem_in(header + "A,1,noon,5,25").starts_with("2: start must be like")
  expect problem_in(header + "A,1,9:00:00,9999999999999999,1/60")
    == "2: the clip ends centuries from now"
  expect problem_in(header + "A,1,9:00:00,5,25\nA,2,2026-06-20 9:00:00,5,25")
    == "3: give a date for all of A's clips, or for none"
  expect problem_in(header + "A,1").starts_with("2: ")
  expect problem_in(header + "A,1,noon,5,25\nA,2").starts_with("2: start must be like")
}

test "of a row's mistakes, its cells come first, then its name, and then its date" {
  (row, problem) = each(
    (",1,noon,0,PAL,17", "the device and the clip"),
    ("A,1,noon,0,PAL,17", "frames must"),
    ("A,1,noon,5,PAL,17", "rate must"),
    ("A,1,noon,5,25,17", "start must"),
    ("A,1,2026-06-20 9:00:00,9999999999999999,25,17", "the clip ends"),
    ("A,1,2026-06-20 9:00:00,5,25,17", "channels must"),
    ("A,1,2026-06-20 9:00:00,5,25,2", "A already has"),
    ("A,2,2026-06-20 9:00:00,5,25,2", "give a date"),
  )

  // Neither a later mistake, nor a broken row, nor an earlier overlap is reported in its place.
  list = csv_of(
    ["A,0,9:00:00,1500,25,2", "A,1,9:00:00,1500,25,2", row, "B,1,noon,5,25,2", "B,2"],
    extra_column: "channels",
  )
  expect problem_in(list).starts_with("4: {problem}")
}

test "a ten-hour clip at 29.97 ends on the exact microsecond" {
  expect parse(header + "A,1,9:00:00,1080000,29.97")[0].end() == 19 * times.hour + 36 * second
}

test "a recorder's timecode is refused, since its rate doesn't say how long a frame is" {
  expect problem_in(header + "A,1,10:00:00:24,480000,48000")
    == "2: at this rate, start must be like 14:03:22.5 or 2026-06-20 14:03:22, and not a timecode"
}

// How these starts are read, as those of one device's clips in this order.
fn starts_read(written: Str) -> Text {
  var text = "{header}"
  for at, start in written.split_text(", ").list() { text.add("A,{at},{start},1500,25\n") }
  parse(text).map(clip => times.full_text(clip.start)).join(", ")
}

test starts_read {
  "22:00:00, 10:00:00"                       => "22:00:00.000, 10:00:00.000"
  "22:00:00, 09:59:59"                       => "22:00:00.000, 33:59:59.000"
  "24:30:00, 09:00:00"                       => "24:30:00.000, 09:00:00.000"
  "23:50:00, 00:10:00, 23:55:00"             => "23:50:00.000, 24:10:00.000, 23:55:00.000"
  "23:50:00, 00:10:00, 24:00:00"             => "23:50:00.000, 00:10:00.000, 24:00:00.000"
  "2026-06-20 23:50:00, 2026-06-20 00:10:00" => "2026-06-20 23:50:00.000, 2026-06-20 00:10:00.000"
}

// The end of a start, and the frames and the rate that follow it.
const endings: List<Text> = [
  ",1,25", ".5,1,48000", ":07,1,25", ":07,1,23.976", ":07,1,29.97", ";07,1,29.97",
]

fn start_row(device: Size, clip: Size, minutes: Int) -> Text {
  "{device},{clip},{minutes / 60}:{minutes % 60}:00{endings[device]}\n"
}

test "clocks that wrap at midnight are read as if they had counted on" (seed: u32) {
  var rng = random.new(seed), wrapped = "{header}", counted_on = "{header}"
  spread = each(3, 24 * 60)
  var clocks = endings.map(_ => 24 * 60 - 1 - rng.below(spread))
  for clip in 0..30 {
    device = rng.below(endings.size)
    if clocks[device] >= 48 * 60 { continue }
    wrapped.add(start_row(device, clip, clocks[device] % (24 * 60)))
    counted_on.add(start_row(device, clip, clocks[device]))
    clocks[device] += rng.below(12 * 60)
  }

  expect parse(wrapped) == parse(counted_on)
}

test "in any order, a list is read as if 24 had been added to just the rule's hours" (seed: u32) {
  var rng = random.new(seed)
  rows = List.filled_by(30, _ => (rng.below(endings.size), rng.below(26)))
  text =
    header + List.filled_by(rows.size, at => start_row(rows[at].0, at, rows[at].1 * 60)).join("")

  // Each row is read in a list of its own, where the rule has nothing to go by.
  var by_hand = List<Clip>()
  for at, (device, hours) in rows {
    written = parse(header + start_row(device, at, hours * 60))[0]
    has_wrapped = rows.all(row => row.0 != device or row.1 < 24)
      and by_hand.last_where(clip => clip.device == written.device) is some(previous)
      and written.start < previous.start - 12 * times.hour
    by_hand.append(parse(header + start_row(device, at, (hours + 24 * Int(has_wrapped)) * 60)))
  }

  expect parse(text) == by_hand
}

test "a camera's clips may overlap by two seconds and no more, and sound by any amount" {
  pair = header + "A,A1,10:00:00,1550,25\nA,A2,10:01:00,1500,25\n"
  expect problem_in(pair) == "none"
  expect problem_in(pair + "R,Tr1,10:00:00,28800000,48000\nR,Tr2,10:00:00,28800000,48000") == "none"
  expect problem_in(pair + "A,Tr1,10:00:00,28800000,48000") == "none"
  expect problem_in(pair.replace("1550", "1551"))
    .starts_with("3: A films A1 and A2 at once for 00:00:02.040.")
}

test "an overlap is judged after the midnight rule" {
  expect problem_in(header + "A,A1,23:59:00,3000,25\nA,A2,00:00:00,1500,25")
    .starts_with("3: A films A1 and A2 at once")
  expect problem_in(header + "A,A1,09:00:00,1500,25\nA,A2,22:00:00,1500,25\nA,A3,09:00:00,1500,25")
    == "none"
}

data Shot { device: Int, first_second: Int, seconds: Int, rate: Int }

fn Shot.is_filming(self, at: Int) -> Bool { @rate < 8000 and 0 <= at - @first_second < @seconds }

test "a list is refused just when a device films two clips at once, and those are named" (
  seed: u32,
) {
  var rng = random.new(seed), text = "{header}", problems = List<Text>()
  shots = List.filled_by(2 + rng.below(8), _ => Shot {
    device: rng.below(2),
    first_second: rng.below(20),
    seconds: 1 + rng.below(8),
    rate: [25, 50, 48_000][rng.below(3)],
  })

  for later, shot in shots {
    text.add(
      "D{shot.device},C{later},9:00:{shot.first_second},{shot.seconds * shot.rate},{shot.rate}\n"
    )
    for earlier, other in shots[..later] {
      together =
        List.filled_by(60, at => at).count(at => shot.is_filming(at) and other.is_filming(at))
      if shot.device == other.device and together > 2 {
        problems.push(
          "{later + 2}: D{shot.device} films C{earlier} and C{later} at once for 00:00:0{together}.000"
        )
      }
    }
  }

  problem = problem_in(text)
  expect if problems.is_empty() {
    problem == "none"
  } else {
    problems.any(known => problem.starts_with(known))
  }
}

test "each device has the beginning that all of its own names share, in whole letters" {
  names = ["A,Vows12", "B,Cafe\u{301}", "A,Vows13", "C,Alone", "B,Cafe", "A,Vows2"]
  list = parse(header + names.map(name => "{name},9:00:00,1,25\n").join(""))
  expect shared_beginnings(each(list, list.reversed()))
    == Map.of_pairs([("A", "Vows"), ("B", "Caf"), ("C", "Alone")])
}

test "a clip has two channels and no path, unless the list gives them" {
  given = parse("""
    device,clip,start,frames,rate, Path ,CHANNELS
    A,A1,10:00:00,1500,25, card 2/A1.MP4 ,16
    A,A2,10:01:00,1500,25,/A2.MP4, 0
    A,A3,10:02:00,1500,25, ,
    R,R1,10:00:00,48000,48000,,1
    """)
  expect given.map(clip => clip.path) == ["card 2/A1.MP4", "/A2.MP4", none, none]
  expect given.map(clip => clip.channels) == [16, 0, 2, 1]
  expect parse(header + "A,A1,10:00:00,1500,25")[0] is Clip { path: none, channels: 2, .. }
}

test "a wrong count of channels is reported with its line" {
  top = csv_of([], extra_column: "channels")
  wrong = each("17", "-1", "stereo", "1.5", "99999999999999999999")
  expect problem_in(top + "A,A1,10:00:00,1500,25,{wrong}")
    == "2: channels must be a whole number from 0 to 16"
  expect problem_in(top + "R,R1,10:00:00,48000,48000,0")
    == "2: channels must be at least 1 for a sound clip"
}
