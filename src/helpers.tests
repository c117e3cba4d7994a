// What the tests of several modules share.
import csv
import random
import ./app { App }
import ./clips { Clip }
import ./grid { Cell, Grid }
import ./rate { second }
import ./sequence { Sequence }
import ./sequence_xml { Document }
import ./sheet { Entry, SharedMoment, Sheet, Tolerance }
import ./sync { Sync, Verdict }
import ./timeline { Timeline }
import ./timeline_csv
import ./times { Reading, day, hour, millisecond }

pub const tolerance = 80 * millisecond

// Builds a grid from rows such as "10.5 - 30", in seconds, where a dash is an empty cell.
pub fn grid_of(rows: [Str]) -> Grid {
  Grid { devices: rows[0].words().count(), rows: rows.map(row => row.words().map(reading_of)) }
}

fn reading_of(seconds: Str) -> Reading? {
  Reading.of(try ((try seconds.to_float()) * 1e6).round().to_int())
}

table letter(verdict: Verdict) -> Str {
  :agrees    => "a"
  :unchecked => "u"
  :outvoted  => "X"
  :disputed  => "?"
}

// A word for each moment, with a letter for each device.
pub fn verdicts(entered: Grid) -> Text {
  found = Sync.of(entered, 0, tolerance)
  List
    .filled_by(
      entered.rows.size,
      moment => List
        .filled_by(entered.devices, device => {
          if entered.rows[moment][device] is none {
            "-"
          } else {
            letter(found.verdict(Cell { moment, device }))
          }
        })
        .join(""),
    )
    .join(" ")
}

// A made-up day whose true clocks are known. It has four devices, of which the first keeps true
// time and the others are up to 30 years and 100 ppm out. Its moments are about an hour apart.
pub data Wedding { offsets: List<Int>, ppms: List<Int>, moments: List<Int> }

pub fn Wedding.new(seed: u32, moments: Size) -> Wedding {
  var rng = random.new(seed), wedding = Wedding { offsets: [0], ppms: [0], moments: [] }
  for _ in 1..4 {
    wedding.offsets.push(rng.below(22_000 * day) - 11_000 * day)
    wedding.ppms.push(rng.below(201) - 100)
  }

  for moment in 0..moments { wedding.moments.push(moment * hour + rng.below(hour / 2)) }
  wedding
}

pub fn Wedding.reading(self, device: Size, time: Int) -> Reading {
  time + @offsets[device] + time * @ppms[device] / 1_000_000
}

// Every device catches every moment, in the frame at 25 fps during which it happens.
pub fn Wedding.grid(self) -> Grid {
  frame = 40 * millisecond
  Grid {
    devices: 4,
    rows: @moments.map(
      time => List.filled_by(
        4,
        device => Reading.of(@reading(device, time).floor_div(frame) * frame),
      )
    ),
  }
}

// A table as people fill it in: a few moments, some of them close together, that not every device
// caught. One entry is out by anything from two seconds to most of an hour.
pub data Mistyped { wedding: Wedding, entered: Grid, wrong: Cell }

pub fn Mistyped.new(seed: u32) -> Mistyped {
  var rng = random.new(~seed), wedding = Wedding.new(seed, moments: 2 + Int(seed) % 5)
  for at in 1..wedding.moments.size {
    if rng.below(3) == 0 {
      wedding.moments[at] = wedding.moments[at - 1] + rng.below(hour / 6)
    }
  }

  wrong = Cell { moment: rng.below(wedding.moments.size), device: rng.below(4) }
  slip = (2 + rng.below(if rng.below(2) == 0 { 20 } else { 3000 })) * (2 * rng.below(2) - 1)
  var rows = wedding.grid().rows
  for moment, edit row in rows {
    for device, edit entry in row {
      if wrong == Cell { moment, device } {
        entry = entry.map(reading => Reading(reading + slip * second))
      } else if rng.below(10) < 4 {
        entry = none
      }
    }
  }

  Mistyped { wedding, entered: Grid { devices: 4, rows }, wrong }
}

// The tables that trip the search up are rare, so the tests go through many.
pub const mistyped_tables = 20_000

// A wedding's folder as a test sets it up, from the rows of its clip list and its moments, as in
// `Day(["Ana,A1,10:00:00,1500,25"], ["Clap, Ana A1 100"])`.
pub data Day { csv: Text, sheet: Sheet }

// Unless another is given, the first row's device is the reference.
pub fn Day.new(
  rows: [Text],
  moments: [Str] = [],
  reference: Str? = none,
  tolerance_ms: Tolerance = 80,
  extra_column: Str? = none,
) -> Day {
  Day {
    csv: csv_of(rows, extra_column),
    sheet: Sheet {
      ..sheet_of(moments),
      reference: reference else rows[0].cut(',').0,
      tolerance_ms,
    },
  }
}

pub fn Day.clips(self) -> List<Clip> {
  clips.parse(@csv) catch _ { panic("it's a valid list") }
}

pub fn Day.timeline(self) -> Timeline { Timeline.of(@clips(), @sheet) }
pub fn Day.app(self) -> App { App.new(@clips(), @sheet) }

// The text of a clips.csv that has these rows below its header.
pub fn csv_of(rows: [Text], extra_column: Str? = none) -> Text {
  extra = extra_column.map(name => ",{name}") else ""
  "device,clip,start,frames,rate{extra}\n{rows.join("\n")}"
}

// Builds a sheet from moments such as "Clap, Main A1 100, Side B1 200".
pub fn sheet_of(moments: [Str]) -> Sheet {
  var sheet = Sheet { reference: "Main" }
  for text in moments {
    fields = text.split(',').list()
    var moment = SharedMoment { name: fields[0] }
    for field in fields[1..] {
      [device, clip, frame] = field.words().list() else panic("an entry has three words")
      moment.entries[device] = Entry { clip, frame: frame.to_int() else panic("it's a number") }
    }

    sheet.moments.push(moment)
  }

  sheet
}

// Each device catches each moment in its first clip, at these frames.
pub fn caught_at(frames: [(Str, List<Int>)]) -> List<Text> {
  List.filled_by(frames[0].1.size, moment => {
    entries = frames.map(((clip, column)) => "{clip} {column[moment]}")
    "M{moment}, {entries.join(", ")}"
  })
}

// Side's clock is about three hours ahead of Main's, and the recorder's was never set.
pub const usual_rows: List<Text> = [
  "Main,A1,10:00:00,90000,25",
  "Main,A2,12:00:00,90000,25",
  "Side,B1,13:30:00,180000,50",
  "Side,B2,15:30:00,180000,50",
  "Sound,S1,2000-01-01 00:00:00,86400000,48000",
  "Drone,D1,09:00:00,3000,29.97",
]

// At 10:30, Side is exactly three hours ahead. By 12:30, it has gained 360 ms.
pub const clap = "Clap, Main A1 45000, Side B1 0"
pub const kiss = "Kiss, Main A2 45000, Side B2 18"

// The recorder starts at 11:15.
pub const bells = "Bells, Side B1 135000, Sound S1 0"

// Three cameras that run for ten hours, on clocks that agree.
pub const three_takes: List<Text> = [
  "Ana,A1,10:00:00,900000,25", "Ben,B1,10:00:00,900000,25", "Cy,C1,10:00:00,900000,25",
]

pub const example_clips: Str = embed "../example/clips.csv"
pub const example_moments: Str = embed "../example/moments.json"

pub fn example_day() -> Day {
  sheet = Sheet.from_json(example_moments) catch _ { panic("it's a valid table") }
  Day { csv: example_clips, sheet }
}

// The text of sequence.xml, for a wedding whose folder is /day.
pub fn xml_of(timeline: Timeline) -> Text {
  sequence = Sequence.of(timeline) else panic("its first video clip has a usual rate")
  var bytes = List<u8>()
  Document { timeline, sequence, folder: "/day" }.write(piece => bytes.extend(piece))
  bytes.into_text() else panic("it's UTF-8")
}

// Each clip's cell in this column of timeline.csv.
pub fn csv_column(timeline: Timeline, name: Str) -> List<Text> {
  rows = csv.rows(timeline_csv.of(timeline), ',') catch _ { panic("it's valid CSV") }
  column = rows[0].find(name) else panic("it has that column")
  rows[1..].map(row => row[column])
}
