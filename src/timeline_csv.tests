import ./clips { Clip }
import ./helpers { Day, clap, kiss, sheet_of, usual_rows }

test "every clip has a row, and an unsynchronized one has no position" {
  expect of(Day(usual_rows, [clap, kiss]).timeline()).lines() == [
    "device,clip,status,drift_ppm,start_seconds,end_seconds,start_frame,end_frame,timecode,timeline_rate,reference_clock",
    "Main,A1,reference,,0.000000,3600.000000,0,90000,00:00:00:00,25,10:00:00.000",
    "Main,A2,reference,,7200.000000,10800.000000,180000,270000,02:00:00:00,25,12:00:00.000",
    "Side,B1,synchronized,49.998,1800.000000,5399.820009,45000,134996,00:30:00:00,25,10:30:00.000",
    "Side,B2,synchronized,49.998,8999.640018,12599.460027,224991,314987,02:29:59:16,25,12:29:59.640",
    "Sound,S1,unsynchronized,,,,,,,,", "Drone,D1,unsynchronized,,,,,,,,",
  ]
}

test "clips that follow each other at 29.97 still meet on the same frame after ten hours" {
  reel = Day(["Main,B,11:00:00;00,7,29.97", "Main,A,01:00:00;00,1078920,29.97"])
  expect rows(reel.timeline()).map(row => row[6..10].join(" "))
    == ["1078920 1078927 09:59:24:00 30000/1001", "0 1078920 00:00:00:00 30000/1001"]
}

test "clips that follow each other at 29.97 meet on the same frame at midnight" {
  (mark, frames) = each((":", 18_000), (";", 17_982))
  reel = Day(["Main,A1,23:50:00{mark}00,{frames},29.97", "Main,A2,00:00:00{mark}00,{frames},29.97"])
  expect rows(reel.timeline()).map(row => row[6..8].join(" "))
    == ["0 {frames}", "{frames} {2 * frames}"]
}

test "a name can't add a column or run as a formula" {
  odd = Day(["Main,\"=1,2\",1:00:00,1,25"])
  expect of(odd.timeline()).contains(`"Main","'=1,2","reference"`)
}

test "whatever the names, the file reads back with each clip's row under the header" (
  names: List<(Text, Text)>,
) {
  var list = Day(usual_rows).clips()
  for (device, name) in names { list.push(Clip { ..list[0], device, name }) }
  timeline = Timeline.of(list, sheet_of([clap, kiss]))
  read = csv.rows(of(timeline), ',')
  expect read[1..].map(row => row.map(cell => csv.unescape_formula(cell))) == rows(timeline)
}

test "a slow clock's drift is negative, and the timeline may begin before the reference's clips" {
  day = Day(
    ["Main,S,9:00:00,172800000,48000", "Side,B,1:00:00,180000,50"],
    ["Clap, Main S 0, Side B 500", "Kiss, Main S 96000000, Side B 100495"],
  )

  // B's corrections are 500.03 and 179,508.98 microseconds, and each is cut to a whole number.
  expect csv.rows(of(day.timeline()), ',')[1..].map(row => row.join(" ")) == [
    "Main S reference  10.000500 3610.000500 500 180500 00:00:10:00 50 09:00:00.000",
    "Side B synchronized -50.003 0.000000 3600.180008 0 180009 00:00:00:00 50 08:59:50.000",
  ]
}

test "a clip that a chain of wrong dates puts before the year 0 still gets its row" {
  var list = List<Text>()
  for device in ["Main", "B", "C", "D"] {
    list.extend(["{device},Old,1670-01-01 00:00:00,1,25", "{device},New,2270-01-01 00:00:00,1,25"])
  }

  chain = Day(list, ["1, Main Old 0, B New 0", "2, B Old 0, C New 0", "3, C Old 0, D New 0"])
  exported = rows(chain.timeline())
  expect exported.size == 8 and exported[6][10] == "-18408168:00:00.000"
}

test "a phone's 30.02 frames a second are counted in a timecode of 30" {
  phone = Day(["Main,A,10:00:00,9,30.02", "Main,B,11:00:00,9,30.02"])
  expect rows(phone.timeline())[1][6..9] == ["108072", "108081", "01:00:02:12"]
}
