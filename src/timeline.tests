import ./helpers { Day, bells, clap, kiss, usual_rows }

fn Timeline.place_of(self, clip: Size) -> Text? {
  span = try @spans[clip]
  "{times.full_text(span.start)} {times.full_text(span.end)}"
}

test "with no moments, only the reference's clips have a place" {
  timeline = Day(usual_rows).timeline()
  expect timeline.statuses == [:reference, :unsynchronized, :unsynchronized, :unsynchronized]
  expect timeline.parts.map(part => part.clips.size) == [1, 0, 1]
}

test "a chain places a device that never met the reference" {
  timeline = Day(usual_rows, [clap, bells]).timeline()
  expect timeline.statuses == [:reference, :offset_only, :offset_only, :unsynchronized]
  expect timeline.place_of(4) == "11:15:00.000 11:45:00.000"
  expect Day(usual_rows, [bells]).timeline().place_of(4) is none
}

test "drift moves a clip's start, and changes its length" {
  timeline = Day(usual_rows, [clap, kiss]).timeline()
  expect timeline.status(1) == :synchronized
  expect timeline.place_of(2) == "10:30:00.000 11:29:59.820"
  expect timeline.place_of(3) == "12:29:59.640 13:29:59.460"
}

test "an entry for a frame, a clip or a device that isn't in the list links nothing" {
  timeline = Day(usual_rows, ["Clap, Main A1 0, Side B1 180000, Sound S9 0, Phone P1 0"]).timeline()
  expect timeline.devices == ["Main", "Side", "Sound", "Drone", "Phone"]
  expect timeline.state(Cell { moment: 0, device: each(1, 2, 4) }) == :stale
  expect timeline.statuses[1..].all(status => status == :unsynchronized)
}

test "an entry is read from its own device's clip, though another's has the same name" {
  timeline = Day(
    ["Main,C1,1:00:00,50,25", "Side,C1,2:00:00,99,50"],
    ["Clap, Main C1 49, Side C1 98", "Late, Main C1 50"],
  ).timeline()
  expect timeline.readings == helpers.grid_of(["3601.96 7201.96", "- -"])
}

test "entries agree up to the sheet's tolerance, and no further" {
  // The two moments share the error, so each pair lands 10 ms apart for each of Side's frames.
  (tolerance_ms, frames) = each((10, 1), (80, 8), (1000, 100))
  is_beyond = each(false, true)
  again = "Again, Main A1 45100, Side B1 {200 + frames + Int(is_beyond)}"
  day = Day(usual_rows, [clap, again], tolerance_ms: sheet.Tolerance(tolerance_ms))
  expect day.timeline().highlighted().size == if is_beyond { 4 } else { 0 }
}

test "two rates agree at both ends of a ten-hour clip, with no drift" {
  timeline = Day(
    ["Main,A,0:00:00,999999,25", "Side,B,1:00:00,1200000,29.97"],
    ["First, Main A 0, Side B 0", "Last, Main A 900900, Side B 1080000"],
  ).timeline()
  expect timeline.sync.clocks[1]?.drift?.gain == 0
  expect timeline.place_of(1) == "00:00:00.000 11:07:20.000"
}

test "a missing frame is a gap, and less than a frame is a seam" {
  timeline = Day([
    "Main,S,0:00:09,48000,48000", "Main,A,0:00:10,25,25", "Main,B,0:00:11.039,25,25",
    "Main,C,0:00:12.079,25,25",
  ]).timeline()
  expect timeline.parts.map(part => timeline.cover(part))
    == [:sound_only, :picture, :seam, :picture, :gap, :picture]
}

test "a time-lapse's long frames hide no gap" {
  (start, cover) = each(("05", Cover.gap), ("00.5", :gap), ("00.042", :gap), ("00.041999", :seam))
  timeline = Day(["Main,A,0:00:00,1,1/60", "Main,B,0:01:{start},25,25"]).timeline()
  expect timeline.cover(timeline.parts[1]) == cover
}

test "with no camera, the timeline counts the recorder's samples" {
  timeline = Day(["Main,A,0:00:00,8000,8000", "Main,B,0:00:01.001,1,48000"]).timeline()
  expect timeline.rate.text() == "8000"
  expect timeline.parts.map(part => timeline.cover(part)) == [:sound_only, :gap, :seam]
}
