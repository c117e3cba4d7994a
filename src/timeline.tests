import random
import ./helpers { Day, bells, clap, kiss, usual_rows }
import ./sheet { SharedMoment }

fn Timeline.place_of(self, clip: Size) -> Text? {
  span = try @spans[clip]
  "{times.full_text(span.start)} {times.full_text(span.end)}"
}

test "with no moments, only the reference's clips have a place" {
  timeline = Day(usual_rows).timeline()
  expect timeline.statuses == [:reference, :unsynchronized, :unsynchronized, :unsynchronized]
  expect timeline.parts.map(part => part.clips.size) == [1, 0, 1]
}

test "a chain places a device that never met the reference" {
  timeline = Day(usual_rows, [clap, bells]).timeline()
  expect timeline.statuses == [:reference, :offset_only, :offset_only, :unsynchronized]
  expect timeline.place_of(4) == "11:15:00.000 11:45:00.000"
  expect Day(usual_rows, [bells]).timeline().place_of(4) is none
}

test "drift moves a clip's start, and changes its length" {
  timeline = Day(usual_rows, [clap, kiss]).timeline()
  expect timeline.status(1) == :synchronized
  expect timeline.place_of(2) == "10:30:00.000 11:29:59.820"
  expect timeline.place_of(3) == "12:29:59.640 13:29:59.460"
}

test "a device whose place is in doubt says so" {
  wrong_clip = Day(usual_rows, [clap, "Kiss, Main A2 45000, Side B1 18"])
  expect wrong_clip.timeline().status(1) == :disputed

  one_link = Day(usual_rows, [clap, bells, "Toast, Side B1 170000, Sound S1 33600000"])
  expect one_link.timeline().status(2) == :relative_drift
}

test "an entry for a frame, a clip or a device that isn't in the list links nothing" {
  timeline = Day(usual_rows, ["Clap, Main A1 0, Side B1 180000, Sound S9 0, Phone P1 0"]).timeline()
  expect timeline.devices == ["Main", "Side", "Sound", "Drone", "Phone"]
  expect timeline.state(Cell { moment: 0, device: each(1, 2, 4) }) == :stale
  expect timeline.statuses[1..].all(status => status == :unsynchronized)
}

test "an entry is read from its own device's clip, though another's has the same name" {
  timeline = Day(
    ["Main,C1,1:00:00,50,25", "Side,C1,2:00:00,99,50"],
    ["Clap, Main C1 49, Side C1 98", "Late, Main C1 50"],
  ).timeline()
  expect timeline.readings == helpers.grid_of(["3601.96 7201.96", "- -"])
}

test "entries agree up to the sheet's tolerance, and no further" {
  // The two moments share the error, so each pair lands 10 ms apart for each of Side's frames.
  (tolerance_ms, frames) = each((10, 1), (80, 8), (1000, 100))
  is_beyond = each(false, true)
  again = "Again, Main A1 45100, Side B1 {200 + frames + Int(is_beyond)}"
  day = Day(usual_rows, [clap, again], tolerance_ms: sheet.Tolerance(tolerance_ms))
  expect day.timeline().highlighted().size == if is_beyond { 4 } else { 0 }
}

test "two rates agree at both ends of a ten-hour clip, with no drift" {
  timeline = Day(
    ["Main,A,0:00:00,999999,25", "Side,B,1:00:00,1200000,29.97"],
    ["First, Main A 0, Side B 0", "Last, Main A 900900, Side B 1080000"],
  ).timeline()
  expect timeline.sync.clocks[1]?.drift?.gain == 0
  expect timeline.place_of(1) == "00:00:00.000 11:07:20.000"
}

test "a missing frame is a gap, and less than a frame is a seam" {
  timeline = Day([
    "Main,S,0:00:09,48000,48000", "Main,A,0:00:10,25,25", "Main,B,0:00:11.039,25,25",
    "Main,C,0:00:12.079,25,25",
  ]).timeline()
  expect timeline.parts.map(part => timeline.cover(part))
    == [:sound_only, :picture, :seam, :picture, :gap, :picture]
}

test "a dispute reaches the devices that are only linked through it" {
  wrong_clip = "Kiss, Main A2 45000, Side B1 18"
  timeline = Day(usual_rows, [clap, wrong_clip, bells, "Wave, Main A1 0, Drone D1 0"]).timeline()
  expect timeline.statuses == [:reference, :disputed, :disputed, :offset_only]
}

test "a time-lapse's long frames hide no gap" {
  (start, cover) = each(("05", Cover.gap), ("00.5", :gap), ("00.042", :gap), ("00.041999", :seam))
  timeline = Day(["Main,A,0:00:00,1,1/60", "Main,B,0:01:{start},25,25"]).timeline()
  expect timeline.cover(timeline.parts[1]) == cover
}

test "with no camera, the timeline counts the recorder's samples" {
  timeline = Day(["Main,A,0:00:00,8000,8000", "Main,B,0:00:01.001,1,48000"]).timeline()
  expect timeline.rate.text() == "8000"
  expect timeline.parts.map(part => timeline.cover(part)) == [:sound_only, :gap, :seam]
}

const careless_devices: List<Str> = ["Main", "Side", "Rear", "Roof"]

// A day whose moments come in bunches, on clocks that are up to 220 ppm out. Not every device
// catches every moment, and up to three entries are mistyped, by a few frames or by many.
fn careless_sheet(seed: u32) -> Sheet {
  var rng = random.new(seed), sheet = Sheet { reference: "Main" }, frame = 2000
  ppms = List.filled_by(3 + rng.below(2), device => min(device, 1) * (rng.below(441) - 220))
  for _ in 0..3 + rng.below(4) {
    frame += rng.below(if rng.below(2) == 0 { 30_000 } else { 160_000 })
    var moment = SharedMoment { name: "Clap" }
    for device, ppm in ppms {
      if rng.below(5) == 0 { continue }
      moment.entries[careless_devices[device]] = Entry {
        clip: "A",
        frame: frame + frame * ppm / 1_000_000,
      }
    }

    sheet.moments.push(moment)
  }

  for _ in 0..1 + rng.below(3) {
    edit moment = sheet.moments[rng.below(sheet.moments.size)]
    edit entry = moment.entries.get(careless_devices[rng.below(ppms.size)]) else continue
    reach = if rng.below(4) == 0 { 500 } else { 40 }
    entry.frame += rng.below(2 * reach + 1) - reach
  }

  sheet
}

fn Timeline.with_disputed_erased(self) -> Timeline {
  var erased = copy @sheet
  for cell in @highlighted() {
    if @state(cell) == :judged(:disputed) {
      _ = erased.moments[cell.moment].entries.swap_remove(@devices[cell.device])
    }
  }

  Timeline.of(@clips, erased)
}

test "a synchronized device is still synchronized once the ? entries are erased" {
  set_time_limit(120s)
  list = Day(careless_devices.map(device => "{device},A,10:00:00,999999,25")).clips()
  var survivors = 0
  for seed in 0..20_000 {
    timeline = Timeline.of(list, careless_sheet(u32(seed)))
    if timeline.sync.disputed.is_empty() { continue }
    erased = timeline.with_disputed_erased()
    for device, status in timeline.statuses {
      if status is not :synchronized { continue }
      expect erased.status(device) == :synchronized
      survivors += 1
    }
  }

  // A dispute doesn't simply take in every device.
  expect survivors > 1000
}
