import random
import ./helpers { bells, clap, clip_csv, clips_of, kiss, sheet_of }
import ./sheet { SharedMoment }

fn timeline_of(moments: [Str]) -> Timeline { Timeline.of(clips_of(clip_csv), sheet_of(moments)) }

fn Timeline.statuses(self) -> List<Status> {
  List.filled_by(@devices.size, device => @status(device))
}

fn Timeline.place_of(self, clip: Size) -> Text? {
  span = try @spans[clip]
  "{times.full_text(span.start)} {times.full_text(span.end)}"
}

test "with no moments, only the reference's clips have a place" {
  timeline = timeline_of([])
  expect timeline.statuses() == [:reference, :unsynchronized, :unsynchronized, :unsynchronized]
  expect timeline.parts.map(part => part.clips.size) == [1, 0, 1]
}

test "a chain places a device that never met the reference" {
  timeline = timeline_of([clap, bells])
  expect timeline.statuses() == [:reference, :offset_only, :offset_only, :unsynchronized]
  expect timeline.place_of(4) == "11:15:00.000 11:45:00.000"
  expect timeline_of([bells]).place_of(4) is none
}

test "drift moves a clip's start, and changes its length" {
  timeline = timeline_of([clap, kiss])
  expect timeline.status(1) == :synchronized
  expect timeline.place_of(2) == "10:30:00.000 11:29:59.820"
  expect timeline.place_of(3) == "12:29:59.640 13:29:59.460"
}

test "a device whose place is in doubt says so" {
  expect timeline_of([clap, "Kiss, Main A2 45000, Side B1 18"]).status(1) == :disputed
  expect timeline_of([clap, bells, "Toast, Side B1 170000, Sound S1 33600000"]).status(2)
    == :relative_drift
}

test "an entry for a frame, a clip or a device that isn't in the list links nothing" {
  timeline = timeline_of(["Clap, Main A1 0, Side B1 180000, Sound S9 0, Phone P1 0"])
  expect timeline.devices == ["Main", "Side", "Sound", "Drone", "Phone"]
  expect timeline.state(Cell { moment: 0, device: each(1, 2, 4) }) == :stale
  expect timeline.statuses()[1..].all(status => status == :unsynchronized)
}

test "an entry is read from its own device's clip, though another's has the same name" {
  twins = clips_of("device,clip,start,frames,rate\nMain,C1,1:00:00,50,25\nSide,C1,2:00:00,99,50")
  timeline = Timeline.of(twins, sheet_of(["Clap, Main C1 49, Side C1 98", "Late, Main C1 50"]))
  expect timeline.readings == helpers.grid_of(["3601.96 7201.96", "- -"])
}

test "entries agree up to the sheet's tolerance, and no further" {
  // The two moments share the error, so each pair lands 10 ms apart for each of Side's frames.
  (tolerance_ms, frames) = each((10, 1), (80, 8), (1000, 100))
  is_beyond = each(false, true)
  again = "Again, Main A1 45100, Side B1 {200 + frames + Int(is_beyond)}"
  sheet = Sheet { ..sheet_of([clap, again]), tolerance_ms: sheet.Tolerance(tolerance_ms) }
  expect Timeline.of(clips_of(clip_csv), sheet).highlighted().size == if is_beyond { 4 } else { 0 }
}

test "two rates agree at both ends of a ten-hour clip, with no drift" {
  long = clips_of(
    "device,clip,start,frames,rate\nMain,A,0:00:00,999999,25\nSide,B,1:00:00,1200000,29.97"
  )
  timeline = Timeline.of(long, sheet_of([
    "First, Main A 0, Side B 0",
    "Last, Main A 900900, Side B 1080000",
  ]))
  expect timeline.sync.clocks[1]?.drift?.gain == 0
  expect timeline.place_of(1) == "00:00:00.000 11:07:20.000"
}

test "a missing frame is a gap, and less than a frame is a seam" {
  split = clips_of("""
    device,clip,start,frames,rate
    Main,S,0:00:09,48000,48000
    Main,A,0:00:10,25,25
    Main,B,0:00:11.039,25,25
    Main,C,0:00:12.079,25,25
    """)
  timeline = Timeline.of(split, sheet_of([]))
  expect timeline.parts.map(part => timeline.cover(part))
    == [:sound_only, :picture, :seam, :picture, :gap, :picture]
}

test "a dispute reaches the devices that are only linked through it" {
  wrong_clip = "Kiss, Main A2 45000, Side B1 18"
  timeline = timeline_of([clap, wrong_clip, bells, "Wave, Main A1 0, Drone D1 0"])
  expect timeline.statuses() == [:reference, :disputed, :disputed, :offset_only]
}

test "a time-lapse's long frames hide no gap" {
  (start, cover) = each(("05", Cover.gap), ("00.5", :gap), ("00.042", :gap), ("00.041999", :seam))
  lapse =
    clips_of("device,clip,start,frames,rate\nMain,A,0:00:00,1,1/60\nMain,B,0:01:{start},25,25")
  timeline = Timeline.of(lapse, sheet_of([]))
  expect timeline.cover(timeline.parts[1]) == cover
}

test "with no camera, the timeline counts the recorder's samples" {
  sound =
    clips_of("device,clip,start,frames,rate\nMain,A,0:00:00,8000,8000\nMain,B,0:00:01.001,1,48000")
  timeline = Timeline.of(sound, sheet_of([]))
  expect timeline.rate.text() == "8000"
  expect timeline.parts.map(part => timeline.cover(part)) == [:sound_only, :gap, :seam]
}

const long_takes = """
  device,clip,start,frames,rate
  Main,A,10:00:00,999999,25
  Side,A,10:00:00,999999,25
  Rear,A,10:00:00,999999,25
  Roof,A,10:00:00,999999,25
  """

// A day whose moments come in bunches, on clocks that are up to 220 ppm out. Not every device
// catches every moment, and up to three entries are mistyped, by a few frames or by many.
fn careless_sheet(seed: u32) -> Sheet {
  var rng = random.new(seed), sheet = Sheet { reference: "Main" }, frame = 2000
  devices = ["Main", "Side", "Rear", "Roof"]
  ppms = List.filled_by(3 + rng.below(2), device => min(device, 1) * (rng.below(441) - 220))
  for _ in 0..3 + rng.below(4) {
    frame += rng.below(if rng.below(2) == 0 { 30_000 } else { 160_000 })
    var moment = SharedMoment { name: "Clap" }
    for device, ppm in ppms {
      if rng.below(5) == 0 { continue }
      moment.entries[devices[device]] = Entry { clip: "A", frame: frame + frame * ppm / 1_000_000 }
    }

    sheet.moments.push(moment)
  }

  for _ in 0..1 + rng.below(3) {
    edit moment = sheet.moments[rng.below(sheet.moments.size)]
    edit entry = moment.entries.get(devices[rng.below(ppms.size)]) else continue
    reach = if rng.below(4) == 0 { 500 } else { 40 }
    entry.frame += rng.below(2 * reach + 1) - reach
  }

  sheet
}

fn Timeline.with_disputed_erased(self) -> Timeline {
  var erased = copy @sheet
  for cell in @highlighted() {
    if @state(cell) == :judged(:disputed) {
      _ = erased.moments[cell.moment].entries.swap_remove(@devices[cell.device])
    }
  }

  Timeline.of(@clips, erased)
}

test "a synchronized device is still synchronized once the ? entries are erased" {
  set_time_limit(120s)
  list = clips_of(long_takes)
  var survivors = 0
  for seed in 0..20_000 {
    timeline = Timeline.of(list, careless_sheet(u32(seed)))
    if timeline.sync.disputed.is_empty() { continue }
    erased = timeline.with_disputed_erased()
    for device, status in timeline.statuses() {
      if status is not :synchronized { continue }
      expect erased.status(device) == :synchronized
      survivors += 1
    }
  }

  // A dispute doesn't simply take in every device.
  expect survivors > 1000
}
