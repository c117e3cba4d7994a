import ./helpers { Day }

fn sequence_of(timeline: Timeline) -> Sequence {
  Sequence.of(timeline) else panic("its first video clip has a usual rate")
}

// A line for each track, and then one for each clip in the bin.
fn outline(timeline: Timeline) -> List<Text> {
  sequence = sequence_of(timeline)
  tracks = sequence.tracks.map(track => {
    items = track.items.map(item => "{title(timeline, item.clip)} {item.start}-{item.end}")
    kind = if track.source is :channel(number) { "channel {number}" } else { "picture" }
    "{kind}: {items.join(", ")}"
  })

  tracks + sequence.bin.map(at => "bin: {title(timeline, at)}")
}

test "a clip's length is counted in the sequence's frames, and rounded down" {
  timeline = Day(
    [
      "A,A1,10:00:00,108000,29.97,", "B,B1,12:00:00,86400,23.976,0",
      "R,R1,00:00:00,172800000,48000,1",
    ],
    ["Clap, A A1 300, B B1 0, R R1 0"],
    extra_column: "channels",
  ).timeline()
  expect sequence_of(timeline).duration() == 108_300
  expect outline(timeline) == [
    "picture: A1 0-108000",
    "channel 1: A1 0-108000",
    "channel 2: A1 0-108000",
    "picture: B1 [offset only] 300-108300",
    "channel 1: R1 [offset only] 300-108192",
  ]
}

test "each lane has just the tracks that its clips need, and a clip of no length is in the bin" {
  timeline = Day(
    [
      "A,A3,10:01:02,25,25,1", "A,A1,10:00:00,1550,25,2", "A,A2,10:01:00,1500,25,0",
      "R,Tr1,00:00:00,2880000,48000,1", "R,Tr2,00:00:00,2880000,48000,2",
      "R,Blip,00:00:10,1919,48000,1",
    ],
    ["Clap, A A1 0, R Tr1 0"],
    extra_column: "channels",
  ).timeline()
  expect outline(timeline) == [
    "picture: A1 0-1550, A3 1550-1575",
    "channel 1: A1 0-1550, A3 1550-1575",
    "channel 2: A1 0-1550",
    "picture: A2 1500-3000",
    "channel 1: Tr1 [offset only] 0-1500",
    "channel 1: Tr2 [offset only] 0-1500",
    "channel 2: Tr2 [offset only] 0-1500",
    "bin: Blip [offset only]",
  ]
}

test "clips that start on one frame keep the list's order, whichever began first" {
  timeline = Day(
    ["A,Late,10:00:00.010,50,25,0", "A,Early,10:00:00,1920,48000,1"],
    extra_column: "channels",
  ).timeline()
  expect outline(timeline) == ["picture: Late 0-50", "channel 1: Early 0-1"]
}

test "devices share no lane, and keep the table's order whichever is the reference" {
  timeline = Day(
    ["A,A1,10:00:00,50,25,0", "B,B1,10:00:00,50,25,0", "B,B2,10:01:00,50,25,0"],
    ["Clap, A A1 0, B B1 25"],
    reference: "B",
    extra_column: "channels",
  ).timeline()
  expect outline(timeline) == ["picture: A1 [offset only] 25-75", "picture: B1 0-50, B2 1500-1550"]
}

test "if the reference has left the list, every clip is in the bin, in the list's order" {
  timeline = Day(
    ["A,A2,11:00:00,5,25", "B,B1,9:00:00,5,25", "A,A1,10:00:00,5,25"],
    reference: "Gone",
  ).timeline()
  expect sequence_of(timeline) is Sequence { tracks: [], bin: [0, 1, 2], .. }
  expect sequence_of(timeline).duration() == 0
}

test "there's no sequence unless the first video clip has a whole or NTSC rate" {
  (usual, slow, sound) = ("A,1,9:00:00,5,25", "A,2,9:01:00,5,12.5", "A,3,9:02:00,5,48000")
  expect Sequence.of(Day([sound]).timeline()) is none
  expect Sequence.of(Day([slow, usual]).timeline()) is none
  expect Sequence.of(Day([sound, usual, slow]).timeline())?.timebase.frames == 25
}

// B counts so many frames in an hour of A's, and then starts another clip.
fn with_drift(frames: Int, next_start: Str) -> List<Text> {
  outline(
    Day(
      ["A,A1,10:00:00,200000,25,0", "B,B1,10:00:00,{frames},25,0", "B,B2,{next_start},1500,25,0"],
      ["Clap, A A1 0, B B1 0", "Kiss, A A1 90000, B B2 0"],
      extra_column: "channels",
    ).timeline()
  )
}

test "a clip that drifts says how far, and isn't cut to fit" {
  expect with_drift(90_009, "11:00:00.360") == [
    "picture: A1 0-200000",
    "picture: B1 [ends 9 frames late] 0-90009",
    "picture: B2 90000-91500",
  ]
  expect with_drift(89_991, "10:59:59.640")
    == ["picture: A1 0-200000", "picture: B1 [ends 9 frames early] 0-89991, B2 90000-91500"]
}

test "two frames of drift get a warning, and one doesn't" {
  expect with_drift(90_002, "11:00:00.080")[1] == "picture: B1 [ends 2 frames late] 0-90002"
  expect with_drift(90_001, "11:00:00.040")[1] == "picture: B1 0-90001"
  expect with_drift(89_999, "10:59:59.960")[1] == "picture: B1 0-89999, B2 90000-91500"
}

test "a clip's status comes before its drift" {
  timeline = Day(
    [
      "A,A1,10:00:00,25,25,0", "B,B1,10:00:00,200000,25,0", "C,C1,10:00:00,90010,25,0",
      "D,D1,10:00:00,25,25,0",
    ],
    ["Clap, A A1 0, B B1 0, C C1 0", "Kiss, B B1 90000, C C1 90009"],
    extra_column: "channels",
  ).timeline()
  expect List.filled_by(4, at => title(timeline, at))
    == ["A1", "B1 [offset only]", "C1 [relative drift] [ends 9 frames late]", "D1 [unsynchronized]"]
}
