import ./helpers { Day }

test "each moment that has a time is marked, and so is each gap that's counted" {
  timeline = Day(
    [
      "A,A1,10:00:00,1500,25", "A,A2,10:02:00,1500,25", "A,A3,10:03:00.010,1500,25",
      "B,B1,08:00:00,1500,25", "D,D1,07:00:00,100,25",
    ],
    ["Rings, A A2 0, B Gone 0", "Clap, A A1 0, B B1 250", "Flyover, D D1 0"],
  ).timeline()
  expect of(timeline) == [
    Marker { name: "Clap", start: 250 },
    Marker { name: "Gap", start: 1750, end: 3250 },
    Marker { name: "Rings [check]", start: 3250 },
  ]
}

test "halves round up, and markers on one frame keep the table's order, with gaps last" {
  // Vows is at frame 50.5, two samples before R1 ends. R2 starts at frame 75.5.
  timeline = Day(
    ["A,A1,10:00:00,25,25", "A,R1,10:00:00,96962,48000", "A,R2,10:00:03.020,48000,48000"],
    ["Kiss, A R1 96961", "Vows, A R1 96960", "Rings, A R1 96959"],
  ).timeline()
  expect of(timeline) == [
    Marker { name: "Rings", start: 50 },
    Marker { name: "Kiss", start: 51 },
    Marker { name: "Vows", start: 51 },
    Marker { name: "Gap", start: 51, end: 76 },
  ]
}

test "a moment with an outvoted entry is marked where the others put it, to be checked" {
  timeline = Day(
    ["A,A1,10:00:00,1500,25", "B,B1,10:00:00,1500,25", "C,C1,10:00:00,1500,25"],
    [
      "Clap, A A1 0, B B1 0, C C1 0",
      "Vows, A A1 100, B B1 100, C C1 100",
      "Kiss, A A1 900, B B1 200, C C1 200",
    ],
  ).timeline()
  expect of(timeline).map(marker => "{marker.name} {marker.start}")
    == ["Clap 0", "Vows 100", "Kiss [check] 200"]
}
