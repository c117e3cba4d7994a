import ./helpers { Day, clap, kiss, usual_rows }
import ./screen_helpers { press, screen_after }

test "the clips screen gives each clip its place, or says that it's unsynchronized" {
  screen = screen_after([clap, kiss], "\t\t")
  expect screen.contains("Side B2 50 12:29:59.640 13:29:59.460 synchronized")
  expect screen.contains("Drone D1 30000/1001 unsynchronized")
}

test "the clips screen shows the whole of a time that's before the reference's midnight" {
  var app = Day(usual_rows.map(row => row.replace("10:00:00", "0:07:00")), [
    "Clap, Main A1 0, Side B2 0",
  ]).app()
  expect press(edit app, "\t\t").contains("Side B1 50 -01:53:00.000 -00:53:00.000 offset only")
}
