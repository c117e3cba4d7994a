import random
import ./clips { Clip, parse }
import ./helpers { Day, csv_of }
import ./screen_helpers { press }
import ./timeline_csv

const header = csv_of([])

// How these starts are read, as those of one device's clips in this order.
fn starts_read(written: Str) -> Text {
  var text = "{header}"
  for at, start in written.split_text(", ").list() { text.add("A,{at},{start},1500,25\n") }
  parse(text).map(clip => times.full_text(clip.start)).join(", ")
}

// The end of a start, and the frames and the rate that follow it.
const endings: List<Text> = [
  ",1,25", ".5,1,48000", ":07,1,25", ":07,1,23.976", ":07,1,29.97", ";07,1,29.97",
]

fn start_row(device: Size, clip: Size, minutes: Int) -> Text {
  "{device},{clip},{minutes / 60}:{minutes % 60}:00{endings[device]}\n"
}

test starts_read {
  "22:00:00, 10:00:00"                       => "22:00:00.000, 10:00:00.000"
  "22:00:00, 09:59:59"                       => "22:00:00.000, 33:59:59.000"
  "24:30:00, 09:00:00"                       => "24:30:00.000, 09:00:00.000"
  "23:50:00, 00:10:00, 23:55:00"             => "23:50:00.000, 24:10:00.000, 23:55:00.000"
  "23:50:00, 00:10:00, 24:00:00"             => "23:50:00.000, 00:10:00.000, 24:00:00.000"
  "2026-06-20 23:50:00, 2026-06-20 00:10:00" => "2026-06-20 23:50:00.000, 2026-06-20 00:10:00.000"
}

test "clocks that wrap at midnight are read as if they had counted on" (seed: u32) {
  var rng = random.new(seed), wrapped = "{header}", counted_on = "{header}"
  spread = each(3, 24 * 60)
  var clocks = endings.map(_ => 24 * 60 - 1 - rng.below(spread))
  for clip in 0..30 {
    device = rng.below(endings.size)
    if clocks[device] >= 48 * 60 { continue }
    wrapped.add(start_row(device, clip, clocks[device] % (24 * 60)))
    counted_on.add(start_row(device, clip, clocks[device]))
    clocks[device] += rng.below(12 * 60)
  }

  expect parse(wrapped) == parse(counted_on)
}

test "in any order, a list is read as if 24 had been added to just the rule's hours" (seed: u32) {
  var rng = random.new(seed)
  rows = List.filled_by(30, _ => (rng.below(endings.size), rng.below(26)))
  text =
    header + List.filled_by(rows.size, at => start_row(rows[at].0, at, rows[at].1 * 60)).join("")

  // Each row is read in a list of its own, where the rule has nothing to go by.
  var by_hand = List<Clip>()
  for at, (device, hours) in rows {
    written = parse(header + start_row(device, at, hours * 60))[0]
    has_wrapped = rows.all(row => row.0 != device or row.1 < 24)
      and by_hand.last_where(clip => clip.device == written.device) is some(previous)
      and written.start < previous.start - 12 * times.hour
    by_hand.append(parse(header + start_row(device, at, (hours + 24 * Int(has_wrapped)) * 60)))
  }

  expect parse(text) == by_hand
}

test "a party that runs past midnight has its clips in order, and its entries agree" {
  var app = Day(
    [
      "A,A1,23:50:00:00,15000,25", "B,B1,20:00:00,60000,25", "A,A2,00:10:00:00,15000,25",
      "A,A3,00:25:00:00,1500,25",
    ],
    ["Dance, A A1 0, B B1 0", "Exit, A A2 0, B B1 30000"],
  ).app()
  screen = press(edit app, "")
  expect screen.contains("Clock reference synchronized") and not screen.contains("to check")
  expect press(edit app, "\t").contains(" 0 gaps ")
  expect timeline_csv.of(app.timeline.value).lines()[3..] == [
    "A,A2,reference,,1200.000000,1800.000000,30000,45000,00:20:00:00,25,24:10:00.000",
    "A,A3,reference,,2100.000000,2160.000000,52500,54000,00:35:00:00,25,24:25:00.000",
  ]
}
