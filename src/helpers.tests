// What the tests of several modules share.
import random
import ./grid { Grid }
import ./times { Reading, day, hour, millisecond }

// Builds a grid from rows such as "10.5 - 30", in seconds, where a dash is an empty cell.
pub fn grid_of(rows: [Str]) -> Grid {
  Grid { devices: rows[0].words().count(), rows: rows.map(row => row.words().map(reading_of)) }
}

fn reading_of(seconds: Str) -> Reading? {
  Reading.of(try ((try seconds.to_float()) * 1e6).round().to_int())
}

// A made-up day whose true clocks are known. It has four devices, of which the first keeps true
// time and the others are up to 30 years and 100 ppm out. Its moments are about an hour apart.
pub data Wedding { offsets: List<Int>, ppms: List<Int>, moments: List<Int> }

pub fn Wedding.new(seed: u32, moments: Size) -> Wedding {
  var rng = random.new(seed), wedding = Wedding { offsets: [0], ppms: [0], moments: [] }
  for _ in 1..4 {
    wedding.offsets.push(rng.below(22_000 * day) - 11_000 * day)
    wedding.ppms.push(rng.below(201) - 100)
  }

  for moment in 0..moments { wedding.moments.push(moment * hour + rng.below(hour / 2)) }
  wedding
}

pub fn Wedding.reading(self, device: Size, time: Int) -> Reading {
  time + @offsets[device] + time * @ppms[device] / 1_000_000
}

// Every device catches every moment, in the frame at 25 fps during which it happens.
pub fn Wedding.grid(self) -> Grid {
  frame = 40 * millisecond
  Grid {
    devices: 4,
    rows: @moments.map(
      time => List.filled_by(
        4,
        device => Reading.of(@reading(device, time).floor_div(frame) * frame),
      )
    ),
  }
}
