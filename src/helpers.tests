// What the tests of several modules share.
import ./grid { Grid }
import ./times { Reading }

// Builds a grid from rows such as "10.5 - 30", in seconds, where a dash is an empty cell.
pub fn grid_of(rows: [Str]) -> Grid {
  Grid { devices: rows[0].words().count(), rows: rows.map(row => row.words().map(reading_of)) }
}

fn reading_of(seconds: Str) -> Reading? {
  Reading.of(try ((try seconds.to_float()) * 1e6).round().to_int())
}
