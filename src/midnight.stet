// The midnight rule, for clocks that show only the time of day.
//
// A device's clock may wrap if none of its starts has a date, or hours from 24 up. Then a start
// that's more than 12 hours before the one above it in the list is read with 24 added to its hours.
// The one above counts as it was read, so the clips that follow stay on the next day too.
import ./rate { Rate }
import ./times { Reading, hour }

// Reads the starts of one list, in the list's order.
pub type StartReader {
  devices_that_count_days: Set<Text> = Set(),
  // For each of the other devices, the last start that was read.
  previous_starts: Map<Text, Reading> = Map(),
}

pub fn StartReader.new() -> StartReader { StartReader {} }

// A later row can show that a clock doesn't wrap, so every start is previewed before any is read.
pub fn StartReader.preview(edit self, device: Str, text: Str) {
  if not times.is_time_of_day(text) { @devices_that_count_days.add(device) }
}

// Returns none if the text isn't a start at this rate.
pub fn StartReader.read(edit self, device: Str, text: Str, rate: Rate) -> Reading? {
  written = try times.parse(text, rate)
  if @devices_that_count_days.has(device) { return written }

  has_wrapped = @previous_starts.get(device) is some(previous) and previous - written > 12 * hour
  start = if has_wrapped { try times.parse_as_next_day(text, rate) } else { written }
  @previous_starts[device] = start
  start
}
