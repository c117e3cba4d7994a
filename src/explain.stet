// Puts the table's findings into words.
import ./device_clock { Drift }
import ./grid { Cell }
import ./sheet { Entry, Tolerance }
import ./timeline { Timeline }
import ./times { day, millisecond, minute }

// A device's offset, short enough for its column.
pub fn offset(timeline: Timeline, column: Size) -> Text {
  clock = timeline.sync.clocks[column] else return "unknown"
  if column == timeline.reference { return "-" }
  size = clock.offset.abs()
  sign(clock.offset)
    + if size < day { times.length_text(size) } else { (size / day).with_noun("day", "days") }
}

pub fn drift(timeline: Timeline, column: Size) -> Text {
  if column == timeline.reference { return "-" }
  found = timeline.sync.clocks[column]?.drift else return "unknown"
  "{sign(found.gain)}{found.ppm().abs().to_fixed(1)} ppm"
}

fn sign(number: Int) -> Text {
  if number < 0 { "-" } else { "+" }
}

pub fn device(timeline: Timeline, column: Size) -> Text {
  (name, reference) = (timeline.devices[column], timeline.devices[timeline.reference])
  clock = timeline.sync.clocks[column]
    else return "{name} has no chain of shared moments to {reference}, so its clips have no position."
  if column == timeline.reference {
    return "{name} is the reference: the common timeline keeps its time."
  }

  size = clock.offset.abs()
  days = if size < day { "" } else { "{(size / day).with_noun("day", "days")} " }
  side = if clock.offset < 0 { "behind" } else { "ahead" }
  when = times.minute_text(clock.common_time(clock.anchor))
  "{name} was {days}{times.length_text(size % day)} {side} at {when}. "
    + pace(clock.drift, timeline.sheet.tolerance_ms)
}

fn pace(estimate: Drift?, tolerance_ms: Tolerance) -> Text {
  minutes = grid.min_separation(tolerance_ms * millisecond).ceil_div(minute)
  found = estimate
    else return "Its drift needs two moments, {minutes} minutes apart, that each lead to the reference."
  verb = if found.gain < 0 { "loses" } else { "gains" }
  rate = "It {verb} {(found.ppm().abs() * 3.6).to_fixed(0)} ms an hour"
  if found.is_relative { return "{rate} on a device whose own drift is unknown." }
  if found.is_plausible() { return "{rate}." }
  "{rate}, which is more than a real clock drifts. Check its entries and its rate."
}

pub fn cell(timeline: Timeline, at: Cell) -> Text {
  hint =
    timeline.expected_entry(at).map(expected => "The others put it near {place(expected)}.") else ""
  finding: Text = match timeline.state(at) {
    :empty => "No entry. {hint}"
    :stale => "The clip list has no such frame, so it's left out."
    :unlinked => "No synchronized device has an entry for this moment."
    :judged(:unchecked) => "Nothing checks it closely yet, so a mistake might not show."
    :judged(:agrees) => "It agrees with the others, within {timeline.sheet.tolerance_ms} ms."
    :judged(:outvoted) => "It's left out{error_text(timeline.error_of(at))}. {hint}"
    :judged(:disputed) =>
      "The entries marked ? can't all be right. Check each of them, or add another moment."
  }

  if timeline.entry(at) is some(entry) { "{place(entry)}. {finding}" } else { finding }
}

pub fn place(entry: Entry) -> Text { "{entry.clip}, frame {entry.frame}" }

fn error_text(found: Int?) -> Text {
  error = found else return ""
  ", since it's {times.decimal_seconds(error.abs(), 3)} s {if error < 0 { "early" } else { "late" }}"
}
