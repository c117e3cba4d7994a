// Writes every clip's position on the common timeline as CSV. The timeline begins with the first
// synchronized clip.
import csv
import ./coverage { Span }
import ./rate { Rate }
import ./timeline { Timeline }
import ./times

const position_columns: List<Text> = [
  "start_seconds", "end_seconds", "start_frame", "end_frame", "timecode", "timeline_rate",
  "reference_clock",
]

pub fn of(timeline: Timeline) -> Text {
  var writer = csv.Writer.for_people(',')
  writer.write_row(["device", "clip", "status", "drift_ppm"] + position_columns)
  for row in rows(timeline) { writer.write_row(row) }
  writer.take_text()
}

fn rows(timeline: Timeline) -> List<List<Text>> {
  // Each clip has one row, and a clip that has no place is given no position.
  claim result.size == timeline.clips.size
  claim every at, clip in timeline.clips {
    result[at][0] == clip.device and result[at][1] == clip.name
  }

  claim every at, row in result {
    if timeline.spans[at] is none {
      every cell in row[4..] { cell.is_empty() }
    }
  }

  // Each row has the clock of its clip's own device, and that clip's own place.
  claim every at, row in result {
    row.size == 11 and every device, name in timeline.devices {
      if name == timeline.clips[at].device { is_clock_of(timeline, device, row[2], row[3]) }
    }
  }

  claim every at, row in result {
    if timeline.spans[at] is some(span) { is_position_of(timeline, span, row[4..]) }
  }

  List.filled_by(timeline.clips.size, at => {
    clip = timeline.clips[at]
    (status, drift) = clock(timeline, timeline.device_of(clip))
    about: List<Text> = [clip.device, clip.name, status, drift]
    span = timeline.spans[at] else return about + List.filled(position_columns.size, Text())
    about + position(timeline, span)
  })
}

fn clock(timeline: Timeline, device: Size) -> (Text, Text) {
  claim is_clock_of(timeline, device, result.0, result.1)

  drift = timeline.sync.clocks[device]?.drift
  (timeline.status(device).text, drift.map(known => known.ppm().to_fixed(3)) else "")
}

spec fn is_clock_of(timeline: Timeline, device: Size, status: Str, drift: Str) -> Bool {
  device < timeline.devices.size
    and status == timeline.status(device).text
    // **A device with no chain is marked as unsynchronized,** and no other is.
    and (status == "unsynchronized") == not timeline.readings.is_linked(timeline.reference, device)
    // **Drift needs two separate moments.**
    and (drift == ""
      or timeline.sync.trusted.has_separate_moments(
        timeline.reference,
        device,
        timeline.sheet.tolerance_ms * 1000,
      ))
    and match timeline.sync.clocks[device]?.drift {
      some(known) => drift == known.ppm().to_fixed(3)
      none => drift == ""
    }
}

// Each end is rounded to a frame by itself, so no clip inherits another's rounding.
fn position(timeline: Timeline, span: Span) -> List<Text> {
  require span.start <= span.end
  proved require timeline.spans.has(some(span))

  claim is_position_of(timeline, span, result)

  start_frame = timeline.frame_at(span.start)
  [
    times.decimal_seconds(timeline.time_into_day(span.start), 6),
    times.decimal_seconds(timeline.time_into_day(span.end), 6),
    "{start_frame}",
    "{timeline.frame_at(span.end)}",
    times.timecode(start_frame, timeline.rate),
    timeline.rate.text(),
    times.full_text(span.start),
  ]
}

// The seconds are exact, and the frames are the nearest. Both count from the day's first part.
spec fn is_position_of(timeline: Timeline, span: Span, cells: [Text]) -> Bool {
  origin = if timeline.parts.size > 0 { timeline.parts[0].span.start } else { span.start }
  cells.size == 7
    and cells[0] == times.exact_seconds(span.start - origin)
    and cells[1] == times.exact_seconds(span.end - origin)
    and is_frame_at(timeline.rate, span.start - origin, cells[2])
    and is_frame_at(timeline.rate, span.end - origin, cells[3])
    // The sequence's clips start at this same frame.
    and cells[2] == signed_decimal(timeline.frame_at(span.start))
    and is_timecode_of(timeline.rate, cells[2], cells[4])
    and cells[5] == timeline.rate.text()
    and cells[6] == times.full_text(span.start)
}

spec fn is_frame_at(rate: Rate, time: Int, cell: Str) -> Bool {
  any frame: i128 {
    cell == signed_decimal(frame) and rate.is_nearest_frame(frame, time)
  }
}

spec fn is_timecode_of(rate: Rate, frame_cell: Str, cell: Str) -> Bool {
  any frame: i128 {
    frame_cell == signed_decimal(frame) and cell == times.timecode(frame, rate)
  }
}
