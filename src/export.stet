// Writes every clip's position on the common timeline as CSV. The timeline begins with the first
// synchronized clip.
import csv
import ./coverage { Span }
import ./timeline { Timeline }
import ./times

const position_columns: List<Text> = [
  "start_seconds", "end_seconds", "start_frame", "end_frame", "timecode", "timeline_rate",
  "reference_clock",
]

pub fn to_csv(timeline: Timeline) -> Text {
  var writer = csv.Writer.for_people(',')
  writer.write_row(["device", "clip", "status", "drift_ppm"] + position_columns)
  for row in rows(timeline) { writer.write_row(row) }
  writer.take_text()
}

fn rows(timeline: Timeline) -> List<List<Text>> {
  // Each clip has one row, and a clip that has no place is given no position.
  claim result.size == timeline.clips.size
  claim every at, clip in timeline.clips {
    result[at][0] == clip.device and result[at][1] == clip.name
  }

  claim every at, row in result {
    if timeline.spans[at] is none {
      every cell in row[4..] { cell.is_empty() }
    }
  }

  List.filled_by(timeline.clips.size, at => {
    clip = timeline.clips[at]
    device = timeline.device_of(clip)
    drift = timeline.sync.clocks[device]?.drift
    about: List<Text> = [
      clip.device,
      clip.name,
      timeline.status(device).text,
      drift.map(known => known.ppm().to_fixed(3)) else "",
    ]
    span = timeline.spans[at] else return about + List.filled(position_columns.size, Text())
    about + position(timeline, span)
  })
}

// Each end is rounded to a frame by itself, so no clip inherits another's rounding.
fn position(timeline: Timeline, span: Span) -> List<Text> {
  // There's no day only if every clip is shorter than a microsecond.
  origin = timeline.whole_day()?.start else span.start
  (start, end) = (span.start - origin, span.end - origin)
  start_frame = timeline.rate.nearest_frame(start)
  [
    times.decimal_seconds(start, 6),
    times.decimal_seconds(end, 6),
    "{start_frame}",
    "{timeline.rate.nearest_frame(end)}",
    times.timecode(start_frame, timeline.rate),
    timeline.rate.text(),
    times.full_text(span.start),
  ]
}
