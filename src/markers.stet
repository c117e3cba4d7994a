// The sequence's markers, for the moments and the gaps.
import ./timeline { Timeline }

// `start` and `end` are the timeline's frames. A moment has no end.
pub data Marker { name: Text, start: i128, end: i128? = none }

// The sort is stable, so ties keep the table's order, with gaps last.
pub fn of(timeline: Timeline) -> List<Marker> {
  (of_moments(timeline) + of_gaps(timeline)).sorted_by(marker => marker.start)
}

fn of_moments(timeline: Timeline) -> List<Marker> {
  doubted = Set.of(timeline.highlighted().map(cell => cell.moment))
  var markers = List<Marker>()
  for row, moment in timeline.sheet.moments {
    time = timeline.sync.time_of(row) else continue
    warning = if doubted.has(row) { " [check]" } else { "" }
    markers.push(Marker { name: moment.name + warning, start: timeline.frame_at(time) })
  }

  markers
}

fn of_gaps(timeline: Timeline) -> List<Marker> {
  gaps = timeline.parts.filter(part => timeline.cover(part) is :gap)
  gaps.map(gap => Marker {
    name: "Gap",
    start: timeline.frame_at(gap.span.start),
    end: timeline.frame_at(gap.span.end),
  })
}
