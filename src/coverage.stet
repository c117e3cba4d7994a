// Splits the day wherever a clip starts or stops, and lists the clips that cover each part.

// A stretch of the common timeline, which includes its start and not its end.
pub data Span { start: Int, end: Int }

pub fn Span.has(self, time: Int) -> Bool { @start <= time < @end }
pub fn Span.length(self) -> Int { @end - @start }

// `clips` are positions in the clip list. A part that has none is a gap or, if it's brief, a seam.
// `Timeline.cover` says which.
pub data Part { span: Span, clips: List<Size> }

// `spans` has each clip's place, or none for a clip that has no place.
pub fn split_day(spans: [Span?]) -> List<Part> {
  claim are_parts_of(result, spans)

  edges = edges_of(spans)
  if edges.is_empty() { return [] }
  List.filled_by(edges.size - 1, at => Part {
    span: Span { start: edges[at], end: edges[at + 1] },
    clips: running_at(spans, edges[at]),
  })
}

pub spec fn are_parts_of(parts: [Part], spans: [Span?]) -> Bool {
  (every part in parts { lists_its_clips(part, spans) }) and fill_the_day(parts, spans)
}

// At every instant of a part, the clips that are running are exactly the ones that it lists.
spec fn lists_its_clips(part: Part, spans: [Span?]) -> Bool {
  (every clip in part.clips { clip < spans.size })
    and every time in part.span.start..part.span.end {
      every clip in 0..spans.size { part.clips.has(clip) == is_running(spans[clip], time) }
    }
}

// The parts follow one another with nothing between them, and no clip runs outside them. Each
// begins and ends where a clip does, so no gap is invented at either end of the day, and none is
// cut into pieces that are too short to count.
spec fn fill_the_day(parts: [Part], spans: [Span?]) -> Bool {
  (every part in parts {
    part.span.start < part.span.end
      and is_edge(spans, part.span.start)
      and is_edge(spans, part.span.end)
  })
    and (every at in 1..parts.size { parts[at - 1].span.end == parts[at].span.start })
    and every place in spans {
      if place is some(span) and span.start < span.end {
        parts.size > 0
          and parts[0].span.start <= span.start
          and span.end <= parts[parts.size - 1].span.end
      }
    }
}

spec fn is_edge(spans: [Span?], time: Int) -> Bool {
  any place in spans {
    place is some(span) and (time == span.start or time == span.end)
  }
}

spec fn is_running(place: Span?, time: Int) -> Bool {
  place is some(span) and span.start <= time < span.end
}

// Each time at which a clip starts or stops, in order.
fn edges_of(spans: [Span?]) -> List<Int> {
  claim every later in 0..result.size {
    every earlier in 0..later { result[earlier] < result[later] }
  }

  claim every place in spans {
    if place is some(span) { result.has(span.start) and result.has(span.end) }
  }

  claim every time in result { is_edge(spans, time) }

  var edges = Set<Int>()
  for at, place in spans {
    invariant every time in edges { is_edge(spans, time) }
    invariant every done in spans[..at] {
      if done is some(added) { edges.has(added.start) and edges.has(added.end) }
    }

    span = place else continue
    edges.add(span.start)
    edges.add(span.end)
  }

  edges.keys().sorted()
}

fn running_at(spans: [Span?], time: Int) -> List<Size> {
  claim every clip in 0..spans.size { result.has(clip) == is_running(spans[clip], time) }
  claim every clip in result { clip < spans.size }

  var running = List<Size>()
  for clip, place in spans {
    if place is some(span) and span.has(time) { running.push(clip) }
  }

  running
}
