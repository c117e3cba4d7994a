fn span(start: Int, end: Int) -> Span? { Span { start, end } }

fn parts_of(spans: [Span?]) -> Text {
  split_day(spans).map(part => "{part.span.start}-{part.span.end} {part.clips}").join("; ")
}

test "overlaps and gaps are found in a list that isn't in order" {
  expect parts_of([span(30, 40), span(5, 20), span(0, 10)])
    == "0-5 [2]; 5-10 [1, 2]; 10-20 [1]; 20-30 []; 30-40 [0]"
}

test "clips that touch leave no gap, and nor does a short clip inside a long one" {
  expect parts_of([span(0, 5), span(5, 9), span(5, 9)]) == "0-5 [0]; 5-9 [1, 2]"
  expect parts_of([span(0, 9), span(2, 3)]) == "0-2 [0]; 2-3 [0, 1]; 3-9 [0]"
}

test "a clip with no place covers nothing" {
  expect parts_of([none, span(1, 2)]) == "1-2 [1]"
  expect parts_of([none]) == ""
}
