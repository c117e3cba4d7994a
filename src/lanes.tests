import random

// The positions of these spans, lane by lane.
fn lanes_of(spans: [(Int, Int)]) -> List<List<Size>> {
  items =
    List.filled_by(spans.size, clip => Item { clip, start: spans[clip].0, end: spans[clip].1 })
  fill(items).map(lane => lane.map(item => item.clip))
}

test "clips that touch share a lane, and those that overlap by a frame don't" {
  expect lanes_of([]) == []
  expect lanes_of([(5, 9), (0, 5)]) == [[1, 0]]
  expect lanes_of([(4, 9), (0, 5)]) == [[1], [0]]
}

test "ties keep their order, and a clip takes the first free lane and not the closest fit" {
  expect lanes_of([(0, 7), (0, 9), (0, 3), (9, 10)]) == [[0, 3], [1], [2]]
}

test "the lanes are those that a search frame by frame finds" (seed: u32) {
  var rng = random.new(seed)
  items = List.filled_by(rng.below(40), clip => {
    start = rng.below(30)
    Item { clip, start, end: start + 1 + rng.below(10) }
  })

  var expected = List.filled(items.size, List<Item>()), taken = Set<(Int, Int)>()
  for start in 0..30 {
    for item in items.filter(item => item.start == start) {
      frames = List.filled_by(item.end - start, at => start + at)
      var lane = 0
      while frames.any(frame => taken.has((lane, frame))) { lane += 1 }
      for frame in frames { taken.add((lane, frame)) }
      expected[lane].push(item)
    }
  }

  expect fill(items) == expected.filter(lane => not lane.is_empty())
}
