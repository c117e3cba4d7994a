// Shares out a device's clips among lanes, so that none has to be moved or cut.

// A clip in the sequence. `clip` is its position in the clip list, and `end` is the first frame
// after it.
pub data Item { clip: Size, start: Size, end: Size } where start < end

// Its items are in order of time.
pub type Lane = List<Item>

// Takes the items by their starts, with ties in the order given, and puts each in the first lane
// where it overlaps nothing.
pub fn fill(items: [Item]) -> List<Lane> {
  var lanes = List<Lane>()
  for item in items.sorted_by(item => item.start) {
    match lanes.find_where(lane => lane[lane.size - 1].end <= item.start) {
      some(free) => lanes[free].push(item)
      none => lanes.push([item])
    }
  }

  lanes
}
