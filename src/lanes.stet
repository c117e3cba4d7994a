// Shares out a device's clips among lanes, so that none has to be moved or cut.

// A clip in the sequence. `clip` is its position in the clip list, and `end` is the first frame
// after it.
pub data Item { clip: Size, start: Size, end: Size } where start < end

// Its items are in order of time.
pub type Lane = List<Item>

// Takes the items by their starts, with ties in the order given, and puts each in the first lane
// where it overlaps nothing.
pub fn fill(items: [Item]) -> List<Lane> {
  claim every lane in result { are_in_turn(lane) }
  claim every lane in result {
    every item in lane { items.has(item) }
  }

  claim every clip: Size {
    result.sum(lane => copies_of(clip, lane)) == copies_of(clip, items)
  }

  in_order = items.sorted_by(item => item.start)
  var lanes = List<Lane>()
  for at, item in in_order {
    invariant every lane in lanes { are_in_turn(lane) }
    invariant every lane in lanes {
      every held in lane { items.has(held) }
    }

    invariant every clip: Size {
      lanes.sum(lane => copies_of(clip, lane)) == copies_of(clip, in_order[..at])
    }

    match lanes.find_where(lane => lane[lane.size - 1].end <= item.start) {
      some(free) => lanes[free].push(item)
      none => lanes.push([item])
    }
  }

  lanes
}

// Each item has ended before any that follows it starts.
pub spec fn are_in_turn(items: [Item]) -> Bool {
  every later in 0..items.size {
    every earlier in 0..later { items[earlier].end <= items[later].start }
  }
}

pub spec fn copies_of(clip: Int, items: [Item]) -> Int { items.count(item => item.clip == clip) }
