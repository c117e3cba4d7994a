// Lays out the timeline's clips on the tracks of an editing program. Times here are the timeline's
// frames.
import ./clips { Clip }
import ./lanes { Item, Lane, are_in_turn, copies_of }
import ./rate { Timebase }
import ./timeline { Timeline }

// What a track plays of its clips. Channels count from 1.
pub type Source = picture | channel(Int)

pub const sources = List.filled_by(clips.max_channels + 1, number => if number == 0 {
  Source.picture
} else {
  Source.channel(number)
})

pub fn Source.is_in(self, clip: Clip) -> Bool {
  match self {
    :picture => not clip.rate.is_sound()
    :channel(number) => 1 <= number <= clip.channels
  }
}

pub data Track { source: Source, items: List<Item> }

pub type Sequence {
  pub readonly timebase: Timebase,
  // Lane by lane, each with its picture and then its channels.
  pub readonly tracks: List<Track>,
  // The positions in the clip list of the clips that aren't placed.
  pub readonly bin: List<Size>,
}

// Returns none unless the timeline's rate is that of video, and is whole or NTSC.
pub fn Sequence.of(timeline: Timeline) -> Sequence? {
  claim result?.timebase == timeline.rate.timebase()

  // **Every clip is either in the sequence, with its picture and each channel once, or in the bin
  // once.**
  claim if result is some(made) {
    every at, clip in timeline.clips {
      is_placed = not belongs_in_bin(timeline, at)
      made.bin.count_of(at) == Int(not is_placed)
        and times_played(at, :picture, made.tracks) == Int(is_placed and not clip.rate.is_sound())
        and every number: Size {
          times_played(at, :channel(number), made.tracks)
            == Int(is_placed and 1 <= number <= clip.channels)
        }
    }
  }

  // **Nothing on a track overlaps anything else on it, and nothing is moved or cut.**
  claim if result is some(made) {
    every track in made.tracks { is_laid_out(track.items, timeline) }
  }

  timebase = try timeline.rate.timebase()
  Sequence { timebase, tracks: all_tracks(timeline), bin: unplaced(timeline) }
}

spec fn belongs_in_bin(timeline: Timeline, at: Int) -> Bool {
  timeline.spans.get(at) is some(none)
    or (timeline.clips.get(at) is some(clip)
      and timeline.rate.is_length_of(0, clip.frames, clip.rate))
}

spec fn times_played(clip: Int, source: Source, tracks: [Track]) -> Int {
  tracks.sum(track => if track.source == source { copies_of(clip, track.items) } else { 0 })
}

spec fn is_laid_out(items: [Item], timeline: Timeline) -> Bool {
  are_in_turn(items) and every item in items { is_in_place(item, timeline) }
}

// The item's clip is synchronized, and plays whole from its `start_frame`.
spec fn is_in_place(item: Item, timeline: Timeline) -> Bool {
  timeline.clips.get(item.clip) is some(clip)
    and timeline.spans.get(item.clip) is some(some(span))
    and item.start == timeline.frame_at(span.start)
    and timeline.rate.is_length_of(item.end - item.start, clip.frames, clip.rate)
}

// A clip plays whole at its own speed, so if its clock drifts, it may not end at its `end_frame`.
fn place(timeline: Timeline, at: Size) -> Item? {
  claim if result is some(item) { item.clip == at and is_in_place(item, timeline) }
  claim (result is none) == belongs_in_bin(timeline, at)

  clip = timeline.clips[at]
  start = timeline.frame_at((try timeline.spans[at]).start)
  length = timeline.rate.frames_within(clip.frames, clip.rate)
  if length == 0 { return none }
  Item { clip: at, start: Size(start), end: Size(start + length) }
}

fn unplaced(timeline: Timeline) -> List<Size> {
  claim every at in 0..timeline.clips.size {
    result.count_of(at) == Int(belongs_in_bin(timeline, at))
  }

  var bin = List<Size>()
  for at in 0..timeline.clips.size {
    invariant every done: Size {
      bin.count_of(done) == Int(done < at and belongs_in_bin(timeline, done))
    }

    if place(timeline, at) is none { bin.push(at) }
  }

  bin
}

fn all_tracks(timeline: Timeline) -> List<Track> {
  claim every track in result { is_laid_out(track.items, timeline) }
  claim every at, clip in timeline.clips {
    every source: Source {
      times_played(at, source, result)
        == Int(not belongs_in_bin(timeline, at) and source.is_in(clip))
    }
  }

  in_order = all_lanes(timeline)
  var tracks = List<Track>()
  for step, lane in in_order {
    invariant every track in tracks { is_laid_out(track.items, timeline) }
    invariant every at, clip in timeline.clips {
      every source: Source {
        times_played(at, source, tracks)
          == if source.is_in(clip) { in_order[..step].sum(done => copies_of(at, done)) } else { 0 }
      }
    }

    tracks.append(tracks_of(lane, timeline.clips))
  }

  tracks
}

fn all_lanes(timeline: Timeline) -> List<Lane> {
  claim every lane in result { is_laid_out(lane, timeline) }
  claim every at in 0..timeline.clips.size {
    result.sum(lane => copies_of(at, lane)) == Int(not belongs_in_bin(timeline, at))
  }

  var all = List<Lane>()
  for step, device in timeline.devices {
    invariant every lane in all { is_laid_out(lane, timeline) }
    invariant every at, clip in timeline.clips {
      all.sum(lane => copies_of(at, lane))
        == Int(timeline.devices[..step].has(clip.device) and not belongs_in_bin(timeline, at))
    }

    all.append(lanes.fill(items_of(timeline, device)))
  }

  all
}

fn items_of(timeline: Timeline, device: Str) -> List<Item> {
  claim every item in result { is_in_place(item, timeline) }
  claim every at, clip in timeline.clips {
    copies_of(at, result) == Int(clip.device == device and not belongs_in_bin(timeline, at))
  }

  var items = List<Item>()
  for at, clip in timeline.clips {
    invariant every done, other in timeline.clips {
      copies_of(done, items)
        == Int(done < at and other.device == device and not belongs_in_bin(timeline, done))
    }

    if clip.device == device and place(timeline, at) is some(item) { items.push(item) }
  }

  items
}

fn tracks_of(lane: Lane, clip_list: [Clip]) -> List<Track> {
  claim if are_in_turn(lane) {
    every track in result { are_in_turn(track.items) }
  }

  claim every track in result {
    every item in track.items { lane.has(item) }
  }

  claim every at, clip in clip_list {
    every source: Source {
      times_played(at, source, result) == if source.is_in(clip) { copies_of(at, lane) } else { 0 }
    }
  }

  var tracks = List<Track>()
  for step, source in sources {
    invariant every at, clip in clip_list {
      every done: Source {
        times_played(at, done, tracks)
          == if sources[..step].has(done) and done.is_in(clip) { copies_of(at, lane) } else { 0 }
      }
    }

    items = lane.filter(item => source.is_in(clip_list[item.clip]))
    if not items.is_empty() { tracks.push(Track { source, items }) }
  }

  tracks
}

pub fn Sequence.duration(self) -> Size {
  @tracks.filter_map(track => track.items.last()?.end).max() else 0
}

// A clip's name, followed by its warnings.
pub fn title(timeline: Timeline, at: Size) -> Text {
  clip = timeline.clips[at]
  var text = clip.name
  status = timeline.status(timeline.device_of(clip))
  if status is not :reference | :synchronized { text.add(" [{status.text}]") }
  if overrun(timeline, at) is some(frames) and frames.abs() > 1 {
    text.add(" [ends {frames.abs()} frames {if frames > 0 { "late" } else { "early" }}]")
  }

  text
}

// How many frames after its `end_frame` a placed clip ends.
fn overrun(timeline: Timeline, at: Size) -> i128? {
  (try place(timeline, at)).end - timeline.frame_at((try timeline.spans[at]).end)
}
