// Lays out the timeline's clips on the tracks of an editing program. Times here are the timeline's
// frames.
import ./clips { Clip }
import ./lanes { Item, Lane }
import ./rate { Timebase }
import ./timeline { Timeline }

// What a track plays of its clips. Channels count from 1.
pub type Source = picture | channel(Int)

pub const sources = List.filled_by(clips.max_channels + 1, number => if number == 0 {
  Source.picture
} else {
  Source.channel(number)
})

pub fn Source.is_in(self, clip: Clip) -> Bool {
  match self {
    :picture => not clip.rate.is_sound()
    :channel(number) => 1 <= number <= clip.channels
  }
}

pub data Track { source: Source, items: List<Item> }

pub type Sequence {
  pub readonly timebase: Timebase,
  // Lane by lane, each with its picture and then its channels.
  pub readonly tracks: List<Track>,
  // The positions in the clip list of the clips that aren't placed.
  pub readonly bin: List<Size>,
}

// Returns none unless the timeline's rate is that of video, and is whole or NTSC.
pub fn Sequence.of(timeline: Timeline) -> Sequence? {
  timebase = try timeline.rate.timebase()
  var by_device = List.filled(timeline.devices.size, List<Item>()), bin = List<Size>()
  for at, clip in timeline.clips {
    match place(timeline, at) {
      some(item) => by_device[timeline.device_of(clip)].push(item)
      none => bin.push(at)
    }
  }

  tracks =
    by_device.flat_map(items => lanes.fill(items)).flat_map(lane => tracks_of(lane, timeline.clips))
  Sequence { timebase, tracks, bin }
}

// A clip plays whole at its own speed, so if its clock drifts, it may not end at its `end_frame`.
fn place(timeline: Timeline, at: Size) -> Item? {
  clip = timeline.clips[at]
  start = timeline.frame_at((try timeline.spans[at]).start)
  length = timeline.rate.frames_within(clip.frames, clip.rate)
  if length == 0 { return none }
  Item { clip: at, start: Size(start), end: Size(start + length) }
}

fn tracks_of(lane: Lane, clip_list: [Clip]) -> List<Track> {
  var tracks = List<Track>()
  for source in sources {
    items = lane.filter(item => source.is_in(clip_list[item.clip]))
    if not items.is_empty() { tracks.push(Track { source, items }) }
  }

  tracks
}

pub fn Sequence.duration(self) -> Size {
  @tracks.filter_map(track => track.items.last()?.end).max() else 0
}

// A clip's name, followed by its warnings.
pub fn title(timeline: Timeline, at: Size) -> Text {
  clip = timeline.clips[at]
  var text = clip.name
  status = timeline.status(timeline.device_of(clip))
  if status is not :reference | :synchronized { text.add(" [{status.text}]") }
  if overrun(timeline, at) is some(frames) and frames.abs() > 1 {
    text.add(" [ends {frames.abs()} frames {if frames > 0 { "late" } else { "early" }}]")
  }

  text
}

// How many frames after its `end_frame` a placed clip ends.
fn overrun(timeline: Timeline, at: Size) -> i128? {
  (try place(timeline, at)).end - timeline.frame_at((try timeline.spans[at]).end)
}
