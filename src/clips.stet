// The clip list, which is a CSV file with a row for each clip.
import csv
import unicode
import ./midnight { StartReader }
import ./rate { Rate, second }
import ./times { Reading }

pub const max_channels = 16
pub type Channels = Int where 0 <= it <= max_channels
const default_channels = 2

pub data Clip {
  device: Text,
  name: Text,
  // What the device's clock showed at frame 0.
  start: Reading,
  frames: Size,
  rate: Rate,
  // The clip's file, if the list names it.
  path: Text? = none,
  channels: Channels = default_channels,
} where frames > 0 and ends_in_range(start, frames, rate) and (channels > 0 or not rate.is_sound())

fn ends_in_range(start: Reading, frames: Size, rate: Rate) -> Bool {
  start + rate.time_of(frames) <= times.max_reading
}

// What the device's clock showed at a frame. Frame number `frames` is where the clip ends.
pub fn Clip.reading_at(self, frame: Size) -> Reading {
  require frame <= @frames

  claim @frame_begins_at(frame, result)

  Int(@start + @rate.time_of(frame))
}

// The last frame is as exact as the first: each is less than a microsecond early.
pub spec fn Clip.frame_begins_at(self, frame: Int, reading: Int) -> Bool {
  (reading - @start) * @rate.frames
    <= frame * @rate.seconds * second
    < (reading - @start + 1) * @rate.frames
}

pub fn Clip.end(self) -> Reading { @reading_at(@frames) }

pub data BadList { line: Int, problem: Text }

const columns: List<Text> = ["device", "clip", "start", "frames", "rate"]

// Reads the whole list, or fails at the first line that's wrong. Overlaps are looked for last.
// Other columns are ignored.
pub fn parse(text: Str) -> List<Clip> {
  claim if succeeds { have_own_names(result) and are_filmed_in_turn(result) }

  read_rows(text) catch csv.ParseError(e) {
    fail BadList { line: e.line, problem: "{e.kind.message()}" }
  }
}

// An entry names its clip, so two clips of one device can't share a name.
spec fn have_own_names(clips: [Clip]) -> Bool {
  every later in 0..clips.size {
    every earlier in 0..later {
      clips[earlier].device != clips[later].device or clips[earlier].name != clips[later].name
    }
  }
}

// **No device films two clips at once for more than two seconds.**
spec fn are_filmed_in_turn(clips: [Clip]) -> Bool {
  every later in 0..clips.size {
    every earlier in 0..later { not are_filmed_at_once(clips[earlier], clips[later]) }
  }
}

// A rate of 8,000 or more is sound, which may overlap anything.
spec fn are_filmed_at_once(one: Clip, other: Clip) -> Bool {
  one.device == other.device
    and one.rate.frames < 8000 * one.rate.seconds
    and other.rate.frames < 8000 * other.rate.seconds
    and min(one.end(), other.end()) - max(one.start, other.start) > 2_000_000
}

fn read_rows(text: Str) -> List<Clip> {
  claim if succeeds { have_own_names(result) and are_filmed_in_turn(result) }

  var reader = read_header(text)
  var starts = preview_starts(copy reader), listing = Listing {}
  while reader.next() {
    if reader.row.all(value => value.is_blank()) { continue }
    listing.add(read_clip(reader, edit starts), reader)
  }

  listing.finish()
}

fn read_header(text: Str) -> csv.Reader {
  var reader = csv.named_reader(text, csv.guess_separator(text))
  reader.rename_columns(name => name.trim().lower_ascii())
  if columns.first_where(name => not reader.names.has(name)) is some(missing) {
    fail BadList { line: 1, problem: "there's no column named {missing}" }
  }

  reader
}

// The clips that have been read so far, with what it takes to check them against each other.
type Listing {
  clips: List<Clip> = [],
  // For each clip, its line in the file.
  lines: List<Size> = [],
  // Each clip's device and name.
  names: Set<(Text, Text)> = Set(),
  // By device, whether its starts have dates.
  uses_dates: Map<Text, Bool> = Map(),
}
  claim have_own_names(@clips)
  claim every clip in @clips { @names.has((clip.device, clip.name)) }

// Adds the clip of the reader's row, unless it clashes with one above it.
fn Listing.add(edit self, take clip: Clip, reader: csv.Reader) {
  if @names.has((clip.device, clip.name)) {
    fail bad_row(reader, "{clip.device} already has a clip named {clip.name}")
  }

  has_date = times.has_date(cell(reader, "start"))
  if @uses_dates.get_or_insert(clip.device, has_date) != has_date {
    fail bad_row(reader, "give a date for all of {clip.device}'s clips, or for none")
  }

  @names.add((clip.device, clip.name))
  @clips.push(clip)
  @lines.push(reader.line)
}

// Returns the clips, unless the list as a whole has a mistake.
fn Listing.finish(take self) -> List<Clip> {
  claim if succeeds { have_own_names(result) and are_filmed_in_turn(result) }

  if @clips.is_empty() {
    fail BadList { line: 1, problem: "there are no clips below the header" }
  }

  if find_overlap(@clips) is some((upper, lower)) {
    fail BadList { line: @lines[lower], problem: advice_on_overlap(@clips[upper], @clips[lower]) }
  }

  @clips
}

// Starts are rounded, so clips that follow each other may seem to overlap by this much.
const max_overlap = 2 * second

// The positions of two clips that one device filmed at once, in the list's order.
fn find_overlap(clips: [Clip]) -> (Size, Size)? {
  claim if result is some((upper, lower)) {
    upper < lower < clips.size and are_filmed_at_once(clips[upper], clips[lower])
  } else {
    are_filmed_in_turn(clips)
  }

  // Of a device's clips that are long enough to overlap, it's enough to compare neighbors in time.
  in_order = List.filled_by(clips.size, at => at).sorted_by(at => clips[at].start)
  var latest = Map<Text, Size>()
  for step, at in in_order {
    invariant every device, last in latest {
      in_order[..step].has(last) and clips[last].device == device and is_long_video(clips[last])
    }

    // Until there's an overlap, a device's latest clip is also its last to end.
    invariant every done in in_order[..step] {
      if is_long_video(clips[done]) {
        latest.get(clips[done].device) is some(last) and clips[done].end() <= clips[last].end()
      }
    }

    invariant every one in in_order[..step] {
      every other in in_order[..step] {
        one == other or not are_filmed_at_once(clips[one], clips[other])
      }
    }

    clip = clips[at]
    if not is_long_video(clip) { continue }
    if latest.get(clip.device) is some(before) and overlap(clips[before], clip) > max_overlap {
      return (min(before, at), max(before, at))
    }

    latest[clip.device] = at
  }

  none
}

fn is_long_video(clip: Clip) -> Bool {
  not clip.rate.is_sound() and clip.end() - clip.start > max_overlap
}

fn overlap(one: Clip, other: Clip) -> Int {
  min(one.end(), other.end()) - max(one.start, other.start)
}

fn advice_on_overlap(one: Clip, other: Clip) -> Text {
  length = times.length_text(overlap(one, other))
  "{one.device} films {one.name} and {other.name} at once for {length}. "
    + "Check their starts and rates, or give the device another name after a reset"
}

fn preview_starts(take reader: csv.Reader) -> StartReader {
  var starts = StartReader.new()

  // A broken row is reported when its turn comes, after any mistake above it.
  while reader.next() catch _ { false } {
    starts.preview(cell(reader, "device"), cell(reader, "start"))
  }

  starts
}

fn read_clip(reader: csv.Reader, edit starts: StartReader) -> Clip {
  (device, name) = (cell(reader, "device"), cell(reader, "clip"))
  if device.is_empty() or name.is_empty() {
    fail bad_row(reader, "the device and the clip each need a name")
  }

  frames = parse_count(cell(reader, "frames"))
    else fail bad_row(reader, "frames must be a whole number above 0")
  rate = Rate.parse(cell(reader, "rate"))
    else fail bad_row(reader, "rate must be like 25, 29.97 or 30000/1001")
  start = starts.read(device, cell(reader, "start"), rate)
    else fail bad_row(reader, advice_on_start(rate))
  if not ends_in_range(start, frames, rate) {
    fail bad_row(reader, "the clip ends centuries from now")
  }

  channels = parse_channels(optional_cell(reader, "channels"))
    else fail bad_row(reader, "channels must be a whole number from 0 to {max_channels}")
  if channels == 0 and rate.is_sound() {
    fail bad_row(reader, "channels must be at least 1 for a sound clip")
  }

  Clip { device, name, start, frames, rate, path: optional_cell(reader, "path"), channels }
}

fn parse_channels(text: Text?) -> Channels? {
  digits = text else return default_channels
  Channels.of(try digits.to_u64())
}

fn advice_on_start(rate: Rate) -> Str {
  if rate.has_timecode() {
    "start must be like 14:03:22.5, 2026-06-20 14:03:22 or 14:03:22:12"
  } else {
    "at this rate, start must be like 14:03:22.5 or 2026-06-20 14:03:22, and not a timecode"
  }
}

fn parse_count(text: Str) -> Size? {
  count = try text.to_int()
  if count > 0 { Size.of(count) } else { none }
}

fn cell(reader: csv.Reader, column: Str) -> Text {
  unicode.trim(reader.get(column) else panic("the header was checked"))
}

// Returns none if the cell is blank, or the list has no such column.
fn optional_cell(reader: csv.Reader, column: Str) -> Text? {
  text = unicode.trim(try reader.get(column))
  if text.is_empty() { none } else { text }
}

fn bad_row(reader: csv.Reader, problem: Str) -> BadList { BadList { line: reader.line, problem } }
