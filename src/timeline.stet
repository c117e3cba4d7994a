// Everything that follows from the clip list and the sheet: each device's clock, each clip's place
// on the common timeline, and the parts of the day. Common times are those of the reference clock.
import ./agreement
import ./clips { Clip }
import ./coverage { Part, Span }
import ./device_clock { DeviceClock }
import ./fit
import ./grid { Cell, Grid, Row }
import ./rate { Rate }
import ./sheet { Entry, Sheet }
import ./status { Status }
import ./sync { Sync, Verdict }
import ./times { Reading, millisecond }

pub type Timeline {
  pub readonly clips: List<Clip>,
  pub readonly sheet: Sheet,
  // The table's columns.
  pub readonly devices: List<Text>,
  pub readonly reference: Size,
  // A cell is empty here if its entry is stale, which means that the clip list has no such frame.
  pub readonly readings: Grid,
  pub readonly sync: Sync,
  // For each device.
  statuses: List<Status>,
  // For each clip.
  pub readonly spans: List<Span?>,
  pub readonly parts: List<Part>,
  // The common timeline's frame rate, which is that of the first clip with a picture.
  pub readonly rate: Rate,
}
  // Each device has one column, and the reference is the one that the user chose.
  claim are_columns_for(@devices, @clips, @sheet)
  claim @reference < @devices.size and @devices[@reference] == @sheet.reference

  // The readings are the frames that were typed.
  claim @readings.devices == @devices.size
  claim are_readings_of(@readings.rows, @clips, @sheet, @devices)

  // The clocks that are shown follow the rules for the entries that are shown.
  claim @sync.trusted.is_part_of(@readings)
  claim fit.follows_the_rules(@sync.clocks, @sync.trusted, @reference, @sheet.tolerance_ms * 1000)

  // **A device has a clock just when a chain of shared moments leads to it from the reference.**
  claim every device in 0..@devices.size {
    (@sync.clocks[device] is not none) == @readings.is_linked(@reference, device)
  }

  // Entries are judged by the tolerance that the user chose.
  claim @sync.highlights_every_disagreement(@readings, @sheet.tolerance_ms * 1000)
  claim @sync.highlights_only_suspects(@readings, @reference, @sheet.tolerance_ms * 1000)

  // Each status is borne out by the entries that are shown.
  claim status.are_borne_out(@statuses, @sync, @readings, @reference, @sheet.tolerance_ms * 1000)

  // **A clip has a place just when its device has a clock, and it's where that clock puts it.**
  claim @spans.size == @clips.size
  claim every at, clip in @clips {
    every device, name in @devices {
      if name == clip.device { is_place_of(@spans[at], clip, @sync.clocks[device]) }
    }
  }

  // The timeline counts the frames of the list's first clip that has a picture.
  claim if @clips.find_where(clip => not clip.rate.is_sound()) is some(at) {
    @rate == @clips[at].rate
  }

  // **Each part of the day lists exactly the clips that cover it.**
  claim coverage.are_parts_of(@parts, @spans)

pub fn Timeline.of(take clip_list: List<Clip>, take sheet: Sheet) -> Timeline {
  require not clip_list.is_empty()

  claim result.clips == clip_list and identical(result.sheet, sheet)

  devices = devices_in(clip_list, sheet)
  reference = column_of(devices, sheet.reference)
  readings = Grid { devices: devices.size, rows: read_entries(clip_list, sheet, devices) }
  tolerance = sheet.tolerance_ms * millisecond
  found = Sync.of(readings, reference, tolerance)
  spans = clip_list.map(clip => place(clip, found.clocks[column_of(devices, clip.device)]))
  parts = coverage.split_day(spans)
  rate = clip_list.first_where(clip => not clip.rate.is_sound())?.rate else clip_list[0].rate
  Timeline {
    statuses: status.of_devices(found, readings, reference, tolerance),
    clips: clip_list,
    sheet,
    devices,
    reference,
    readings,
    sync: found,
    spans,
    parts,
    rate,
  }
}

// A device that has left the clip list keeps its column while the sheet mentions it.
fn devices_in(clip_list: [Clip], sheet: Sheet) -> List<Text> {
  claim are_columns_for(result, clip_list, sheet)

  var names = Set.of(clip_list.map(clip => clip.device))
  names.add(sheet.reference)
  for at, moment in sheet.moments {
    invariant every done in sheet.moments[..at] {
      every name, _ in done.entries { names.has(name) }
    }

    names.extend(moment.entries.keys())
  }

  names.keys()
}

spec fn are_columns_for(devices: [Text], clip_list: [Clip], sheet: Sheet) -> Bool {
  devices.all_distinct(name => name)
    and (every clip in clip_list { devices.has(clip.device) })
    and every moment in sheet.moments {
      every name, _ in moment.entries { devices.has(name) }
    }
}

fn column_of(devices: [Text], name: Str) -> Size {
  claim result < devices.size and devices[result] == name

  devices.find_where(device => device == name) else panic("every device has a column")
}

fn read_entries(clip_list: [Clip], sheet: Sheet, devices: [Text]) -> List<Row> {
  claim are_readings_of(result, clip_list, sheet, devices)

  sheet.moments.map(
    moment => devices.map(device => reading_of(clip_list, device, try moment.entries.get(device)))
  )
}

fn reading_of(clip_list: [Clip], device: Str, entry: Entry) -> Reading? {
  claim is_reading_of(result, clip_list, device, entry)

  clip = try clip_list.first_where(
    clip => clip.name == entry.clip and clip.device == device and entry.frame < clip.frames
  )
  clip.reading_at(entry.frame)
}

spec fn are_readings_of(rows: [Row], clip_list: [Clip], sheet: Sheet, devices: [Text]) -> Bool {
  rows.size == sheet.moments.size and every moment, row in rows {
    row.size == devices.size and every column, device in devices {
      match sheet.moments[moment].entries.get(device) {
        some(entry) => is_reading_of(row[column], clip_list, device, entry)
        none => row[column] is none
      }
    }
  }
}

// An entry's reading is when its frame began on its own device's clock. It has none only if the
// clip list has no such frame.
spec fn is_reading_of(reading: Reading?, clip_list: [Clip], device: Str, entry: Entry) -> Bool {
  time = reading else return not any clip in clip_list { is_in(clip, device, entry) }
  any clip in clip_list {
    is_in(clip, device, entry) and clip.frame_begins_at(entry.frame, time)
  }
}

spec fn is_in(clip: Clip, device: Str, entry: Entry) -> Bool {
  clip.device == device and clip.name == entry.clip and entry.frame < clip.frames
}

fn place(clip: Clip, found: DeviceClock?) -> Span? {
  claim is_place_of(result, clip, found)

  clock = try found
  Span { start: clock.common_time(clip.start), end: clock.common_time(clip.end()) }
}

spec fn is_place_of(placed: Span?, clip: Clip, found: DeviceClock?) -> Bool {
  clock = found else return placed is none
  length = clip.frames * clip.rate.seconds * 1_000_000 / clip.rate.frames
  placed is some(span)
    and span.start == clock.corrected(clip.start)
    and span.end == clock.corrected(clip.start + length)
}

pub fn Timeline.device_of(self, clip: Clip) -> Size { column_of(@devices, clip.device) }

// The positions of a device's clips, in the order in which it recorded them.
pub fn Timeline.clips_on(self, device: Size) -> List<Size> {
  var positions = List<Size>()
  for at, clip in @clips {
    if clip.device == @devices[device] { positions.push(at) }
  }

  positions.sorted_by(at => @clips[at].start)
}

pub fn Timeline.entry(self, cell: Cell) -> Entry? {
  @sheet.moments[cell.moment].entries.get(@devices[cell.device])
}

pub type CellState = empty | stale | unlinked | judged(Verdict)

pub fn CellState.is_highlighted(self) -> Bool {
  match self {
    :empty | :unlinked => false
    :stale => true
    :judged(verdict) => verdict.is_highlighted
  }
}

pub fn Timeline.state(self, cell: Cell) -> CellState {
  require cell.moment < @sheet.moments.size and cell.device < @devices.size

  claim result.is_highlighted() == @needs_checking(cell)

  if @entry(cell) is none { return :empty }
  if @readings.rows[cell.moment][cell.device] is none { return :stale }
  if @sync.clocks[cell.device] is none { :unlinked } else { :judged(@sync.verdict(cell)) }
}

// Whether the cell has an entry that's stale, or that's synchronized and in doubt.
pub spec fn Timeline.needs_checking(self, cell: Cell) -> Bool {
  if cell.moment >= @sheet.moments.size or cell.device >= @devices.size { return false }
  if not @readings.has_entry(cell) {
    return @sheet.moments[cell.moment].entries.has(@devices[cell.device])
  }

  @sync.clocks.get(cell.device) is some(some(_)) and @sync.doubts(cell)
}

// **Two entries of one moment never disagree without a highlight.**
pub proof fn disagreement_is_highlighted(timeline: Timeline, late: Cell, early: Cell) {
  require late.moment == early.moment and late.moment < timeline.sheet.moments.size
  require late.device < timeline.devices.size and early.device < timeline.devices.size

  claim timeline.state(late).is_highlighted()
    or timeline.state(early).is_highlighted()
    or agreement.land_together(
      timeline.readings.rows[late.moment],
      timeline.sync.clocks,
      late.device,
      early.device,
      timeline.sheet.tolerance_ms * 1000,
    )
}

// The entries that disagree or are stale, row by row.
pub fn Timeline.highlighted(self) -> List<Cell> {
  claim every cell: Cell { result.has(cell) == @needs_checking(cell) }

  var cells = List<Cell>()
  for moment in 0..@sheet.moments.size {
    for device in 0..@devices.size {
      invariant every done: Cell {
        cells.has(done)
          == ((done.moment < moment or (done.moment == moment and done.device < device))
            and @needs_checking(done))
      }

      cell = Cell { moment, device }
      if @state(cell).is_highlighted() { cells.push(cell) }
    }
  }

  cells
}

// How much later than its moment's trusted entries this one lands.
pub fn Timeline.error_of(self, cell: Cell) -> Int? {
  clock = try @sync.clocks[cell.device]
  clock.common_time(try @readings.rows[cell.moment][cell.device]) - try @sync.time_of(cell.moment)
}

// The frame in which the device should have caught the moment, if it was recording then.
pub fn Timeline.expected_entry(self, cell: Cell) -> Entry? {
  time = try @sync.time_of(cell.moment)
  for at, clip in @clips {
    if @spans[at] is some(span) and span.has(time) and clip.device == @devices[cell.device] {
      nearest = clip.frames.mul_div(time - span.start, span.length(), :half_up)
        else panic("it's a share of the clip")
      return Entry { clip: clip.name, frame: min(nearest, clip.frames - 1) }
    }
  }

  none
}

pub fn Timeline.status(self, device: Size) -> Status {
  // **A device with no chain is always marked as unsynchronized,** and no other is.
  claim (result == :unsynchronized) == (@sync.clocks[device] is none)
  claim (result == :unsynchronized) == not @readings.is_linked(@reference, device)

  // No status says that a drift is known unless two separate moments stand behind it.
  claim if result is :synchronized | :relative_drift {
    @sync.trusted.has_separate_moments(@reference, device, @sheet.tolerance_ms * 1000)
  }

  // **No device is called synchronized at a drift beyond 200 ppm,** which is one part in 5,000.
  claim if result is :synchronized {
    @sync.clocks[device]?.drift is some(found)
      and found.gain.abs() * 5000 <= device_clock.gain_scale
  }

  // **Nor if its drift would be unknown, relative or beyond that, with the ? entries erased.**
  claim if result is :synchronized {
    Sync.of(
      @readings.without(@sync.disputed),
      @reference,
      @sheet.tolerance_ms * 1000,
    ).clocks[device]?.drift is some(found)
      and not found.is_relative
      and found.gain.abs() * 5000 <= device_clock.gain_scale
  }

  @statuses[device]
}

// From the start of the first synchronized clip to the end of the last.
pub fn Timeline.whole_day(self) -> Span? {
  Span { start: (try @parts.first()).span.start, end: (try @parts.last()).span.end }
}

// There's no day only if the clips all start and end at one instant, which is then its time 0.
pub fn Timeline.time_into_day(self, time: Int) -> Int { time - (@whole_day()?.start else time) }

// The timeline's nearest frame to a time, where frame 0 begins the day. Halves round up.
pub fn Timeline.frame_at(self, time: Int) -> i128 { @rate.nearest_frame(@time_into_day(time)) }

// From best to worst. A seam has no picture, but is too short to have held a frame. Rounded start
// times leave one where a camera has split a long recording into files.
pub type Cover = picture | seam | sound_only | gap

// The timeline's own frame may be far longer than this, if the first clip is a time-lapse.
const longest_seam = 42 * millisecond

pub fn Timeline.cover(self, part: Part) -> Cover {
  // A part has a picture just when a camera's clip is among those that it lists.
  claim (result == :picture)
    == any at in part.clips { @clips.get(at) is some(clip) and not clip.rate.is_sound() }

  // A seam is shorter than a frame of the timeline, and than 42 ms, so it hides no real gap.
  spec length = part.span.end - part.span.start
  spec is_brief = length < 42_000 and (length + 1) * @rate.frames <= @rate.seconds * 1_000_000
  claim (result == :seam) == (result != :picture and is_brief)
  claim (result == :gap) == (part.clips.size == 0 and not is_brief)

  if part.clips.any(at => not @clips[at].rate.is_sound()) { return :picture }
  if part.span.length() < min(Int(@rate.time_of(1)), longest_seam) { return :seam }
  if part.clips.is_empty() { :gap } else { :sound_only }
}
