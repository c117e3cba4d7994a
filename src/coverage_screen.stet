// The day as a chart with a lane for each device, above a list of its parts.
import extra/term_ui as ui
import extra/tui { Frame, Run, Style }
import ./app { App }
import ./coverage { Part, Span }
import ./pages { Pages }
import ./styles
import ./timeline { Cover, Timeline }
import ./times

const name_width = 12

const columns = [
  ui.TableColumn { title: "From", width: :fixed(13) },
  ui.TableColumn { title: "Length", width: :fixed(13) },
  ui.TableColumn { title: "Covered by" },
]

table look(cover: Cover) -> (Str, Style) {
  :picture    => ("█", styles.good)
  :seam       => ("█", styles.good)
  :sound_only => ("▒", styles.doubtful)
  :gap        => ("░", styles.bad)
}

pub fn show(edit app: App) {
  whole = app.timeline.whole_day()
    else return ui.text("The reference has no clips, so there's no timeline.")
  ui.with_size((width, height) => draw_day(edit app, whole, width, height))
  if ui.is_pressed(:char('g'), help: "next gap") { app.go_to_next_gap() }
}

fn draw_day(edit app: App, whole: Span, width: Size, height: Size) {
  timeline = app.timeline.value
  selected = timeline.parts[app.part_row]
  lines = flow(details(timeline, selected), width)

  // The lanes take their share of the room, then the details, and the list of parts has the rest.
  room = height - fixed_rows
  lane_rows = rows_for_lanes(room, timeline.devices.size)
  detail_rows = rows_for_details(room - lane_rows, lines.size, timeline.parts.size)

  lanes = Pages { items: timeline.devices.size, rows: lane_rows }
  lanes.show(app.lane_page, device => device_lane(timeline, device, whole))
  lane("Together", (edit frame) => draw_together(edit frame, timeline, whole))
  lane("", (edit frame) => paint(edit frame, whole, selected.span, "▲", styles.heading))
  lane("", (edit frame) => draw_axis(edit frame, whole))
  summary(timeline)
  lanes.rule(edit app.lane_page, 'v', "devices")

  app.select_part(
    ui.table_list("parts", columns, timeline.parts.size, app.part_row, (row, column) => {
      cell(timeline, timeline.parts[row], column)
    })
  )

  names = Pages { items: lines.size, rows: detail_rows }
  names.rule(edit app.part_page, 'c', "clips")
  names.show(app.part_page, line => ui.label(lines[line]))
}

// The four rows below the lanes, the two rules and the list's heading.
const fixed_rows = 7
const min_detail_rows = 2

// The details don't grow into the rows that the list needs for this many parts.
const parts_kept_in_view = 3

// Each device has a row, if that leaves the details their least and the list one. Otherwise the
// lanes get half of the room, and are shown a page at a time.
fn rows_for_lanes(room: Int, devices: Size) -> Size {
  left_for_list = room - devices - min_detail_rows
  if left_for_list >= 1 { devices } else { (room / 2).clamp(1, devices) }
}

// `room` is what the details share with the list.
fn rows_for_details(room: Int, lines: Size, parts: Size) -> Size {
  spare = room - min(parts, parts_kept_in_view)
  max(min(lines, spare), min_detail_rows)
}

fn lane(title: Str, draw: fn(edit Frame)) {
  ui.row(gap: 1, () => {
    ui.label(title, width: :fixed(name_width))
    ui.canvas(height: :fixed(1), draw)
  })
}

fn device_lane(timeline: Timeline, device: Size, whole: Span) {
  status = timeline.status(device)
  lane(timeline.devices[device], (edit frame) => {
    if status is :unsynchronized {
      frame.put(0, 0, "unsynchronized, so its clips aren't counted", styles.bad)
    }

    for clip in timeline.clips_on(device) {
      if timeline.spans[clip] is some(span) {
        paint(edit frame, whole, span, "▄", styles.of_status(status))
      }
    }
  })
}

// The worst is painted last, so a gap shows however short it is.
fn draw_together(edit frame: Frame, timeline: Timeline, whole: Span) {
  for cover in Cover.all {
    (mark, style) = look(cover)
    for part in timeline.parts {
      if timeline.cover(part) == cover { paint(edit frame, whole, part.span, mark, style) }
    }
  }
}

// Marks each column that the span touches, where the frame's width stands for the whole day.
fn paint(edit frame: Frame, whole: Span, span: Span, mark: Str, style: Style) {
  for column in column_at(frame, whole, span.start, :floor)..column_at(
    frame, whole, span.end, :ceiling,
  ) {
    frame.put(column, 0, mark, style)
  }
}

fn column_at(frame: Frame, whole: Span, time: Int, rounding: Round) -> Int {
  frame.columns.mul_div(time - whole.start, whole.length(), rounding)
    else panic("it's within the day")
}

const tick_minutes = [1, 5, 15, 30, 60, 120, 240, 720]
const tick_width = 8

fn draw_axis(edit frame: Frame, whole: Span) {
  room = frame.columns / tick_width
  minutes = tick_minutes.first_where(each => whole.length() <= each * times.minute * room)
    else return frame.put(
      0,
      0,
      "{times.full_text(whole.start)} to {times.full_text(whole.end)}",
      styles.muted,
    )

  step = minutes * times.minute
  for tick in whole.start.ceil_div(step)..whole.end.ceil_div(step) {
    label = "└{times.minute_text(tick * step)}"
    column = column_at(frame, whole, tick * step, :floor)
    if column + label.char_count() <= frame.columns { frame.put(column, 0, label, styles.muted) }
  }
}

fn summary(timeline: Timeline) {
  gaps = timeline.parts.count(part => timeline.cover(part) is :gap)
  ui.row(gap: 3, () => {
    total(timeline, :picture, "picture")
    total(timeline, :sound_only, "sound only")
    total(timeline, :gap, gaps.with_noun("gap", "gaps"))
  })
}

fn total(timeline: Timeline, cover: Cover, title: Str) {
  length =
    timeline.parts.sum(part => if timeline.cover(part) == cover { part.span.length() } else { 0 })
  (mark, style) = look(cover)
  ui.label(
    "{mark} {title} {times.length_text(length)}",
    style: if length > 0 { style } else { styles.muted },
  )
}

fn cell(timeline: Timeline, part: Part, column: Size) {
  if column == 0 { return ui.label(times.clock_text(part.span.start)) }
  if column == 1 { return ui.label(times.length_text(part.span.length())) }

  names = part.clips.map(at => timeline.clips[at].name).join(", ")
  match timeline.cover(part) {
    :picture => ui.label(names)
    :seam => ui.label("less than a frame between pictures  {names}", style: styles.muted)
    :sound_only => ui.label("sound only: {names}", style: styles.doubtful)
    :gap => ui.label("GAP", style: styles.bad)
  }
}

// The part's times, and then each of its clips.
fn details(timeline: Timeline, part: Part) -> List<Text> {
  var phrases: List<Text> = [
    "{times.full_text(part.span.start)} to {times.clock_text(part.span.end)}:",
  ]
  for position, at in part.clips {
    comma = if position < part.clips.size - 1 { "," } else { "" }
    phrases.push("{timeline.clips[at].name} ({timeline.clips[at].device}){comma}")
  }

  if part.clips.is_empty() { phrases.push("no synchronized device was recording") }
  phrases
}

// Fills lines with the phrases, and breaks a phrase only if it's too wide for a line of its own.
fn flow(phrases: [Text], width: Size) -> List<Text> {
  var lines = List<Text>()
  for phrase in phrases {
    if edit lines.last() is some(line) and tui.display_width("{line} {phrase}") <= width {
      line.add(" {phrase}")
      continue
    }

    var rows = tui.wrap([Run { text: phrase }], width)
    for edit row in rows {
      tui.trim_row_end(edit row)
      lines.push(row.map(run => run.text).join(""))
    }
  }

  lines
}
