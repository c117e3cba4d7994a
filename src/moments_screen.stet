// The table of shared moments against devices, with each device's clock above its column.
import extra/term_ui as ui
import extra/tui { Style }
import ./app { App }
import ./explain
import ./grid { Cell }
import ./styles
import ./timeline { CellState, Timeline }
import ./times

// Each of these includes a gap. They add up to 80 for four devices.
const side_width = 20
const device_width = 15

const header_rows = 5
const page = 10

pub fn show(edit app: App) {
  ui.with_size((columns, rows) => draw_table(app, columns, rows))
  ui.separator()
  draw_explanation(app)

  if ui.is_pressed(:up) { app.move(-1, 0) }
  if ui.is_pressed(:down) { app.move(1, 0) }
  if ui.is_pressed(:left) { app.move(0, -1) }
  if ui.is_pressed(:right) { app.move(0, 1) }
  if ui.is_pressed(:page_up) { app.move(-page, 0) }
  if ui.is_pressed(:page_down) { app.move(page, 0) }
  if ui.is_pressed(:char('r')) { app.make_reference() }
  if ui.is_pressed(:char('m')) { app.move_entries() }
  if ui.is_pressed(:char('t')) { app.ask_for_tolerance() }
  if ui.is_pressed(:char('a'), help: "add") { app.ask_for_new_moment() }
  if not app.sheet().moments.is_empty() { row_keys(edit app) }
  if ui.is_pressed(:char('u'), help: "undo") { app.undo() }
}

fn row_keys(edit app: App) {
  if ui.is_pressed(:enter, help: "frame") { app.ask_for_frame(none) }
  for digit in "0123456789".chars {
    if ui.is_pressed(:char(digit)) { app.ask_for_frame(digit) }
  }

  if ui.is_pressed(:delete) or ui.is_pressed(:backspace) { app.erase_entry() }
  if ui.is_pressed(:char('n')) { app.ask_for_name() }
  if ui.is_pressed(:char('d')) { app.delete_moment() }
}

// The empty column keeps this four rows tall, so the table holds still unless long names need more.
fn draw_explanation(app: App) {
  timeline = app.timeline.value
  ui.row(height: :at_most(8), () => {
    ui.column(width: :fixed(0), height: :fixed(4), () => {})
    ui.column(width: :fill, () => {
      if not timeline.sheet.moments.is_empty() { ui.text(explain.cell(timeline, app.cursor)) }
      ui.text(explain.device(timeline, app.cursor.device), style: styles.muted)
    })
  })
}

// Which devices are on the screen, and how wide the column before them is.
data Layout { side: Size, devices: List<Size> }

fn draw_table(app: App, columns: Size, rows: Size) {
  timeline = app.timeline.value
  devices = window(timeline.devices.size, (columns - side_width) / device_width, app.cursor.device)
  spare = columns - devices.size * device_width
  layout = Layout { side: spare.clamp(0, 2 * side_width), devices }
  draw_header(timeline, layout)

  moments = window(timeline.sheet.moments.size, rows - header_rows, app.cursor.moment)
  ui.row(gap: 1, () => {
    ui.label("Moments{extent(moments, timeline.sheet.moments.size)}", style: styles.muted)
    ui.column(width: :fill, () => ui.separator())
  })

  for moment in moments { draw_moment(app, layout, moment) }
  if moments.is_empty() {
    ui.text("Press a to add a moment that several devices caught, such as a clap.")
  }
}

// As many positions as there's room for, with the cursor's near the middle.
fn window(count: Size, room: Int, cursor: Size) -> List<Size> {
  shown = min(max(room, 1), count)
  first = (cursor - shown / 2).clamp(0, count - shown)
  List.filled_by(shown, at => first + at)
}

fn extent(shown: [Size], count: Size) -> Text {
  if shown.size == count { "" } else { " {shown[0] + 1}-{shown[0] + shown.size} of {count}" }
}

fn draw_header(timeline: Timeline, layout: Layout) {
  header_row(
    layout,
    "Device{extent(layout.devices, timeline.devices.size)}",
    device => (timeline.devices[device], styles.heading),
  )
  header_row(layout, "Clock", device => {
    status = timeline.status(device)
    (status.text, styles.of_status(status))
  })

  header_row(layout, "Offset", device => (explain.offset(timeline, device), styles.plain))
  header_row(layout, "Drift", device => (explain.drift(timeline, device), styles.plain))
}

fn header_row(layout: Layout, title: Str, cell: fn(Size) -> (Text, Style)) {
  table_row(layout, () => ui.label(title, style: styles.muted), cell)
}

fn table_row(layout: Layout, side: fn(), cell: fn(Size) -> (Text, Style)) {
  ui.row(gap: 1, () => {
    ui.row(width: :fixed(layout.side), gap: 1, side)
    for device in layout.devices {
      (text, style) = cell(device)
      ui.label(text, style: style, align: :right, width: :fixed(device_width - 1))
    }
  })
}

fn draw_moment(app: App, layout: Layout, moment: Size) {
  table_row(
    layout,
    () => {
      ui.label(
        app.sheet().moments[moment].name,
        style: Style { bold: moment == app.cursor.moment },
        width: :fill,
      )
      if app.timeline.sync.time_of(moment) is some(time) {
        ui.label(times.minute_text(time), style: styles.muted)
      }
    },
    device => {
      cell = Cell { moment, device }
      (mark, style) = look_of(app.timeline.value, cell)
      frame = app.timeline.entry(cell).map(entry => "{entry.frame}") else ""
      ("{frame} {mark}".pad_start(device_width - 1), Style { ..style, reverse: cell == app.cursor })
    },
  )
}

fn look_of(timeline: Timeline, cell: Cell) -> (Str, Style) {
  // An entry is red, and has a mark for terminals with no color, just when it needs checking.
  claim (result.1 == styles.bad) == timeline.needs_checking(cell)
  claim (result.0 == "✗" or result.0 == "?" or result.0 == "!") == timeline.needs_checking(cell)

  // Of those, a stale entry has a ! and a disputed one a ?, so a ✗ is one that's been left out.
  claim if timeline.needs_checking(cell) {
    (result.0 == "!") == not timeline.readings.has_entry(cell)
      and (result.0 == "?")
        == (timeline.readings.has_entry(cell) and timeline.sync.disputed.has(cell))
  }

  look(timeline.state(cell))
}

table look(state: CellState) -> (Str, Style) {
  :empty              => ("·", styles.muted)
  :stale              => ("!", styles.bad)
  :unlinked           => (" ", styles.muted)
  :judged(:unchecked) => (" ", styles.plain)
  :judged(:agrees)    => ("✓", styles.good)
  :judged(:outvoted)  => ("✗", styles.bad)
  :judged(:disputed)  => ("?", styles.bad)
}
