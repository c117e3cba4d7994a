// Every clip, with its place on the reference clock.
import extra/term_ui as ui
import ./app { App }
import ./clip_name
import ./styles
import ./times

const columns = [
  ui.TableColumn { title: "Device" },
  ui.TableColumn { title: "Clip" },
  ui.TableColumn { title: "Rate", width: :fixed(11) },
  ui.TableColumn { title: "Starts", width: :fixed(13) },
  ui.TableColumn { title: "Ends", width: :fixed(13) },
  ui.TableColumn { title: "Clock", width: :fixed(14) },
]

pub fn show(edit app: App) {
  app.clip_row = ui.table_list(
    "clips",
    columns,
    app.timeline.clips.size,
    app.clip_row,
    (row, column) => cell(app, row, column),
  )
  ui.separator()
  clip_name.show_whole(app.timeline.clips[app.clip_row])
}

fn cell(app: App, row: Size, column: Size) {
  timeline = app.timeline.value
  clip = timeline.clips[row]
  status = timeline.status(timeline.device_of(clip))
  match column {
    0 => ui.label(clip.device)
    1 => clip_name.show(clip, app.name_beginnings.value)
    2 => ui.label(clip.rate.text())
    3 => ui.label(timeline.spans[row].map(span => times.clock_text(span.start)) else "")
    4 => ui.label(timeline.spans[row].map(span => times.clock_text(span.end)) else "")
    else => ui.label(status.text, style: styles.of_status(status))
  }
}
