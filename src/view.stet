// What the screen shows, and what each key does.
import extra/term_ui as ui
import ./app { App }
import ./times

const clip_columns = [
  ui.TableColumn { title: "Device" },
  ui.TableColumn { title: "Clip" },
  ui.TableColumn { title: "Start" },
  ui.TableColumn { title: "Frames" },
  ui.TableColumn { title: "Rate" },
]

pub fn show(edit app: App) {
  app.clip_row = ui.table_list(
    "clips",
    clip_columns,
    app.clips.size,
    app.clip_row,
    (row, column) => {
      clip = app.clips[row]
      ui.label(
        [
          clip.device,
          clip.name,
          times.clock_text(clip.start),
          "{clip.frames}",
          clip.rate.text(),
        ][column]
      )
    },
  )

  if ui.is_pressed(:char('q'), help: "quit") { ui.quit() }
  ui.key_help()
}
