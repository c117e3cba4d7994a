// Joins the interface to the wedding's folder.
import extra/term_ui as ui
import ./app { App }
import ./export
import ./folder
import ./sheet { Sheet }
import ./styles
import ./view

const retry_interval = 2s

pub type Workspace {
  pub readonly app: App,
  // What the file holds. It's none after a save has failed, since that may have gone either way.
  saved: Frozen<Sheet>?,
  save_problem: Text = "",
}

pub fn Workspace.open(path: Path) -> Workspace {
  clip_list = folder.read_clips(path)
  sheet = folder.read_sheet(path) else Sheet { reference: clip_list[0].device }
  Workspace { saved: Frozen.of(sheet), app: App.new(clip_list, sheet) }
}

pub fn Workspace.save(edit self, path: Path) {
  // The sheet counts as saved only once a save of that very sheet has succeeded.
  claim if fails { @saved is none }
  claim if succeeds { @saved is some(known) and known.value == @app.timeline.sheet }
  claim if succeeds {
    (old @saved is some(known) and known.value == @app.timeline.sheet)
      or any folder.save_sheet(_, written) returned _ { written == @app.timeline.sheet }
  }

  if @saved is some(known) and known.value == @app.sheet() { return }
  @saved = none
  folder.save_sheet(path, @app.sheet())
  @saved = Frozen.of(@app.sheet())
}

pub fn Workspace.show(edit self, path: Path) {
  view.show(edit @app)
  if ui.is_pressed(:char('l')) {
    @reload(path) catch e { @app.overlay.notice = "Not loaded: {e.message}" }
  }

  if ui.is_pressed(:char('x'), help: "export") {
    @app.overlay.notice = export.write_files(path, @app.timeline.value)
  }

  // Each change is saved at once. After a failure the work goes on, under a warning.
  if @saved is not none or ui.every("retry", retry_interval) {
    @save(path) catch e { @save_problem = e.message }
  }

  if @saved is none { ui.label("NOT SAVED: {@save_problem}", style: styles.bad) }
}

fn Workspace.reload(edit self, path: Path) { @app.replace_clips(folder.read_clips(path)) }
