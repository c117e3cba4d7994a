// Joins the interface to the wedding's folder.
import extra/term_ui as ui
import ./app { App }
import ./folder { Trouble }
import ./sequence { Sequence }
import ./sheet { Sheet }
import ./styles
import ./timeline { Timeline }
import ./timeline_csv
import ./view

const retry_interval = 2s

pub type Workspace {
  pub readonly app: App,
  // What the file holds. It's none after a save has failed, since that may have gone either way.
  saved: Frozen<Sheet>?,
  save_problem: Text = "",
}

pub fn Workspace.open(path: Path) -> Workspace {
  clip_list = folder.read_clips(path)
  sheet = folder.read_sheet(path) else Sheet { reference: clip_list[0].device }
  Workspace { saved: Frozen.of(sheet), app: App.new(clip_list, sheet) }
}

pub fn Workspace.save(edit self, path: Path) {
  // The sheet counts as saved only once a save of that very sheet has succeeded.
  claim if fails { @saved is none }
  claim if succeeds { @saved is some(known) and known.value == @app.timeline.sheet }
  claim if succeeds {
    (old @saved is some(known) and known.value == @app.timeline.sheet)
      or any folder.save_sheet(_, written) returned _ { written == @app.timeline.sheet }
  }

  if @saved is some(known) and known.value == @app.sheet() { return }
  @saved = none
  folder.save_sheet(path, @app.sheet())
  @saved = Frozen.of(@app.sheet())
}

pub fn Workspace.show(edit self, path: Path) {
  view.show(edit @app)
  if ui.is_pressed(:char('l')) {
    @reload(path) catch e { @app.notice = "Not loaded: {e.message}" }
  }

  if ui.is_pressed(:char('x'), help: "export") { @export(path) }

  // Each change is saved at once. After a failure the work goes on, under a warning.
  if @saved is not none or ui.every("retry", retry_interval) {
    @save(path) catch e { @save_problem = e.message }
  }

  if @saved is none { ui.label("NOT SAVED: {@save_problem}", style: styles.bad) }
}

fn Workspace.reload(edit self, path: Path) { @app.replace_clips(folder.read_clips(path)) }

fn Workspace.export(edit self, path: Path) {
  // Each file is tried, whatever becomes of the other.
  claim folder.save_timeline_csv called and export_sequence called

  timeline = @app.timeline.value
  var written = List<Text>(), problems = ""
  {
    folder.save_timeline_csv(path, timeline_csv.of(timeline))
    written.push("timeline.csv")
  } catch e {
    problems.add(not_written("timeline.csv", e))
  }

  {
    export_sequence(path, timeline)
    written.push("sequence.xml")
  } catch e {
    problems.add(not_written("sequence.xml", e))
  }

  @app.notice = export_summary(timeline, written) + problems
}

fn export_sequence(path: Path, timeline: Timeline) {
  sequence = Sequence.of(timeline) else fail Trouble {
    message: "it needs video at a whole or NTSC rate, so list such a video clip first",
  }

  folder.save_sequence_xml(path, timeline, sequence)
}

fn export_summary(timeline: Timeline, written: [Text]) -> Text {
  count = timeline.clips.size.with_noun("clip", "clips")
  unplaced = timeline.spans.count(span => span is none)
  warning = if unplaced > 0 { ", {unplaced} of them unsynchronized" } else { "" }
  if written.is_empty() { return "Not exported: {count}{warning}." }
  "Wrote {count} to {written.join(" and ")}{warning}."
}

fn not_written(file: Str, trouble: Trouble) -> Text {
  "\n{file} wasn't written, and any earlier copy is out of date: {trouble.message}."
}
