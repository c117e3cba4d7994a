// The export, which is two files: a table of the clips' positions, and a sequence for an editing
// program.
import ./folder { Trouble }
import ./sequence { Sequence }
import ./timeline { Timeline }
import ./timeline_csv

// Returns a message that says which files were written, and why any wasn't.
pub fn write_files(path: Path, timeline: Timeline) -> Text {
  // Each file is tried, whatever becomes of the other.
  claim folder.save_timeline_csv called and save_sequence called

  var report = Report {}
  report.attempt(folder.timeline_csv_path(path), () => {
    folder.save_timeline_csv(path, timeline_csv.of(timeline))
  })

  report.attempt(folder.sequence_xml_path(path), () => save_sequence(path, timeline))
  report.summary(timeline) + report.problems
}

fn save_sequence(path: Path, timeline: Timeline) {
  sequence = Sequence.of(timeline) else fail Trouble {
    message: "it needs video at a whole or NTSC rate, so list such a video clip first",
  }

  folder.save_sequence_xml(path, timeline, sequence)
}

// The names of the files that were written, and a line about each that wasn't.
data Report { written: List<Text> = [], problems: Text = "" }

fn Report.attempt(edit self, file: Path, save: fn() fails Trouble) {
  name = file.name() else panic("an exported file has a name")
  save() catch e {
    @problems.add("\n{name} wasn't written, and any earlier copy is out of date: {e.message}.")
    return
  }

  @written.push("{name}")
}

fn Report.summary(self, timeline: Timeline) -> Text {
  count = timeline.clips.size.with_noun("clip", "clips")
  unplaced = timeline.spans.count(span => span is none)
  warning = if unplaced > 0 { ", {unplaced} of them unsynchronized" } else { "" }
  if @written.is_empty() { return "Not exported: {count}{warning}." }
  "Wrote {count} to {@written.join(" and ")}{warning}."
}
