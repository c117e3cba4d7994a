// The files in a wedding's folder.
import io
import system
import ./clips { Clip }
import ./sequence { Sequence }
import ./sequence_xml { Document }
import ./sheet { Sheet }
import ./timeline { Timeline }

// What went wrong, in words for the user.
pub data Trouble { message: Text }

fn trouble(error: io.Error) -> Trouble { Trouble { message: "{error.unquoted()}" } }

// Keeps out a second copy of the program, whose saves would overwrite this one's.
pub fn lock(folder: Path) -> io.Lock {
  io.lock("{folder}/", 0s) catch e {
    if e.reason is :busy {
      fail Trouble { message: "that folder is already open in another terminal" }
    }

    fail trouble(e)
  }
}

pub fn read_clips(folder: Path) -> List<Clip> {
  text = io.read_text("{folder}/clips.csv") catch e { fail trouble(e) }
  clips.parse(text) catch e {
    fail Trouble { message: "clips.csv, line {e.line}: {e.problem}" }
  }
}

// Returns none if nothing has been saved yet.
pub fn read_sheet(folder: Path) -> Sheet? {
  // A file that can't be read isn't taken for a missing one, which the next save would replace.
  claim if succeeds and result is none { io.read failed io.Error { reason: :missing, .. } }

  bytes = io.read("{folder}/moments.json") catch e {
    if e.reason is :missing { return none }
    fail trouble(e)
  }

  Sheet.from_json(bytes) catch e { fail Trouble { message: "can't read moments.json: {e}" } }
}

pub fn save_sheet(folder: Path, sheet: Sheet) {
  claim if succeeds {
    any io.save(_, text, _) returned _ { text == sheet.to_json() }
  }

  io.save("{folder}/moments.json", sheet.to_json()) catch e { fail trouble(e) }
}

// The names are written into the paths, since a save won't follow a link whose name came as text.
pub fn timeline_csv_path(folder: Path) -> Path { "{folder}/timeline.csv" }
pub fn sequence_xml_path(folder: Path) -> Path { "{folder}/sequence.xml" }

pub fn save_timeline_csv(folder: Path, text: Str) {
  io.save(timeline_csv_path(folder), text) catch e { fail trouble(e) }
}

pub fn save_sequence_xml(folder: Path, timeline: Timeline, sequence: Sequence) {
  absolute = system.raw_name_bytes(io.real_path(folder)) catch e { fail trouble(e) }
  document = Document { timeline, sequence, folder: absolute }
  io.save_with(sequence_xml_path(folder), add => document.write(add)) catch e { fail trouble(e) }
}
