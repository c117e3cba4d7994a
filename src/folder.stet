// The files in a wedding's folder.
import io
import ./clips { Clip }

// What went wrong, in words for the user.
pub data Trouble { message: Text }

pub fn read_clips(folder: Path) -> List<Clip> {
  text = io.read_text("{folder}/clips.csv") catch e { fail Trouble { message: "{e.unquoted()}" } }
  clips.parse(text) catch e {
    fail Trouble { message: "clips.csv, line {e.line}: {e.problem}" }
  }
}
