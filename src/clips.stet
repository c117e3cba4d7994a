// The clip list, which is a CSV file with a row for each clip.
import csv
import unicode
import ./rate { Rate }

pub data Clip { device: Text, name: Text, frames: Size, rate: Rate }

pub data BadList { line: Int, problem: Text }

const columns: List<Text> = ["device", "clip", "frames", "rate"]

// Reads the whole list, or fails at the first line that's wrong. Other columns are ignored.
pub fn parse(text: Str) -> List<Clip> {
  read_rows(text) catch csv.ParseError(e) {
    fail BadList { line: e.line, problem: "{e.kind.message()}" }
  }
}

fn read_rows(text: Str) -> List<Clip> {
  var reader = csv.named_reader(text, csv.guess_separator(text))
  reader.rename_columns(name => name.trim().lower_ascii())
  if columns.first_where(name => not reader.names.has(name)) is some(missing) {
    fail BadList { line: 1, problem: "there's no column named {missing}" }
  }

  var clips = List<Clip>(), seen = Set<(Text, Text)>()
  while reader.next() {
    if reader.row.all(value => value.is_blank()) { continue }
    clip = read_clip(reader)
    if seen.has((clip.device, clip.name)) {
      fail bad_row(reader, "{clip.device} already has a clip named {clip.name}")
    }

    seen.add((clip.device, clip.name))
    clips.push(clip)
  }

  if clips.is_empty() {
    fail BadList { line: 1, problem: "there are no clips below the header" }
  }

  clips
}

fn read_clip(reader: csv.Reader) -> Clip {
  (device, name) = (cell(reader, "device"), cell(reader, "clip"))
  if device.is_empty() or name.is_empty() {
    fail bad_row(reader, "the device and the clip each need a name")
  }

  frames = parse_count(cell(reader, "frames"))
    else fail bad_row(reader, "frames must be a whole number above 0")
  rate = Rate.parse(cell(reader, "rate"))
    else fail bad_row(reader, "rate must be like 25, 29.97 or 30000/1001")
  Clip { device, name, frames, rate }
}

fn parse_count(text: Str) -> Size? {
  count = try text.to_int()
  if count > 0 { Size.of(count) } else { none }
}

fn cell(reader: csv.Reader, column: Str) -> Text {
  unicode.trim(reader.get(column) else panic("the header was checked"))
}

fn bad_row(reader: csv.Reader, problem: Str) -> BadList { BadList { line: reader.line, problem } }
