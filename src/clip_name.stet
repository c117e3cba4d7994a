// Draws a clip's name so that it can be told from its device's other clips.
import unicode
import extra/term_ui as ui
import ./clips { Clip }

// By device, the beginning that all of its clips' names share.
pub type Beginnings = Map<Text, Text>

// No beginning parts a letter from its accent.
pub fn shared_beginnings(clips: [Clip]) -> Beginnings {
  var beginnings = Map<Text, Text>()
  for clip in clips {
    edit beginning = beginnings.get_or_insert(clip.device, clip.name)
    size = beginning.common_prefix(clip.name).size
    beginning.truncate(
      min(unicode.grapheme_start(beginning, size), unicode.grapheme_start(clip.name, size))
    )
  }

  beginnings
}

// Takes one row, of whatever width is left.
pub fn show(clip: Clip, beginnings: Beginnings) {
  beginning = beginnings.get(clip.device) else panic("the device has this clip")
  ui.with_size(
    height: :fixed(1),
    (columns, _) => ui.label(shortened(clip.name, beginning, columns)),
  )
}

// Three rows hold 100 columns, wherever the words break. A far longer name mustn't crowd out its
// list.
pub fn show_whole(clip: Clip) { ui.column(height: :at_most(3), () => ui.text(clip.name)) }

// A name loses as much as it must of its beginning, and only then its end.
fn shortened(name: Str, beginning: Str, columns: Size) -> Text {
  if unicode.display_width(name) <= columns { return name }
  if beginning.is_empty() { return unicode.truncate(name, columns) }

  rest = "…{name.trim_prefix(beginning)}"
  if unicode.display_width(rest) <= columns {
    unicode.truncate_start(name, columns)
  } else {
    unicode.truncate(rest, columns)
  }
}

test shortened {
  "Clip_1.MP4", "Clip_", 10     => "Clip_1.MP4"
  "Clip_1.MP4", "Clip_", 9      => "…ip_1.MP4"
  "Clip_1.MP4", "Clip_", 6      => "…1.MP4"
  "Clip_1.MP4", "Clip_", 5      => "…1.M…"
  "Clip_1.MP4", "", 5           => "Clip…"
  "Clip_1.MP4", "Clip_1.MP4", 5 => "….MP4"
  "婚礼婚礼1", "婚礼婚礼", 5    => "…礼1"
}
