// Writes the sequence as Final Cut Pro 7 XML.
import codec
import ./clips { Clip }
import ./lanes { Item }
import ./markers
import ./rate { Timebase }
import ./sequence { Sequence, Source, Track, sources, title }
import ./timeline { Timeline }

// `folder` is the absolute path of the wedding's folder, whose bytes needn't be UTF-8.
pub data Document { timeline: read Timeline, sequence: read Sequence, folder: [u8] }

// Passes the file to `add` in pieces, since a clip with 16 channels takes 20 KB of it.
pub fn Document.write<E>(self, add: fn([u8]) fails E) {
  rate = rate_element(@sequence.timebase)
  add("""
    <?xml version="1.0" encoding="UTF-8"?>
    <!DOCTYPE xmeml>
    <xmeml version="4"><project><name>Wedding</name><children>
    <sequence id="sequence-1">
    <name>Wedding</name><duration>{@sequence.duration()}</duration>{rate}
    <media><video>
    <format><samplecharacteristics>{rate}
    <width>1920</width><height>1080</height><pixelaspectratio>square</pixelaspectratio>
    </samplecharacteristics></format>\n
    """)
  for track in @sequence.tracks {
    if track.source is :picture { @write_track(track, add) }
  }

  add("</video><audio>\n")
  for track in @sequence.tracks {
    if track.source is :channel(_) { @write_track(track, add) }
  }

  add("</audio></media>\n")
  for marker in markers.of(@timeline) {
    name = name_element(marker.name)
    add("<marker>{name}<in>{marker.start}</in><out>{marker.end else -1}</out></marker>\n")
  }

  add("</sequence>\n")
  if not @sequence.bin.is_empty() {
    add("<bin><name>Not placed</name><children>\n")
    for at in @sequence.bin { add(@bin_clip(at)) }
    add("</children></bin>\n")
  }

  add("</children></project></xmeml>\n")
}

fn Document.write_track<E>(self, track: Track, add: fn([u8]) fails E) {
  add("<track>\n")
  for item in track.items { add(@clip_item(item, track.source)) }
  add("</track>\n")
}

fn Document.clip_item(self, item: Item, source: Source) -> Text {
  linked = sources.filter(other => other.is_in(@timeline.clips[item.clip]))
  length = item.end - item.start

  // A clip's items are written in the order of its sources, and only the first describes the file.
  file = if source == linked[0] { @file(item.clip) } else { "<file id=\"{file_id(item.clip)}\"/>" }
  var text = """
    <clipitem id="{item_id(item, source)}">
    {name_element(title(@timeline, item.clip))}<duration>{length}</duration>
    {rate_element(@sequence.timebase)}
    <start>{item.start}</start><end>{item.end}</end><in>0</in><out>{length}</out>
    {file}\n
    """
  if source is :channel(number) {
    text.add(
      "<sourcetrack><mediatype>audio</mediatype><trackindex>{number}</trackindex></sourcetrack>\n"
    )
  }

  if linked.size > 1 {
    for other in linked {
      text.add("<link><linkclipref>{item_id(item, other)}</linkclipref></link>\n")
    }
  }

  text + "</clipitem>\n"
}

fn Document.bin_clip(self, at: Size) -> Text {
  (timebase, duration) = @timing_of_file(@timeline.clips[at])
  """
    <clip id="clip-{at + 1}">
    {name_element(title(@timeline, at))}<duration>{duration}</duration>
    {rate_element(timebase)}
    {@file(at)}
    </clip>\n
    """
}

fn Document.file(self, at: Size) -> Text {
  clip = @timeline.clips[at]
  (timebase, duration) = @timing_of_file(clip)
  var media = ""
  if not clip.rate.is_sound() { media.add("<video/>") }
  if clip.channels > 0 {
    media.add("<audio><channelcount>{clip.channels}</channelcount></audio>")
  }

  """
    <file id="{file_id(at)}">
    {name_element(clip.name)}<pathurl>{address(clip, @folder)}</pathurl>
    {rate_element(timebase)}<duration>{duration}</duration>
    <media>{media}</media>
    </file>
    """
}

// If the format can't state a file's own rate, it's counted in the sequence's frames.
fn Document.timing_of_file(self, clip: Clip) -> (Timebase, i128) {
  if clip.rate.timebase() is some(own) { return (own, clip.frames) }
  (@sequence.timebase, @timeline.rate.frames_within(clip.frames, clip.rate))
}

fn file_id(at: Size) -> Text { "file-{at + 1}" }

fn item_id(item: Item, source: Source) -> Text {
  match source {
    :picture => "item-{item.clip + 1}"
    :channel(number) => "item-{item.clip + 1}-{number}"
  }
}

fn rate_element(timebase: Timebase) -> Text {
  ntsc = if timebase.is_ntsc { "TRUE" } else { "FALSE" }
  "<rate><timebase>{timebase.frames}</timebase><ntsc>{ntsc}</ntsc></rate>"
}

// A reader would turn a bare CR into an LF.
const escaped_in_names = ascii_set("&<>\r")

fn name_element(name: Str) -> Text {
  var held = ""
  for char in name.chars {
    held.push_char(if is_xml_char(char) { char } else { '\u{fffd}' })
  }

  "<name>{codec.escape_markup(held, escaped_in_names)}</name>"
}

fn is_xml_char(char: Char) -> Bool {
  char is '\t' | '\n' | '\r' | ' '..='\u{fffd}' | '\u{10000}'..='\u{10ffff}'
}

const kept_in_addresses =
  ascii_set_where(byte => byte.is_letter() or byte.is_digit() or "/-._~".bytes.has(byte))

fn address(clip: Clip, folder: [u8]) -> Text {
  is_absolute = clip.path is some(given) and given.starts_with("/")
  base = if is_absolute { [] } else { concat([folder.strip_suffix("/") else folder, "/"]) }
  path = concat([base, clip.path else "{clip.device}/{clip.name}"])
  "file://{path.percent_encode(kept_in_addresses)}"
}
