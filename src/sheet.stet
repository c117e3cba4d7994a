// What the user has typed. It refers to devices and clips by name, so it still holds after the clip
// list has been corrected, added to or put in another order.
import json { Json }

// The frame in which a device caught a moment. A clip's first frame is number 0.
pub data Entry { clip: Text, frame: Size }

// `entries` is keyed by device.
pub data SharedMoment { name: Text, entries: Map<Text, Entry> = Map() }

// How many milliseconds apart two entries of a moment may land and still agree, up to a day.
pub type Tolerance = Int where 1 <= it <= 86_400_000

pub data Sheet { reference: Text, tolerance_ms: Tolerance = 80, moments: List<SharedMoment> = [] }

pub Sheet is Json { is_saved = true }

pub fn Sheet.to_json(self) -> Text { json.pretty(json.encode(self)) + "\n" }

pub fn Sheet.from_json(bytes: [u8]) -> Sheet { json.decode_saved<Sheet>(bytes) }

test "a sheet is the same after it's saved and read back" (sheet: Sheet) {
  expect Sheet.from_json(sheet.to_json()) == sheet
}
