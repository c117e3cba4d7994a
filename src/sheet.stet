// What the user has typed. It refers to devices and clips by name, so it still holds after the clip
// list has been corrected, added to or put in another order.
import json { Json }

// The frame in which a device caught a moment. A clip's first frame is number 0.
pub data Entry { clip: Text, frame: Size }

// `entries` is keyed by device.
pub data SharedMoment { name: Text, entries: Map<Text, Entry> = Map() }

// How many milliseconds apart two entries of a moment may land and still agree, up to a day.
pub type Tolerance = Int where 1 <= it <= 86_400_000

pub data Sheet { reference: Text, tolerance_ms: Tolerance = 80, moments: List<SharedMoment> = [] }

pub Sheet is Json { is_saved = true }

pub fn Sheet.to_json(self) -> Text {
  claim Sheet.from_json(result) == self

  json.pretty(json.encode(self)) + "\n"
}

pub fn Sheet.from_json(bytes: [u8]) -> Sheet { json.decode_saved<Sheet>(bytes) }

pub spec fn Sheet.has_settings_of(self, before: Sheet) -> Bool {
  @reference == before.reference and @tolerance_ms == before.tolerance_ms
}

pub spec fn Sheet.adds_only(self, row: Int, before: Sheet) -> Bool {
  @has_settings_of(before) and 0 <= row < @moments.size and @moments.without(row) == before.moments
}

pub spec fn Sheet.renames_only(self, row: Int, before: Sheet) -> Bool {
  @has_settings_of(before)
    and @moments.size == before.moments.size
    and every at, moment in @moments {
      moment.entries == before.moments[at].entries
        and (at == row or moment.name == before.moments[at].name)
    }
}

pub spec fn Sheet.changes_only_entry(self, row: Int, device: Str, before: Sheet) -> Bool {
  @has_settings_of(before)
    and @moments.size == before.moments.size
    and every at, moment in @moments {
      moment.name == before.moments[at].name and every other: Text {
        (at == row and other == device)
          or moment.entries.get(other) == before.moments[at].entries.get(other)
      }
    }
}

test "a sheet is the same after it's saved and read back" (sheet: Sheet) {
  expect Sheet.from_json(sheet.to_json()) == sheet
}
