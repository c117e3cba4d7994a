// Moves entries to the device that now lists their clips.
import ./clips { Clip }
import ./sheet { Entry, Sheet }

// One moment's entries, by device.
type Entries = Map<Text, Entry>

// The sheet after a move, with how many entries moved, and how many stayed for lack of a free cell.
pub data Move { sheet: Sheet, moved: Size = 0, held_back: Size = 0 }

pub fn to_device(target: Str, sheet: Sheet, clip_list: [Clip]) -> Move {
  claim is_move_of(result.sheet, sheet, target, clip_list)
  claim loses_nothing(result.sheet, sheet, target)

  var move = Move { sheet }
  for edit moment in move.sheet.moments {
    (moved, held_back) = move_within(edit moment.entries, target, clip_list)
    move.moved += moved
    move.held_back += held_back
  }

  move
}

// Just the entries that should move have moved, and the rest of the sheet is as it was.
pub spec fn is_move_of(after: Sheet, before: Sheet, target: Str, clip_list: [Clip]) -> Bool {
  after.has_settings_of(before)
    and after.moments.size == before.moments.size
    and every at, moment in before.moments {
      after.moments[at].name == moment.name
        and are_moved(after.moments[at].entries, moment.entries, target, clip_list)
    }
}

spec fn are_moved(after: Entries, before: Entries, target: Str, clip_list: [Clip]) -> Bool {
  (every device, entry in before {
    if should_move(before, device, entry, target, clip_list) {
      not after.has(device) and after.get(target) == entry
    } else {
      after.get(device) == entry
    }
  })
    and every device, _ in after {
      before.has(device)
        or (device == target
          and any from, entry in before { should_move(before, from, entry, target, clip_list) })
    }
}

spec fn should_move(
  entries: Entries,
  device: Str,
  entry: Entry,
  target: Str,
  clip_list: [Clip],
) -> Bool {
  may_move(entry, device, target, clip_list) and match entries.get(target) {
    some(there) => there == entry
    none => every other, rival in entries {
      rival == entry or not may_move(rival, other, target, clip_list)
    }
  }
}

spec fn may_move(entry: Entry, device: Str, target: Str, clip_list: [Clip]) -> Bool {
  (every clip in clip_list { clip.device != device or clip.name != entry.clip })
    and any clip in clip_list {
      clip.device == target and clip.name == entry.clip and entry.frame <= clip.frames - 1
    }
}

// **What I typed is never lost.** Each entry is still in its moment, under its device or the
// target.
pub spec fn loses_nothing(after: Sheet, before: Sheet, target: Str) -> Bool {
  after.moments.size == before.moments.size and every at, moment in before.moments {
    every device, entry in moment.entries {
      after.moments[at].entries.get(device) == entry
        or after.moments[at].entries.get(target) == entry
    }
  }
}

// Moves one moment's entries, and returns how many moved and how many were held back.
fn move_within(edit entries: Entries, target: Str, clip_list: [Clip]) -> (Size, Size) {
  claim are_moved(entries, old entries, target, clip_list)

  strays = entries.filter((device, entry) => is_stray(entry, device, target, clip_list))
  prove every device, entry in entries {
    strays.get(device) == if may_move(entry, device, target, clip_list) { entry } else { none }
  }

  prove every device, entry in strays { entries.get(device) == entry }
  prove not strays.has(target)

  // A cell holds one entry, so a stray can only join its equals. Any other would be overwritten.
  kept = entries.get(target) else agreed_entry(strays) else return (0, strays.size)
  leaving = strays.filter((_, entry) => entry == kept)
  prove every device, entry in entries {
    leaving.has(device) == should_move(entries, device, entry, target, clip_list)
  }

  // This keeps the others' order, which is that of the columns of devices with no clips.
  entries.retain((device, _) => not leaving.has(device))
  entries[target] = kept
  (leaving.size, strays.size - leaving.size)
}

// Whether the entry's clip has left its device, and the target has that frame of it.
fn is_stray(entry: Entry, device: Str, target: Str, clip_list: [Clip]) -> Bool {
  claim result == may_move(entry, device, target, clip_list)

  not clip_list.any(clip => clip.name == entry.clip and clip.device == device)
    and clip_list.any(
      clip => clip.name == entry.clip and clip.device == target and entry.frame < clip.frames
    )
}

// Returns none if there are no entries, or if they differ.
fn agreed_entry(entries: Entries) -> Entry? {
  claim every _, entry in entries {
    (result == entry) == every _, other in entries { other == entry }
  }

  claim if result is some(agreed) {
    any _, entry in entries { entry == agreed }
  }

  first = try entries.values().first()
  if entries.all((_, entry) => entry == first) { first } else { none }
}
