// Moves entries to the device that now lists their clips.
import ./clips { Clip }
import ./sheet { Entry, Sheet }

// The sheet after a move, with how many entries moved, and how many stayed for lack of a free cell.
pub data Move { sheet: Sheet, moved: Size = 0, held_back: Size = 0 }

pub fn to_device(target: Str, sheet: Sheet, clip_list: [Clip]) -> Move {
  var move = Move { sheet }
  for edit moment in move.sheet.moments {
    (moved, held_back) = move_within(edit moment.entries, target, clip_list)
    move.moved += moved
    move.held_back += held_back
  }

  move
}

// Moves one moment's entries, and returns how many moved and how many were held back.
fn move_within(edit entries: Map<Text, Entry>, target: Str, clip_list: [Clip]) -> (Size, Size) {
  strays = entries.filter((device, entry) => is_stray(entry, device, target, clip_list))

  // A cell holds one entry, so a stray can only join its equals. Any other would be overwritten.
  kept = entries.get(target) else agreed_entry(strays) else return (0, strays.size)
  leaving = strays.filter((_, entry) => entry == kept)

  // This keeps the others' order, which is that of the columns of devices with no clips.
  entries.retain((device, _) => not leaving.has(device))
  entries[target] = kept
  (leaving.size, strays.size - leaving.size)
}

// Whether the entry's clip has left its device, and the target has that frame of it.
fn is_stray(entry: Entry, device: Str, target: Str, clip_list: [Clip]) -> Bool {
  not clip_list.any(clip => clip.name == entry.clip and clip.device == device)
    and clip_list.any(
      clip => clip.name == entry.clip and clip.device == target and entry.frame < clip.frames
    )
}

// Returns none if there are no entries, or if they differ.
fn agreed_entry(entries: Map<Text, Entry>) -> Entry? {
  first = try entries.values().first()
  if entries.all((_, entry) => entry == first) { first } else { none }
}
