# Notes

## Open questions about the spec
None.

## Rules that must always hold
1. A device with no chain of shared moments to the reference clock is always marked as
   unsynchronized, and its clips are given no position. A device with a chain always gets one.
2. Drift is estimated only from at least two moments that are separate at the present tolerance:
   ten minutes or more apart, and at least 7,500 times the tolerance.
3. Frame counts use exact fractional rates, so rounding never builds up over a long clip.
4. Two synchronized entries of one moment never disagree without a highlight, and no entry is marked
   as disagreeing without a disagreement behind it.
5. A device with a chain, other than the reference, is disputed just when one of these is true:
   - Each of its chains leads through a ? or ✗ entry, or to or through a device that has a ? entry,
     the reference apart. So a ? entry of its own is enough.
   - Without the ? and ✗ entries, it would lose or gain a drift, have only a relative one in place
     of its own, or move by over the tolerance.
   - Its own drift is beyond 200 ppm. A relative drift isn't held to that. The line about the device
     warns of such a drift even if there's another reason too.
   - It would be synchronized, but wouldn't be if I erased the ? entries, as when that brings other
     entries into dispute.
6. An entry gets a ✓ only if moving it by ten times the tolerance, early or late, wouldn't pass for
   drift in the table as it stands, with the other entries' small errors. One at the very edge of
   that may have no mark either. Where drifts are only relative, this takes as given which device
   has none. So an entry that's out by that much or more never has a ✓ if the others agree exactly
   on their own, and not by a drift that needs the wrong entry as one of its two moments.
7. Each part of the day lists exactly the clips that cover it, so no gap is hidden or invented, and
   all of the selected part's can be read on an 80 by 24 screen.
8. Both exports have every clip, once. In `sequence.xml`, it's either in the sequence, with its
   picture and each channel once at its `start_frame`, or in the bin. An unsynchronized clip is
   never in the sequence.
9. Nothing on a track overlaps anything else on it, and nothing is moved or cut to make that so.
10. No exported file is left half written, and one that can't be written doesn't stop the other.
11. What I typed is never lost without my being told. A save that fails is shown and tried again,
    and if it still fails at the end, the table is printed.
12. A list that's read across midnight gives just the answers that it would with 24 added to those
    hours by hand.
13. In an accepted list, no device films two clips at once for more than two seconds.
14. Opening the folder or loading the list never moves an entry. After `m` has moved some, the table
    and both exports give just the answers that they would if I had typed them under that device.
15. A key pressed with Alt never closes a dialog or changes the table. A terminal sends Alt and a
    key as Esc and that key, so this goes for any key that follows Esc within 50 ms, even another
    Esc.

## Other rules

**Clocks and entries**
- A moment is taken to happen at the start of its frame, so a camera may sit up to a frame from a
  sound recorder.
- Once the table has been saved, the reference stays the same device until the user chooses another,
  even if the list changes.
- An offset is the device's clock minus the reference, at the device's first shared moment. A
  positive drift is a fast clock. A device's clock and its frames are taken to drift together.
- A drift beyond 2,000 ppm isn't believed. The entries behind it are highlighted instead, unless
  they agree without it.
- The entries of unsynchronized devices aren't checked against each other until they have a chain.
- In a dispute, the positions follow the likeliest explanation, which is the one with the smallest
  errors and drifts. Every suspect is highlighted, and none is cleared for needing a drift of up to
  200 ppm, which a real clock may have.
- An entry whose clip or frame has left the clip list is kept and highlighted, and links nothing.
- Entries with the same clip and frame become one when `m` brings them to the same cell, and each
  that leaves its old cell counts as moved. `m` can't swap two devices' entries in a moment that
  both caught.

**The folder and the clip list**
- A clip list with any mistake is refused whole, and so is a damaged `moments.json`.
- Only one copy of the program can have a folder open. It overwrites edits that are made by hand to
  `moments.json` while it's open, and each export replaces `timeline.csv` and `sequence.xml`.
- Clocks may show any date within 300 years of 1970. A position outside the years 0 to 9999 is
  written in hours from 1970.
- The 12 hours of the midnight rule are between the times that the starts stand for. At an NTSC
  rate, 12 hours of non-drop timecode are 43 seconds more than that.
- A rate of 8,000 or more is sound.
- `channels` is written in digits alone. Like every cell, it and `path` lose the spaces around them.
- A `path` is absolute if it begins with `/`, and any `.`, `..` or `~` in it stays as written.
  DEVICE/CLIP always counts from the wedding's folder, even if the device's name begins with `/`.

**The screens**
- Coverage shows a part with sound and no picture as sound only. It lists a part that's too short to
  count as a gap.
- On Coverage, the lanes are split into pages only if they'd leave the list of parts no row, which
  at 80 by 24 is from 13 devices up. Each newly selected part starts at the first page of its clips.
- A device's only clip shares its whole name, so if that doesn't fit, it keeps its end.

**The exports**
- `timeline.csv` is for a spreadsheet, so a name or a negative `reference_clock` that could be taken
  for a formula gets a leading `'`. It has no byte-order mark.
- Its timecode counts the whole rate that's nearest to the timeline's.
- In the sequence, a rate is NTSC only if it's exactly 1000/1001 of a multiple of 24 or 30, so
  25000/1001 isn't.
- In an address, the wedding's folder has its symbolic links resolved.
- A clip in the bin has its file's rate and duration. A sequence with no tracks of a kind still has
  its `<video>` and its `<audio>`.
