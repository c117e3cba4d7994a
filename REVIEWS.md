# Reviews

## 2027-01-08, at e02dfc3

All of this was run on the built program, on an 80 by 24 terminal unless another size is given. Rows
are device,clip,start,frames,rate. Ana is the reference, and the tolerance is 80 ms.

**Tried:** odd spellings of lists, starts and rates; damaged, linked, deleted and replaced files; a
second copy; `m`, `u` and `l` in turn; pasted text, bursts of keys, and terminals down to 1 by 1.
Some 50,000 made-up tables with up to three wrong entries gave no panic, and 3,000 with none gave no
highlight. Nothing was slow: 4,800 clips took 3 s with their checks, and 491 highlights took 1.4 s.

### Bugs, worst first

1. **An entry that's 15 times the tolerance out gets a ✓.**
   - Input: `Ana,A1,14:00:00,540000,25`, and the same for Ben's B1, Cy's C1 and Di's D1. All four
     catch five moments, at frames 0, 1500, 45000, 46500 and 405000. Ben's last is mistyped as
     405030, which is 1.2 s late.
   - Right: that entry has no mark, or a highlight. NOTES.md says that an entry "so far from the
     other moments that a mistake of ten times the tolerance would pass for drift has no mark".
   - Seen: all 20 entries have a ✓, and the wrong one says "It agrees with the others, within 80
     ms." Ben is synchronized at +77.2 ppm, and B1 is exported at frames 2 to 539960, not 0 to
     540000.
   - It happens with only Ana and Ben too: frames 0, 1500, 3000, 45000, 46500, 48000 and 382500,
     with Ben's last typed as 382525. The 24,000 tables with one mistake and moments spread at
     random didn't show it.

2. **With four devices and cameras' own file names, Coverage doesn't show all of a part's clips.**
   - Input: Ana's `A001C003_260620_R1AB.MXF`, Ben's `A001_06201400_C001.braw`, Drone's
     `DJI_20260620140000_0001_D.MP4` and Recorder's `260620_140000_Tr1.WAV`. Each starts at
     `2026-06-20 14:00:00` and lasts 30 minutes, and one moment is frame 0 of each. Press Tab.
   - Right: all four clips can be read for the selected part. SPEC.md has four devices and "shows
     which clips cover each part of the day", and rule 5 says that each part lists exactly those.
   - Seen: the row ends in "…" after two names, and the lines below the list end in "…" after three.
     The recorder's clip is named nowhere, though most of the list is blank. At 120 columns it
     shows.

3. **With 13 devices or more, Coverage's list of parts has no rows.**
   - Input: devices D0 to D12, each with `c0,10:00:00,9000,25` and `c2,12:00:00,9000,25`, and one
     moment at frame 0 of every c0. D0 is the reference. Press Tab and `g`.
   - Right: the parts and gaps can still be read. README.md allows "any number of devices", and
     Moments scrolls to fit them.
   - Seen: the list has only its heading. With 15 devices, the selected part's times and clips are
     gone too, so no gap's time can be read. With 24, so are the Together lane and the count of
     gaps.

### Known gaps that could hurt, for the owner to decide

README.md or NOTES.md allows each of these. Nothing is highlighted in any of them.

- **Should a list that's out of order be read across midnight without a word?** Ben's undated clips
  are listed at 15:00, 22:00 and 09:30, as when his second card comes first. The morning clip is
  exported at 33:30:00, a day late, as synchronized.
- **Should a drift that no real clock has be called synchronized?** Ben has two moments, at 10:00
  and 14:00, and the second is typed 20 s late. He's synchronized at +1387.0 ppm, and his 22:00 clip
  is a minute early. NOTES.md believes 2,000 ppm, but puts real clocks within 200.
- **Should clips far beyond a device's last moment get a warning?** With moments at 10:00 and 10:10,
  one of them a frame out, a perfect clock is synchronized at +66.7 ppm, and its 22:00 clip is 2.9 s
  early. And if a clock is put forward an hour after its last moment, its later clips are an hour
  late, and still synchronized.
- **Is rule 2 meant to hold in a ring?** Ana and Ben share 09:00 and 09:07:30, with the second a
  frame out. Add Ana and Cy at 09:00:04, and Ben and Cy at 19:00, which can't tell Ben's drift from
  Cy's. Both are then synchronized at +88.9 ppm, from a pair under ten minutes apart, and are 4.8 s
  out by midnight.
- **Should quitting check that `moments.json` still has the table?** If the file is deleted after
  the last change, `q` exits with 0, and neither saves nor prints the table. If the folder is
  replaced by a copy, a second program can open it, and its save drops the first one's new moment.
- **Should `m` warn when several devices list the name?** Ben is renamed Ben2, and both he and Cy
  list a C1. `m` under Cy takes Ben's entry, and puts Cy's clip where Ben's belongs.

## 2027-01-08, second review, at b2e6919

The setup is as above. The code hasn't changed, so that review's bugs and gaps still stand.

**Tried:** editing keys in dialogs; signals; a write that fails part way; a folder renamed while
open; a list that shrinks under the cursor; quotes, encodings and control characters; and non-drop
timecode. In some 30,000 made-up tables with bunched moments and one wrong entry, no right entry got
a ✗. In 20,000 more, with one or two, I also compared each device with what it is without the ?
entries. Nothing panicked or was slow, with up to 100 devices.

### Bugs, worst first

1. **Alt-Backspace in a dialog erases an entry in the table, without a word.**
   - Input: open `example`, press `a`, type `First dnace`, and press Alt-Backspace to take back the
     word. A terminal sends that as the bytes 1b 7f, as tmux did here. Press `q`.
   - Right: the word goes, as it does with Ctrl-W, or nothing happens. The table is unchanged. Rule
     7 says that what I typed is never lost without my being told.
   - Seen: the dialog closes, the name is dropped, and Ana's entry for Clap is erased and saved,
     with no message. `u` brings it back, but only until quitting. Alt-D deletes the whole Clap
     moment, though with a message, and Alt-B drops the name.

2. **A device whose drift rests on ? entries is exported as synchronized, 1.8 s out.**
   - Input: `Ana,A1,10:00:00,900000,25`, the same for Ben's B1 and Cy's C1, and
     `Cy,C2,22:00:00,1500,25`. Three moments are at A1's frames 0, 720000 and 765000, B1's 0, 719970
     and 764968, and C1's 0, 719985 and 764984. Ana's second is mistyped as 719970.
   - Right: Cy is disputed, like Ben. README.md says so of a clock that "rests on entries that can't
     all be right". Ana's last two entries have a ?, and without them Cy has only a relative drift.
   - Seen: Cy is synchronized at +20.9 ppm, and C2 starts at 21:59:59.099, with no warning in either
     export. With the typo mended, he's at -20.9 ppm, and C2 starts at 22:00:00.902. In 12 of 9,938
     made-up tables with one mistake, a synchronized device had only a relative drift without the ?
     entries.

3. **With two wrong entries, two right ones can get the ✗, and a wrong one a ✓.**
   - Input: `Ana,A1,10:00:00,900000,25`, and the same for Ben's B1 and Cy's C1. All three catch five
     moments, at frames 0, 1500, 640000, 652500 and 662500. Ben's second is mistyped as 2400, and
     his last as 662470.
   - Right: those two are highlighted, since without them everything agrees exactly, with no drift.
     NOTES.md says that the positions follow the explanation "with the smallest errors and drifts",
     and that "every suspect is highlighted".
   - Seen: Ben's right first and fourth entries get a ✗, his second has no mark, and his last has a
     ✓. He's synchronized at -1410.2 ppm, and B1 is exported 36 s early. It's rare, since the two
     mistakes have to line up with a right entry.

4. **Erasing an entry can put the cursor on another device, whose entry is erased next.**
   - Input: the list has only `Ana,A1,10:00:00,1500,25`, as after Ben and Cy were renamed or taken
     out. Two moments each have entries for Ana, Ben and Cy, in that order. On Ben's first entry,
     press Backspace, Down and Backspace.
   - Right: both of Ben's entries go, and Cy's stay. No key moved the cursor sideways.
   - Seen: after the first Backspace, Ben's and Cy's columns change places, and the cursor is under
     Cy. The second erases Cy's entry, and Ben's stays.

5. **A rate with many places refuses the whole list.**
   - Input: `Ana,A1,10:00:00,1500,30.020013342228153`, as a script prints a phone's average rate.
     The same goes for 29.987654321 and 59.94123457.
   - Right: it's accepted. README.md says that "any other decimal means just what it says", and
     gives no limit.
   - Seen: "rate must be like 25, 29.97 or 30000/1001", which doesn't say what's wrong, and the
     program doesn't start. 29.98765432 is accepted.

### Known gaps that could hurt, for the owner to decide

- **Should README.md's "write the start as a time" warn about non-drop timecode?** Ben's 23.976
  clips start at `10:00:00:00` and `18:00:00:00`, and each has a moment. His 59.94 clip's timecode
  counts to 29, so its start, 14:00:00:15, is written as `14:00:00.5`. That clip is exported 50.4 s
  early, as synchronized, with nothing highlighted. If all of a 59.94 camera's starts are written as
  times, it's synchronized at -1000 ppm, and each half-hour clip wrongly says "[ends 45 frames
  early]".
- **Should a cell that runs over several lines get a warning?** In a hand-typed `notes` column, two
  rows in turn have a ditto mark, `"`. That's valid CSV for one cell, so the list is accepted, and
  the second row's clip is missing from the exports.
- **Should devices' names be cut as clips' names are?** `Sony A7S III Ana` and `Sony A7S III Ben`
  look the same in the headings of Moments and the lanes of Coverage, even at 200 columns. At 80,
  nothing on Clips names the device of either one's `C0001.MP4` in full.
