# Wedding Camera Clock Table

You come back from a wedding with clips from several cameras and a sound recorder, and their clocks
disagree. This full-screen terminal program puts all of those clips on one timeline.

You give it a list of the clips, and type the frame at which each device caught a shared moment,
such as a clap or the first kiss. From those entries it works out each clock's *offset*, which is
how far ahead or behind it is, and its *drift*, which is how fast it gains or loses. It highlights
entries that disagree, and shows the gaps in the day's coverage. Then it exports every clip's
position, as a table and as a sequence for an editing program.

## Try it

Build the program, and open a copy of the example wedding:

    stet build
    cp -r example tmp/wedding
    tmp/main tmp/wedding

The first screen has a column for each device, and a row for each moment:

```
 Moments   Coverage   Clips                   1 entry to check  1 unsynchronized
Device                          Ana            Ben       Recorder          Drone
Clock                     reference   synchronized   synchronized unsynchronized
Offset                            -  -00:59:12.699    -9,667 days        unknown
Drift                             -      +37.4 ppm      -21.1 ppm        unknown
Moments ────────────────────────────────────────────────────────────────────────
Clap           11:35         8145 ✓         3847 ✓     11365687 ✓              ·
Door opens     14:02        12327 ✓        17283 ✓     62232622 ✓              ·
First kiss     14:38        77501 ✓        69424 ✓    166613371 ✓              ·
Confetti       15:25         9064 ✓        20959 ✓              ·              ·
Toast          18:12        20288 ✓        14342 ✗     75882742 ✓              ·
First dance    20:05         8384 ✓        10444 ✓     28769737 ✓              ·
Sparklers      22:28        15471 ✓         8694 ✓              ·              ·
```

Ana's clock is the *reference*, so the timeline keeps its time. Ben and the recorder are
*synchronized*, which means that their offsets and drifts are known. Drift is in parts per million,
and Ben's 37.4 ppm is 135 ms an hour. The drone caught no shared moment, so it's *unsynchronized*,
and its clips have no position.

1. Press Right once and Down four times, to reach the entry with a ✗. The line below the table says
   that the others put it near frame 14252.
2. Type `14252` and press Enter. Now every entry has a ✓.
3. Press Tab to see which clips cover each part of the day, and `g` to step through its five gaps.
4. Press `x` to export. It says "Wrote 20 clips to timeline.csv and sequence.xml, 2 of them
   unsynchronized."
5. Press `q` to quit.

Both files are now in `tmp/wedding`. These are the header and three of the rows of `timeline.csv`:

```csv
device,clip,status,drift_ppm,start_seconds,end_seconds,start_frame,end_frame,timecode,timeline_rate,reference_clock
Ana,A001.MP4,reference,,0.000000,2398.229166,0,71875,00:00:00:00,30000/1001,2026-06-20 11:30:40.023
Ben,C0001.MP4,synchronized,37.324,111.324994,1196.493616,3336,35859,00:01:51:06,30000/1001,2026-06-20 11:32:31.348
Drone,DJI_0001.MP4,unsynchronized,,,,,,,,
```

## Your own wedding

1. **List the clips.** Make a folder with a `clips.csv` in it. Each row gives a clip's device, its
   name, what the device's own clock showed at its first frame, its length in frames and its rate.
   There may be any number of devices.

   ```csv
   device,clip,start,frames,rate
   Ana,A001.MP4,2026-06-20 11:30:40.023,71875,30000/1001
   Ben,C0001.MP4,10:33:18:15,26019,23.976
   Recorder,ZOOM0001.WAV,00:07:54.8,27380000,48000
   ```

2. **Open the folder,** with `tmp/main FOLDER`. The list's first device is the reference, and `r`
   chooses another.
3. **Type the moments.** Press `a` to add one. Under each device that caught it, type the frame,
   counted from 0, choose the clip with Up and Down, and press Enter. One shared moment gives a
   device its offset. Two that are ten minutes or more apart give its drift, and the further apart
   they are, the better. More moments check each other.
4. **Check the table.** Mend any entry that's red, and see that each device is synchronized.
5. **Export,** with `x`. Import `sequence.xml` into your editing program, or open `timeline.csv` in
   a spreadsheet.

Each change is saved at once in the folder's `moments.json`, and `u` undoes changes as far back as
when the program started. Press `?` for a list of every key and mark.

The word under a device's name says how well its clock is known:

| Clock | What it means |
|-|-|
| reference | The timeline keeps its time. |
| synchronized | Its offset and drift are known. |
| relative drift | Its drift is known only against a device whose own drift isn't. |
| offset only | Its drift is unknown, so its clips may be off far from its moments. |
| disputed | It rests on entries that can't all be right, or drifts more than a real clock does, so its positions are a guess. |
| unsynchronized | No chain of shared moments leads to the reference, so its clips have no position. |

The mark beside an entry says how it compares with the others:

| Mark | What it means |
|-|-|
| ✓ | It agrees with the other entries. |
| none | Little or nothing checks it yet. |
| ✗ | It disagrees with the others, and is left out. |
| ? | It's one of several that can't all be right. |
| ! | It names a clip or a frame that isn't in the clip list. |

## Details

### The clip list
- `start` is a time, a date and time, or for video at a whole or NTSC rate, a free-running timecode
  (with `;` for drop-frame).
- A timecode at 50 frames a second or more counts every frame, so at 50 its last field runs to 49.
  If your camera counts otherwise, write the start as a time, but see [Limits](#limits) first.
- If a device has no dates, and all of its hours are below 24, a start that's more than 12 hours
  before its previous one is read with 24 added to its hours, so 00:10:00 after 23:50:00 is
  24:10:00.
- `rate` is a number or a fraction. An NTSC rate, which is 1000/1001 of a multiple of 24 or 30,
  means its exact fraction if it's rounded or cut to two places or more: 23.97, 23.98 and 23.976 are
  all 24000/1001. Any other decimal that's accepted means just what it says. For a sound recorder,
  frames are samples.
- The list is refused if two video clips of one device run together for more than two seconds on its
  own clock. A sound clip may overlap anything.
- `path` is an optional column for the clip's file, absolute or from the wedding's folder. Blank or
  absent means DEVICE/CLIP. The file is never opened, and needn't exist.
- `channels` is an optional column that counts the clip's sound channels, from 0 to 16, and at least
  1 for a sound clip. Blank or absent means 2, and anything else is a mistake in the list.

### The tolerance
Two entries of a moment agree if they land within the tolerance of each other, which starts at 80
ms. If your start times are only whole seconds, press `t` and raise it to 1000 ms or so. Two moments
give a drift only if they're also at least 7,500 times the tolerance apart, which is then 2 hours 5
minutes, so that rounding doesn't pass for drift.

An entry gets a ✓ only if a mistake of ten times the tolerance in it would show. Where that would
pass for drift, as for a moment that's hours from the rest, it has no mark even when it's right.

### Disputed devices
A device is only called synchronized if it still would be with the ? entries erased. Otherwise it's
disputed. It's also disputed if it would be synchronized at a drift beyond 200 ppm either way, so
check its entries and its rate. That second reason affects only the device's own status, and not a
drift, a position or a mark. NOTES.md has the whole rule.

### A clock that was reset, or a name that was wrong
If a clock was reset during the day, give the device another name in the list from then on. To bring
along the entries that you've typed, load the list again with `l`, and press `m` in the new name's
column. Do the same after you correct a device's name.

`m` moves entries to the device in the cursor's column, in every moment. An entry moves if its own
device no longer lists a clip of exactly that name, and the cursor's device lists one that has the
entry's frame. Nothing is overwritten: an entry stays, with its `!`, if its new cell has a different
entry, or is empty and a different one would move there too. The message counts those, so erase the
wrong ones and press `m` again. One `u` takes back a whole move.

### Screens and dialogs
Tab goes round the three screens, which are Moments, Coverage and Clips, and Shift-Tab goes back.

Below its list, Coverage gives the selected part's times, and each of its clips' whole name and
device. If they don't all fit, it says so, and `c` turns the page. `v` does the same for the lanes,
if there are many devices. A row of the list may be cut short.

On the Clips screen and in the frame dialog, a name that doesn't fit first loses the beginning that
all of its device's names share, as far as it must, and then its end. Each cut shows "…". The
selected clip's whole name is below the list, with room for 100 columns on an 80 by 24 screen.

Esc closes a dialog. In one, Alt with Backspace, B, D or F edits the text as in a shell. Otherwise a
key with Alt does nothing.

### `timeline.csv`
This file has a row for each clip, with its clock's status and drift, its start and end in seconds
and in frames, and its start as a non-drop timecode and on the reference clock. The timeline begins
with the first clip that has a position, and has the rate of the list's first video clip.
`end_frame` is the first frame after the clip.

### `sequence.xml`
This file is in Final Cut Pro 7 XML.

- **Clips.** The sequence has the timeline's rate. A clip begins at its `start_frame` and plays
  whole, at its own speed, so its length is its frames over its rate, counted in the sequence's
  frames and rounded down. A clip that's unsynchronized, or whose length is 0, goes in the bin "Not
  placed", in the list's order.
- **Tracks.** Each device has its own lanes, in the table's order. Its clips are taken by
  `start_frame`, with ties in the list's order, and each goes in the first lane where it overlaps
  nothing. Touching is fine. A lane has a video track if it holds any video, and an audio track for
  each channel of its clip with the most, with channel 1 on the first. A clip's picture and channels
  are linked.
- **Warnings** follow a clip's name in brackets. First comes its status, unless that's reference or
  synchronized. Then, if it ends more than one frame from its `end_frame`, a note such as "[ends 9
  frames late]" or "[ends 9 frames early]" says how far to stretch it.
- **Markers.** Each moment that has a time gets a marker with its name, followed by "[check]" if any
  of its entries is highlighted. Each gap that Coverage counts gets one named "Gap", from its start
  to its end. Markers are at the nearest frames, with halves rounded up, and in order of their first
  frame. Ties keep the table's order, with gaps last.
- **Names** read back as you wrote them, except that a character which XML can't hold becomes
  U+FFFD. A file's address is `file://` and its absolute path, percent-encoded, so export again if
  you move the folder.

A sequence needs a timeline whose rate is that of video, and is whole or NTSC. Otherwise `x` writes
only `timeline.csv`, and tells you to list such a video clip first. If either file can't be written,
the other still is. The message says which were written, and for one that wasn't, it says why, and
that any earlier copy is out of date. No file is left half written.

## Limits

**The clip list**
- A rate with too many places, such as 29.987654321, is refused, so round it. An undated start from
  100:00:00 up is refused too.
- A start that's written as a time, beside the same device's non-drop timecodes at an NTSC rate, is
  misplaced. Such a timecode falls behind the clock by 3.6 seconds an hour, and a time doesn't.
- Undated starts can cross only one midnight, with the clips listed in the order shot, and under 12
  hours between the starts on either side of it. Any other list needs dates, or hours from 24 up, or
  a clip may be put on the wrong day without a word.
- Two ditto marks (`"`) in a notes column make one cell, which drops a clip without a word.
- A clock's reset isn't detected from the list unless it makes two clips overlap.

**Clocks and marks**
- A synchronized clip that's far from its device's moments can be seconds out, and a clock that's
  changed after its last moment may go unnoticed.
- A mistake of less than ten times the tolerance can pass for drift, and so can two that line up, so
  a ✓ doesn't prove an entry right. A mistake that passes for a drift of up to 200 ppm leaves its
  device synchronized.
- With two wrong entries, a ✗ can fall on a right one.
- A clock that really drifts by more than 200 ppm is disputed, though its entries are right.
- Where devices are linked in a ring, a drift can come from two moments that are closer than the
  rule asks.
- An unsynchronized device's clips don't count on Coverage, so it may have been recording during a
  gap.

**The table and the screens**
- `m` goes by a clip's name alone, so it can't tell apart two cameras' clips of one name.
- Erasing an entry can swap the columns of two devices that have no clips, under the cursor.
- Long device names that begin alike can look the same.
- The program doesn't look at `moments.json` again once it has opened the folder. If something else
  deletes or replaces the file after your last change, quitting doesn't put your table back.

**The sequence**
- Drift within a clip is reported and not corrected.
- The picture size is always 1920 by 1080.
- No editing program has been tried on the file.

## What's proved, and what's only tested

The statements below are proved, unless they're said to be only tested. What's proved holds for
every clip list and every table, whenever the calculation finishes. That it does finish, with no
panic, is only tested.

**Clocks and positions**
- Each entry is read as the start of the frame that you typed, in the clip that it names on its own
  device, to within a microsecond of the exact fraction however long the clip. It's ignored only if
  the clip list has no such frame. No device has two clips of one name.
- In a list that's accepted, no two video clips of one device run together for more than two
  seconds, counted in whole microseconds. That a list with no mistake is accepted is only tested.
- A device is unsynchronized, and its clips have no position, just when no chain of shared moments
  leads to it from the reference. When an entry that disagrees is left out, the program checks that
  this breaks no chain.
- A device gets a drift only if it caught two moments that are far enough apart on its own clock: at
  least ten minutes, and at least 7,500 times your tolerance. Each must lead to the reference
  through other devices, and entries that were left out don't count. It isn't proved that the drift
  comes from those two.
- No device is called synchronized at a drift beyond 200 ppm, or if its drift would be unknown,
  relative or beyond 200 ppm with the ? entries erased. That no new dispute would then reach it is
  only tested.
- Both ends of a clip are where its own device's clock puts them. The correction for drift is within
  a microsecond, and never reverses two times.

The offsets and drifts themselves come from a least-squares fit in floating point, which is only
tested. So is reading the cells of `clips.csv`, and reading its times across midnight.

**Highlights**
- If two synchronized entries of a moment land further apart than your tolerance, at least one gets
  a red ✗ or ?. This is checked on every call: entries are left out until it holds.
- If the entries agree as you typed them, none gets a ✗ or a ?.
- An entry gets a ✗ only if the entries that are kept agree without it, and wouldn't with it. It
  gets a ? only if that's true of some choice of the other entries.

"Agree" means under that fit. The proof ends at the choice of each cell's mark and color. Which
entries get a ✓, which of the suspects is blamed and, beyond the rule on 200 ppm above, which
devices are called disputed are only tested, on made-up tables with up to three wrong entries.

**Coverage**
- The day, from the first clip's start to the last one's end, is split into parts with nothing left
  out. Each part begins and ends where a clip does, and has exactly the clips that run during it.
- A part is a gap just when it has no clips, not even sound, and lasts at least a timeline frame or
  42 ms, whichever is shorter.

Only clips that have a position count here. The proof ends before the screen, so it's only tested
that all of a part's clips can be read there.

**`timeline.csv`**
- It has one row for each clip, with the status and drift of that clip's device. The status is
  "unsynchronized" just when the device has no chain, and then the position is empty.
- Otherwise the seconds are the clip's position exactly, and the frames are the nearest ones. The
  timecode and the reference clock are made from that same start.

The proof ends at the rows' cells. The header, writing them as CSV, and the spelling of a timecode,
a date, a rate or a drift are only tested.

**The sequence**
- A clip that's unsynchronized, or shorter than a frame of the sequence, is in the bin once and on
  no track. Any other clip isn't in the bin, and has its picture, if it's video, and each of its
  channels on a track once.
- Everything on a track begins at its clip's `start_frame` in `timeline.csv`, has the clip's whole
  length, rounded down to a frame, and overlaps nothing else on that track.
- The sequence has exactly the timeline's rate.
- `x` tries each of the two files, even if the other can't be written.

The proof ends at the tracks and the bin. These are only tested:
- which rates get a sequence, which lane a clip takes, and the order of the tracks and the bin
- the XML, with its links, names, addresses, warnings and markers
- that each file is written whole or not at all, and what the message says

`test/sequence.py` reads the built program's files with an XML reader, and compares them with a
plain version of the rules.

**What you typed**
- Until you quit, `u` can take back every change to the table exactly. Loading the clip list again
  changes nothing that you typed.
- An edit changes only the entry, moment or setting that it's for. A frame or a tolerance is kept as
  the number that you typed, and what's refused stays in its dialog.
- `m` moves just the entries that its rule above names, each with its clip and frame. Every entry is
  still in its moment afterward, under its old device or the cursor's. The reference, the tolerance,
  the clip list and the moments' names and order stay as they were.
- A change counts as saved only once a save of it has succeeded, and the saved text reads back as
  the same table.
- When the screen closes, a table with unsaved changes is saved or else printed.
- A `moments.json` that can't be read isn't mistaken for a missing one.

These are only tested:
- that opening the folder gives the table that was saved, moves no entry, and refuses a damaged file
- which key does what, that one with Alt changes only typed text, and which clip a dialog picks
- saving after each change, the warning when that fails, and the lock on the folder
- what survives a kill, a signal or a power cut, on a simulated machine
- the counts in `m`'s message, and that after a move, the screens and both exports are just as if
  you had typed the entries under that device

The drawing of every screen is only tested too. `test/large.py` compares the built program's export
of 4,800 clips with their true positions.
