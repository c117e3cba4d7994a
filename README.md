# Wedding Camera Clock Table

A full-screen terminal program for clips from devices whose clocks disagree. You type the frame at
which each device caught a shared moment, such as a clap. It works out each clock's offset and
drift, highlights entries that disagree, shows the gaps in the day's coverage, and exports every
clip's position on one common timeline.

```
 Moments   Coverage   Clips                   1 entry to check  1 unsynchronized
Device                          Ana            Ben       Recorder          Drone
Clock                     reference   synchronized   synchronized unsynchronized
Offset                            -  -00:59:12.699    -9,667 days        unknown
Drift                             -      +37.4 ppm      -21.1 ppm        unknown
Moments ────────────────────────────────────────────────────────────────────────
Clap           11:35         8145 ✓         3847 ✓     11365687 ✓              ·
Confetti       15:25         9064 ✓        20959 ✓              ·              ·
Toast          18:12        20288 ✓        14342 ✗     75882742 ✓              ·
```

## Try it

    stet build
    cp -r example tmp/wedding
    tmp/main tmp/wedding

Move to Ben's entry for the toast, type `14252` and press Enter. Tab shows the coverage, `g` steps
through its gaps, `x` exports, `?` lists every key and mark, and `q` quits.

## Your own wedding

Make a folder with a `clips.csv` in it, and run the program on that folder.

```csv
device,clip,start,frames,rate
Ana,A001.MP4,2026-06-20 11:30:40.023,71875,30000/1001
Ben,C0001.MP4,10:33:18:15,26019,23.976
Recorder,ZOOM0001.WAV,00:07:54.8,27380000,48000
```

- `start` is what the device's own clock showed at the first frame. It's a time, a date and time, or
  a free-running timecode (with `;` for drop-frame). With no date, write 24:30:00 after midnight.
- `rate` is a number or a fraction. 23.976 (or 23.98), 29.97, 47.952 (or 47.95), 59.94, 119.88 and
  239.76 mean their exact fractions, such as 30000/1001. Any other decimal means just what it says.
  For a sound recorder, frames are samples.
- If a clock was reset during the day, give the device another name from then on.

Press `a` to add a moment, and type a frame, counted from 0, under each device that caught it. One
shared moment gives a device its offset. Two that are ten minutes or more apart give its drift, and
the further apart the better. More moments check each other. If your start times are only whole
seconds, press `t` and raise the tolerance to 1000 ms or so.

Each change is saved at once in the folder's `moments.json`, and `u` undoes it.

| A clock is | when |
|-|-|
| reference | the timeline keeps its time. `r` chooses another |
| synchronized | its offset and drift are known |
| relative drift | its drift is known only against a device whose own drift isn't |
| offset only | its drift is unknown, so its clips may be off far from its moments |
| disputed | it rests on entries that can't all be right, so its positions are a guess |
| unsynchronized | no chain of shared moments leads to the reference, so its clips have no position |

`x` writes `timeline.csv`, with a row for each clip: its clock's status and drift, its start and end
in seconds and in frames, and its start as a non-drop timecode and on the reference clock. The
timeline begins with the first synchronized clip, and has the rate of the list's first video clip.
`end_frame` is the first frame after the clip.

## What's proved

These hold for every input, whenever the calculation finishes.

- A device with no chain of shared moments to the reference gets no clock, its status is
  unsynchronized, and its clips get no position. A device with a chain always gets a clock: that
  is checked each time an entry is left out.
- A device gets a drift only if it shares two moments that are ten minutes or more apart on its own
  clock. Entries that were left out don't count.
- Any frame's time is within a microsecond of the exact fraction, however long the clip. So is the
  correction for drift, which never reverses two times. A time becomes the nearest timeline frame.
- If two synchronized entries of a moment land further apart than the tolerance, at least one of them
  is judged to need a highlight. This is checked on every call: entries are left out until it holds.
- Given the clips' positions, the parts of the day leave nothing out, and each lists exactly the clips
  that run during it.
- The export has one row for each clip, with empty position cells for a clip that has no position.

The rest is only tested. That includes the accuracy of the offsets and drifts (a least-squares fit
in floating point), which entry gets the blame, looking up an entry's clip, the numbers in the
export, which parts are called gaps, reading and saving files, and the screens. `test/large.py`
compares the built program's export of 4,800 clips with their true positions.
