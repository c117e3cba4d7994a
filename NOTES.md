# Notes

## Open questions about the spec
- **How far apart are "two separate moments"?** Taken as ten minutes. Over less, being one frame out
  looks like more drift than a real clock has, and would move the day's other clips by seconds.
- **When do entries "disagree"?** When two entries of a moment land further apart than a tolerance,
  which starts at 80 ms (two frames at 25 fps) and which the user can change.
- **Where do the clip times come from?** From a CSV file. The program doesn't open video files.
- **Are there always four devices?** Any number is accepted. Four fit on an 80-column screen.

## Rules that must always hold
1. A device with no chain of shared moments to the reference clock is always marked as
   unsynchronized, and its clips are given no position. A device with a chain always gets one.
2. Drift is estimated only from at least two separate moments.
3. Frame counts use exact fractional rates, so rounding never builds up over a long clip.
4. Two entries of one moment never disagree without a highlight.
5. Each part of the day lists exactly the clips that cover it, so no gap is hidden or invented.
6. The export has every clip, once.
7. What I typed is never lost without my being told.
