# Notes

## Open questions
SPEC.md is a short brief. These are the readings that the program takes.

- **What are the dial's "gears"?** Taken as interchangeable worm gears that mesh with the drive
  screw, one at a time, on the dial's own shaft. So a gear of 32 teeth turns the dial once in 32
  drive pitches. For a dial with a gear train, give the number of drive pitches in one turn.
- **Are the marks evenly spaced?** Taken to be, and the same for every gear. A dial with a scale
  for each gear needs a chart for each scale.
- **Is the size of a thread with several starts its pitch or its lead?** Taken as the pitch, from
  one groove to the next. The chart prints both, so that a mix-up shows before the cut.
- **What are the "exact carriage distances"?** Taken as how far the carriage may be moved by hand,
  with the spindle stopped, to close the half nuts in a given groove. They exist even when no mark
  works, so the chart gives them beside "keep the drive engaged".
- **Should the chart insist on `--names`?** Taken as optional. Without it every mark is counted
  from 1, numbered or not, and the chart doesn't say so. On a dial with 8 marks that's numbered 1
  to 4, the chart's "2" is the line between 1 and 2, and the engraved 2 may be another groove's.
- **Should a distance to another groove go whichever way is shorter?** Taken as always one way, so
  that a row needs no direction. Groove 2 of `2mm:4` on a 6 mm screw is given as 18 mm, though 6 mm
  the other way lands there too.
- **How large can a job be?** Taken as a million for the marks times a thread's starts, since the
  work grows as that product. A job at the limit can take 2 GB, so a lower one may suit better.

## Rules that must always hold
1. A mark on the chart puts my tool in the groove that the chart says, with exactly zero offset,
   however many times the dial has gone round while I waited.
2. Every mark that works is on the chart. If none works, it tells me to keep the drive engaged.
3. On a thread with several starts, landing in another start's groove never counts as the same
   groove, and the chart gives me a way to cut every groove.
4. A carriage distance on the chart lets the half nuts close, and lands exactly in its groove.
5. An inch is exactly 25.4 mm. Nothing is rounded, but for a reading aid that's marked as one.

## Other rules
- A mark at which the half nuts can't close, because it isn't a whole number of drive pitches from
  the first mark, is never listed.
- "Any mark" stands for all of the dial's marks, but a dial with only one mark has it named.
- A gear with no safe mark for a thread is left out of that thread's rows.
- A pitch always needs its unit. A mistake in any argument prints no chart, and exits with 2.
- If a full disk or a closed pipe cuts the chart short, the command says so and exits with 1.
- A carriage distance is the shortest that works. One to another groove is the shortest in the
  direction that the grooves are numbered, even if going the other way would be shorter.
- Distances are in millimeters, and in inches too unless the drive and the thread are both metric.
  One whose decimal never ends is a fraction, followed by "about" and a rounded decimal.
- The top slide is only used for a groove that the method can't reach without it, and is then
  advanced from the nearest groove before it that the method can reach.
- Grooves are numbered in the direction in which moving the carriage brings up the marks in order.
- Names for the marks are refused if one is blank or can't be printed, or if two differ only in
  case, width, spacing or form, as 1 and ① do. So is one that has a full-width or Japanese comma,
  or that reads as "any mark" or "keep the drive engaged", whatever its punctuation.
  Different characters that only resemble each other, such as ロ and 口, are accepted.
