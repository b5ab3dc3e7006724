# Notes

## Rules that must always hold
1. Every mark, carriage distance and move back that I'm given lets the half nuts close, and puts my
   tool in the groove that it's given for, with exactly zero offset. A mark does so however many
   times the dial has gone round while I waited, and a move back covers the whole pass.
2. Every mark that works is on the chart. If none works, it tells me to keep the drive engaged.
3. However many starts my thread has, the chart gives me its exact lead and a row that cuts each
   groove. Landing in another start's groove never counts as the same groove, so if a step has
   several starts, its plan tells me that a move back only returns to the same one.
4. An inch is exactly 25.4 mm. Nothing is rounded, but for a reading aid that's marked as one.
5. If the chart or a plan by itself numbers a dial's marks, and there are two or more, it tells me
   how to count them before it lists any, and even if no mark works.
6. I'm never given a carriage move beyond my travel without TOO FAR. If my sheet has such a move or
   a top slide setting above zero, that same sheet tells me what to do about it.
7. No choice among the candidates needs fewer gear changes than my plan.
8. With `--plan-only`, the plan is the very text that ends the full chart.
9. Giving a gear again never changes what's printed.

## Other rules
- The dial's gears are interchangeable worm gears that mesh with the drive screw, one at a time, on
  the dial's own shaft. So a gear of 32 teeth turns the dial once in 32 drive pitches. For a dial
  with a gear train, give the number of drive pitches in one turn.
- The marks are the same for every gear. A dial with a scale for each gear needs a chart for each.
- A gear with no safe mark for a thread is left out of that thread's rows.
- Grooves are numbered in the direction in which moving the carriage brings up the marks in order.
- Distances are in millimeters, and in inches too unless the drive and the thread are both metric.
  One whose decimal never ends is a fraction, followed by "about" and a rounded decimal.
- A pass length and the travel are printed in the unit that they were typed in. Their units don't
  decide whether a distance or a move back is also given in inches.
- A step whose move back is TOO FAR is still planned.
- The plan's counts of steps, changes, turns and seconds are plain digits, with no commas.
- A mark's name is refused if it's blank or can't be printed. One with a full-width or Japanese
  comma is refused as two names.
- In deciding whether a name reads as "any mark" or "keep the drive engaged", a symbol such as ⓐ or
  ™ counts as its letters or as nothing, whichever gives the phrase. An accent is lone unless it
  sits on a letter or a digit, so "any markˇ" is refused and "ány mark" is accepted.
- A mistake in any argument prints no chart, and exits with 2.
- If a full disk or a closed pipe cuts the chart short, the command says so and exits with 1.
