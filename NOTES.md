# Notes

## Open questions
- Should a name such as anyーmark be refused? The Japanese long vowel mark ー looks like a dash, but
  it's a letter, and not a punctuation mark, a symbol or an accent. So the name is accepted.

## Rules that must always hold
1. A mark on the chart puts my tool in the groove that the chart says, with exactly zero offset,
   however many times the dial has gone round while I waited.
2. Every mark that works is on the chart. If none works, it tells me to keep the drive engaged.
3. On a thread with several starts, landing in another start's groove never counts as the same
   groove, and the chart gives me a way to cut every groove.
4. A carriage distance on the chart lets the half nuts close, and lands exactly in its groove.
5. An inch is exactly 25.4 mm. Nothing is rounded, but for a reading aid that's marked as one.
6. If the chart numbers a dial's marks itself, and there are two or more, it tells me how to count
   them before it lists any.
7. However many starts my thread has, the chart gives me its exact lead and a row for every groove.
8. A step's rows and its move back keep my tool exactly in the right groove, and the move covers the
   whole pass.
9. No choice among the candidates needs fewer gear changes than my plan.
10. I'm never given a carriage move beyond my travel without TOO FAR.
11. With `--plan-only`, the plan is the very text that ends the full chart.
12. If a step has several starts, its plan tells me that a move back only returns to the same groove.
13. If my sheet has a top slide setting above zero or a move that's too far, that same sheet tells
    me what to do about it.
14. Giving a gear again never changes what's printed.

## Other rules
- The dial's gears are interchangeable worm gears that mesh with the drive screw, one at a time, on
  the dial's own shaft. So a gear of 32 teeth turns the dial once in 32 drive pitches. For a dial
  with a gear train, give the number of drive pitches in one turn.
- The marks are evenly spaced, and the same for every gear. A dial with a scale for each gear needs
  a chart for each scale.
- `--names` is optional. Without it every line on the dial is counted from 1, numbered or not, and
  two lines headed MARK NUMBERS say so right below the heading, even if no mark works or only the
  plan is printed. They're left out for a dial with one mark, and whenever `--names` is given.
- A thread's size is its pitch, from one groove to the next. For several starts the chart prints
  the lead too, so that a mix-up shows before the cut.
- The marks times a thread's starts may be a million at most.
- A mark at which the half nuts can't close, because it isn't a whole number of drive pitches from
  the first mark, is never listed.
- "Any mark" stands for all of the dial's marks, but a dial's only mark is always named.
- A gear with no safe mark for a thread is left out of that thread's rows.
- A pitch always needs its unit. A mistake in any argument prints no chart, and exits with 2.
- If a full disk or a closed pipe cuts the chart short, the command says so and exits with 1.
- A carriage distance is a move with the spindle stopped, so the chart gives one even beside "keep
  the drive engaged".
- A carriage distance is the shortest that works. One to another groove always runs the way that
  the grooves are numbered, even if going the other way would be shorter.
- Distances are in millimeters, and in inches too unless the drive and the thread are both metric.
  One whose decimal never ends is a fraction, followed by "about" and a rounded decimal.
- The top slide is only used for a groove that the method can't reach without it, and is then
  advanced from the nearest groove before it that the method can reach.
- Grooves are numbered in the direction in which moving the carriage brings up the marks in order.
- Names for the marks are refused if one is blank or can't be printed, or if two differ only in
  case, width, spacing or form, as 1 and ① do. So is one that has a full-width or Japanese comma,
  or that reads as "any mark" or "keep the drive engaged", whatever its punctuation, symbols or
  lone accents.
- In that check, a symbol such as ⓐ or ™ counts as its letters or as nothing, whichever gives the
  phrase. An accent is lone unless it sits on a letter or a digit, so "any markˇ" is refused and
  "ány mark" is accepted.
- Names such as "any", "all" and TOO FAR are accepted, and so are different characters that only
  resemble each other, such as ロ and 口. The dial's owner chose them, and the heading lists them.
- The MARKS directions say not to shift any gear "until the thread is cut", since a plan may change
  gears between a part's threads.
- A pass length and the travel are printed in the unit that they were typed in. Their units don't
  decide whether a distance or a move back is also given in inches.
- A step exactly as long as the travel is accepted. One whose move back is TOO FAR is still planned.
- Two `--gear` options with the same teeth are one gear, which keeps the place of the first.
- The plan's counts of steps, changes, turns and seconds are plain digits, with no commas.
- With `--plan-only`, every thread has to be a step. The first with no `@LENGTH` is refused by name.
