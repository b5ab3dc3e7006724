CATCH THE SAME THREAD AGAIN

Drive screw  4 mm
Dial         1 mark, evenly spaced
Dial gears   15 teeth

JOB PLAN: 1 step, 0 gear changes

STEP 1: 1.5 mm
Pass length   20 mm
Gear          fit 15
Longest wait  40 spindle turns (about 35 s)
Move back     24 mm

Groove  Safe marks  Top slide
------  ----------  ---------
1       1           0 mm

MOVE BACK: In place of the marks, and only with the spindle stopped.
