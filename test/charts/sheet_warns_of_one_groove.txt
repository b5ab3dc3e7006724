CATCH THE SAME THREAD AGAIN

Drive screw  6 mm
Dial         2 marks, evenly spaced: A, B
Dial gears   14 teeth

LEAD OF 2 mm, 2 starts: 4 mm

JOB PLAN: 1 step, 0 gear changes

STEP 1: 2 mm, 2 starts
Pass length   40 mm
Gear          fit 14
Longest wait  21 spindle turns
Move back     48 mm

Groove  Safe marks  Top slide
------  ----------  ---------
1       A           0 mm
2       B           0 mm

MOVE BACK: In place of the marks, and only with the spindle stopped.
  It only returns to the same groove. Begin each groove by its own row.
