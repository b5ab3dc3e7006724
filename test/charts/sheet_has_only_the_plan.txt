CATCH THE SAME THREAD AGAIN

Drive screw  6 mm
Dial         2 marks, evenly spaced: A, B
Dial gears   14 teeth

JOB PLAN: 1 step, 0 gear changes

STEP 1: 1.75 mm
Pass length   25 mm
Gear          fit 14
Longest wait  24 spindle turns
Move back     42 mm

Groove  Safe marks  Top slide
------  ----------  ---------
1       any mark    0 mm

MOVE BACK: In place of the marks, and only with the spindle stopped.
