CATCH THE SAME THREAD AGAIN

Drive screw  6 mm
Dial         2 marks, evenly spaced: TOO FAR, B
Dial gears   14 teeth
Travel       48 mm

JOB PLAN: 1 step, 0 gear changes

STEP 1: 4 mm
Pass length   40 mm
Gear          fit 14
Longest wait  21 spindle turns
Move back     48 mm

Groove  Safe marks  Top slide
------  ----------  ---------
1       TOO FAR     0 mm

MOVE BACK: In place of the marks, and only with the spindle stopped.
