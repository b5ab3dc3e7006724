CATCH THE SAME THREAD AGAIN

Drive screw  8 tpi
Dial         8 marks, evenly spaced: 1, 1.5, 2, 2.5, 3, 3.5, 4, 4.5
Dial gears   32 teeth
Travel       2 in

JOB PLAN: 2 steps, 0 gear changes

STEP 1: 13 tpi
Pass length   1.5 in
Gear          fit 32
Longest wait  13 spindle turns
Move back     50.8 mm = 2 in

Groove  Safe marks  Top slide
------  ----------  ---------
1       1, 2, 3, 4  0 mm

STEP 2: 11.5 tpi
Pass length   0.75 in
Gear          keep 32
Longest wait  23 spindle turns
Move back     50.8 mm = 2 in

Groove  Safe marks  Top slide
------  ----------  ---------
1       1, 3        0 mm

MOVE BACK: In place of the marks, and only with the spindle stopped.
