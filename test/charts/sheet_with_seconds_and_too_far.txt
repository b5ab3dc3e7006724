CATCH THE SAME THREAD AGAIN

Drive screw  6 mm
Dial         4 marks, evenly spaced: A, B, C, D
Dial gears   14, 15, 20 teeth
Travel       300 mm

TOO FAR: The carriage has no room for this move. Don't use it.

JOB PLAN: 4 steps, 1 gear change

STEP 1: 1.25 mm
Pass length   30 mm
Gear          fit 20
Longest wait  24 spindle turns (about 12 s)
Move back     30 mm

Groove  Safe marks  Top slide
------  ----------  ---------
1       any mark    0 mm

STEP 2: 1.75 mm
Pass length   25 mm
Gear          change to 14
Longest wait  24 spindle turns (about 12 s)
Move back     42 mm

Groove  Safe marks  Top slide
------  ----------  ---------
1       A, C        0 mm

STEP 3: 2 mm
Pass length   60 mm
Gear          keep 14
Longest wait  21 spindle turns (about 11 s)
Move back     60 mm

Groove  Safe marks  Top slide
------  ----------  ---------
1       A, C        0 mm

STEP 4: 13 tpi
Pass length   1 in
Gear          -
Longest wait  -
Move back     762 mm = 30 in TOO FAR

Groove  Safe marks              Top slide
------  ----------              ---------
1       KEEP THE DRIVE ENGAGED  0 mm

MOVE BACK: In place of the marks, and only with the spindle stopped.
