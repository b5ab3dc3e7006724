CATCH THE SAME THREAD AGAIN

Drive screw  8 tpi
Dial         8 marks, evenly spaced: 1, 1.5, 2, 2.5, 3, 3.5, 4, 4.5
Dial gears   32, 16 teeth
Travel       50.8 mm

Thread  Gear  Safe marks  Carriage distance
------  ----  ----------  -----------------
13 tpi  32    1, 2, 3, 4  25.4 mm = 1 in
        16    1, 3
12 tpi  32    any mark    6.35 mm = 0.25 in
        16    any mark
11 tpi  32    1, 2, 3, 4  25.4 mm = 1 in
        16    1, 3

MARKS: Fit the gear, and take the first pass on mark 1. Take each later pass
  on a safe mark. Don't shift any gear or lift the dial until the thread is cut.
KEEP THE DRIVE ENGAGED: No mark works. Leave the half nuts closed, back the
  tool out, and reverse the spindle to return.
CARRIAGE DISTANCE: Only with the spindle stopped. Open the half nuts, move the
  carriage this far or a multiple of it, and close them before you restart.
TOO FAR: The carriage has no room for this move. Don't use it.

JOB PLAN: 2 steps, 0 gear changes

STEP 1: 13 tpi
Pass length   1.5 in
Gear          fit 32
Longest wait  13 spindle turns
Move back     50.8 mm = 2 in

Groove  Safe marks  Top slide
------  ----------  ---------
1       1, 2, 3, 4  0 mm

STEP 2: 11 tpi
Pass length   2 in
Gear          keep 32
Longest wait  11 spindle turns
Move back     50.8 mm = 2 in

Groove  Safe marks  Top slide
------  ----------  ---------
1       1, 2, 3, 4  0 mm

MOVE BACK: In place of the marks, and only with the spindle stopped.
