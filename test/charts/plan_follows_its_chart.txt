CATCH THE SAME THREAD AGAIN

Drive screw  6 mm
Dial         2 marks, evenly spaced: A, B
Dial gears   14 teeth

Thread   Gear  Safe marks  Carriage distance
------   ----  ----------  -----------------
1.75 mm  14    any mark    42 mm

MARKS: Fit the gear, and take the first pass on mark A. Take each later pass
  on a safe mark. Don't shift any gear or lift the dial until the thread is cut.
KEEP THE DRIVE ENGAGED: No mark works. Leave the half nuts closed, back the
  tool out, and reverse the spindle to return.
CARRIAGE DISTANCE: Only with the spindle stopped. Open the half nuts, move the
  carriage this far or a multiple of it, and close them before you restart.

JOB PLAN: 1 step, 0 gear changes

STEP 1: 1.75 mm
Pass length   25 mm
Gear          fit 14
Longest wait  24 spindle turns
Move back     42 mm

Groove  Safe marks  Top slide
------  ----------  ---------
1       any mark    0 mm

MOVE BACK: In place of the marks, and only with the spindle stopped.
