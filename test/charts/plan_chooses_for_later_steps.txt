CATCH THE SAME THREAD AGAIN

Drive screw  6 mm
Dial         2 marks, evenly spaced
Dial gears   14, 16, 20 teeth
Travel       300 mm

MARK NUMBERS: Pick one line on the dial as mark 1, and count every line as it
  comes up, numbered or not, to mark 2. The engraved numbers may differ.

Thread   Gear  Safe marks              Carriage distance
------   ----  ----------              -----------------
1.5 mm   14    any mark                6 mm
         16    any mark
         20    any mark
1.25 mm  20    any mark                30 mm
19 tpi   -     KEEP THE DRIVE ENGAGED  762 mm = 30 in
                                       TOO FAR
0.8 mm   14    1                       12 mm
         16    any mark
         20    any mark
1 mm     14    any mark                6 mm
         16    any mark
         20    any mark
1.75 mm  14    any mark                42 mm

MARKS: Fit the gear, and take the first pass on mark 1. Take each later pass
  on a safe mark. Don't shift any gear or lift the dial until the thread is cut.
KEEP THE DRIVE ENGAGED: No mark works. Leave the half nuts closed, back the
  tool out, and reverse the spindle to return.
CARRIAGE DISTANCE: Only with the spindle stopped. Open the half nuts, move the
  carriage this far or a multiple of it, and close them before you restart.
TOO FAR: The carriage has no room for this move. Don't use it.

JOB PLAN: 6 steps, 1 gear change

STEP 1: 1.5 mm
Pass length   30 mm
Gear          fit 20
Longest wait  40 spindle turns (about 24 s)
Move back     30 mm

Groove  Safe marks  Top slide
------  ----------  ---------
1       any mark    0 mm

STEP 2: 1.25 mm
Pass length   31 mm
Gear          keep 20
Longest wait  48 spindle turns (about 29 s)
Move back     60 mm

Groove  Safe marks  Top slide
------  ----------  ---------
1       any mark    0 mm

STEP 3: 19 tpi
Pass length   15 mm
Gear          -
Longest wait  -
Move back     762 mm = 30 in TOO FAR

Groove  Safe marks              Top slide
------  ----------              ---------
1       KEEP THE DRIVE ENGAGED  0 mm

STEP 4: 0.8 mm
Pass length   12 mm
Gear          keep 20
Longest wait  75 spindle turns (about 45 s)
Move back     12 mm

Groove  Safe marks  Top slide
------  ----------  ---------
1       any mark    0 mm

STEP 5: 1 mm
Pass length   10 mm
Gear          change to 14
Longest wait  42 spindle turns (about 26 s)
Move back     12 mm

Groove  Safe marks  Top slide
------  ----------  ---------
1       any mark    0 mm

STEP 6: 1.75 mm
Pass length   42 mm
Gear          keep 14
Longest wait  24 spindle turns (about 15 s)
Move back     42 mm

Groove  Safe marks  Top slide
------  ----------  ---------
1       any mark    0 mm

MOVE BACK: In place of the marks, and only with the spindle stopped.
