CATCH THE SAME THREAD AGAIN

Drive screw  8 tpi
Dial         1 mark, evenly spaced
Dial gears   32 teeth
Travel       30 in

LEAD OF 1.5 mm, 2 starts: 3 mm = 15/127 in (about 0.1181)

TOP SLIDE: Set it parallel to the bed, and zero it on groove 1. Advance it
  the way that the carriage goes when moving it brings up the marks in order.

JOB PLAN: 2 steps, 0 gear changes

STEP 1: 13 tpi
Pass length   1 in
Gear          fit 32
Longest wait  52 spindle turns
Move back     25.4 mm = 1 in

Groove  Safe marks  Top slide
------  ----------  ---------
1       1           0 mm

STEP 2: 1.5 mm, 2 starts
Pass length   20 mm
Gear          -
Longest wait  -
Move back     381 mm = 15 in

Groove  Safe marks              Top slide
------  ----------              ---------
1       KEEP THE DRIVE ENGAGED  0 mm
2       KEEP THE DRIVE ENGAGED  1.5 mm
                                = 15/254 in (about 0.0591)

MOVE BACK: In place of the marks, and only with the spindle stopped.
  It only returns to the same groove. Begin each groove by its own row.
