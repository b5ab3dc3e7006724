CATCH THE SAME THREAD AGAIN

Drive screw  6 mm
Dial         2 marks, evenly spaced
Dial gears   14 teeth
Travel       300 mm

MARK NUMBERS: Pick one line on the dial as mark 1, and count every line as it
  comes up, numbered or not, to mark 2. The engraved numbers may differ.

LEAD OF 1 mm, 2 starts: 2 mm

TOO FAR: The carriage has no room for this move. Don't use it.
TOP SLIDE: Set it parallel to the bed, and zero it on groove 1. Advance it
  the way that the carriage goes when moving it brings up the marks in order.

JOB PLAN: 2 steps, 0 gear changes

STEP 1: 1 mm, 2 starts
Pass length   20 mm
Gear          fit 14
Longest wait  21 spindle turns
Move back     24 mm

Groove  Safe marks  Top slide
------  ----------  ---------
1       any mark    0 mm
2       any mark    1 mm

STEP 2: 13 tpi
Pass length   20 mm
Gear          -
Longest wait  -
Move back     762 mm = 30 in TOO FAR

Groove  Safe marks              Top slide
------  ----------              ---------
1       KEEP THE DRIVE ENGAGED  0 mm

MOVE BACK: In place of the marks, and only with the spindle stopped.
  It only returns to the same groove. Begin each groove by its own row.
