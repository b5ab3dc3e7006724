CATCH THE SAME THREAD AGAIN

Drive screw  6 mm
Dial         2 marks, evenly spaced
Dial gears   18, 14 teeth

MARK NUMBERS: Pick one line on the dial as mark 1, and count every line as it
  comes up, numbered or not, to mark 2. The engraved numbers may differ.

LEAD OF 2 mm, 2 starts: 4 mm
LEAD OF 4 mm, 3 starts: 12 mm
LEAD OF 2 mm, 2 starts: 4 mm

TOP SLIDE: Set it parallel to the bed, and zero it on groove 1. Advance it
  the way that the carriage goes when moving it brings up the marks in order.

JOB PLAN: 4 steps, 0 gear changes

STEP 1: 2 mm, 2 starts
Pass length   40 mm
Gear          fit 14
Longest wait  21 spindle turns (about 14 s)
Move back     48 mm

Groove  Safe marks  Top slide
------  ----------  ---------
1       1           0 mm
2       2           0 mm

STEP 2: 1.5 mm
Pass length   20 mm
Gear          keep 14
Longest wait  28 spindle turns (about 19 s)
Move back     24 mm

Groove  Safe marks  Top slide
------  ----------  ---------
1       any mark    0 mm

STEP 3: 4 mm, 3 starts
Pass length   25 mm
Gear          keep 14
Longest wait  7 spindle turns (about 5 s)
Move back     36 mm

Groove  Safe marks  Top slide
------  ----------  ---------
1       1           0 mm
2       1           4 mm
3       1           8 mm

STEP 4: 2 mm, 2 starts
Pass length   12 mm
Gear          keep 14
Longest wait  21 spindle turns (about 14 s)
Move back     12 mm

Groove  Safe marks  Top slide
------  ----------  ---------
1       1           0 mm
2       2           0 mm

MOVE BACK: In place of the marks, and only with the spindle stopped.
  It only returns to the same groove. Begin each groove by its own row.
