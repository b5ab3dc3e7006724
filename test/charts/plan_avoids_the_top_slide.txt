CATCH THE SAME THREAD AGAIN

Drive screw  6 mm
Dial         2 marks, evenly spaced
Dial gears   16, 14 teeth

MARK NUMBERS: Pick one line on the dial as mark 1, and count every line as it
  comes up, numbered or not, to mark 2. The engraved numbers may differ.

Thread          Gear  Safe marks  Carriage distance
------          ----  ----------  -----------------
2 mm, 2 starts  16    any mark    12 mm
                14    1

MARKS: Fit the gear, and take the first pass on mark 1. Take each later pass
  on a safe mark. Don't shift any gear or lift the dial until the thread is cut.
KEEP THE DRIVE ENGAGED: No mark works. Leave the half nuts closed, back the
  tool out, and reverse the spindle to return.
CARRIAGE DISTANCE: Only with the spindle stopped. Open the half nuts, move the
  carriage this far or a multiple of it, and close them before you restart.

GROOVES OF 2 mm, 2 starts
Pitch  2 mm
Lead   4 mm

Method          Groove  Safe marks or distance  Top slide
------          ------  ----------------------  ---------
Marks, gear 16  1       any mark                0 mm
                2       any mark                2 mm
Marks, gear 14  1       1                       0 mm
                2       2                       0 mm
By carriage     1       0 mm                    0 mm
                2       6 mm                    0 mm

GROOVES: Set the gearbox to the lead, and keep to one method for the part. Take
  every pass of a groove by its own row. The first table's marks are groove 1's.
TOP SLIDE: Set it parallel to the bed, and zero it on groove 1. Advance it
  the way that the carriage goes when moving it brings up the marks in order.
BY CARRIAGE: Only with the spindle stopped. Distances run that same way from
  groove 1. To go between two other grooves, move by their difference.

JOB PLAN: 1 step, 0 gear changes

STEP 1: 2 mm, 2 starts
Pass length   40 mm
Gear          fit 14
Longest wait  21 spindle turns (about 11 s)
Move back     48 mm

Groove  Safe marks  Top slide
------  ----------  ---------
1       1           0 mm
2       2           0 mm

MOVE BACK: In place of the marks, and only with the spindle stopped.
  It only returns to the same groove. Begin each groove by its own row.
