CATCH THE SAME THREAD AGAIN

Drive screw  8 tpi
Dial         8 marks, evenly spaced
Dial gears   32, 16 teeth

MARK NUMBERS: Pick one line on the dial as mark 1, and count every line as it
  comes up, numbered or not, to mark 8. The engraved numbers may differ.

Thread            Gear  Safe marks  Carriage distance
------            ----  ----------  -----------------
10 tpi, 2 starts  32    1, 3, 5, 7  25.4 mm = 1 in
                  16    1, 5
13 tpi            32    1, 3, 5, 7  25.4 mm = 1 in
                  16    1, 5

MARKS: Fit the gear, and take the first pass on mark 1. Take each later pass
  on a safe mark. Don't shift any gear or lift the dial until the thread is cut.
KEEP THE DRIVE ENGAGED: No mark works. Leave the half nuts closed, back the
  tool out, and reverse the spindle to return.
CARRIAGE DISTANCE: Only with the spindle stopped. Open the half nuts, move the
  carriage this far or a multiple of it, and close them before you restart.

GROOVES OF 10 tpi, 2 starts
Pitch  2.54 mm = 0.1 in
Lead   5.08 mm = 0.2 in

Method          Groove  Safe marks or distance  Top slide
------          ------  ----------------------  ---------
Marks, gear 32  1       1, 3, 5, 7              0 mm
                2       2, 4, 6, 8              0 mm
Marks, gear 16  1       1, 5                    0 mm
                2       3, 7                    0 mm
By carriage     1       0 mm                    0 mm
                2       12.7 mm = 0.5 in        0 mm

GROOVES: Set the gearbox to the lead, and keep to one method for the part. Take
  every pass of a groove by its own row. The first table's marks are groove 1's.
TOP SLIDE: Set it parallel to the bed, and zero it on groove 1. Advance it
  the way that the carriage goes when moving it brings up the marks in order.
BY CARRIAGE: Only with the spindle stopped. Distances run that same way from
  groove 1. To go between two other grooves, move by their difference.

JOB PLAN: 1 step, 0 gear changes

STEP 1: 13 tpi
Pass length   1 in
Gear          fit 32
Longest wait  13 spindle turns
Move back     25.4 mm = 1 in

Groove  Safe marks  Top slide
------  ----------  ---------
1       1, 3, 5, 7  0 mm

MOVE BACK: In place of the marks, and only with the spindle stopped.
