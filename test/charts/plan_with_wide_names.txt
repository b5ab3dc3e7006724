CATCH THE SAME THREAD AGAIN

Drive screw  6 mm
Dial         4 marks, evenly spaced: イ, ロ, ハ, ニ
Dial gears   20 teeth

Thread          Gear  Safe marks  Carriage distance
------          ----  ----------  -----------------
1.25 mm         20    any mark    30 mm
2 mm, 4 starts  20    イ          24 mm

MARKS: Fit the gear, and take the first pass on mark イ. Take each later pass
  on a safe mark. Don't shift any gear or lift the dial until the thread is cut.
KEEP THE DRIVE ENGAGED: No mark works. Leave the half nuts closed, back the
  tool out, and reverse the spindle to return.
CARRIAGE DISTANCE: Only with the spindle stopped. Open the half nuts, move the
  carriage this far or a multiple of it, and close them before you restart.

GROOVES OF 2 mm, 4 starts
Pitch  2 mm
Lead   8 mm

Method          Groove  Safe marks or distance  Top slide
------          ------  ----------------------  ---------
Marks, gear 20  1       イ                      0 mm
                2       ニ                      0 mm
                3       ハ                      0 mm
                4       ロ                      0 mm
By carriage     1       0 mm                    0 mm
                2       18 mm                   0 mm
                3       12 mm                   0 mm
                4       6 mm                    0 mm

GROOVES: Set the gearbox to the lead, and keep to one method for the part. Take
  every pass of a groove by its own row. The first table's marks are groove 1's.
TOP SLIDE: Set it parallel to the bed, and zero it on groove 1. Advance it
  the way that the carriage goes when moving it brings up the marks in order.
BY CARRIAGE: Only with the spindle stopped. Distances run that same way from
  groove 1. To go between two other grooves, move by their difference.

JOB PLAN: 1 step, 0 gear changes

STEP 1: 2 mm, 4 starts
Pass length   30 mm
Gear          fit 20
Longest wait  15 spindle turns
Move back     48 mm

Groove  Safe marks  Top slide
------  ----------  ---------
1       イ          0 mm
2       ニ          0 mm
3       ハ          0 mm
4       ロ          0 mm

MOVE BACK: In place of the marks, and only with the spindle stopped.
  It only returns to the same groove. Begin each groove by its own row.
