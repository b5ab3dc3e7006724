CATCH THE SAME THREAD AGAIN

Drive screw  6 mm
Dial         12 marks, evenly spaced
Dial gears   12 teeth
Travel       100 mm

MARK NUMBERS: Pick one line on the dial as mark 1, and count every line as it
  comes up, numbered or not, to mark 12. The engraved numbers may differ.

Thread             Gear  Safe marks              Carriage distance
------             ----  ----------              -----------------
1.75 mm, 2 starts  -     KEEP THE DRIVE ENGAGED  42 mm
6 mm               12    any mark                6 mm
3 mm, 4 starts     12    1, 3, 5, 7, 9, 11       12 mm

MARKS: Fit the gear, and take the first pass on mark 1. Take each later pass
  on a safe mark. Don't shift any gear or lift the dial until the thread is cut.
KEEP THE DRIVE ENGAGED: No mark works. Leave the half nuts closed, back the
  tool out, and reverse the spindle to return.
CARRIAGE DISTANCE: Only with the spindle stopped. Open the half nuts, move the
  carriage this far or a multiple of it, and close them before you restart.
TOO FAR: The carriage has no room for this move. Don't use it.

GROOVES OF 1.75 mm, 2 starts
Pitch  1.75 mm
Lead   3.5 mm

Method         Groove  Safe marks or distance  Top slide
------         ------  ----------------------  ---------
No mark works  1       KEEP THE DRIVE ENGAGED  0 mm
               2       KEEP THE DRIVE ENGAGED  1.75 mm
By carriage    1       0 mm                    0 mm
               2       0 mm                    1.75 mm

GROOVES OF 3 mm, 4 starts
Pitch  3 mm
Lead   12 mm

Method          Groove  Safe marks or distance  Top slide
------          ------  ----------------------  ---------
Marks, gear 12  1       1, 3, 5, 7, 9, 11       0 mm
                2       1, 3, 5, 7, 9, 11       3 mm
                3       2, 4, 6, 8, 10, 12      0 mm
                4       2, 4, 6, 8, 10, 12      3 mm
By carriage     1       0 mm                    0 mm
                2       0 mm                    3 mm
                3       6 mm                    0 mm
                4       6 mm                    3 mm

GROOVES: Set the gearbox to the lead, and keep to one method for the part. Take
  every pass of a groove by its own row. The first table's marks are groove 1's.
TOP SLIDE: Set it parallel to the bed, and zero it on groove 1. Advance it
  the way that the carriage goes when moving it brings up the marks in order.
BY CARRIAGE: Only with the spindle stopped. Distances run that same way from
  groove 1. To go between two other grooves, move by their difference.

JOB PLAN: 3 steps, 0 gear changes

STEP 1: 1.75 mm, 2 starts
Pass length   90 mm
Gear          -
Longest wait  -
Move back     126 mm TOO FAR

Groove  Safe marks              Top slide
------  ----------              ---------
1       KEEP THE DRIVE ENGAGED  0 mm
2       KEEP THE DRIVE ENGAGED  1.75 mm

STEP 2: 6 mm
Pass length   0.5 in
Gear          fit 12
Longest wait  1 spindle turn
Move back     18 mm

Groove  Safe marks  Top slide
------  ----------  ---------
1       any mark    0 mm

STEP 3: 3 mm, 4 starts
Pass length   96 mm
Gear          keep 12
Longest wait  1 spindle turn
Move back     96 mm

Groove  Safe marks          Top slide
------  ----------          ---------
1       1, 3, 5, 7, 9, 11   0 mm
2       1, 3, 5, 7, 9, 11   3 mm
3       2, 4, 6, 8, 10, 12  0 mm
4       2, 4, 6, 8, 10, 12  3 mm

MOVE BACK: In place of the marks, and only with the spindle stopped.
  It only returns to the same groove. Begin each groove by its own row.
