CATCH THE SAME THREAD AGAIN

Drive screw  6 mm
Dial         4 marks, evenly spaced
Dial gears   20 teeth
Travel       20 mm

MARK NUMBERS: Pick one line on the dial as mark 1, and count every line as it
  comes up, numbered or not, to mark 4. The engraved numbers may differ.

Thread          Gear  Safe marks  Carriage distance
------          ----  ----------  -----------------
2 mm, 4 starts  20    1           24 mm
                                  TOO FAR

MARKS: Fit the gear, and take the first pass on mark 1. Take each later pass
  on a safe mark. Don't shift any gear or lift the dial until the thread is cut.
KEEP THE DRIVE ENGAGED: No mark works. Leave the half nuts closed, back the
  tool out, and reverse the spindle to return.
CARRIAGE DISTANCE: Only with the spindle stopped. Open the half nuts, move the
  carriage this far or a multiple of it, and close them before you restart.
TOO FAR: The carriage has no room for this move. Don't use it.

GROOVES OF 2 mm, 4 starts
Pitch  2 mm
Lead   8 mm

Method          Groove  Safe marks or distance  Top slide
------          ------  ----------------------  ---------
Marks, gear 20  1       1                       0 mm
                2       4                       0 mm
                3       3                       0 mm
                4       2                       0 mm
By carriage     1       0 mm                    0 mm
                2       18 mm                   0 mm
                3       12 mm                   0 mm
                4       6 mm                    0 mm

GROOVES: Set the gearbox to the lead, and keep to one method for the part. Take
  every pass of a groove by its own row. The first table's marks are groove 1's.
TOP SLIDE: Set it parallel to the bed, and zero it on groove 1. Advance it
  the way that the carriage goes when moving it brings up the marks in order.
BY CARRIAGE: Only with the spindle stopped. Distances run that same way from
  groove 1. To go between two other grooves, move by their difference.
