CATCH THE SAME THREAD AGAIN

Drive screw  6 tpi
Dial         24 marks, evenly spaced
Dial gears   24 teeth

MARK NUMBERS: Pick one line on the dial as mark 1, and count every line as it
  comes up, numbered or not, to mark 24. The engraved numbers may differ.

Thread           Gear  Safe marks                 Carriage distance
------           ----  ----------                 -----------------
12 tpi           24    any mark                   4 7/30 mm (about 4.233)
                                                  = 1/6 in (about 0.1667)
9 tpi            24    1, 3, 5, 7, 9, 11, 13, 15  8 7/15 mm (about 8.467)
                       17, 19, 21, 23             = 1/3 in (about 0.3333)
6 tpi, 2 starts  24    1, 3, 5, 7, 9, 11, 13, 15  8 7/15 mm (about 8.467)
                       17, 19, 21, 23             = 1/3 in (about 0.3333)

MARKS: Fit the gear, and take the first pass on mark 1. Take each later pass
  on a safe mark. Don't shift any gear or lift the dial until the thread is cut.
KEEP THE DRIVE ENGAGED: No mark works. Leave the half nuts closed, back the
  tool out, and reverse the spindle to return.
CARRIAGE DISTANCE: Only with the spindle stopped. Open the half nuts, move the
  carriage this far or a multiple of it, and close them before you restart.

GROOVES OF 6 tpi, 2 starts
Pitch  4 7/30 mm (about 4.233) = 1/6 in (about 0.1667)
Lead   8 7/15 mm (about 8.467) = 1/3 in (about 0.3333)

Method          Groove  Safe marks or distance      Top slide
------          ------  ----------------------      ---------
Marks, gear 24  1       1, 3, 5, 7, 9, 11, 13, 15   0 mm
                        17, 19, 21, 23
                2       2, 4, 6, 8, 10, 12, 14, 16  0 mm
                        18, 20, 22, 24
By carriage     1       0 mm                        0 mm
                2       4 7/30 mm (about 4.233)     0 mm
                        = 1/6 in (about 0.1667)

GROOVES: Set the gearbox to the lead, and keep to one method for the part. Take
  every pass of a groove by its own row. The first table's marks are groove 1's.
TOP SLIDE: Set it parallel to the bed, and zero it on groove 1. Advance it
  the way that the carriage goes when moving it brings up the marks in order.
BY CARRIAGE: Only with the spindle stopped. Distances run that same way from
  groove 1. To go between two other grooves, move by their difference.
