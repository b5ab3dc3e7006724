CATCH THE SAME THREAD AGAIN

Drive screw  8 tpi
Dial         8 marks, evenly spaced
Dial gears   32 teeth
Travel       7.5 in

MARK NUMBERS: Pick one line on the dial as mark 1, and count every line as it
  comes up, numbered or not, to mark 8. The engraved numbers may differ.

Thread            Gear  Safe marks              Carriage distance
------            ----  ----------              -----------------
1.5 mm            -     KEEP THE DRIVE ENGAGED  190.5 mm = 7.5 in
1.5 mm, 3 starts  -     KEEP THE DRIVE ENGAGED  571.5 mm = 22.5 in
                                                TOO FAR

MARKS: Fit the gear, and take the first pass on mark 1. Take each later pass
  on a safe mark. Don't shift any gear or lift the dial until the thread is cut.
KEEP THE DRIVE ENGAGED: No mark works. Leave the half nuts closed, back the
  tool out, and reverse the spindle to return.
CARRIAGE DISTANCE: Only with the spindle stopped. Open the half nuts, move the
  carriage this far or a multiple of it, and close them before you restart.
TOO FAR: The carriage has no room for this move. Don't use it.

GROOVES OF 1.5 mm, 3 starts
Pitch  1.5 mm = 15/254 in (about 0.0591)
Lead   4.5 mm = 45/254 in (about 0.1772)

Method         Groove  Safe marks or distance  Top slide
------         ------  ----------------------  ---------
No mark works  1       KEEP THE DRIVE ENGAGED  0 mm
               2       KEEP THE DRIVE ENGAGED  1.5 mm
                                               = 15/254 in (about 0.0591)
               3       KEEP THE DRIVE ENGAGED  3 mm
                                               = 15/127 in (about 0.1181)
By carriage    1       0 mm                    0 mm
               2       190.5 mm = 7.5 in       0 mm
               3       381 mm = 15 in          0 mm
                       TOO FAR

GROOVES: Set the gearbox to the lead, and keep to one method for the part. Take
  every pass of a groove by its own row. The first table's marks are groove 1's.
TOP SLIDE: Set it parallel to the bed, and zero it on groove 1. Advance it
  the way that the carriage goes when moving it brings up the marks in order.
BY CARRIAGE: Only with the spindle stopped. Distances run that same way from
  groove 1. To go between two other grooves, move by their difference.
