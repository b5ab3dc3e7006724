CATCH THE SAME THREAD AGAIN

Drive screw  4 tpi
Dial         8 marks, evenly spaced
Dial gears   16 teeth

MARK NUMBERS: Pick one line on the dial as mark 1, and count every line as it
  comes up, numbered or not, to mark 8. The engraved numbers may differ.

Thread            Gear  Safe marks  Carriage distance
------            ----  ----------  -----------------
16 tpi, 8 starts  16    any mark    12.7 mm = 0.5 in

MARKS: Fit the gear, and take the first pass on mark 1. Take each later pass
  on a safe mark. Don't shift any gear or lift the dial until the thread is cut.
KEEP THE DRIVE ENGAGED: No mark works. Leave the half nuts closed, back the
  tool out, and reverse the spindle to return.
CARRIAGE DISTANCE: Only with the spindle stopped. Open the half nuts, move the
  carriage this far or a multiple of it, and close them before you restart.

GROOVES OF 16 tpi, 8 starts
Pitch  1.5875 mm = 0.0625 in
Lead   12.7 mm = 0.5 in

Method          Groove  Safe marks or distance  Top slide
------          ------  ----------------------  ---------
Marks, gear 16  1       any mark                0 mm
                2       any mark                1.5875 mm = 0.0625 in
                3       any mark                3.175 mm = 0.125 in
                4       any mark                4.7625 mm = 0.1875 in
                5       any mark                6.35 mm = 0.25 in
                6       any mark                7.9375 mm = 0.3125 in
                7       any mark                9.525 mm = 0.375 in
                8       any mark                11.1125 mm = 0.4375 in
By carriage     1       0 mm                    0 mm
                2       0 mm                    1.5875 mm = 0.0625 in
                3       0 mm                    3.175 mm = 0.125 in
                4       0 mm                    4.7625 mm = 0.1875 in
                5       6.35 mm = 0.25 in       0 mm
                6       6.35 mm = 0.25 in       1.5875 mm = 0.0625 in
                7       6.35 mm = 0.25 in       3.175 mm = 0.125 in
                8       6.35 mm = 0.25 in       4.7625 mm = 0.1875 in

GROOVES: Set the gearbox to the lead, and keep to one method for the part. Take
  every pass of a groove by its own row. The first table's marks are groove 1's.
TOP SLIDE: Set it parallel to the bed, and zero it on groove 1. Advance it
  the way that the carriage goes when moving it brings up the marks in order.
BY CARRIAGE: Only with the spindle stopped. Distances run that same way from
  groove 1. To go between two other grooves, move by their difference.
