CATCH THE SAME THREAD AGAIN

Drive screw  8 tpi
Dial         8 marks, evenly spaced
Dial gears   32 teeth

MARK NUMBERS: Pick one line on the dial as mark 1, and count every line as it
  comes up, numbered or not, to mark 8. The engraved numbers may differ.

Thread       Gear  Safe marks              Carriage distance
------       ----  ----------              -----------------
1.5 mm       -     KEEP THE DRIVE ENGAGED  190.5 mm = 7.5 in
111/1880 in  -     KEEP THE DRIVE ENGAGED  352.425 mm = 13.875 in

MARKS: Fit the gear, and take the first pass on mark 1. Take each later pass
  on a safe mark. Don't shift any gear or lift the dial until the thread is cut.
KEEP THE DRIVE ENGAGED: No mark works. Leave the half nuts closed, back the
  tool out, and reverse the spindle to return.
CARRIAGE DISTANCE: Only with the spindle stopped. Open the half nuts, move the
  carriage this far or a multiple of it, and close them before you restart.
