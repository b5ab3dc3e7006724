CATCH THE SAME THREAD AGAIN

Drive screw  6 mm
Dial         2 marks, evenly spaced: anyーmark, B
Dial gears   14 teeth

Thread  Gear  Safe marks  Carriage distance
------  ----  ----------  -----------------
4 mm    14    anyーmark   12 mm

MARKS: Fit the gear, and take the first pass on mark anyーmark. Take each later pass
  on a safe mark. Don't shift any gear or lift the dial until the thread is cut.
KEEP THE DRIVE ENGAGED: No mark works. Leave the half nuts closed, back the
  tool out, and reverse the spindle to return.
CARRIAGE DISTANCE: Only with the spindle stopped. Open the half nuts, move the
  carriage this far or a multiple of it, and close them before you restart.
