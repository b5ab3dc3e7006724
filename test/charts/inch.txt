CATCH THE SAME THREAD AGAIN

Drive screw  8 tpi
Dial         8 marks, evenly spaced
Dial gears   32, 40 teeth

Thread    Gear  Safe marks
------    ----  ----------
12 tpi    32    any mark
          40    1, 3, 5, 7
13 tpi    32    1, 3, 5, 7
          40    1
11.5 tpi  32    1, 5
1 mm      40    1
1.5 mm    -     KEEP THE DRIVE ENGAGED

MARKS: Fit the gear, and take the first pass on mark 1. Take each later pass
  on a safe mark. Don't shift any gear or lift the dial until the part is done.
KEEP THE DRIVE ENGAGED: No mark works. Leave the half nuts closed, back the
  tool out, and reverse the spindle to return.
