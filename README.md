# threadchart

Prints a wall chart of where to close a lathe's half nuts, so that each pass follows the same
groove. It gives the safe marks of the indicator dial, exact carriage distances, and the marks for
each groove of a thread with several starts. If no mark works, it says to keep the drive engaged.

## Running it

Build it with `stet release -o out/threadchart`. Then describe the lathe, and list the threads:

    out/threadchart --drive 8tpi --gear 32 --marks 8 12tpi 13tpi 1.5mm 10tpi:2

The chart has these tables, with directions for the machinist under each:

    Thread            Gear  Safe marks              Carriage distance
    ------            ----  ----------              -----------------
    12 tpi            32    any mark                6.35 mm = 0.25 in
    13 tpi            32    1, 3, 5, 7              25.4 mm = 1 in
    1.5 mm            -     KEEP THE DRIVE ENGAGED  190.5 mm = 7.5 in
    10 tpi, 2 starts  32    1, 3, 5, 7              25.4 mm = 1 in

    Method          Groove  Safe marks or distance  Top slide
    ------          ------  ----------------------  ---------
    Marks, gear 32  1       1, 3, 5, 7              0 mm
                    2       2, 4, 6, 8              0 mm
    By carriage     1       0 mm                    0 mm
                    2       12.7 mm = 0.5 in        0 mm

| Argument | What it is |
|-|-|
| `--drive PITCH` | The drive screw's pitch, such as `6mm`, `8tpi`, `0.125in` or `1/8in`. |
| `--gear TEETH` | The teeth on the dial's gear, which meshes with the screw. Repeat it for each gear that can be fitted. |
| `--marks COUNT` | How many evenly spaced marks the dial has, numbered or not. |
| `--names LIST` | Optional: what the marks are called, in the order that they come up. Otherwise they're counted from 1. |
| `THREAD...` | A pitch, from one groove to the next. `2mm:3` has three starts, and so a lead of 6 mm. |

A metric lathe with three gears and lettered marks, saved for printing:

    out/threadchart --drive 6mm --gear 14 --gear 15 --gear 20 --marks 4 --names A,B,C,D 1.25mm 1.75mm 2mm:4 > chart.txt

## How far to trust it

**Proved,** for every pitch, gear and count of marks and starts:

- A mark is found safe for a groove just when the half nuts close on it and the tool lands in that
  groove with exactly zero offset, on every turn of the dial. So no unsafe mark is found, and no
  safe one is missed.
- Two passes on marks that are found safe for one groove are a whole number of leads apart.
- If any mark is safe for the first groove, every groove gets marks and a top slide setting that
  reach it exactly.
- Inches and threads per inch convert at exactly 25.4 mm to the inch.

**Checked on every run:** each carriage distance goes through the proved test of where the tool
lands, and the program stops rather than print one that misses.

**Only tested:** reading the arguments, that a carriage distance is the shortest, and turning the
answers into the printed chart, including its lengths, the marks' names and the rows that say to
keep the drive engaged. test/read_chart.py follows 600 printed charts on a separate model lathe.

The model has no backlash or wear, and hasn't been tried on a real lathe. Take a scratch pass when
you first use a chart. NOTES.md says what's assumed about the dial.
