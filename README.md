# threadchart

Prints a wall chart of where to close a lathe's half nuts, so that each pass follows the same
groove. It gives the safe marks of the indicator dial, exact carriage distances, and the marks for
each groove of a thread with several starts. If no mark works, it says to keep the drive engaged.
It can also plan a job: which gear to fit for each step, how long a wait, and how far to move back.

## Running it

Build it with `stet release -o out/threadchart`. Then describe the lathe, and list the threads:

    out/threadchart --drive 8tpi --gear 32 --marks 8 12tpi 13tpi 1.5mm 10tpi:2

The chart has these tables, with directions for the machinist under each:

    Thread            Gear  Safe marks              Carriage distance
    ------            ----  ----------              -----------------
    12 tpi            32    any mark                6.35 mm = 0.25 in
    13 tpi            32    1, 3, 5, 7              25.4 mm = 1 in
    1.5 mm            -     KEEP THE DRIVE ENGAGED  190.5 mm = 7.5 in
    10 tpi, 2 starts  32    1, 3, 5, 7              25.4 mm = 1 in

    Method          Groove  Safe marks or distance  Top slide
    ------          ------  ----------------------  ---------
    Marks, gear 32  1       1, 3, 5, 7              0 mm
                    2       2, 4, 6, 8              0 mm
    By carriage     1       0 mm                    0 mm
                    2       12.7 mm = 0.5 in        0 mm

| Argument | What it is |
|-|-|
| `--drive PITCH` | The drive screw's pitch, such as `6mm`, `8tpi`, `0.125in` or `1/8in`. |
| `--gear TEETH` | The teeth on the dial's gear, which meshes with the screw. Repeat it for each gear that can be fitted. The same teeth given again are ignored. |
| `--marks COUNT` | How many evenly spaced marks the dial has. Count every line, numbered or not. |
| `--names LIST` | Optional: what the marks are called, in the order that they come up. Otherwise they're counted from 1. |
| `--travel LENGTH` | Optional: the carriage's room, such as `300mm` or `12in`. A longer move is marked TOO FAR. |
| `--rpm COUNT` | Optional: the spindle's speed, a whole number, to give a job's waits in seconds too. It needs a step. |
| `--plan-only` | Optional: print the heading and the job's plan, without the chart's tables. Every thread has to be a step. |
| `THREAD...` | A pitch, from one groove to the next. `2mm:3` has three starts, and so a lead of 6 mm. `2mm:3@40mm` is also a step of a job. |

A metric lathe with three gears and lettered marks, saved for printing:

    out/threadchart --drive 6mm --gear 14 --gear 15 --gear 20 --marks 4 --names A,B,C,D 1.25mm 1.75mm 2mm:4 > chart.txt

## Planning a job

End a thread in `@LENGTH` to say how far the carriage goes in one pass. A length is typed as a pitch
is, in `mm` or `in` but never `tpi`. Such threads are the job's steps, in the order given. They're
charted as usual, and a plan follows the chart:

    out/threadchart --drive 6mm --gear 16 --gear 14 --marks 2 --rpm 120 2mm:2@40mm

    JOB PLAN: 1 step, 0 gear changes

    STEP 1: 2 mm, 2 starts
    Pass length   40 mm
    Gear          fit 14
    Longest wait  21 spindle turns (about 11 s)
    Move back     48 mm

    Groove  Safe marks  Top slide
    ------  ----------  ---------
    1       1           0 mm
    2       2           0 mm

    MOVE BACK: In place of the marks, and only with the spindle stopped.
      It only returns to the same groove. Begin each groove by its own row.

- **Gear** says `fit`, `keep` or `change to`. A step's candidates are the gears with a safe mark
  that leave the fewest of its grooves to the top slide. Among those, the plan has the fewest gear
  changes over the whole job, then the least sum of longest waits, and then the gear that you gave
  earlier. Fitting the first gear isn't a change.
- **Longest wait** is the most turns of the spindle from one of groove 1's safe marks to the next,
  with the carriage standing. `--rpm` adds the seconds, rounded up.
- **Move back** is the least multiple of the thread's carriage distance that covers the pass. It
  never reaches another groove, and the plan's last line says so if any step has several starts.
- Where no mark works, Gear and Longest wait are `-`, the fitted gear stays on, and the rows say
  KEEP THE DRIVE ENGAGED.

## Printing only the plan

When the chart is already on the wall, add `--plan-only` for a sheet to clip to the lathe:

    out/threadchart --drive 6mm --gear 14 --marks 2 --names A,B --plan-only 1.75mm@25mm

It prints the heading and then the plan, just as it would follow the chart. The first table, the
tables of grooves and most of their directions are left out. `--travel` and `--rpm` work as usual.
Every thread has to be a step, so that none goes missing. The first with no `@LENGTH` is refused.

These stay between the heading and the plan, since a part could be ruined without them:

- The MARK NUMBERS lines, if the dial has two or more marks and you give no `--names`.
- A line for each step with several starts, such as `LEAD OF 2 mm, 2 starts: 4 mm`. Set the gearbox
  to that lead.
- The chart's directions for TOO FAR, if any step's move back is longer than the travel.
- Its directions for the TOP SLIDE, if any step has a setting above zero.

## The carriage's travel

With `--travel`, a carriage distance or a move back that's longer is marked TOO FAR. Don't use it.
One that's exactly as long fits, and top slide settings are never marked. It needs no steps, but a
step whose pass is longer is refused. If you multiply a distance yourself, check that against the
Travel in the chart's heading.

## Naming the marks

The program can't know what is engraved on your dial unless you tell it. Without `--names` it counts
every line from 1, numbered or not, and if there are two or more, the chart says so below its
heading.

A common dial has eight lines, and every other one is engraved 1 to 4. Its engraved 2 is then the
chart's mark 3, which may lead into another groove. Name its lines, and the chart matches the dial:

    out/threadchart --drive 8tpi --gear 32 --marks 8 --names 1,1.5,2,2.5,3,3.5,4,4.5 10tpi:2

Names are refused if two differ only in case, width, spacing or form, or if one reads as "any mark",
as KEEP THE DRIVE ENGAGED or as two names. No punctuation mark, symbol or accent that stands by
itself gets either phrase through, though A and A´ are two names. That check has a limit: it accepts
names such as "any" and "all", and different characters that only resemble each other, such as ロ
and 口. The chart's heading lists the names, so look them over there.

## How far to trust it

The marks, distances and gears are proved right, as far as the text of each row. Reading the command
line and putting those rows on the page are only tested.

**Proved,** for every pitch, gear and count of marks and starts:

*Marks*

- A safe mark lets the half nuts close and puts the tool in its groove with exactly zero offset,
  however often the dial has gone round. Landing in another start's groove never counts.
- A thread's rows name all of each gear's safe marks, and no others. They say "any mark" when the
  dial has several marks and all are safe, and only then.
- A thread or a step says KEEP THE DRIVE ENGAGED when no gear has a safe mark, and only then.
- If a gear has a safe mark for any groove, you can begin groove 1 on the first mark.
- If a dial has two or more marks and no names, the MARK NUMBERS lines come right below the heading,
  with the count of marks. That holds for a plan by itself too.

*Distances*

- A thread's carriage distance is the shortest that returns to the same groove, and its multiples
  return there too.
- A carriage distance or a move back says TOO FAR when it's longer than the travel, and only then.
- Pitches, starts and lengths keep the values and units that you typed. An inch is exactly 25.4 mm.
- Distances, leads and top slide settings are written exactly. A figure marked "about" beside one is
  to the nearest 0.001 mm or 0.0001 in.

*Threads with several starts*

- The full chart has a table of grooves for each such thread, headed by its pitch and lead.
- Each method has a row for every groove, and following the row reaches that groove exactly. That
  includes the "No mark works" rows.
- A row advances the top slide as little as its method allows. Its carriage distance is the shortest
  in the direction that the grooves are numbered.

*Jobs*

- If there are steps, the chart ends with a plan that has each one under its number. A step's rows
  reach every groove exactly with its gear.
- A move back is the least multiple of the carriage distance that covers the whole pass, so it
  returns to the same groove. The plan ends by warning of that when a step has several starts, and
  only then.
- The gears are chosen as "Planning a job" says, so no choice among the candidates needs fewer
  changes. The Gear lines and the count of changes match that choice.
- A longest wait is exact in turns, and its seconds are rounded up.
- A plan by itself is the same text that ends the full chart, and its sheet gives the lead of each
  step with several starts.

*Directions*

- Just above a plan by itself come the TOO FAR directions if a move back is longer than the travel,
  and then the TOP SLIDE directions if a step needs the top slide.
- The full chart has the TOO FAR directions if you give a travel, and the TOP SLIDE directions if a
  thread has several starts.

The proofs cover the runs that finish, and rely on Stet's own libraries. src/reading.stet says how
they read the chart's text.

**Checked on every run:** if you give names, there's one for each mark, and none is "any mark" or
KEEP THE DRIVE ENGAGED, or has a comma. The proofs about the rows rely on that.

**Only tested:**

- Reading the command line: that valid arguments are accepted, that each is used for what it names,
  and that every thread and step is passed on, in order.
- That giving a gear again changes nothing.
- Refusing names that could be misread, a step that's longer than the travel, `--rpm` with no step,
  and `--plan-only` with a thread that isn't a step.
- That the limit on the marks times a thread's starts is 1,000,000. It's proved that no chart is
  begun above the program's limit, but not what that limit is.
- Putting the rows on the page, in every table: that each thread and step gets its own rows, that no
  row or line is lost, TOO FAR included, and that the cells line up under the right titles.
- That the tables of grooves, the LEAD OF lines and the steps come in order, with nothing added,
  such as directions that a plan by itself doesn't need.
- The heading, the other directions under the tables, and the wording of "any mark" and KEEP THE
  DRIVE ENGAGED.
- When a distance is also given in inches, or with a figure marked "about".
- That a chart which is cut short is reported.

test/read_chart.py follows 1,700 printed charts on a separate model lathe. Of those, 400 have two to
five threads and one to six gears, and most of the 400 have named marks. Another 200 try every count
of starts up to 100, and 500 try jobs and travels. It checks each plan against every choice of
candidates, and against the same job's `--plan-only` sheet.

The model has no backlash or wear, and hasn't been tried on a real lathe. Take a scratch pass when
you first use a chart. NOTES.md says what's assumed about the dial.
