# threadchart

threadchart is a command for people who cut screw threads on a lathe. A thread is cut in many
passes, and a pass that starts at the wrong moment ruins the part. You describe your lathe and the
threads that you want, and it prints a wall chart of where each pass can safely begin. It can also
plan a job of several threads.

The chart uses these words:

- The **drive screw** pulls the **carriage**, which holds the tool, along the part. The **half
  nuts** are the clamp that joins the carriage to the screw. You close them to begin a pass, and
  open them to end it.
- The **dial** turns with the drive screw, by a **gear** that meshes with it. Its **marks** tell you
  when to close the half nuts.
- A **groove** is one spiral cut in the part, and every pass has to follow it exactly.
- A thread with several **starts** has that many grooves side by side. Its **pitch** is the distance
  from one groove to the next, and its **lead** is how far one groove advances in a turn. So a pitch
  of 2 mm with three starts has a lead of 6 mm.
- The **top slide** is a small slide on the carriage that can move the tool over to another groove.

## Printing a chart

Build the command, and then run it. This lathe has a drive screw of 8 threads per inch (tpi), and a
dial with 8 marks and a gear of 32 teeth. Three threads are wanted:

    stet release -o out/threadchart
    out/threadchart --drive 8tpi --gear 32 --marks 8 12tpi 13tpi 1.5mm

This is all that it prints:

    CATCH THE SAME THREAD AGAIN

    Drive screw  8 tpi
    Dial         8 marks, evenly spaced
    Dial gears   32 teeth

    MARK NUMBERS: Pick one line on the dial as mark 1, and count every line as it
      comes up, numbered or not, to mark 8. The engraved numbers may differ.

    Thread  Gear  Safe marks              Carriage distance
    ------  ----  ----------              -----------------
    12 tpi  32    any mark                6.35 mm = 0.25 in
    13 tpi  32    1, 3, 5, 7              25.4 mm = 1 in
    1.5 mm  -     KEEP THE DRIVE ENGAGED  190.5 mm = 7.5 in

    MARKS: Fit the gear, and take the first pass on mark 1. Take each later pass
      on a safe mark. Don't shift any gear or lift the dial until the thread is cut.
    KEEP THE DRIVE ENGAGED: No mark works. Leave the half nuts closed, back the
      tool out, and reverse the spindle to return.
    CARRIAGE DISTANCE: Only with the spindle stopped. Open the half nuts, move the
      carriage this far or a multiple of it, and close them before you restart.

So for 13 tpi, take the first pass on mark 1, and each later one on mark 1, 3, 5 or 7. No mark works
for 1.5 mm, so the half nuts have to stay closed while the spindle turns. A carriage distance needs
no dial, since it's a move with the spindle stopped, and so every thread has one.

A thread with several starts also gets a table of its grooves. For each gear that works, and for
moving the carriage by hand, it says where to close the half nuts for each groove and how far to
advance the top slide. This saves such a chart for printing, on a metric lathe with three gears:

    out/threadchart --drive 6mm --gear 14 --gear 15 --gear 20 --marks 4 --names A,B,C,D 1.25mm 1.75mm 2mm:4 > chart.txt

| Argument | What it is |
|-|-|
| `--drive PITCH` | The drive screw's pitch, such as `6mm`, `8tpi`, `0.125in` or `1/8in`. |
| `--gear TEETH` | The teeth on the dial's gear, which meshes with the screw. Repeat it for each gear that can be fitted. The same teeth given again are ignored. |
| `--marks COUNT` | How many evenly spaced marks the dial has. Count every line, numbered or not. |
| `--names LIST` | Optional: what the marks are called, in the order that they come up. Otherwise they're counted from 1. |
| `--travel LENGTH` | Optional: the carriage's room, such as `300mm` or `12in`. A longer move is marked TOO FAR. |
| `--rpm COUNT` | Optional: the spindle's speed, a whole number, to give a job's waits in seconds too. It needs a step. |
| `--plan-only` | Optional: print the heading and the job's plan, without the chart's tables. Every thread has to be a step. |
| `THREAD...` | A pitch, from one groove to the next. `2mm:3` has three starts, and so a lead of 6 mm. `2mm:3@40mm` is also a step of a job. |

A pitch always needs its unit. The marks times a thread's starts may be 1,000,000 at most.

## Before you cut

- **Give the true pitch.** A distance is only exact if the gearbox cuts exactly the pitch that you
  typed. With 37 and 47 teeth in place of 100 and 127, 1.5 mm is really `111/1880in`. On an 8 tpi
  drive, its distance is 352.425 mm and not 190.5 mm.
- **Check a multiple against the travel.** The chart only checks the distances that it prints. If
  you multiply a distance yourself, check that against the Travel in the chart's heading.
- **Look for TOO FAR in the first table too.** Every By carriage row may fit the travel while the
  return to the same groove is TOO FAR, which only the first table says. That happens with
  `--drive 6mm --gear 20 --marks 4 --travel 20mm 2mm:4`.
- **Take a scratch pass when you first use a chart.** The program knows nothing of backlash or wear,
  and hasn't been tried on a real lathe. NOTES.md says what it assumes about the dial.

## Planning a job

End a thread in `@LENGTH` to say how far the carriage goes in one pass. A length is typed as a pitch
is, in `mm` or `in` but never `tpi`. Such threads are the job's steps, in the order given. They're
charted as usual, and a plan follows the chart. When the chart is already on the wall, add
`--plan-only` for a sheet to clip to the lathe:

    out/threadchart --drive 6mm --gear 16 --gear 14 --marks 2 --names A,B --rpm 120 --plan-only 2mm:2@40mm

This is the whole sheet:

    CATCH THE SAME THREAD AGAIN

    Drive screw  6 mm
    Dial         2 marks, evenly spaced: A, B
    Dial gears   16, 14 teeth

    LEAD OF 2 mm, 2 starts: 4 mm

    JOB PLAN: 1 step, 0 gear changes

    STEP 1: 2 mm, 2 starts
    Pass length   40 mm
    Gear          fit 14
    Longest wait  21 spindle turns (about 11 s)
    Move back     48 mm

    Groove  Safe marks  Top slide
    ------  ----------  ---------
    1       A           0 mm
    2       B           0 mm

    MOVE BACK: In place of the marks, and only with the spindle stopped.
      It only returns to the same groove. Begin each groove by its own row.

- **Gear** says `fit`, `keep` or `change to`. A step's candidates are the gears with a safe mark
  that leave the fewest of its grooves to the top slide. Among those, the plan has the fewest gear
  changes over the whole job, then the least sum of longest waits, and then the gear that you gave
  earlier. Fitting the first gear isn't a change.
- **Longest wait** is the most turns of the spindle from one of groove 1's safe marks to the next,
  with the carriage standing. `--rpm` adds the seconds, rounded up.
- **Move back** is the least multiple of the thread's carriage distance that covers the pass. It
  never reaches another groove, and the plan's last line says so if any step has several starts.
- Where no mark works, Gear and Longest wait are `-`, the fitted gear stays on, and the rows say
  KEEP THE DRIVE ENGAGED.

### The plan by itself

With `--plan-only`, the plan is just as it would follow the chart. The first table, the tables of
grooves and most of their directions are left out. `--travel` and `--rpm` work as usual. Every
thread has to be a step, so that none goes missing. The first with no `@LENGTH` is refused by name.

These stay between the heading and the plan, since a part could be ruined without them:

- The MARK NUMBERS lines, if the dial has two or more marks and you give no `--names`.
- A line for each step with several starts, such as `LEAD OF 2 mm, 2 starts: 4 mm`. Set the gearbox
  to that lead.
- The chart's directions for TOO FAR, if any step's move back is longer than the travel.
- Its directions for the TOP SLIDE, if any step has a setting above zero.

## The carriage's travel

With `--travel`, a carriage distance or a move back that's longer is marked TOO FAR. Don't use it.
One that's exactly as long fits, and top slide settings are never marked. It needs no steps, but a
step whose pass is longer is refused.

## Naming the marks

The program can't know what is engraved on your dial unless you tell it. Without `--names` it counts
every line from 1, numbered or not, and if there are two or more, the chart says so below its
heading.

A common dial has eight lines, and every other one is engraved 1 to 4. Its engraved 2 is then the
chart's mark 3, which may lead into another groove. Name its lines, and the chart matches the dial:

    out/threadchart --drive 8tpi --gear 32 --marks 8 --names 1,1.5,2,2.5,3,3.5,4,4.5 10tpi:2

Names are refused if two differ only in case, width, spacing or form, or if one reads as "any mark",
as KEEP THE DRIVE ENGAGED or as two names. No punctuation mark, symbol or accent that stands by
itself gets either phrase through, though A and A´ are two names. That check has a limit: it accepts
names such as "any", "all" and TOO FAR, and different characters that only resemble each other, such
as ロ and 口, or a dash and the ー in anyーmark. The chart's heading lists the names, so look them
over there.

## How far to trust it

The marks, distances and gears are proved right, as far as the text of each row. Reading the command
line and putting those rows on the page are only tested.

**These are proved,** for every pitch, gear and count of marks and starts.

*Marks*

- A safe mark lets the half nuts close and puts the tool in its groove with exactly zero offset,
  however often the dial has gone round. Landing in another start's groove never counts.
- A thread's rows name all of each gear's safe marks, and no others. They say "any mark" when the
  dial has several marks and all are safe, and only then.
- A thread or a step says KEEP THE DRIVE ENGAGED when no gear has a safe mark, and only then.
- If a gear has a safe mark for any groove, you can begin groove 1 on the first mark.
- If a dial has two or more marks and no names, the MARK NUMBERS lines come right below the heading,
  with the count of marks. That holds for a plan by itself too.

*Distances*

- A thread's carriage distance is the shortest that returns to the same groove, and its multiples
  return there too.
- A carriage distance or a move back says TOO FAR when it's longer than the travel, and only then.
- Pitches, starts and lengths keep the values and units that you typed. An inch is exactly 25.4 mm.
- Distances, leads and top slide settings are written exactly. A figure marked "about" beside one is
  to the nearest 0.001 mm or 0.0001 in.

*Threads with several starts*

- The full chart has a table of grooves for each such thread, headed by its pitch and lead.
- Each method has a row for every groove, and following the row reaches that groove exactly. That
  includes the "No mark works" rows.
- A row advances the top slide as little as its method allows. Its carriage distance is the shortest
  in the direction that the grooves are numbered.

*Jobs*

- If there are steps, the chart ends with a plan that has each one under its number. A step's rows
  reach every groove exactly with its gear.
- A move back is the least multiple of the carriage distance that covers the whole pass, so it
  returns to the same groove. The plan ends by warning of that when a step has several starts, and
  only then.
- The gears are chosen as "Planning a job" says, so no choice among the candidates needs fewer
  changes. The Gear lines and the count of changes match that choice.
- A longest wait is exact in turns, and its seconds are rounded up.
- A plan by itself is the same text that ends the full chart, and its sheet gives the lead of each
  step with several starts.

*Directions*

- Just above a plan by itself come the TOO FAR directions if a move back is longer than the travel,
  and then the TOP SLIDE directions if a step needs the top slide.
- The full chart has the TOO FAR directions if you give a travel, and the TOP SLIDE directions if a
  thread has several starts.

The proofs cover the runs that finish, and rely on Stet's own libraries. src/reading.stet says how
they read the chart's text.

**This is checked on every run.** If you give names, there's one for each mark, and none is "any
mark" or KEEP THE DRIVE ENGAGED, or has a comma. The proofs about the rows rely on that.

**These are only tested:**

- Reading the command line: that valid arguments are accepted, that each is used for what it names,
  and that every thread and step is passed on, in order.
- That giving a gear again changes nothing.
- Refusing names that could be misread, a step that's longer than the travel, `--rpm` with no step,
  and `--plan-only` with a thread that isn't a step.
- That the limit on the marks times a thread's starts is 1,000,000. It's proved that no chart is
  begun above the program's limit, but not what that limit is.
- Putting the rows on the page, in every table: that each thread and step gets its own rows, that no
  row or line is lost, TOO FAR included, and that the cells line up under the right titles.
- That the tables of grooves, the LEAD OF lines and the steps come in order, with nothing added,
  such as directions that a plan by itself doesn't need.
- The heading, the other directions under the tables, and the wording of "any mark" and KEEP THE
  DRIVE ENGAGED.
- When a distance is also given in inches, or with a figure marked "about".
- That a chart which is cut short is reported.

test/read_chart.py follows 1,700 printed charts on a separate model lathe. Of those, 400 have two to
five threads and one to six gears, and most of the 400 have named marks. Another 200 try every count
of starts up to 100, and 500 try jobs and travels. It checks each plan against every choice of
candidates, and against the same job's `--plan-only` sheet.

## Changing the program

The gate is `stet prove --thorough`, and then `stet test --thorough --scripts`. NOTES.md has the
rules that must always hold. In the code, a *cut* is one thread on one lathe, a *job* is a list of
steps, the *choices* are the gears that are chosen for them, and the *plan* is the printed text.

| In src/ | What these files do |
|-|-|
| main, lathe, pitch, mark_names | They read the command line, and refuse its mistakes. |
| cut, dial, carriage, route, gearing | They work out the marks, the distances and the choices. |
| chart, job_plan, plan_sheet | They word the full chart, the plan and the plan by itself. |
| heading, cells, grooves, directions, layout | They have the text and the tables that those share. |
| fraction, multiples | They do exact arithmetic. |
| reading, proofs/ | They say what the printed text means, and help to prove it. |

The spec functions, the wording in src/reading.stet and the tests' models repeat the code on
purpose. Keep them apart from what they check, or one slip would change both.
