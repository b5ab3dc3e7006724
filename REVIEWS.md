# Reviews

## 2027-01-08, at 015b115: no bug found

### What was tried
- 3,000 random jobs on a separate model in exact fractions, on metric, inch and mixed lathes. Every
  mark, distance, top slide setting, lead, gear, wait, move back and TOO FAR agreed, including
  repeated gears and moves exactly as long as the travel. Each `--plan-only` plan was its chart's.
- About 90 odd arguments: mixed numbers, full-width digits, counts past 64 bits, repeated options,
  a travel of `1in` with a pass of `25.4mm`, and Japanese, long and look-alike names. Each was read
  as typed, or refused with exit code 2 and no chart.
- A full disk and a closed pipe are reported, with exit code 1. A slow reader gets the whole chart.
- A step with a million starts takes up to 7 s and 1.5 GB, and one with a million marks under 1 s.
  A job of 5,000 steps with 12 gears takes about 2 s.

### For the owner to decide
Each of these is as the tickets ask, but could mislead a machinist. The worst is first. The examples
all begin with `--drive 6mm --gear 14 --marks 2`.

1. **A move back can't replace the marks between grooves.** `--names A,B --plan-only 2mm:2@40mm`
   gives groove 1 by mark A and groove 2 by mark B, both with the top slide at 0 mm. It offers 48 mm
   "in place of the marks", but that only ever returns to the same groove. The 6 mm that reaches
   groove 2 is in the full chart alone. Should the MOVE BACK line say "within one groove"?
2. **The plan by itself may need directions that aren't on the wall.**
   `--travel 300mm --plan-only 1mm:2@20mm 13tpi@20mm` has a top slide setting of 1 mm and a TOO FAR,
   and explains neither. Nor does a wall chart for `1mm 13tpi`. A top slide that's left at an angle
   puts groove 2 in the wrong place. Should the sheet keep the directions that it uses?
3. **"Keep to one method for the part" disagrees with a plan that changes gears.**
   `--gear 15 1.75mm:2@20mm 1.25mm:2@20mm` says so under GROOVES, where each gear is a method, and
   then says "change to 15". Should it say "for the thread", in line with MARKS?
4. **A multiple of a carriage distance isn't checked against the travel.** `--travel 50mm 1.75mm`
   gives 42 mm "or a multiple of it", though 84 mm doesn't fit. README.md warns of that, and the
   chart doesn't. A step's move back is checked.
5. **Some accepted names can be misread,** as you've already allowed. `--names any,B 4mm` lists the
   safe marks as "any", though B ruins the part. With `--names ロ,口`, only ロ is safe.

## 2027-01-08, at df9a233: one small bug, in the check on names

No wrong mark, distance or plan was found.

### What was tried
- 1,500 random plans, with 11,000 steps, followed on a model that has a spindle angle and a carriage
  position. Each groove's passes met exactly, and the grooves were evenly spaced, for left and right
  hand threads, with the dial turning either way and the top slide advanced either way.
- The same jobs retyped in other units and as huge unreduced fractions, or with a step added where
  no mark works, kept their plans. Reversed, with shuffled gears, they kept their changes and total
  wait. `stet release` and `stet build` gave the same sheets.
- About 15,000 names that sweep Unicode's cases, forms, punctuation, invisible characters and
  widths. Names in Shift JIS, EUC-JP and ISO-2022-JP are refused.
- About 70 slips of syntax, such as `--gear 15,120`, `11 1/2tpi`, `1/4-20tpi` and `4mm@40mm:2`.
- A closed or read-only output, a file size limit and a signal in mid-chart never exit with 0.
  A terminal and a non-blocking pipe get the whole chart, and the locale changes nothing.
- 10,000 threads, 200 steps with 116 gears, and 200 steps of up to 24 starts with 12 gears and 60
  marks each take under a second in the release build.

### The bug
1. **Some punctuation lets a name that reads as "any mark" through.** It's minor, since nobody is
   likely to choose such a name.
   - Input: `--drive 6mm --gear 14 --marks 2 --names 'any‾mark,B' 4mm`. The overline is U+203E.
   - Right answer: no chart, and exit code 2, as for `any_mark`. NOTES.md refuses a name that reads
     as "any mark" or "keep the drive engaged", "whatever its punctuation".
   - What it did: it exited with 0, and gave the safe marks as `any‾mark`, though B ruins the part.
     It also accepts `keep‾the‾drive‾engaged`, `any￣mark` and `any mark´`, and U+2017 or any of
     U+FE49 to U+FE4C in place of the overline.

### For the owner to decide
Each answer is right for what was typed, but could mislead a machinist. The worst is first.

1. **A distance is only exact if the gearbox's pitch is.** `--drive 8tpi --gear 32 --marks 8 1.5mm`
   gives 190.5 mm. An inch lathe that cuts metric threads through 37 and 47 teeth, in place of 100
   and 127, really cuts `111/1880in`. Each such move is then 0.04 mm off. Typed that way, the thread
   gets the right distance, 352.425 mm. Should the chart or README.md say to give the true pitch?
2. **`--help` doesn't say to count unnumbered lines,** though README.md does. For a dial with eight
   lines, four of them numbered, `--drive 8tpi --gear 32 --marks 4 --names 1,2,3,4 13tpi` says "any
   mark". That's true of the four, but a line between them ruins the part, as `--marks 8` shows.
   Should the help say "numbered or not"?
3. **A method can look as if it fits the travel when it doesn't.** With
   `--drive 6mm --gear 20 --marks 4 --travel 20mm 2mm:4`, no By carriage row says TOO FAR. But
   another pass in the same groove needs the 24 mm return, which only the first table flags.
