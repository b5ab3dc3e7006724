# Reviews

## 2027-01-08, at 015b115: no bug found

### What was tried
- 3,000 random jobs on a separate model in exact fractions, on metric, inch and mixed lathes. Every
  mark, distance, top slide setting, lead, gear, wait, move back and TOO FAR agreed, including
  repeated gears and moves exactly as long as the travel. Each `--plan-only` plan was its chart's.
- About 90 odd arguments: mixed numbers, full-width digits, counts past 64 bits, repeated options,
  a travel of `1in` with a pass of `25.4mm`, and Japanese, long and look-alike names. Each was read
  as typed, or refused with exit code 2 and no chart.
- A full disk and a closed pipe are reported, with exit code 1. A slow reader gets the whole chart.
- A step with a million starts takes up to 7 s and 1.5 GB, and one with a million marks under 1 s.
  A job of 5,000 steps with 12 gears takes about 2 s.

### For the owner to decide
Each of these is as the tickets ask, but could mislead a machinist. The worst is first. The examples
all begin with `--drive 6mm --gear 14 --marks 2`.

1. **A move back can't replace the marks between grooves.** `--names A,B --plan-only 2mm:2@40mm`
   gives groove 1 by mark A and groove 2 by mark B, both with the top slide at 0 mm. It offers 48 mm
   "in place of the marks", but that only ever returns to the same groove. The 6 mm that reaches
   groove 2 is in the full chart alone. Should the MOVE BACK line say "within one groove"?
2. **The plan by itself may need directions that aren't on the wall.**
   `--travel 300mm --plan-only 1mm:2@20mm 13tpi@20mm` has a top slide setting of 1 mm and a TOO FAR,
   and explains neither. Nor does a wall chart for `1mm 13tpi`. A top slide that's left at an angle
   puts groove 2 in the wrong place. Should the sheet keep the directions that it uses?
3. **"Keep to one method for the part" disagrees with a plan that changes gears.**
   `--gear 15 1.75mm:2@20mm 1.25mm:2@20mm` says so under GROOVES, where each gear is a method, and
   then says "change to 15". Should it say "for the thread", in line with MARKS?
4. **A multiple of a carriage distance isn't checked against the travel.** `--travel 50mm 1.75mm`
   gives 42 mm "or a multiple of it", though 84 mm doesn't fit. README.md warns of that, and the
   chart doesn't. A step's move back is checked.
5. **Some accepted names can be misread,** as you've already allowed. `--names any,B 4mm` lists the
   safe marks as "any", though B ruins the part. With `--names ロ,口`, only ロ is safe.
