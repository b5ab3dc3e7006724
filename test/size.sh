#!/bin/sh
# Tries far more than any lathe has. Only marks times starts has a limit, which is a million.
set -eu

"$PROGRAM" --drive 6mm --gear 1000000 --marks 1000000 4mm > marks
grep -q ' 999997, 999999$' marks
grep -q '^  comes up, numbered or not, to mark 1000000\. The engraved numbers may differ\.$' marks

"$PROGRAM" --drive 6mm --gear 14 --marks 8 6mm:100000 > starts
grep -q '^Lead   600000 mm$' starts
grep -Eq '^ +100000 +599994 mm +0 mm$' starts

# Half of the marks are in each groove's row.
"$PROGRAM" --drive 6mm --gear 1000 --marks 1000 0.012mm:1000 > both
grep -q '^Lead   12 mm$' both
grep -Eq '^ +1000 +2, 4, 6, 8, 10, 12, 14, 16 +5.988 mm$' both

"$PROGRAM" --drive 6mm --gear 9223372036854775807 --marks 7 6mm > teeth
grep -Eq '^6 mm +9223372036854775807 +any mark +6 mm$' teeth

# This pitch misses 1.5 mm in its ten thousandth place, which is still a miss.
"$PROGRAM" --drive 6mm --gear 14 --marks 2 "1.5$(printf '%09999d' 1)mm" > digits
grep -Eq ' mm +- +KEEP THE DRIVE ENGAGED ' digits

# A job of 200 steps with 12 gears. No gear cuts both 1.75 mm and 1.25 mm, and all cut the others.
gears=$(printf -- '--gear %s ' 14 15 16 18 20 21 24 28 30 32 40 60)
steps=$(for _ in $(seq 50); do echo 1.75mm@40mm 1mm@10mm 1.25mm@30mm 2mm:3@20mm; done)
timeout 10 "$PROGRAM" --drive 6mm $gears --marks 60 --rpm 100 $steps > job
grep -q '^JOB PLAN: 200 steps, 99 gear changes$' job

# Neither wait fits in 64 bits, and the later gear's is shorter by ten turns.
"$PROGRAM" --drive 6mm --gear 9223372036854775807 --gear 9223372036854775806 --marks 1 --rpm 1 \
  0.6mm@1mm > wait
grep -q '^Longest wait  92233720368547758060 spindle turns (about 5534023222112865483600 s)$' wait

"$PROGRAM" --drive 6mm --gear 1000 --marks 1000 --travel 20mm 0.012mm:1000@13mm > step
grep -q '^Move back     24 mm TOO FAR$' step
grep -Eq '^1000 +2, 4, 6, 8, 10, 12, 14, 16 +5.988 mm$' step

# By themselves, the longest job and the largest step have the plans that followed their charts.
timeout 10 "$PROGRAM" --drive 6mm $gears --marks 60 --rpm 100 --plan-only $steps > job_alone
"$PROGRAM" --drive 6mm --gear 1000 --marks 1000 --travel 20mm --plan-only 0.012mm:1000@13mm \
  > step_alone
grep -q '^LEAD OF 0.012 mm, 1000 starts: 12 mm$' step_alone
test "$(grep -Ec '^(TOO FAR|TOP SLIDE): ' step_alone)" = 2
for name in job step; do
  sed -n '/^JOB PLAN/,$p' $name > plan
  sed -n '/^JOB PLAN/,$p' ${name}_alone | cmp - plan
done
