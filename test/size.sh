#!/bin/sh
# Nothing limits a count or a pitch's digits, so this tries far more than any lathe has.
set -eu

"$PROGRAM" --drive 6mm --gear 1000000 --marks 1000000 4mm > marks
grep -q ' 999997, 999999$' marks

"$PROGRAM" --drive 6mm --gear 14 --marks 8 6mm:100000 > starts
grep -Eq '^ +100000 +599994 mm +0 mm$' starts

"$PROGRAM" --drive 6mm --gear 9223372036854775807 --marks 7 6mm > teeth
grep -Eq '^6 mm +9223372036854775807 +any mark +6 mm$' teeth

# This pitch misses 1.5 mm in its ten thousandth place, which is still a miss.
"$PROGRAM" --drive 6mm --gear 14 --marks 2 "1.5$(printf '%09999d' 1)mm" > digits
grep -Eq ' mm +- +KEEP THE DRIVE ENGAGED ' digits
