#!/bin/sh
# A chart that was cut short mustn't pass for a whole one. This one is larger than a pipe holds.
set -eu

{ "$PROGRAM" --drive 6mm --gear 14 --marks 8 6mm:50000 2> message || echo $? > code; } | head -n 1
test "$(cat code)" = 1
grep -q '^threadchart: output was lost' message
