#!/bin/sh
# Runs the built program, $PROGRAM, on gates with rails and uprights. It starts in an empty folder.
set -eu

# With a lock rail, README.md's gate ends with no gap over the limit for at least 15 of 20 seeds.
for seed in $(seq 20); do
  "$PROGRAM" --width 900 --height 1400 --arch 250 --gap 100 --rail 450 --seed "$seed" -o gate.svg \
    C300 S360 C180 C110
done > lists
test "$(grep -c '^Gaps over 100 mm: none$' lists)" -ge 15

# The largest frame, with as many rails and uprights as fit.
"$PROGRAM" --width 10000 --height 10000 --arch 5000 --rail-size 1 --upright-size 1 -o gate.svg \
  $(seq -f '--rail %g' 1 2 9999) $(seq -f '--upright %g' 0 2 4998) C2000 > list
test "$(grep -c '^Rail' list) $(grep -c "class='rail'" gate.svg)" = "5000 5000"
test "$(grep -c '^Upright' list) $(grep -c "class='upright'" gate.svg)" = "2500 4999"

# Railings that pass a ball of just the limit, all the way up every panel.
"$PROGRAM" --width 10000 --height 10000 $(seq -f '--upright %g' 0 112 4990) -o gate.svg C2000 > list
grep -q '^Gaps over 100 mm: none$' list
