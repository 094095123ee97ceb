#!/bin/sh
# Runs the built program, $PROGRAM, on a driveway gate. It starts in an empty folder.
set -eu

"$PROGRAM" --width 3600 --height 2200 --arch 500 --bar 8 --gap 150 --drafts 1 -o gate.svg \
  C600 S600 S340 C170 > list

test "$(awk '/^Collars:/ { print $2 }' list)" = "$(grep -c "class='collar'" gate.svg)"
test "$(awk '/^All/ { print $2 }' list)" = "$(grep -c "class='scroll'" gate.svg)"
test "$(grep -c "class='scroll'" gate.svg)" -ge 100
test "$(grep -c "class='gap'" gate.svg)" -le 10

# The largest frame, where nearly every gap is over the limit and too small for a scroll.
"$PROGRAM" --width 10000 --height 10000 --gap 1 --drafts 1 -o gate.svg C2000 > list
test "$(awk '/^Gaps/ { print $5 }' list)" = "$(grep -c "class='gap'" gate.svg)"

# README.md's gate ends with no gap over the limit for at least 15 of the first 20 seeds.
for seed in $(seq 20); do
  "$PROGRAM" --width 900 --height 1400 --arch 250 --gap 100 --seed "$seed" -o gate.svg \
    C300 S360 C180 C110
done > lists
test "$(grep -c '^Gaps over 100 mm: none$' lists)" -ge 15
