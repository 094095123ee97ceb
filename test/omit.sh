#!/bin/sh
# Runs the built program, $PROGRAM, with --omit on the largest frame. It starts in an empty folder.
set -eu

make_gate() { "$PROGRAM" --width 10000 --height 10000 --gap 600 --drafts 1 C2000 S900 "$@"; }
ironwork() { grep -E "class='(scroll|collar)'" "$1" | sort; }
scroll_count() { grep -c "class='scroll'" "$1"; }

make_gate -o whole.svg > list

# Nothing hangs on the last pair, which is chosen here by its right scroll's tip.
tip=$(grep "class='scroll'" whole.svg | tail -n 2 | awk 'NR == 1 { printf "%.0f,%.0f", $4, -$5 }')
make_gate -o rest.svg --omit "$tip" > list
test "$(tail -n 1 list)" = "Left out: 2 scrolls"
test "$(scroll_count rest.svg)" = "$(($(scroll_count whole.svg) - 2))"
ironwork whole.svg > whole
test -z "$(ironwork rest.svg | comm -23 - whole)"

# A point every 50 mm, 20,301 in all, leaves out every scroll.
make_gate -o bare.svg $(for x in $(seq 0 50 5000); do seq -f "--omit $x,%g" 0 50 10000; done) > list
test "$(tail -n 1 list)" = "Left out: $(scroll_count whole.svg) scrolls"
test -z "$(ironwork bare.svg)"
