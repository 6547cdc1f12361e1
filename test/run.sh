#!/bin/sh
# Runs the built program, $PROGRAM, in an empty folder.
set -eu

# The standard rules survive the trip through a file, and the page is well-formed XML.
"$PROGRAM" 9 > printed.svg
"$PROGRAM" --print-rules > my.rules
"$PROGRAM" 9 --rules my.rules --out saved.svg
cmp printed.svg saved.svg
python3 -c 'import sys, xml.dom.minidom as dom; dom.parse(sys.argv[1])' saved.svg

# On many streets, all three prunings come back bushier.
for seed in $(seq 100 139); do
  "$PROGRAM" "$seed" --notes > notes
  [ "$(grep -c 'Bushier\.' notes)" = 3 ] || { echo "seed $seed:"; cat notes; exit 1; }
done

# A huge book, with one huge rule, still fits on a page.
python3 -c 'print(open("my.rules").read() * 500, "tower ->", "bell " * 100000)' > huge.rules
"$PROGRAM" --rules huge.rules --out huge.svg
grep -q 'One more buttress should do' huge.svg
