#!/bin/sh
# Runs the built program, $PROGRAM, in an empty folder.
set -eu

# The standard rules survive the trip through a file, and the page is well-formed XML.
"$PROGRAM" 9 > printed.svg
"$PROGRAM" --print-rules > my.rules
"$PROGRAM" 9 --rules my.rules --out saved.svg
cmp printed.svg saved.svg
python3 -c 'import sys, xml.dom.minidom as dom; dom.parse(sys.argv[1])' saved.svg

# On many streets, all three prunings come back bushier.
for seed in $(seq 100 139); do
  "$PROGRAM" "$seed" --notes > notes
  [ "$(grep -c 'Bushier\.' notes)" = 3 ] || { echo "seed $seed:"; cat notes; exit 1; }
done

# A huge book, with one huge rule, still fits on a page.
python3 -c 'print(open("my.rules").read() * 500, "tower ->", "bell " * 100000)' > huge.rules
"$PROGRAM" --rules huge.rules --out huge.svg
grep -q 'One more buttress should do' huge.svg

# The longest, roughest street runs out of stone, and its page has twenty sketches.
yes 'cobbles 100' | head -20 > rough.street
"$PROGRAM" 1 --street rough.street --out rough.svg
python3 - <<'END'
import re, xml.dom.minidom as dom
paths = dom.parse("rough.svg").getElementsByTagName("path")
labels = [path.getAttribute("aria-label") for path in paths if path.hasAttribute("aria-label")]
assert sum(label.startswith("cobbles, ") for label in labels) == 20
ending = re.search(r"Trial 20\.(.*) Arrived\. ([\d,]+) pieces", " ".join(labels))
assert "Out of stone." in ending[1] and int(ending[2].replace(",", "")) <= 1002
END

# A thicket that's cut to the nave again and again runs out of stone.
{ yes 'cobbles 100' | head -8; yes 'low bridge 16.4' | head -10; echo 'tram wires 3'; echo 'low bridge 3'; } > low.street
"$PROGRAM" 1 --street low.street --out low.svg
grep -q 'bridge, 3.0 m, went round' low.svg
"$PROGRAM" 1 --street low.street --notes > notes
grep -q 'Nothing grew back\. Out of stone\.' notes

# Low wires, again and again, wall in the stumps on the nave. Each pruning still comes back bushier.
for seed in $(seq 1 20); do
  { echo 'low bridge 20'; for height in 22.2 25.2 22.0 23.2 22.9 27.2 24.2 26.4 24.9; do echo "tram wires $height"; done; } > wires.street
  "$PROGRAM" "$seed" --street wires.street --notes > notes
  if grep 'Lost [0-9]' notes | grep -v -e 'Bushier\.' -e 'Out of stone\.'; then echo "seed $seed"; exit 1; fi
done

# A link to the street's file is no way round its protection.
cp rough.street kept.street
ln -s rough.street link.street
status=0
"$PROGRAM" --street rough.street --print-street --out link.street 2> refusal || status=$?
[ "$status" = 2 ]
cmp rough.street kept.street
