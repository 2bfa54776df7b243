#!/bin/sh
# Runs the largest room, and the longest time, through the built program, as a time-lapse and as the
# largest sheet, and with the thickest stems.
set -eu

cat > wide.json <<'JSON'
{"width": 10000, "height": 10000, "root": [5000, 10000], "days": 400,
 "poles": [{"from": [5000, 10000], "to": [5100, 0]}],
 "openings": [{"x": 0, "y": 0, "width": 10000, "height": 10, "brightness": 1000}]}
JSON
cat > long.json <<'JSON'
{"width": 600, "height": 400, "root": [20, 400], "days": 10000,
 "openings": [{"x": 0, "y": 0, "width": 100, "height": 10}], "prunings": [{"day": 10000}]}
JSON

for scene in wide long; do
  "$PROGRAM" $scene.json --out $scene.svg
  [ "$(tail -n 1 $scene.svg)" = '</svg>' ]
  [ "$("$PROGRAM" $scene.json --frames 100 | grep -c '^</svg>$')" = 101 ]
  [ "$("$PROGRAM" $scene.json --thickness 400 | tail -n 1)" = '</svg>' ]
done
