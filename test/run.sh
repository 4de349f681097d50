#!/bin/sh
# Runs the built program, $PROGRAM, on the example camp. It starts in an empty folder.
set -eu

project=$(dirname "$0")/..
"$PROGRAM" "$project/examples/camp.geojson" --formula "$project/formulas/hazen-williams.json" \
  --max-junctions 12 --out model > summary

grep -qF 'Reduced: 12 junctions, 9 pipes, 27,155 liters a day' summary
for name in hill-tank block-a-valve booster; do grep -q "^$name " model/model.inp; done
grep -q '^school,.*trimmed dead end' model/pipe-map.csv
grep -q 'crossing not joined.*pipe main-2 + pipe clinic' model/repairs.csv
grep -q 'cut off from every tank.*pipe new-block + pipe main-2.*4\.00' model/repairs.csv
grep -q '^new-1,4000,' model/unsupplied-taps.csv
"$PROGRAM" --help | grep -q usage

"$PROGRAM" "$project/examples/camp.geojson" --formula "$project/formulas/hazen-williams.json" \
  --max-junctions 12 --out model --peak 4 --max-shift 0.5 > summary
grep -qF 'Largest shift in pressure: 0.06 m, at tap a-1' summary
