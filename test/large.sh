#!/bin/sh
# Edits a terrain of nine million cells, and compares it with a store that's built afresh.
set -eu

# Ridges and valleys on a slope to the south, so that courses cross many tiles.
awk 'BEGIN {
  n = 3000
  print "ncols", n; print "nrows", n; print "xllcorner 0"; print "yllcorner 0"; print "cellsize 1"
  for (y = 0; y < n; y++) {
    for (x = 0; x < n; x++) printf "%.3f ", 900 - 0.2 * y + 20 * sin(x / 50 + sin(y / 200))
    print ""
  }
}' | "$PROGRAM" create hills

awk 'BEGIN { for (x = 0; x < 3000; x++) print "culvert c" x, x ",2900" }' | "$PROGRAM" apply hills > out
grep -q '3,000 culverts affected' out
"$PROGRAM" culverts hills > before

# A road across the whole grid, a ditch from corner to corner, and a graded yard of 250,000 cells.
{
  echo 'bank 0,1000 730 2999,1200 690'
  echo 'ditch 0,0 870 2999,2999 270'
  awk 'BEGIN { for (y = 2000; y < 2500; y++) for (x = 500; x < 1000; x++) print "set", x "," y, 700 - y / 10 }'
} | "$PROGRAM" apply hills > report
"$PROGRAM" check hills | grep -q '^ok: 9000000 cells'

"$PROGRAM" export hills heights | "$PROGRAM" create fresh --tile 100
for layer in directions areas; do
  "$PROGRAM" export hills $layer > edited.asc
  "$PROGRAM" export fresh $layer > fresh.asc
  cmp edited.asc fresh.asc
done

# The report names just the culverts whose lines changed.
"$PROGRAM" culverts hills | grep -vxFf before > changed
sed '1d; s/, was .*//' report | cmp - changed
