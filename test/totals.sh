#!/bin/sh
# Totals the culverts of two large surveys that make for the most tracing, each within a minute.
set -eu

# A plane of 16 million cells that falls to the south. With a culvert at the top of each column,
# every cell is on some culvert's course. A thousand columns have a second one near the bottom.
awk 'BEGIN {
  n = 4000
  print "ncols", n; print "nrows", n; print "xllcorner 0"; print "yllcorner 0"; print "cellsize 1"
  for (y = 0; y < n; y++) for (x = 0; x < n; x++) print n - y
}' | "$PROGRAM" create plane
awk 'BEGIN {
  for (x = 0; x < 4000; x++) print "culvert top" x, x ",0"
  for (x = 0; x < 1000; x++) print "culvert low" x, x ",3899"
}' | "$PROGRAM" apply plane > out

"$PROGRAM" culverts plane > expected
echo 'through culverts: 3903000 cells (390.3000 ha)' >> expected
echo 'elsewhere: 12097000 cells (1209.7000 ha)' >> expected
timeout 60 "$PROGRAM" culverts plane --total > out
cmp out expected

# A stream of 500,000 cells, with 100,000 culverts on its bank that all feed it. Then one more
# at its mouth takes the whole survey.
awk 'BEGIN {
  n = 500000
  print "ncols", n; print "nrows 2"; print "xllcorner 0"; print "yllcorner 0"; print "cellsize 1"
  for (x = 0; x < n; x++) print n - x + 100
  for (x = 0; x < n; x++) print n - x
}' | "$PROGRAM" create stream
awk 'BEGIN { for (x = 0; x < 500000; x += 5) print "culvert c" x, x ",0" }' |
  "$PROGRAM" apply stream > out
timeout 60 "$PROGRAM" culverts stream --total > out
grep -q '^through culverts: 100000 cells' out

echo 'culvert mouth 499999,1' | "$PROGRAM" apply stream > out
timeout 60 "$PROGRAM" culverts stream --total > out
grep -q '^through culverts: 1000000 cells' out
