#!/bin/sh
# Lists and fills the sinks of a noisy survey of 16 million cells, each within a minute.
set -eu

# Valleys on a gentle slope, with 5 cm of noise and a level lake of a million cells.
awk 'BEGIN {
  n = 4000
  print "ncols", n; print "nrows", n; print "xllcorner 0"; print "yllcorner 0"; print "cellsize 1"
  for (y = 0; y < n; y++) {
    bend = sin(y / 200)
    for (x = 0; x < n; x++) {
      if (1500 <= x && x < 2500 && 1500 <= y && y < 2500) printf "840 "
      else printf "%.3f ", 900 - 0.02 * y + 2 * sin(x / 150 + bend) + 0.1 * rand() - 0.05
    }
    print ""
  }
}' | "$PROGRAM" create survey

timeout 60 "$PROGRAM" sinks survey > before
awk '$6 == "deep," && $4 > 0.3 { print $1, $2 }' before | LC_ALL=C sort > ponds
[ "$(grep -c ' 840.000$' ponds)" -ge 1000000 ]
[ "$(wc -l < before)" -ge 1900000 ]

timeout 60 "$PROGRAM" fill survey 0.3 > out
grep -q '^edit 1:' out
"$PROGRAM" check survey | grep -q '^ok: 16000000 cells'

# The sinks away from the edge are just the ponds, at their old heights.
timeout 60 "$PROGRAM" sinks survey > after
awk '$6 == "deep," { print $1, $2 }' after | LC_ALL=C sort | cmp - ponds

timeout 60 "$PROGRAM" fill survey 0.3 > out
grep -q '^nothing to change' out
