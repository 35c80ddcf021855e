#!/bin/sh
# Pipes a store into commands on that same store. An export holds the store until all of it is
# read, so the terrain is much larger than a pipe holds.
set -eu

awk 'BEGIN {
  n = 500
  print "ncols", n; print "nrows", n; print "xllcorner 0"; print "yllcorner 0"; print "cellsize 1"
  for (y = 0; y < n; y++) for (x = 0; x < n; x++) print 2000 - x - y
}' | "$PROGRAM" create slope

status=0
"$PROGRAM" export slope heights | timeout 20 "$PROGRAM" create slope --tile 32 2> err || status=$?
if [ $status != 1 ]; then echo "create ended with $status"; exit 1; fi
grep -q 'slope already holds a store' err

# The steps that come from the store's first rows reach apply long before the export ends.
"$PROGRAM" export slope areas |
  awk 'NR > 5 { print "culvert c" NR, "499," NR - 6 }' |
  timeout 20 "$PROGRAM" apply slope > out
grep -q '500 culverts affected' out

# The list of sinks is long too, but it doesn't hold the store while it waits to be read.
awk 'BEGIN {
  n = 300
  print "ncols", n; print "nrows", n; print "xllcorner 0"; print "yllcorner 0"; print "cellsize 1"
  for (at = 0; at < n * n; at++) print 5
}' | "$PROGRAM" create flat
"$PROGRAM" sinks flat | {
  read -r first
  echo "culvert first ${first%%:*}" | timeout 20 "$PROGRAM" apply flat > out
  [ "$(wc -l)" -eq 89999 ]
}
grep -q '^first at 0,0 drains 1 cell' out

# Nor does a long list of culverts, with or without its total.
awk 'BEGIN { for (at = 0; at < 90000; at++) print "culvert c" at, at % 300 "," int(at / 300) }' |
  "$PROGRAM" apply flat > out
for option in '' --total; do
  "$PROGRAM" culverts flat $option | {
    read -r name _
    echo "remove $name" | timeout 20 "$PROGRAM" apply flat > out
    [ "$(wc -l)" -ge 90000 ]
  }
  grep -q 'is removed$' out
done
