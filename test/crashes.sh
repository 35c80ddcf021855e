#!/bin/sh
# Runs edits side by side, and kills them at odd moments, on the real disk.
set -eu

# One river winds through every other row, so a dam near its source changes every tile.
awk 'BEGIN {
  OFMT = "%.3f"
  n = 501
  print "ncols", n; print "nrows", n; print "xllcorner 0"; print "yllcorner 0"; print "cellsize 1"
  for (y = 0; y < n; y++) {
    bend = int(y / 2)
    for (x = 0; x < n; x++) {
      along = bend % 2 ? n - 1 - x : x
      if (y % 2 == 0) print 5000 - (bend * (n + 1) + along) / 1000
      else print (along == n - 1 ? 5000 - (bend * (n + 1) + n) / 1000 : 6000)
    }
  }
}' | "$PROGRAM" create river

echo 'set 9,0 4999.991' > open
echo 'set 9,0 7000' > dam
"$PROGRAM" export river areas > open.asc
"$PROGRAM" apply river dam > out
"$PROGRAM" export river areas > dam.asc
if cmp -s open.asc dam.asc; then echo 'the dam changed nothing'; exit 1; fi

for round in $(seq 1 40); do
  if [ $((round % 2)) = 1 ]; then steps=open; else steps=dam; fi
  "$PROGRAM" apply river $steps > out &
  sleep "$(printf '0.%03d' "$round")"
  kill -9 $! 2> err || true  # It may have finished already.
  wait $! 2> err || true

  "$PROGRAM" export river areas > now.asc
  cmp -s now.asc open.asc || cmp now.asc dam.asc
  "$PROGRAM" apply river $steps > out
  "$PROGRAM" export river areas | cmp - $steps.asc
done

# Each of those edits was committed once, by the run that was killed or by the one after it.
"$PROGRAM" last river | grep -q '^edit 41:'

editors=
for n in 1 2 3 4 5 6 7 8; do
  printf 'set 20,%d 7000\nculvert c%d 30,%d\n' $((n * 50)) $n $((n * 50)) | "$PROGRAM" apply river > out$n &
  editors="$editors $!"
done
for editor in $editors; do wait "$editor"; done

"$PROGRAM" last river | grep -q '^edit 49:'
[ "$("$PROGRAM" culverts river | wc -l)" -eq 8 ]
"$PROGRAM" check river | grep -q '^ok: 251001 cells'
