#!/bin/sh
# Makes edits wait for real readers, which keep coming, or keep the store while a pipe is full.
set -eu

plane() {
  awk -v n="$1" 'BEGIN {
    print "ncols", n; print "nrows", n; print "xllcorner 0"; print "yllcorner 0"; print "cellsize 1"
    for (y = 0; y < n; y++) for (x = 0; x < n; x++) print n - y
  }'
}

# Runs a reader in three overlapping loops, and expects an edit of the store to get past them.
edit_among() {
  store=$1
  reader=$2
  loops=
  touch reading
  for _ in 1 2 3; do
    while [ -e reading ]; do $reader > /dev/null; done &
    loops="$loops $!"
    sleep 0.2
  done

  status=0
  echo "culvert $reader 5,5" | timeout 10 "$PROGRAM" apply "$store" > out || status=$?
  rm reading
  for loop in $loops; do wait "$loop"; done
  if [ $status != 0 ]; then echo "among loops of $reader, apply ended with $status"; exit 1; fi
  grep -q "^$reader at 5,5" out
}

plane 4000 | "$PROGRAM" create large
check_large() { "$PROGRAM" check large; }
edit_among large check_large

# Each of these exports waits for a script, which runs another reader.
plane 500 | "$PROGRAM" create site
"$PROGRAM" export site heights > heights
slow_export() {
  "$PROGRAM" export site heights | {
    read -r _
    sleep 0.6
    timeout 20 "$PROGRAM" cell site 1,1
    [ "$(wc -l)" -eq 504 ]
  }
}
edit_among site slow_export

# Holds the store with an export whose rest can be read from descriptor 3, and starts an edit.
mkfifo pipe
wait_behind_export() {
  "$PROGRAM" export site heights > pipe &
  exporter=$!
  exec 3< pipe
  read -r _ <&3
  echo "$1" | "$PROGRAM" apply site > report 2> err 3<&- &
  editor=$!
  sleep 0.5
  [ ! -s report ]
}

finish_export() {
  [ "$(wc -l <&3)" -eq 504 ]
  exec 3<&-
  wait $exporter
}

# The script that's reading an export can run any reader, though an edit is waiting.
wait_behind_export 'culvert patient 1,1'
for command in 'cell site 1,1' 'check site' 'last site' 'sinks site' 'culverts site --total'; do
  timeout 20 "$PROGRAM" $command > out
done
timeout 20 "$PROGRAM" export site heights | cmp - heights

# Like any export, that one ends quietly if its pipe is closed.
timeout 20 "$PROGRAM" export site heights 2> closed | head -n 1 > out
[ ! -s closed ]
[ ! -s report ]
finish_export
wait $editor
grep -q '^edit 2:' report

# An edit that's killed while it waits holds nobody up.
wait_behind_export 'culvert killed 1,1'
kill -9 $editor
wait $editor 2> err || true
finish_export
timeout 20 "$PROGRAM" last site | grep -q '^edit 2:'
echo 'culvert later 1,1' | timeout 20 "$PROGRAM" apply site | grep -q '^edit 3:'

# A backup is put in place while an edit waits.
wait_behind_export 'culvert lost 1,1'
mv site old
cp -R old site
finish_export
status=0
wait $editor || status=$?
[ $status = 1 ]
[ ! -s report ]
grep -q 'site was moved' err
for folder in old site; do "$PROGRAM" last $folder | grep -q '^edit 3:'; done
