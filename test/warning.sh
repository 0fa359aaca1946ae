#!/bin/sh
# Goes back with the built program where not every bucket can be restored.
set -eu

"$PROGRAM" --track -o start.csv v1=90 v2=10 > report
"$PROGRAM" -p start.csv -o start.csv v1=50 v2=50 > report
"$PROGRAM" -p start.csv -o start.csv v1=50 v2=10 v3=40 > report
"$PROGRAM" --back-to 1 -p start.csv -o expected.csv > report 2> warning
grep -q 'left 2000 of the buckets' warning

# Runs with the output that the caller gives it, which has to be lost.
lose_report() {
  cp start.csv live.csv
  code=0
  "$PROGRAM" --back-to 1 -p live.csv -o live.csv || code=$?
  [ "$code" -eq 4 ]
  cmp expected.csv live.csv
}

# Descriptor 4 is a pipe whose only reader has gone.
mkfifo pipe
exec 3<> pipe 4> pipe 3<&-
lose_report >&4 2> error
head -n 1 error | cmp warning -
lose_report >&4 2>&4

if [ -c /dev/full ]; then
  lose_report > /dev/full 2> error
  head -n 1 error | cmp warning -
  lose_report > /dev/full 2>&1
fi
