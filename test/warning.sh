#!/bin/sh
# Goes back with the built program where not every bucket can be restored.
set -eu

"$PROGRAM" --track -o start.csv v1=90 v2=10 > report
"$PROGRAM" -p start.csv -o start.csv v1=50 v2=50 > report
"$PROGRAM" -p start.csv -o start.csv v1=50 v2=10 v3=40 > report
"$PROGRAM" --back-to 1 -p start.csv -o expected.csv > report 2> warning
grep -q 'left 2000 of the buckets' warning

# Runs with the output that the caller gives it, which has to be lost.
lose_report() {
  cp start.csv live.csv
  code=0
  "$PROGRAM" --back-to 1 -p live.csv -o live.csv || code=$?
  [ "$code" -eq 4 ]
  cmp expected.csv live.csv
}

# Descriptor 4 is a pipe whose only reader has gone.
mkfifo pipe
exec 3<> pipe 4> pipe 3<&-
lose_report >&4 2> error
head -n 1 error | cmp warning -
lose_report >&4 2>&4

if [ -c /dev/full ]; then
  lose_report > /dev/full 2> error
  head -n 1 error | cmp warning -
  lose_report > /dev/full 2>&1
fi

# README.md's two ways out, from after the warning.
"$PROGRAM" --track -o first.csv a=1 b=1 > report
"$PROGRAM" -p first.csv -o warned.csv a=1 c=1 > report
"$PROGRAM" -p warned.csv -o warned.csv b=1 c=1 > report
"$PROGRAM" --back-to 1 -p warned.csv -o warned.csv > report 2> warning
grep -q -e 'start with --back-to 3 ' warning
cut -d, -f1,2 first.csv > owners

cp warned.csv live.csv
for step in 3 2 1; do "$PROGRAM" --back-to "$step" -p live.csv -o live.csv > report; done
cut -d, -f1,2 live.csv | cmp owners -

cp warned.csv live.csv
cp live.csv copy.csv
for step in 3 2; do "$PROGRAM" --back-to "$step" -p copy.csv -o copy.csv > report; done
"$PROGRAM" --back-to 1 -p copy.csv -o live.csv --overwrite > report
cut -d, -f1,2 live.csv | cmp owners -
