#!/bin/sh
# Runs the built program on the most versions that fit, and on the slowest mixes of weights.
set -eu

# Prints $2 weights of $3, for versions whose names start with $1.
weights() { awk -v p="$1" -v n="$2" -v w="$3" 'BEGIN { for (i = 0; i < n; i++) print p i "=" w }'; }

# Changes live.csv, which then has to have $1 different owners.
change() {
  owners=$1
  shift
  start=$(date +%s)
  "$PROGRAM" -p live.csv -o live.csv "$@" > report
  echo "$# weights took $(( $(date +%s) - start )) s"
  [ "$(wc -l < live.csv)" -eq 10001 ]
  [ "$(tail -n +2 live.csv | cut -d, -f2 | sort -u | wc -l)" -eq "$owners" ]
}

"$PROGRAM" -o live.csv only=1 > report
change 10000 $(weights a 10000 1) $(weights off 10000 0)
change 5001 $(weights b 5001 1)
change 10000 huge=1000000000000000000000000000000 $(weights c 9999 0.000001)
change 10000 $(weights d 5000 1) $(weights e 5000 0.000000000000000000000000000001)

code=0
"$PROGRAM" -p live.csv -o live.csv $(weights f 10001 1) 2> error || code=$?
[ "$code" -eq 1 ]
echo 'buckets: 10001 versions each need a bucket, but there are only 10000 buckets' | diff - error
