#!/bin/sh
# Takes the built program through a plain rollout, and checks its files and reports with awk.
set -eu

counts() { awk -F, 'NR > 1 { n[$2]++ } END { for (v in n) print v, n[v] }' "$1" | sort | xargs; }

expect_counts() {
  [ "$(counts "$1")" = "$2" ] || { echo "expected $2, but got $(counts "$1")"; exit 1; }
}

# Changes live.csv in place. The report has to list exactly the rows that differ, and $1 of them.
change() {
  moves=$1
  shift
  cp live.csv before.csv
  "$PROGRAM" --previous live.csv --out live.csv "$@" > report
  paste -d, before.csv live.csv | awk -F, '$2 != $4 { print $1, $2, $4 }' > moved
  awk '$3 == "->" { n = split($1, ends, "-"); for (b = ends[1]; b <= ends[n]; b++) print b, $2, $4 }' \
    report | diff moved -
  [ "$(wc -l < moved)" -eq "$moves" ]
  grep -qx "$moves of 10000 buckets moved." report
}

"$PROGRAM" --out live.csv stable=95 canary=5 > report
expect_counts live.csv 'canary 500 stable 9500'
"$PROGRAM" canary=5 stable=95 --out reordered.csv | diff report -
cmp live.csv reordered.csv

change 2001 stable=75 canary=25 probe=0.0001
expect_counts live.csv 'canary 2500 probe 1 stable 7499'
change 0 probe=0.0001 canary=25 stable=75
change 4166 stable=1 canary=1 probe=1
expect_counts live.csv 'canary 3334 probe 3333 stable 3333'
change 6666 stable=0 canary=1
expect_counts live.csv 'canary 10000'

# Eight runs at once each replace what the one before left, so no two see the same previous owner.
for n in 1 2 3 4 5 6 7 8; do "$PROGRAM" -p live.csv -o live.csv "v$n=1" > "turn$n" & done
wait
[ "$(cat turn? | awk '$3 == "->" { print $2 }' | sort -u | wc -l)" -eq 8 ]

# Of eight different changes from one copy, just one is saved, and the others leave nothing behind.
mkdir race
cp live.csv race/live.csv
for n in 1 2 3 4 5 6 7 8; do
  (
    code=0
    "$PROGRAM" -p live.csv -o race/live.csv "w$n=1" > "race$n" 2> error || code=$?
    echo "$code" > "code$n"
  ) &
done
wait
[ "$(sort code? | xargs)" = '0 2 2 2 2 2 2 2' ]
expect_counts race/live.csv "$(cat race? | awk '$3 == "->" { print $4 }') 10000"
[ "$(ls -A race)" = live.csv ]

# A report that is lost has its own exit code.
if [ -c /dev/full ]; then
  code=0
  "$PROGRAM" -p live.csv -o live.csv last=1 > /dev/full 2> error || code=$?
  [ "$code" -eq 4 ]
  expect_counts live.csv 'last 10000'
fi
