#!/bin/sh
# Changes a file in place through a link that never stops moving between two files.
set -eu

"$PROGRAM" --track -o a.csv a=1 > report
"$PROGRAM" --track -o b.csv b=1 > report
ln -s a.csv live.csv

timeout 60 sh -c 'while [ ! -e done ]; do ln -sfn b.csv live.csv; ln -sfn a.csv live.csv; done' &
failures=0
for n in $(seq 60); do
  code=0
  "$PROGRAM" -p live.csv -o ./live.csv --overwrite "n$n=1" > report 2> error || code=$?
  case "$code" in 0 | 2 | 3) ;; *) failures=1 ;; esac
  grep -q '^0,[^,]*,1=a' a.csv && grep -q '^0,[^,]*,1=b' b.csv || failures=1
done

: > done
wait
exit "$failures"
