#!/bin/sh
# Gives the built program its previous assignment through a pipe, which can only be read once.
set -eu

"$PROGRAM" -o before.csv stable=95 canary=5 > report
"$PROGRAM" -o other.csv other=1 > report
"$PROGRAM" -p before.csv -o expected.csv stable=75 canary=25 > expected_report
mkfifo pipe

cp before.csv live.csv
timeout 20 "$PROGRAM" -p pipe -o live.csv stable=75 canary=25 > report &

# The pipe only opens once the program is reading it.
{ cp other.csv live.csv; cat before.csv; } > pipe
wait $! || { echo "the run ended with $?"; exit 1; }
cmp expected.csv live.csv
diff expected_report report
