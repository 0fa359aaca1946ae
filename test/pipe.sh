#!/bin/sh
# Gives the built program its previous assignment through a pipe, which can only be read once and
# may be slow. Whatever happens to --out meanwhile, the result has to be the same as from a file.
set -eu

"$PROGRAM" -o before.csv stable=95 canary=5 > report
"$PROGRAM" -o other.csv other=1 > report
"$PROGRAM" -p before.csv -o expected.csv stable=75 canary=25 > expected_report
mkfifo pipe

nothing() { :; }
edit() { cp other.csv live.csv; }
replace() { cp other.csv new.csv && mv new.csv live.csv; }
remove() { rm live.csv; }
another_run() { timeout 10 "$PROGRAM" -p live.csv -o live.csv other=1 > other_report; }

# Runs $1 before the last row. The rest is more than a pipe holds, so the program is reading by then.
feed() {
  sed '$d' before.csv
  "$1" || : > blocked
  tail -n 1 before.csv
}

change() { timeout 20 "$PROGRAM" $option -p "$1" -o live.csv stable=75 canary=25 > report 2> error; }
standard_input() { feed "$1" | change /dev/stdin; }

named_pipe() {
  change pipe &
  feed "$1" > pipe
  wait $!
}

saved() { [ "$code" -eq 0 ] && cmp expected.csv live.csv && diff expected_report report; }

refused() {
  [ "$code" -eq 2 ] && cmp other.csv live.csv && [ ! -s report ] && grep -q -e --overwrite error
}

failures=0
for option in '' --overwrite; do
  for source in standard_input named_pipe; do
    for event in nothing edit replace remove another_run; do
      case "$option$event" in
        edit | replace | another_run) outcome=refused ;;
        *) outcome=saved ;;
      esac

      cp before.csv live.csv
      rm -f blocked
      code=0
      "$source" "$event" || code=$?
      [ ! -e blocked ] && "$outcome" || { echo "not $outcome: $source, $event $option"; failures=1; }
    done
  done
done

exit "$failures"
