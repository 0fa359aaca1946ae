#!/bin/sh
# Runs the commands that README.md shows after a $, in order. Each has to print what's shown.
set -eu

buckets() { "$PROGRAM" "$@"; }

# An example runs from a $ to the next line of prose. Blank lines aren't compared.
awk '/^    \$ / { shown = 1 } /^[^ ]/ { shown = 0 } shown && NF { print substr($0, 5) }' \
  "$(dirname "$0")/../README.md" > shown
sed -n 's/^\$ //p' shown > commands

while read -r command; do
  printf '$ %s\n' "$command"
  eval "$command"
done < commands > printed
grep . printed | diff shown -

# The fresh history has the archive's owners, as its only step.
cut -d, -f1,2 archive.csv > owners
cut -d, -f1,2 live.csv | cmp owners -
[ "$(buckets --log live.csv | grep -c '^Step ')" -eq 1 ]
