#!/bin/sh
# Runs the built program on a year's history: 100 releases of five steps, each moving every bucket.
set -eu

# Each release takes 1%, 5%, 25%, 50% and 100%, from the highest bucket down.
awk 'BEGIN {
  print "bucket,version,history"
  for (bucket = 0; bucket < 10000; bucket++) {
    stage = (bucket < 9900) + (bucket < 9500) + (bucket < 7500) + (bucket < 5000)
    printf "%d,v100,1=v0", bucket
    for (release = 1; release <= 100; release++) printf " %d=v%d", release * 5 - 3 + stage, release
    print ""
  }
}' > live.csv

# Each takes a second or two. The limit leaves room for a busy machine.
timed() {
  start=$(date +%s)
  timeout 20 "$PROGRAM" "$@"
  echo "$* took $(( $(date +%s) - start )) s" >&2
}

timed --log live.csv > before.log
[ "$(grep -c '^Step ' before.log)" -eq 501 ]
[ "$(awk '/ buckets moved/ { n += $1 } END { print n }' before.log)" -eq 1000000 ]

# Stepping back undoes the last step, and an old version gets the buckets that it had last.
timed -p live.csv -o live.csv v99=50 v100=50 > back
grep -qx '0-4999 v100 -> v99' back
timed -p live.csv -o live.csv v99=50 v100=25 v7=25 > relaunch
grep -qx '5000-7499 v100 -> v7' relaunch

# The log has grown by just those reports, and can be read from a pipe.
cat live.csv | timed --log /dev/stdin > after.log
{ cat before.log; printf '\nStep 502\n'; cat back; printf '\nStep 503\n'; cat relaunch; } | cmp - after.log

# Going back a whole year moves every bucket, and from there any step can be had again, by a pipe too.
timed --back-to 1 -p live.csv -o live.csv > first
grep -qx '10000 of 10000 buckets moved.' first
cat live.csv | timed --back-to 249 -p /dev/stdin -o live.csv > middle
[ "$(grep -e '->' middle | xargs)" = '0-7499 v0 -> v49 7500-9999 v0 -> v50' ]
timed --log live.csv > last.log
{ cat after.log; printf '\nStep 504\n'; cat first; printf '\nStep 505\n'; cat middle; } | cmp - last.log
