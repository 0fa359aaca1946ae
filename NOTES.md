# Notes

## Open questions about the spec
- **The whole part and the minimum can conflict.** With weights 99,998, 1 and 1, the whole part of
  the first share is 9,999, and the other two need a bucket each. The spec lets the builder choose
  who gives one up, so the minimum wins. Nobody goes below their whole part unless there is no
  other way.
- **Should a tie favor the version that already has the bucket?** That would sometimes save a move.
  But the same weights have to give the same result, so the counts depend on the weights alone.

## Rules that must always hold
1. Each of the 10,000 buckets has exactly one owner.
2. A version with a positive weight gets at least one bucket, and any other version gets none.
3. Counts follow the largest remainder method, and depart from it only to cover that minimum.
4. No more buckets move than the new counts require.
5. The order in which the weights are listed makes no difference.
6. The report names exactly the buckets that moved, and its counts and total are the real ones.
7. A refused request or a crash never damages an assignment file.
8. Weights are used in exactly the ratios that were written.
9. A saved file reads back as the same owners, and a file is read only if it has exactly one row for
   each bucket.
10. Versions of the same weight are never more than one bucket apart.

## Other rules
- A version's name has no spaces, control characters or `=`, and names are compared byte for byte.
  That goes for the previous file too. On the command line, one that starts with a dash goes after
  `--`.
- A weight's name also has no invisible character, such as a zero-width space, a byte-order mark or
  the joiner in an emoji, and none that is private or unassigned in Unicode. A previous file may
  have such a name, so that buckets can be moved off it.
- A weight has no sign, exponent or percent sign.
- The previous file may have its rows in any order, CR LF and a byte-order mark. One that is missing
  or damaged is refused, and is never treated as a fresh start.
- Without `--previous`, `--out` has to be new, empty or the same as what would be written. With it,
  `--out` is replaced whatever it holds.
- `--previous` may be a pipe, such as /dev/stdin. It's read once, and other runs don't wait for it.
- `--out` is a regular file or a link to one, and can't be a pipe or a device.
- The report is printed after the save, so a run that is killed between the two leaves no report.
- The report leaves out a version that has no buckets either before or after.
- No history is kept, so going back to earlier weights restores the counts, but may not restore the
  same buckets.
