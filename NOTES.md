# Notes

## Open questions about the spec
None.

## Rules that must always hold
1. Each of the 10,000 buckets has exactly one owner.
2. A version with a positive weight gets at least one bucket, and any other version gets none.
3. Counts follow the largest remainder method, and depart from it only to cover that minimum.
4. No more buckets move than the new counts require.
5. The order in which the weights are listed makes no difference.
6. The report names exactly the buckets that moved from `--previous`, and its counts and total are
   the real ones.
7. A refused run changes no file and makes none, and a crash never damages an assignment file.
8. Weights are used in exactly the ratios that were written.
9. A saved file reads back as the same owners and histories, and a file is read only if it has
   exactly one row for each bucket.
10. Versions of the same weight are never more than one bucket apart.
11. Without `--overwrite`, no bucket in `--out` changes owner unless the report names that move.
12. In a tracked file, changing the weights and then changing them straight back gives every bucket
    the owner that it had before.
13. The log shows exactly the moves that each step made.
14. Without `--overwrite`, no step that `--out` records is lost or altered.
15. History never changes the counts, or makes more buckets move than they require.
16. After going back to a step, every version has exactly as many buckets as it had after that step.
    They're the very same buckets, unless that would break rule 4. Then as many are restored as those
    counts and the fewest moves allow.
17. Going back is recorded like any other change, and without `--overwrite` it loses or alters no
    step.
18. A weight is never taken for the name of the file to save.
19. Whenever going back saves a file with buckets unrestored, it warns how many.
20. A change in place never gives a file another file's steps.

## Other rules
- The minimum of one bucket wins over the whole part. With weights 99,998, 1 and 1, the first gets
  9,998 and not 9,999. Nobody goes below their whole part unless there is no other way.
- Counts depend on the weights alone, so a tie doesn't favor the present owner, even where that would
  save a move.
- In a plain file, going back to earlier weights restores the counts, and not always the buckets.
  Taking v2 from 5% to 25% and back leaves it with none of its first 500.
- A version's name has no spaces, control characters or `=`, and names are compared byte for byte.
  That goes for the previous file and its histories too. On the command line, one that starts with a
  dash goes after `--`. Before that it's read as an option, so `-old=5` means `-o ld=5`, which is
  refused.
- Names aren't limited to ASCII, so two may look alike, as with a Latin and a Cyrillic `a`, and
  count as different versions.
- A weight's name also has no invisible character, such as a zero-width space, a byte-order mark or
  the joiner in an emoji, and none that is private or unassigned in Unicode. A previous file may
  have such a name, so that buckets can be moved off it.
- An `--out` that looks like a weight is explained before anything that's wrong with the weights or
  the step. `sub/a=5` is one, since a name may have a slash, so write `./sub/a=5`.
- A weight has no sign, exponent or percent sign.
- The previous file may have its rows in any order, blank lines, CR LF and a byte-order mark. One
  that is missing or has a bad row is refused, and is never treated as a fresh start.
- A previous file needn't end with a line break. So one that's cut inside its last name is accepted,
  and `v1.10` can be read as `v1.1`. So is a tracked one whose last history is cut to a sound one.
- A step is written in plain digits, and like a bucket's number, may be read with leading zeros.
  That goes for `--back-to` too.
- Without `--previous`, `--out` has to be new, empty or byte for byte what would be written. With
  `--track`, it may also be any sound file of the same owners that has no step after the first.
- A plain `--out` records no step, so only its owners count. A tracked one is never made plain
  without `--overwrite`, even if it has just one step.
- A step in `--out` is altered if the new file has any other moves under its number, even extra ones.
- With `--previous`, `--out` is read by the rules for a previous file. So a line ends with LF or CR
  LF, and one that has only spaces is damage.
- An `--out` is only empty if it has no bytes. One with just a blank line or the header is in use.
- An impossible request exits with 1, whatever `--out` holds.
- A run that goes ahead saves `--out` in the usual layout, even if no bucket changes owner.
- `--previous` may be a pipe, such as /dev/stdin. It's read once, and other runs don't wait for it.
- `--out` is a regular file or a link to one, and can't be a pipe or a device.
- A change is in place if `--previous` and `--out` are spelled alike, or lead to one file at the start
  or in the run's turn. A hard link counts as a copy. Otherwise, if `--out` is a link that's moved
  during the run, its old target may be the one that's saved.
- The report leaves out a version that has no buckets either before or after.
- The report is only printed, after the save. A run that is killed between the two leaves no record
  of what moved, unless the file is tracked, and running it again in place says that nothing did.
- `--log` may read a pipe, and exits with 4 if the log can't be printed. `--help` wins over it.
- Going back never moves a bucket that already has its owner from that step.
- Where several choices restore the most buckets, going back keeps to the usual order of returns if
  that's one of them. Otherwise it takes any, but always the same one for the same histories.
- The warning comes straight after the save, before the report. If the save fails, the file may
  have been replaced all the same, so the warning begins "if the assignment was saved".
- The warning's advice is the same for any file. But a step that was written by hand, and moves more
  than its counts require, can't be undone exactly, even one step at a time.
- `--back-to` takes its names from the file, so it can bring back one with an invisible character.
- A wrong step or a plain `--previous` is explained as that, whatever `--out` holds.
