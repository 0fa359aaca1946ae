# Notes

## Rules that must always hold
1. Each of the 10,000 buckets has exactly one owner.
2. A version with a positive weight gets at least one bucket, and any other version gets none.
3. Counts follow the largest remainder method, and depart from it only to cover that minimum. Even
   then, versions of the same weight are never more than one bucket apart.
4. Weights are used in exactly the ratios that were written, and their order makes no difference.
5. No more buckets move than the new counts require, and history never changes those counts.
6. The report names exactly the buckets that moved from `--previous`, with the real counts and
   total. The log does the same for each step.
7. A saved file reads back as the same owners and histories, and a file is read only if it has
   exactly one row for each bucket.
8. A refused run changes no file and makes none, and a crash never damages an assignment file.
9. Without `--overwrite`, no bucket in `--out` changes owner unless the report names that move.
10. Every change to a tracked file is recorded as its next step, including going back. Without
    `--overwrite`, no step that `--out` records is lost or altered.
11. A change in place never gives a file another file's steps.
12. A weight is never taken for the name of the file to save.
13. In a tracked file, changing the weights and then changing them straight back gives every bucket
    the owner that it had before.
14. After going back to a step, every version has exactly as many buckets as it had after that step.
    They're the very same buckets, unless that would break rule 5. Then as many are restored as those
    counts and the fewest moves allow, and a run that saves the file warns how many weren't.

## Other rules
These are the ones that neither SPEC.md nor README.md gives.

### The command line
- A weight that starts with a dash and then a digit, or a dash, a point and a digit, is read as a
  weight anywhere, as `-1=5` and `-.5=5` are. Any other that starts with a dash is read as an option
  unless it comes after `--`. So `-old=5` means `-o ld=5`, which is refused.
- An `--out` that looks like a weight is explained before anything that's wrong with the weights or
  the step. `sub/a=5` is one, since a name may have a slash, so write `./sub/a=5`.
- With `--back-to`, a wrong step or a plain `--previous` is explained as that, whatever `--out` holds.
- `--help` wins over `--log`.

### Names
- The rule for a name, that it has no spaces, control characters or `=`, goes for a file's rows and
  histories too.
- Names are compared byte for byte, and aren't limited to ASCII. So two may look alike, as with a
  Latin and a Cyrillic `a`, and count as different versions.
- A weight's name also has no invisible character, such as a zero-width space, a byte-order mark or
  the joiner in an emoji, and none that is private or unassigned in Unicode. A file may have such a
  name, so that buckets can be moved off it, and `--back-to` can bring one back.

### Which buckets move
- A tie doesn't favor the present owner, even where that would save a move.
- In a plain file, going back to earlier weights restores the counts, and not always the buckets.
  Taking v2 from 5% to 25% and back leaves it with none of its first 500.
- If the usual order of returns doesn't restore the most buckets, `--back-to` takes any choice that
  does, but always the same one for the same histories.

### Reading a file
- A file may have its rows in any order, blank lines, CR LF and a byte-order mark. A line ends with
  LF or CR LF, and one that has only spaces is damage. `--out` is read by the same rules.
- A previous file that is missing or has a bad row is refused, and is never treated as a fresh start.
- A file needn't end with a line break. So one that's cut inside its last name is accepted, and
  `v1.10` can be read as `v1.1`. So is a tracked one whose last history is cut to a sound one.
- Buckets and steps are written in plain digits, and may be read with leading zeros. That goes for
  `--back-to` too.
- `--previous` and `--log` may name a pipe, such as /dev/stdin. It's read once, and other runs don't
  wait for it.

### Saving
- `--out` is a regular file or a link to one, and can't be a pipe or a device.
- An `--out` is only empty if it has no bytes. One with just a blank line or the header is in use.
- A plain `--out` records no step, so only its owners count. A tracked one is never made plain
  without `--overwrite`, even if it has just one step.
- A step in `--out` is altered if the new file has any other moves under its number, even extra ones.
- A run that goes ahead saves `--out` in the usual layout, even if no bucket changes owner.
- A change is in place if `--previous` and `--out` are spelled alike, or lead to one file at the start
  or in the run's turn. A hard link counts as a copy. If the change isn't in place, and `--out` is a
  link that's moved during the run, its old target may be the one that's saved.

### The report and the warning
- A run that is killed between the save and the report leaves no record of what moved, unless the
  file is tracked, and running it again in place says that nothing did.
- The warning comes straight after the save, before the report. If the save fails, the file may
  have been replaced all the same, so the warning begins "if the assignment was saved".
- The warning's advice is the same for any file. But a step that was written by hand, and moves more
  than its counts require, can't be undone exactly, even one step at a time.
