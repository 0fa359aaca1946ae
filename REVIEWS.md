# Reviews

## 2027-01-06, at 9b6e985
**No bug found.** Some behavior could hurt a user, and is listed below for the owner to decide.

### What I tried
All of it was on the built program.
- 200 random tracked rollouts, with ties, tiny weights and names such as `x,y`, `"`, `->` and `-old`.
  Their 1,825 changes of weights matched my own exact model bucket for bucket. Their 975 go-backs had
  the right counts, the fewest moves and a true warning. Every report, history and log was right.
- About 40 wrong or odd command lines, most of them for `--back-to`.
- 22 layouts and kinds of damage, as input and as `--out`, and 600 files with random edits. Nothing
  panicked, and no refusal changed a file.
- Links, pipes, devices, the program piped into itself, and full or closed output.
- 60 runs at once on one file, whose reports added up to its log, and 400 runs killed at random,
  which each left the old file or the new one.
- 10,000 versions (0.2 s at most), and a history of 52,560 steps.

I didn't try a file that the user may not read or write, since I ran as root.

### For the owner to decide, worst first
Each list of weights is a series of runs on one tracked file.

1. **`--back-to` can give a version none of its old buckets, and exit with 0.** This is the open
   question in NOTES.md, and an ordinary rollout meets it. After `v1=90 v2=10`, `v1=50 v2=50` and
   `v1=50 v2=10 v3=40`, `--back-to 1` leaves v2 with 5000-5999, where it had 9000-9999. The ticket
   says "each version gets the buckets that it had then". The program keeps to the fewest moves
   instead, and warns. It happened in 97 of my 975 go-backs. Should `--back-to` always be exact? That
   would also settle 2 and 3.
2. **It's hard to notice and recover from 1.**
   - The warning comes after the save, and doesn't say what to do. Running the command again moves
     nothing.
   - The way out is `--back-to 3`, then `2`, then `1`. The first of those puts 4,000 buckets back on
     v3, the version that was being rolled back. README.md's example starts from before the warning.
   - If the report can't be printed, as with `> /dev/full`, the file is saved and there's no warning.
     The run exits with 4, and says only that the report is incomplete.
3. **An inexact go-back can restore fewer buckets than it could.** After `a=2 b=1 c=1`, `a=2 b=1 e=1`,
   `a=2 c=1 e=1`, `a=1 c=1 d=1 e=1`, `c=2 d=1 e=1` and `a=1 c=2 d=1`, `--back-to 1` moves 5,000
   buckets and leaves 7,500 unrestored. It sends 2500-4999 to b, which never had them. Moving those to
   a, and 5000-7499 to b, is as few moves and leaves 5,000. NOTES.md allows this.
4. **A file that's cut inside its last row can lose steps without warning.** After `a=90 b=10`,
   `a=90 b=9.99 c=0.01` and `a=90 b=10`, cut off the last 9 bytes. `--log` then shows just step 1,
   and exits with 0. In a plain file, a cut `v1.10` is read as `v1.1`. NOTES.md allows both.
5. **A name that looks like a live one takes all of its buckets.** After `stable=95 canary=5`, the
   same weights with a Cyrillic `а` in `stable` move 9,500 buckets, as NOTES.md allows. So does a
   blank Braille character (U+2800) after the name, which isn't counted as invisible.
6. **A weight can be taken for the `--out` file.** If `$OUT` is empty,
   `-p live.csv -o $OUT stable=95 canary=5` saves a file named `stable=95` with every bucket on
   canary, and exits with 0. With no `-o`, `-old=5` saves to `ld=5`. live.csv is unharmed.
7. **`--log` takes about a millisecond a step, however little moved.** A year of small hourly steps
   took 7 s, and a year of one every ten minutes took 53 s. Going back in that file took 0.3 s.

I also saw these work as README.md and NOTES.md say, and have nothing to add: a tie can move a
bucket, the minimum wins over the whole part, a plain file doesn't restore its buckets, and a weight
of 5,000 digits among 5,000 others takes 5 s.
