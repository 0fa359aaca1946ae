# Reviews

## 2027-01-06, at 9b6e985
**No bug found.** Some behavior could hurt a user, and is listed below for the owner to decide.

### What I tried
All of it was on the built program.
- 200 random tracked rollouts, with ties, tiny weights and names such as `x,y`, `"`, `->` and `-old`.
  Their 1,825 changes of weights matched my own exact model bucket for bucket. Their 975 go-backs had
  the right counts, the fewest moves and a true warning. Every report, history and log was right.
- About 40 wrong or odd command lines, most of them for `--back-to`.
- 22 layouts and kinds of damage, as input and as `--out`, and 600 files with random edits. Nothing
  panicked, and no refusal changed a file.
- Links, pipes, devices, the program piped into itself, and full or closed output.
- 60 runs at once on one file, whose reports added up to its log, and 400 runs killed at random,
  which each left the old file or the new one.
- 10,000 versions (0.2 s at most), and a history of 52,560 steps.

I didn't try a file that the user may not read or write, since I ran as root.

### For the owner to decide, worst first
Each list of weights is a series of runs on one tracked file.

1. **`--back-to` can give a version none of its old buckets, and exit with 0.** This is the open
   question in NOTES.md, and an ordinary rollout meets it. After `v1=90 v2=10`, `v1=50 v2=50` and
   `v1=50 v2=10 v3=40`, `--back-to 1` leaves v2 with 5000-5999, where it had 9000-9999. The ticket
   says "each version gets the buckets that it had then". The program keeps to the fewest moves
   instead, and warns. It happened in 97 of my 975 go-backs. Should `--back-to` always be exact? That
   would also settle 2 and 3.
2. **It's hard to notice and recover from 1.**
   - The warning comes after the save, and doesn't say what to do. Running the command again moves
     nothing.
   - The way out is `--back-to 3`, then `2`, then `1`. The first of those puts 4,000 buckets back on
     v3, the version that was being rolled back. README.md's example starts from before the warning.
   - If the report can't be printed, as with `> /dev/full`, the file is saved and there's no warning.
     The run exits with 4, and says only that the report is incomplete.
3. **An inexact go-back can restore fewer buckets than it could.** After `a=2 b=1 c=1`, `a=2 b=1 e=1`,
   `a=2 c=1 e=1`, `a=1 c=1 d=1 e=1`, `c=2 d=1 e=1` and `a=1 c=2 d=1`, `--back-to 1` moves 5,000
   buckets and leaves 7,500 unrestored. It sends 2500-4999 to b, which never had them. Moving those to
   a, and 5000-7499 to b, is as few moves and leaves 5,000. NOTES.md allows this.
4. **A file that's cut inside its last row can lose steps without warning.** After `a=90 b=10`,
   `a=90 b=9.99 c=0.01` and `a=90 b=10`, cut off the last 9 bytes. `--log` then shows just step 1,
   and exits with 0. In a plain file, a cut `v1.10` is read as `v1.1`. NOTES.md allows both.
5. **A name that looks like a live one takes all of its buckets.** After `stable=95 canary=5`, the
   same weights with a Cyrillic `а` in `stable` move 9,500 buckets, as NOTES.md allows. So does a
   blank Braille character (U+2800) after the name, which isn't counted as invisible.
6. **A weight can be taken for the `--out` file.** If `$OUT` is empty,
   `-p live.csv -o $OUT stable=95 canary=5` saves a file named `stable=95` with every bucket on
   canary, and exits with 0. With no `-o`, `-old=5` saves to `ld=5`. live.csv is unharmed.
7. **`--log` takes about a millisecond a step, however little moved.** A year of small hourly steps
   took 7 s, and a year of one every ten minutes took 53 s. Going back in that file took 0.3 s.

I also saw these work as README.md and NOTES.md say, and have nothing to add: a tie can move a
bucket, the minimum wins over the whole part, a plain file doesn't restore its buckets, and a weight
of 5,000 digits among 5,000 others takes 5 s.

## 2027-01-06, at d46072b
**No bug found.** This second review looked where the one above didn't. Its seven points are still
open, and its first is still the main one.

### What I tried
All of it was on the built program.
- 2,325 runs across three files, with stale copies, `--overwrite` and `--track`. They started from
  hand-made files with scattered owners and histories. Every refusal, owner, history, listed move
  and warning matched my own model, including the buckets picked by 176 inexact go-backs.
- Files and folders that may not be read or written, as root without its privileges. A save keeps
  the file's mode, owner, group and attributes.
- A file that's replaced, renamed or removed during a run, a link that's pointed elsewhere, Ctrl-C,
  and a suspended run.
- 48 runs at once through six paths to one file, runs that read each other's `--out`, and 20 at once
  with locks made to fail. No run hung, and none on one file lost a step.
- A failing write, sync or rename, and limits on file size and open files. Each left the old file or
  the new one.
- 40 more command lines, such as `-out=live.csv` and `--out --track`. Odd file names, names in other
  scripts, bytes that aren't UTF-8, a terminal, and a report sent to a slow pipe or to `--out` itself.
- Histories of up to 2,500 releases, and names as long as a commit hash or an image digest.

I didn't try a second user account or a real network disk.

### For the owner to decide, worst first
The numbers go on from the list above.

8. **A small canary pays as many buckets for the minimums as the main version does.** With
   `stable=99.9 canary=0.1` and 18 versions at `0.0001`, stable and canary lose 9 each. So canary
   gets 1 bucket where its share is 10, with no warning. README.md gives this rule, and SPEC.md
   leaves it to the builder. Should the cost be in proportion to size?
9. **A tracked file only grows, and going back needs about 4 MB of memory for each full release.**
   With commit hashes as names and five steps a release, I measured the figures below. README.md's
   are for 100 releases with short names. A team that ships daily could find that a small machine
   can't roll back, and no option drops old steps.

   | Releases | File | `--back-to` | `--log` |
   |-|-|-|-|
   | 100 | 43 MB | 1 s, 0.4 GB | 2 s |
   | 365 | 158 MB | 4 s, 1.4 GB | 11 s |
   | 1,000 | 437 MB | 13 s, 3.9 GB | 44 s |
   | 2,500 | 1.1 GB | 28 s, 9.6 GB | 125 s |

10. **A suspended run holds up a rollback, with no time limit.** I stopped one during its turn, as
    Ctrl-Z would. `--back-to` was still waiting 25 s later, and finished once the first run went on.
    It says that it's waiting for a lock, but not which process has it. `--log` doesn't wait.
11. **If `--out` is a link that's pointed elsewhere during a run, the old target is saved.** I moved
    live.csv from a.csv to b.csv while `-p live.csv -o live.csv n=1` waited its turn. That run was
    refused. With `--overwrite` it exited with 0, left b.csv unchanged, and replaced a.csv's 151 steps
    with b.csv's 7 and the new one.
12. **A hard link to `--out` keeps the old assignment.** After `ln live.csv served.csv`, a change to
    live.csv succeeds, and served.csv doesn't get it. README.md and NOTES.md don't say so.
13. **Exit 3 can follow a change that was saved, and then there's no report.** I made the last sync
    fail. The file had changed, and running it again said that nothing moved. NOTES.md names this gap
    only for a run that's killed. A read-only `--out` also gives 3 and "may not have been saved", even
    for a wrong STEP, though nothing was written.

I also saw two small things. A `chmod` of `--out` during a run is undone. And `-1=5` is read as a
weight without `--`, though NOTES.md says that a name with a leading dash is read as an option there.
