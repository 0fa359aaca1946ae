# buckets

`buckets` is a command for release engineers who roll out new software a little at a time. Live
traffic is split into 10,000 **buckets**. Each user always falls in the same bucket, and each bucket
is served by one software version, which is its **owner**.

You give each version a **weight**, which says how large its share of the traffic should be. Only the
ratios matter, so `stable=95 canary=5` and `stable=19 canary=1` both give the canary 5%. The command
saves an **assignment**, which is a CSV file with the owner of every bucket, and reports which buckets
moved. When the weights change, it moves as few as it can, since each move switches real people to
different software.

## A rollout, from start to finish
Build the program with `stet release -o out/buckets`, and put out/ on your PATH. Then run these
commands in an empty folder.

**Start** with 5% of the traffic on the canary. `--out` names the file to save, and `--track` makes
that file remember each change as a numbered **step**.

    $ buckets --track --out live.csv stable=95 canary=5
    version  buckets
    canary       500
    stable      9500

    This is a first assignment, so nothing moved.

**Widen** the canary to 25%. `--previous` names the assignment to start from. Here that's the same
file as `--out`, so the change is made in place.

    $ buckets --previous live.csv --out live.csv stable=75 canary=25
    version  before  after
    canary      500   2500
    stable     9500   7500

    2000 of 10000 buckets moved.
    8000-9999 stable -> canary

**Read the log** to see every step so far.

    $ buckets --log live.csv
    Step 1
    version  buckets
    canary       500
    stable      9500

    This is a first assignment, so nothing moved.

    Step 2
    version  before  after
    canary      500   2500
    stable     9500   7500

    2000 of 10000 buckets moved.
    8000-9999 stable -> canary

**Go back** if the canary misbehaves. Give the number of the last good step in place of the weights.

    $ buckets --back-to 1 --previous live.csv --out live.csv
    version  before  after
    canary     2500    500
    stable     7500   9500

    2000 of 10000 buckets moved.
    8000-9999 canary -> stable

## How far you can rely on it
It's proved that every bucket has one owner, that each version gets the right number of buckets, that
no more move than those numbers require, and that the report names exactly the ones that moved.
Reading the options, reading and saving files, and printing are only tested. The full lists are under
[What's proved](#whats-proved) and [What's only tested](#whats-only-tested).

The sections before those have the fine points, and NOTES.md has the rarer ones.

## The command line
The command has three forms:

    buckets [--track] [--previous FILE [--overwrite]] --out FILE VERSION=WEIGHT...
    buckets --back-to STEP --previous FILE [--overwrite] --out FILE
    buckets --log FILE

`--previous`, `--out`, `--back-to` and `--log` can each be given only once. `-p` is short for
`--previous`, and `-o` for `--out`. Put a weight that starts with a dash after `--`, so that it can't
be read as an option.

An `--out` that would be accepted as a weight is refused, in case the file was left out, unless it
begins with `./`, `../` or `/`. So for a file named `step=2`, write `-o ./step=2`.

| Exit code | Meaning |
|-|-|
| 1 | The request is impossible: a version is listed twice, no weight is positive, or more than 10,000 are. |
| 2 | An argument, the previous file or the `--log` file is wrong, `--out` holds something that this run may not replace, or a link was moved during a change in place. |
| 3 | The file may not have been saved. |
| 4 | The file was saved, but the report couldn't be printed. Or the log couldn't be. |

## How the buckets are divided
- **A weight** is an exact decimal of any size, with no sign, exponent or percent sign. Its version's
  name has no spaces, control characters or `=`. A version that you leave out gets nothing, as if its
  weight were 0.
- **The counts** follow the largest remainder method. Each version gets the whole part of its share,
  and the leftover buckets go to the biggest fractions.
- **Ties** favor the name that comes first in byte order.
- **The minimum** for a positive weight is one bucket, however tiny its share. That's covered by
  whichever version is furthest above its exact share and has more than one, and this repeats for
  each bucket that's needed. So with weights of 99,998, 1 and 1, the first gets 9,998 and not 9,999.
- **A version that shrinks** gives up its highest buckets, after any returns in a tracked file. They
  go to the versions that grow, in order of name.

## Saving the file
A plain file, which is one that isn't tracked, has the header `bucket,version` and a row for each
bucket from 0 to 9999.

To look at a change before it goes live, give `--out` another file. To be able to undo a change
exactly, keep a copy of the file, or track it.

Moves are always counted from `--previous`. So a change is refused unless `--out` is missing or
empty, holds the same assignment as `--previous`, or already holds the new one, as when a run is
repeated. Only each bucket's owner counts, and not the order of rows, quoting, blank lines, line ends
or a byte-order mark. If several runs start from one copy of the live file and would each change it
differently, just one succeeds. Other programs don't wait their turn, so an edit by one in the instant
before a save can still be lost.

To redo a preview, or repair a damaged file from a copy, add `--overwrite`. It replaces `--out`
whatever it holds, so the report may not be what happened to that file. Without `--previous` it has
no effect.

A change in place works from the very file that it saves. If a link is pointed elsewhere during the
run, so that it would read one file and save another, it exits with 2 and writes nothing, even with
`--overwrite`. Give both options the same path to be sure of that. Two different paths through one
link are compared at the start and again in the run's turn, which a link that keeps moving can elude.

## Tracking
Add `--track` once, and the file remembers each bucket's owners. If `--previous` is tracked, so is the
result. The header is `bucket,version,history`, and a history has each owner with the step at which
it got the bucket:

    7500,v1,1=v1 3=v2 4=v1

Step 1 is the first assignment, or the plain `--previous` that tracking started from. Each run that
moves buckets adds a step. A file is damaged if a history is malformed, doesn't start at step 1, has
steps that don't rise, has the same version twice running or doesn't end with its row's version, or
if a step below the last is in no history.

**Returns come first.** Every entry but a history's last is a past stay. They're taken by latest end,
then earliest beginning, then lowest bucket. The bucket goes back to that stay's version if it hasn't
moved yet in this run, its owner still has too many, and that version still has too few. So changing
the weights straight back restores every bucket, and a relaunched version gets its old buckets first,
where their owners are shrinking.

**Going back several steps at once needn't restore every bucket,** since no more move than the counts
require. If c takes over b's buckets, and b then gets others from a, going back to the first weights
leaves b with those others.

**Steps are kept.** Besides the check on owners above, a run is refused if it would drop or alter a
step that `--out` records, as saving a plain file over a tracked one would. With `--previous`,
`--overwrite` lets it go ahead.

`buckets --log FILE` prints each step's number and report, oldest first, and writes nothing. A plain
file has just step 1. It takes no weight or other option.

## Going back to a step
With `--back-to`, each version gets the buckets that it had after that step, with the one exception
below. Otherwise it's a run like any other, with the usual report and the same check on `--out`. The
result is tracked and keeps all its steps. If buckets move, that's the next step, so going back to the
last adds nothing.

STEP is plain digits, from 1 to the last step of `--previous`, which has to be tracked already. Any
other STEP, or a weight or `--log` beside it, exits with 2 and writes nothing.

**It still moves no more buckets than the counts require.** That matters if some version would have
to both give up buckets and get others, as b would in the example above. Then every version gets its
count back, but not all of its buckets. The run succeeds, and a warning on standard error says how
many buckets weren't restored, even if the report can't be printed. A bucket that already has its
owner from that step stays. Of the rest, as many go back as the counts and the fewest moves allow,
in the usual order of returns unless another choice restores more. The usual rules pick any other
moves.

**After a warning,** go back one step at a time to get every bucket back. That works for any steps
that this program made. Start where the warning says, which is one less than the saved file's last
step. For example, the last of these commands is saved as step 4, and leaves buckets unrestored:

    buckets --track --out app.csv a=1 b=1
    buckets --previous app.csv --out app.csv a=1 c=1
    buckets --previous app.csv --out app.csv b=1 c=1
    buckets --back-to 1 --previous app.csv --out app.csv

Its warning says to start with `--back-to 3`:

    buckets --back-to 3 --previous app.csv --out app.csv
    buckets --back-to 2 --previous app.csv --out app.csv
    buckets --back-to 1 --previous app.csv --out app.csv

Traffic passes through each of those steps, so for a while c is live again. To skip the steps between,
take them on a copy, and save only the last to the live file:

    cp app.csv copy.csv
    buckets --back-to 3 --previous copy.csv --out copy.csv
    buckets --back-to 2 --previous copy.csv --out copy.csv
    buckets --back-to 1 --previous copy.csv --out app.csv --overwrite

`--overwrite` loses any change made to app.csv since the copy, so make none meanwhile. The last
report counts from the copy, and the log has the steps between, though live traffic never saw them.

## Limits
- A tracked file only grows. After 365 releases of five steps, named by commit hash, it's 158 MB, and
  going back takes 3 to 4 seconds and 1.4 GB of memory. The next section shows how to start afresh.
- `--log` takes time for each step, however little moved. It takes several seconds for 8,760 steps.
- A save puts a new file in the old one's place, so a hard link to `--out` keeps the old assignment.
- Runs that save the same file take turns. One that's suspended in its turn, as by Ctrl-Z, holds up
  the others until it goes on or ends.
- Exit code 3 can follow a save, and then there's no report. Look at the file, or at its log if it's
  tracked, to learn whether the change was made.
- A weight is refused if its name has an invisible character, but a blank Braille character (U+2800)
  doesn't count as one. So `stable` with that after it is a new version, and takes stable's buckets.

## Starting a fresh history
No option drops old steps, but you can track a plain copy of the file, and no bucket has to move.
These commands go on from the rollout at the top. Make no other change to live.csv until you've
finished, or it will be lost.

Keep the old steps in an archive, and make a copy that has no history column:

    $ cp live.csv archive.csv
    $ sed '1s/,history//; s/,[^,]*=.*//' archive.csv > plain.csv

Track that copy, with each version's present number of buckets as its weight. Those numbers are in the
last report. Check that nothing moves:

    $ buckets --track --previous plain.csv --out fresh.csv canary=500 stable=9500
    version  before  after
    canary      500    500
    stable     9500   9500

    0 of 10000 buckets moved.

Then save that one step to the live file:

    $ buckets --back-to 1 --previous fresh.csv --out live.csv --overwrite
    version  before  after
    canary      500    500
    stable     9500   9500

    0 of 10000 buckets moved.

live.csv now has the same owners, as its step 1. It can't go back to the archived steps, and its
buckets no longer return to the owners that they had in them.

## What's proved
These hold for any input, unless the program panics or runs out of memory. They rely on the claims
of Stet's own libraries, such as those for big numbers and CSV.

The proofs cover what's decided once the arguments and files have been read. Reading the options and
the files, saving and printing are only tested. So below, "`--out`" means what that file held when
the run read it.

**Reading the weights**
- A weight is accepted just if it's a valid name, `=`, and digits with at most one decimal point.
- Each weight keeps its name, and any two keep exactly the ratio that was written. A positive weight
  stays positive, however tiny, and a zero stays zero.
- Weights are impossible in just the three cases listed under exit code 1. They're refused as that,
  whatever `--out` holds.

**The counts, when weights are given**
- Each of the 10,000 buckets has one owner. Every version with a positive weight owns at least one,
  and no other version owns any.
- If there are enough buckets for all the whole parts and minimums, every version gets the whole
  part of its share or one more. Leftover buckets cover the minimums first, and then go to the
  biggest fractions.
- If there aren't enough, some versions get less than their whole part. Nobody gets more than their
  whole part, or one bucket if that's more.
- Of the versions that can spare a bucket, those furthest above their exact shares cover the minimums.
  Any tie favors the name that comes first. These rules leave just one possible set of counts.
- No version gets fewer buckets than one with less weight, and two of the same weight are at most
  one bucket apart.
- Once the weights are read, their order makes no difference to the assignment.

**Which buckets move, when weights are given**
- No assignment with the same counts would move fewer buckets, and history never changes the counts.
- Buckets return to past owners just as "Returns come first" says.
- After any returns, a version that shrinks gives up its highest buckets. Those go, from lowest to
  highest, to versions in order of name. A first assignment is in order of name too.
- In a tracked file, changing the weights and then changing them straight back gives every bucket
  the owner that it had before.

**Going back**
- You can go back to any step from 1 to the last of a tracked previous file, and to no other. The
  rules for replacing `--out` still apply.
- Every version gets exactly as many buckets as it had after that step, and no assignment with those
  counts would move fewer.
- Every version gets the very same buckets too, unless that would move more than the counts require.
  If it would, a version may get none of its old buckets back.
- No assignment with those counts and as few moves would restore more buckets. Where some aren't
  restored, this is checked on every call, before anything is saved. It's proved that an answer
  which passes is a best one, and only tested that the search always finds one that does.
- A bucket that already has its owner from that step never moves.

**The steps**
- The result is tracked just if `--track` is given or the previous file is tracked.
- A tracked result keeps the previous file's steps as they were. If any bucket moved, it has one more
  step, with exactly those moves.
- The log's report for a step is that of the change from the step before, or for step 1, that of a
  first assignment. Later steps never change who owned a bucket at an earlier one.

**The file**
- A previous file is accepted just if it's CSV with the header, exactly one row with a valid name for
  each bucket, no other row, and none of the damage listed under "Tracking". A file that's cut short
  inside its very last cell may still pass.
- Each bucket is read with the owner and history in its row.
- The text to be saved reads back as exactly the owners and histories that the run chose.

**Replacing `--out`**
- `--out` may always be replaced if it's missing or empty, or if both `--previous` and `--overwrite`
  are given. The next three rules are for all other runs.
- With `--previous`, it may be replaced just if it's a sound file of the previous owners or the new
  ones, and would lose no step.
- Without `--previous`, the run is refused unless `--out` already has the text to be saved. With
  `--track`, a sound file of the same owners will do, if it would lose no step.
- Every step that `--out` records is kept as it was. If any bucket in it changes owner, the report
  describes that very change.

**The report**
- It describes the same assignment as the text to be saved, and is only printed after a save has
  succeeded. `--log` never writes a file.
- The table has one row, in order of name, for each version that has a bucket before or after, with
  its real counts.
- The total is the number of buckets that changed owner. The lines below it cover exactly those
  buckets, once each and in order, with their real owners.

Parsing, allocating and making the file's text, the report and the log never loop forever.

## What's only tested
Tests cover these, but no proof does:
- Which characters make a name valid, in a weight or in a file. The proofs call the same functions as
  the code does.
- Where going back can't restore every bucket, which of the best answers it takes, and the warning.
  That going back one step at a time restores them all.
- Laying the table's cells out in columns, and that neighbors with the same move share a line.
- That the log shows every step's report once, in order and under the right `Step` line.
- The code around the proved parts: the options, reading STEP as a number, reading files and pipes,
  passing on the text to be saved and printed, the messages and the exit codes. Generated rollouts go
  through the whole command.
- That a refusal writes nothing, that a crash or a failing disk leaves the old file or the new one,
  and that runs on the same file take turns, so that `--out` is checked as the last one left it.
- That a weight isn't taken for `--out`, and that a moved link doesn't give a file another's steps.
- That it doesn't panic. Any index or arithmetic that isn't proved safe is checked at run time.
- Its speed. With 10,000 versions it takes under a second. If one of thousands of weights has 5,000
  digits it can take seconds, and with 100,000, over a minute and a gigabyte. On a year's history, of
  500 steps and a million moves, a run takes about a second and 200 MB, and a log about two seconds.
