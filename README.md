# buckets

Divides 10,000 traffic buckets among software versions by weight, and moves as few as possible when
the weights change.

## Running it
Build it with `stet release -o out/buckets`, and put out/ on your PATH.

    buckets [--previous FILE [--overwrite]] --out FILE VERSION=WEIGHT...

`--previous` and `--out` can each be given only once. A weight that starts with a dash goes after
`--`.

Start a rollout, and then widen it:

    $ buckets --out live.csv stable=95 canary=5
    version  buckets
    canary       500
    stable      9500

    This is a first assignment, so nothing moved.

    $ buckets --previous live.csv --out live.csv stable=75 canary=25 probe=0.0001
    version  before  after
    canary      500   2500
    probe         0      1
    stable     9500   7499

    2001 of 10000 buckets moved.
    7999-9998 stable -> canary
    9999 stable -> probe

To look at a change before it goes live, give `--out` another file. To be able to undo a change
exactly, keep a copy of the file.

Moves are always counted from `--previous`. So a change is refused unless `--out` is missing or
empty, holds the same assignment as `--previous`, or already holds the new one, as when a run is
repeated. Only each bucket's owner counts, and not the order of rows, quoting, blank lines, line ends
or a byte-order mark. If several runs start from one copy of the live file and would each change it
differently, just one succeeds. Other programs don't wait their turn, so an edit by one in the instant
before a save can still be lost.

To redo a preview, or repair a damaged file from a copy, add `--overwrite`. It replaces `--out`
whatever it holds, so the report may not be what happened to that file. Without `--previous` it has
no effect.

- **Weights** are exact decimals of any size, and only their ratios matter. A version that you leave
  out gets nothing, as if its weight were 0.
- **The file** is CSV: the header `bucket,version`, and a row for each bucket from 0 to 9999.
- **Ties** favor the name that comes first in byte order.
- **The minimum** of one bucket is covered by whichever version is furthest above its exact share
  and has more than one. That repeats for each bucket that's needed.
- **A version that shrinks** gives up its highest buckets. They go to the versions that grow, in
  order of name.

| Exit code | Meaning |
|-|-|
| 1 | The request is impossible: a version is listed twice, no weight is positive, or more than 10,000 are. |
| 2 | An argument or the previous file is wrong, or `--out` holds something that this run may not replace. |
| 3 | The file may not have been saved. |
| 4 | The file was saved, but the report couldn't be printed. |

## What's proved
These hold for any input, unless the program panics or runs out of memory. They rely on the claims
of Stet's own libraries, such as those for big numbers and CSV.

**Reading the weights**
- Each weight keeps its name, and any two keep exactly the ratio that was written. A positive weight
  stays positive, however tiny, and a zero stays zero.
- They're accepted just if each is a valid name, `=`, and digits with at most one decimal point.

**The counts**
- Each of the 10,000 buckets has one owner. Every version with a positive weight owns at least one,
  and no other version owns any.
- Every version gets the whole part of its share or one more, and apart from the minimum, a leftover
  bucket never passes over a bigger fraction. If the whole parts and the minimums don't all fit,
  nobody gets more than their whole part or their minimum.
- A version never has a bucket that it could spare if another, given that bucket, would be less far
  above its exact share, or just as far and earlier by name. Only one set of counts meets that, so
  it settles who covers the minimums and who wins each tie.
- No version gets fewer buckets than one with less weight, and two of the same weight are at most
  one bucket apart.
- The order of the weights that were read makes no difference to the assignment.
- Weights are refused as impossible in just the three cases in the table above.

**Which buckets move**
- No assignment with the same counts would move fewer buckets.
- No version gives up a bucket and keeps a higher one. The buckets that move go, from lowest to
  highest, to versions in order of name. A first assignment is in order of name too.

**The file**
- A previous file's text is accepted just if it's CSV with the header, exactly one row with a valid
  name for each bucket, and no other row. Each bucket is read with the owner in its row. A file
  that's cut short inside its very last name still meets that.
- The text that's made for saving reads back as exactly the owners that were allocated.
- Without a previous assignment, a request is refused if what `--out` was found to hold is neither
  empty nor the same text, even with `--overwrite`.
- With one, a possible request goes ahead just if `--overwrite` is given, or `--out` was found to be
  missing, empty, or a sound file of the previous assignment or the new one.
- Impossible weights are refused as impossible, whatever `--out` was found to hold.

**The report**
- It describes the same assignment as the text that's made for saving, and is only printed after a
  save has succeeded.
- Without `--overwrite`, if `--out` was found to hold an assignment, either no bucket in it changes
  owner, or the report is that of the change from it.
- The table's cells have one row, in order of name, for each version that has a bucket before or
  after, with its real counts.
- The total is the number of buckets that changed owner. The lines below it cover exactly those
  buckets, once each and in order, with their real owners.

Parsing, allocating and making the file's text and the report never loop forever.

## What's only tested
- Which characters make a name valid, in a weight or in a file. The proofs call the same functions as
  the code does.
- Laying the table's cells out in columns, and that neighbors with the same move share a line.
- The code around the proved parts: the options, reading files and pipes, passing on the text to be
  saved and printed, the messages and the exit codes. Generated rollouts go through the whole
  command.
- That a refusal writes nothing, that a crash or a failing disk leaves the old file or the new one,
  and that runs on the same file take turns, so that `--out` is checked as the last one left it.
- That it doesn't panic. Any index or arithmetic that isn't proved safe is checked at run time.
- Its speed. With 10,000 versions it takes under a second. If one of thousands of weights has 5,000
  digits it can take seconds, and with 100,000, over a minute and a gigabyte.
