# buckets

Divides 10,000 traffic buckets among software versions by weight, and moves as few as possible when
the weights change.

## Running it
Build it with `stet release -o out/buckets`, and put out/ on your PATH.

    buckets [--previous FILE] --out FILE VERSION=WEIGHT...

Start a rollout, and then widen it:

    $ buckets --out live.csv stable=95 canary=5
    version  buckets
    canary       500
    stable      9500

    This is a first assignment, so nothing moved.

    $ buckets --previous live.csv --out live.csv stable=75 canary=25 probe=0.0001
    version  before  after
    canary      500   2500
    probe         0      1
    stable     9500   7499

    2001 of 10000 buckets moved.
    7999-9998 stable -> canary
    9999 stable -> probe

To look at a change before it goes live, give `--out` another file.

- **Weights** are exact decimals of any size, and only their ratios matter. A version that you leave
  out gets nothing, as if its weight were 0.
- **The file** is CSV: the header `bucket,version`, and a row for each bucket from 0 to 9999.
- **Ties** favor the name that comes first in byte order.
- **The minimum** of one bucket is covered by whichever version is furthest above its exact share
  and has more than one. That repeats for each bucket that's needed.
- **A version that shrinks** gives up its highest buckets. They go to the versions that grow, in
  order of name.

| Exit code | Meaning |
|-|-|
| 1 | The request is impossible: a version is listed twice, no weight is positive, or more than 10,000 are. |
| 2 | An argument or the previous file is wrong, or `--out` would replace a file and there's no `--previous`. |
| 3 | The file may not have been saved. |
| 4 | The file was saved, but the report couldn't be printed. |

## What's proved
These hold for any weights and previous assignment, once they've been read, whenever the allocation
finishes:
- Each of the 10,000 buckets has one owner. Every version with a positive weight owns at least one,
  and no other version owns any.
- Every version gets the whole part of its share or one more, and apart from the minimum, a leftover
  bucket never passes over a bigger fraction. If the whole parts and the minimums don't all fit,
  nobody gets more than their whole part or their minimum.
- No version gets fewer buckets than one with less weight.
- No assignment with the same counts would move fewer buckets.
- The order of the weights makes no difference.
- Weights are refused as impossible in just the three cases in the table above.
- The ranges that the report is made from cover exactly the buckets that moved, once each, with their
  real owners.

## What's only tested
- Reading the weights, reading and writing the file, and the report's text and totals.
- Who wins a tie, who covers a minimum when the whole parts don't fit, and which buckets move.
- That a refusal writes nothing, that a crash or a failing disk leaves the old file or the new one,
  and that runs on the same file take turns.
- That it finishes without a panic. With 10,000 versions it takes under a second, though weights
  with thousands of digits can take longer.
