// Dividing the buckets by weight, in a plain file.

import big { Integer }
import io
import server/scenarios { CommandResult, read_file, run_command }
import ../allocation { Weight }
import ../report
import ../samples { Version }
import ./commands { expect_refusal, with_tool }
import ./files { at_25_percent, at_5_percent, file_of, owners_in }

test "a first assignment can go to a new file, an empty one or an identical one" with scenarios {
  with_tool(() => {
    for out in ["new", "empty", "live"] {
      expect run_command("--out {out} stable=95 canary=5") == CommandResult {
        stdout: "version  buckets\ncanary       500\nstable      9500\n"
          + "\nThis is a first assignment, so nothing moved.\n",
      }

      expect read_file(out) == at_5_percent()
    }
  })
}

test "a change can go to another file, or be made in place" with scenarios {
  with_tool(() => {
    for out in ["next", "empty", "live"] {
      expect read_file("live") == at_5_percent()
      expect run_command("-p live -o {out} canary=0.25 stable=.75") == CommandResult {
        stdout: "version  before  after\ncanary      500   2500\nstable     9500   7500\n"
          + "\n2000 of 10000 buckets moved.\n8000-9999 stable -> canary\n",
      }

      expect read_file(out) == at_25_percent()
    }
  })
}

test "a plain file keeps to the rules through ties, decimals, refusals and tiny weights"
    with scenarios {
  with_tool(() => {
    files = io.list_names(".")
    expect run_command("-o live.csv c=1 off=0 b=1 a=1") == CommandResult {
      stdout: "version  buckets\na           3334\nb           3333\nc           3333\n"
        + "\nThis is a first assignment, so nothing moved.\n",
    }

    expect run_command("-p live.csv -o live.csv a=0.1 b=.2 c=0.40") == CommandResult {
      stdout: "version  before  after\na          3334   1429\nb          3333   2857\nc          3333   5714\n"
        + "\n2381 of 10000 buckets moved.\n1429-3333 a -> c\n6191-6666 b -> c\n",
    }

    expect_refusal(
      "-p live.csv -o live.csv a=1 b=1 a=0",
      1,
      `"a" is listed twice: give each version one weight`,
    )
    expect_refusal(
      "-p live.csv -o live.csv a=0 b=0.0",
      1,
      "no version has a positive weight, so the buckets would have no owner",
    )
    expect_refusal(
      "-p short -o new a=1",
      2,
      "the previous assignment is damaged: bucket 1 has no owner",
    )
    expect_refusal(
      "--back-to 1 -p live.csv -o live.csv",
      2,
      "--back-to needs a tracked --previous, and this one is plain",
    )

    expect run_command("-p live.csv -o live.csv c=99998 b=1 -- -old=1") == CommandResult {
      stdout: "version  before  after\n-old          0      1\na          1429      0\nb          2857      1\nc          5714   9998\n"
        + "\n4285 of 10000 buckets moved.\n0 a -> -old\n1-1428 a -> c\n3335-6190 b -> c\n",
    }

    expect run_command("--log live.csv") == CommandResult {
      stdout: "Step 1\nversion  buckets\n-old           1\nb              1\nc           9998\n"
        + "\nThis is a first assignment, so nothing moved.\n",
    }

    expect read_file("live.csv") == file_of([("-old", 1), ("c", 3333), ("b", 1), ("c", 6665)])
    expect read_file("short") == "bucket,version\n0,a\n"
    expect io.list_names(".") == (files + ["live.csv"]).sorted()
  })
}

// Weights in thousandths. A version that has none is left off the command line.
type Weights = [u32?; 4]
type Changes = List<Weights> where it.size <= 3

test "each step of a rollout saves and prints what its weights call for" (changes: Changes)
    with scenarios {
  set_time_limit(120s)
  with_tool(() => {
    for weights in changes {
      var command = "-p live -o live", wanted = List<Weight>()
      for version in reverse Version.all {
        weight = weights[Int(version)] else continue
        decimals = "{weight / 1000}.{(Int(weight) % 1000).zero_pad(3)}"
        command.add(" {version.name}={decimals.without_trailing_zeros()}")
        wanted.push(Weight { version: version.name, amount: Integer.from_int(weight) })
      }

      before = owners_in("live")
      ran = run_command(command)
      if wanted.any(weight => weight.amount.sign() > 0) {
        after = allocation.allocate(wanted, before)
        expect owners_in("live") == after
        expect ran == CommandResult { stdout: report.describe(before, after) }
      } else {
        expect ran.exit_code == 1 and ran.stdout == "" and owners_in("live") == before
      }
    }
  })
}
