import big { Integer }
import server/scenarios { CommandResult, read_file, run_command }
import ./allocation { Weight }
import ./report
import ./samples { Version }
import ./end_to_end/commands {
  Runs, expect_refusal, expect_step, loses_steps, recorded_steps, with_tool,
}
import ./end_to_end/files {
  at_25_percent, at_5_percent, file_of, owners_in, rows_in, tracked_at_25_percent,
  tracked_at_5_percent, tracked_file_of,
}

test "a first assignment can go to a new file, an empty one or an identical one" with scenarios {
  with_tool(() => {
    for out in ["new", "empty", "live"] {
      expect run_command("--out {out} stable=95 canary=5") == CommandResult {
        stdout: "version  buckets\ncanary       500\nstable      9500\n"
          + "\nThis is a first assignment, so nothing moved.\n",
      }

      expect read_file(out) == at_5_percent()
    }
  })
}

test "a change can go to another file, or be made in place" with scenarios {
  with_tool(() => {
    for out in ["next", "empty", "live"] {
      expect read_file("live") == at_5_percent()
      expect run_command("-p live -o {out} canary=0.25 stable=.75") == CommandResult {
        stdout: "version  before  after\ncanary      500   2500\nstable     9500   7500\n"
          + "\n2000 of 10000 buckets moved.\n8000-9999 stable -> canary\n",
      }

      expect read_file(out) == at_25_percent()
    }
  })
}

// Weights in thousandths. A version that has none is left off the command line.
type Weights = [u32?; 4]
type Changes = List<Weights> where it.size <= 3

test "each step of a rollout saves and prints what its weights call for" (changes: Changes)
    with scenarios {
  set_time_limit(120s)
  with_tool(() => {
    for weights in changes {
      var command = "-p live -o live", wanted = List<Weight>()
      for version in reverse Version.all {
        weight = weights[Int(version)] else continue
        decimals = "{weight / 1000}.{(Int(weight) % 1000).zero_pad(3)}"
        command.add(" {version.name}={decimals.without_trailing_zeros()}")
        wanted.push(Weight { version: version.name, amount: Integer.from_int(weight) })
      }

      before = owners_in("live")
      ran = run_command(command)
      if wanted.any(weight => weight.amount.sign() > 0) {
        after = allocation.allocate(wanted, before)
        expect owners_in("live") == after
        expect ran == CommandResult { stdout: report.describe(before, after) }
      } else {
        expect ran.exit_code == 1 and ran.stdout == "" and owners_in("live") == before
      }
    }
  })
}

test "tracking starts from a first assignment or a plain file, and then carries on" with scenarios {
  with_tool(() => {
    expect run_command("--track -o new stable=95 canary=5").exit_code == 0
    expect read_file("new") == tracked_at_5_percent()
    expect run_command("--track -p live -o same stable=95 canary=5").exit_code == 0
    expect read_file("same") == tracked_at_5_percent()

    for options in ["--track -p live -o live", "-p new -o new", "--track -p same -o same"] {
      expect run_command("{options} stable=75 canary=25").stdout
        .ends_with("\n2000 of 10000 buckets moved.\n8000-9999 stable -> canary\n")
    }

    for file in ["live", "new", "same"] { expect read_file(file) == tracked_at_25_percent() }

    expect run_command("-p live -o live stable=3 canary=1").exit_code == 0
    expect read_file("live") == tracked_at_25_percent()
  })
}

test "a damaged history is explained, and writes nothing" with scenarios {
  with_tool(() => {
    for (history, message) in [
      (
        "1=a  2=b",
        "the history of bucket 9999 has to be entries such as 1=stable, one space apart",
      ),
      ("1=a 3=b", "step 2 is in no bucket's history"),
    ] {
      scenarios.write_file("damaged", tracked_file_of([("1=a", 9999), (history, 1)]))
      expect_refusal("-p damaged -o new a=1", 2, "the previous assignment is damaged: {message}")
    }
  })
}

test "a rollout steps back to the same people, and its log has every step" with scenarios {
  with_tool(() => {
    var reports = List<Text>()
    expect_step(
      edit reports,
      "--out first.csv v1=99 v2=1",
      "version  buckets\nv1          9900\nv2           100\n"
        + "\nThis is a first assignment, so nothing moved.\n",
    )
    expect_step(
      edit reports,
      "--track --previous first.csv --out live.csv v1=95 v2=5",
      "version  before  after\nv1         9900   9500\nv2          100    500\n"
        + "\n400 of 10000 buckets moved.\n9500-9899 v1 -> v2\n",
    )
    expect_step(
      edit reports,
      "--previous live.csv --out live.csv v1=75 v2=25",
      "version  before  after\nv1         9500   7500\nv2          500   2500\n"
        + "\n2000 of 10000 buckets moved.\n7500-9499 v1 -> v2\n",
    )
    expect_step(
      edit reports,
      "--previous live.csv --out live.csv v1=95 v2=5",
      "version  before  after\nv1         7500   9500\nv2         2500    500\n"
        + "\n2000 of 10000 buckets moved.\n7500-9499 v2 -> v1\n",
    )
    expect_refusal("--track --previous first.csv --out live.csv v1=95 v2=5", 2, loses_steps)
    expect_step(
      edit reports,
      "--previous live.csv --out live.csv v1=90 v3=10",
      "version  before  after\nv1         9500   9000\nv2          500      0\nv3            0   1000\n"
        + "\n1000 of 10000 buckets moved.\n9000-9499 v1 -> v3\n9500-9999 v2 -> v3\n",
    )
    expect_step(
      edit reports,
      "--previous live.csv --out live.csv v3=5 v2=15 v1=80",
      "version  before  after\nv1         9000   8000\nv2            0   1500\nv3         1000    500\n"
        + "\n1500 of 10000 buckets moved.\n7500-8499 v1 -> v2\n9500-9999 v3 -> v2\n",
    )

    expect run_command("--log live.csv") == CommandResult { stdout: reports.join("\n") }
    expect run_command("--log first.csv") == CommandResult { stdout: reports[0] }
    expect read_file("first.csv") == file_of([("v1", 9900), ("v2", 100)])
    rows = rows_in("live.csv")
    for row in ["0,v1,1=v1", "7500,v2,1=v1 3=v2 4=v1 6=v2", "9999,v2,1=v2 5=v3 6=v2"] {
      expect rows.has(row)
    }
  })
}

test "--log is refused with anything else, or without a sound file" with scenarios {
  with_tool(() => {
    for other in ["a=1", "-o new", "-p live", "--overwrite", "--track", "-o new a=1"] {
      expect_refusal(
        "--log live {other}",
        2,
        "--log can't be given with a weight or another option (see --help)",
      )
    }

    expect_refusal("--log live --log live", 2, "--log was given twice (see --help)")
    expect_refusal("--log new", 2, `"new": no such file or folder`)
    expect_refusal("--log short", 2, "the --log file is damaged: bucket 1 has no owner")
    expect_refusal(
      "--log empty",
      2,
      "the --log file is damaged: the first line has to be bucket,version",
    )
    expect_refusal("-l live", 2, "unknown option -l (see --help)")
    expect_refusal("-t -o new a=1", 2, "unknown option -t (see --help)")
  })
}

test "whichever files a run is given, a log only grows, and by that run's report" (
  runs: Runs,
  track: Bool,
) with scenarios {
  set_time_limit(120s)
  with_tool(() => {
    scenarios.write_file("backup", tracked_at_25_percent())
    for run in runs {
      var command = run.arguments()
      if track { command.add(" --track") }

      before = recorded_steps(run.out.name)
      ran = run_command(command)
      after = recorded_steps(run.out.name)
      expect after.starts_with(before)
      if ran.exit_code != 0 {
        expect after == before
      } else if not after.is_empty() and not ran.stdout.contains("\n0 of 10000") {
        expect after.ends_with(ran.stdout)
      }
    }
  })
}

test "a plain file keeps to the rules through ties, decimals, refusals and tiny weights"
    with scenarios {
  with_tool(() => {
    files = io.list_names(".")
    expect run_command("-o live.csv c=1 off=0 b=1 a=1") == CommandResult {
      stdout: "version  buckets\na           3334\nb           3333\nc           3333\n"
        + "\nThis is a first assignment, so nothing moved.\n",
    }

    expect run_command("-p live.csv -o live.csv a=0.1 b=.2 c=0.40") == CommandResult {
      stdout: "version  before  after\na          3334   1429\nb          3333   2857\nc          3333   5714\n"
        + "\n2381 of 10000 buckets moved.\n1429-3333 a -> c\n6191-6666 b -> c\n",
    }

    expect_refusal(
      "-p live.csv -o live.csv a=1 b=1 a=0",
      1,
      `"a" is listed twice: give each version one weight`,
    )
    expect_refusal(
      "-p live.csv -o live.csv a=0 b=0.0",
      1,
      "no version has a positive weight, so the buckets would have no owner",
    )
    expect_refusal(
      "-p short -o new a=1",
      2,
      "the previous assignment is damaged: bucket 1 has no owner",
    )
    expect_refusal(
      "--back-to 1 -p live.csv -o live.csv",
      2,
      "--back-to needs a tracked --previous, and this one is plain",
    )

    expect run_command("-p live.csv -o live.csv c=99998 b=1 -- -old=1") == CommandResult {
      stdout: "version  before  after\n-old          0      1\na          1429      0\nb          2857      1\nc          5714   9998\n"
        + "\n4285 of 10000 buckets moved.\n0 a -> -old\n1-1428 a -> c\n3335-6190 b -> c\n",
    }

    expect run_command("--log live.csv") == CommandResult {
      stdout: "Step 1\nversion  buckets\n-old           1\nb              1\nc           9998\n"
        + "\nThis is a first assignment, so nothing moved.\n",
    }

    expect read_file("live.csv") == file_of([("-old", 1), ("c", 3333), ("b", 1), ("c", 6665)])
    expect read_file("short") == "bucket,version\n0,a\n"
    expect io.list_names(".") == (files + ["live.csv"]).sorted()
  })
}
