// The steps that a tracked file records, and its log.

import server/scenarios { CommandResult, read_file, run_command }
import ./commands { Runs, expect_refusal, expect_step, loses_steps, recorded_steps, with_tool }
import ./files { file_of, rows_in, tracked_at_25_percent, tracked_at_5_percent, tracked_file_of }

test "tracking starts from a first assignment or a plain file, and then carries on" with scenarios {
  with_tool(() => {
    expect run_command("--track -o new stable=95 canary=5").exit_code == 0
    expect read_file("new") == tracked_at_5_percent()
    expect run_command("--track -p live -o same stable=95 canary=5").exit_code == 0
    expect read_file("same") == tracked_at_5_percent()

    for options in ["--track -p live -o live", "-p new -o new", "--track -p same -o same"] {
      expect run_command("{options} stable=75 canary=25").stdout
        .ends_with("\n2000 of 10000 buckets moved.\n8000-9999 stable -> canary\n")
    }

    for file in ["live", "new", "same"] { expect read_file(file) == tracked_at_25_percent() }

    expect run_command("-p live -o live stable=3 canary=1").exit_code == 0
    expect read_file("live") == tracked_at_25_percent()
  })
}

test "a damaged history is explained, and writes nothing" with scenarios {
  with_tool(() => {
    for (history, message) in [
      (
        "1=a  2=b",
        "the history of bucket 9999 has to be entries such as 1=stable, one space apart",
      ),
      ("1=a 3=b", "step 2 is in no bucket's history"),
    ] {
      scenarios.write_file("damaged", tracked_file_of([("1=a", 9999), (history, 1)]))
      expect_refusal("-p damaged -o new a=1", 2, "the previous assignment is damaged: {message}")
    }
  })
}

test "a rollout steps back to the same people, and its log has every step" with scenarios {
  with_tool(() => {
    var reports = List<Text>()
    expect_step(
      edit reports,
      "--out first.csv v1=99 v2=1",
      "version  buckets\nv1          9900\nv2           100\n"
        + "\nThis is a first assignment, so nothing moved.\n",
    )
    expect_step(
      edit reports,
      "--track --previous first.csv --out live.csv v1=95 v2=5",
      "version  before  after\nv1         9900   9500\nv2          100    500\n"
        + "\n400 of 10000 buckets moved.\n9500-9899 v1 -> v2\n",
    )
    expect_step(
      edit reports,
      "--previous live.csv --out live.csv v1=75 v2=25",
      "version  before  after\nv1         9500   7500\nv2          500   2500\n"
        + "\n2000 of 10000 buckets moved.\n7500-9499 v1 -> v2\n",
    )
    expect_step(
      edit reports,
      "--previous live.csv --out live.csv v1=95 v2=5",
      "version  before  after\nv1         7500   9500\nv2         2500    500\n"
        + "\n2000 of 10000 buckets moved.\n7500-9499 v2 -> v1\n",
    )
    expect_refusal("--track --previous first.csv --out live.csv v1=95 v2=5", 2, loses_steps)
    expect_step(
      edit reports,
      "--previous live.csv --out live.csv v1=90 v3=10",
      "version  before  after\nv1         9500   9000\nv2          500      0\nv3            0   1000\n"
        + "\n1000 of 10000 buckets moved.\n9000-9499 v1 -> v3\n9500-9999 v2 -> v3\n",
    )
    expect_step(
      edit reports,
      "--previous live.csv --out live.csv v3=5 v2=15 v1=80",
      "version  before  after\nv1         9000   8000\nv2            0   1500\nv3         1000    500\n"
        + "\n1500 of 10000 buckets moved.\n7500-8499 v1 -> v2\n9500-9999 v3 -> v2\n",
    )

    expect run_command("--log live.csv") == CommandResult { stdout: reports.join("\n") }
    expect run_command("--log first.csv") == CommandResult { stdout: reports[0] }
    expect read_file("first.csv") == file_of([("v1", 9900), ("v2", 100)])
    rows = rows_in("live.csv")
    for row in ["0,v1,1=v1", "7500,v2,1=v1 3=v2 4=v1 6=v2", "9999,v2,1=v2 5=v3 6=v2"] {
      expect rows.has(row)
    }
  })
}

test "whichever files a run is given, a log only grows, and by that run's report" (
  runs: Runs,
  track: Bool,
) with scenarios {
  set_time_limit(120s)
  with_tool(() => {
    scenarios.write_file("backup", tracked_at_25_percent())
    for run in runs {
      var command = run.arguments()
      if track { command.add(" --track") }

      before = recorded_steps(run.out.name)
      ran = run_command(command)
      after = recorded_steps(run.out.name)
      expect after.starts_with(before)
      if ran.exit_code != 0 {
        expect after == before
      } else if not after.is_empty() and not ran.stdout.contains("\n0 of 10000") {
        expect after.ends_with(ran.stdout)
      }
    }
  })
}

test "--log is refused with anything else, or without a sound file" with scenarios {
  with_tool(() => {
    for other in ["a=1", "-o new", "-p live", "--overwrite", "--track", "-o new a=1"] {
      expect_refusal(
        "--log live {other}",
        2,
        "--log can't be given with a weight or another option (see --help)",
      )
    }

    expect_refusal("--log live --log live", 2, "--log was given twice (see --help)")
    expect_refusal("--log new", 2, `"new": no such file or folder`)
    expect_refusal("--log short", 2, "the --log file is damaged: bucket 1 has no owner")
    expect_refusal(
      "--log empty",
      2,
      "the --log file is damaged: the first line has to be bucket,version",
    )
    expect_refusal("-l live", 2, "unknown option -l (see --help)")
    expect_refusal("-t -o new a=1", 2, "unknown option -t (see --help)")
  })
}
