// Going back to a step by --back-to.

import server/scenarios { CommandResult, read_file, run_command }
import ./commands { expect_refusal, expect_step, with_tool }
import ./files { rows_in, tracked_at_25_percent }

const with_back_to = "--back-to can't be given with a weight or --log (see --help)"

test "a rollout goes back to a step by its number, and that's its next step" with scenarios {
  with_tool(() => {
    var reports = List<Text>()
    expect_step(
      edit reports,
      "--track --out live.csv v1=90 v2=10",
      "version  buckets\nv1          9000\nv2          1000\n"
        + "\nThis is a first assignment, so nothing moved.\n",
    )
    expect_step(
      edit reports,
      "--previous live.csv --out live.csv v1=75 v2=25",
      "version  before  after\nv1         9000   7500\nv2         1000   2500\n"
        + "\n1500 of 10000 buckets moved.\n7500-8999 v1 -> v2\n",
    )
    expect_step(
      edit reports,
      "--previous live.csv --out live.csv v1=70 v2=5 v3=25",
      "version  before  after\nv1         7500   7000\nv2         2500    500\nv3            0   2500\n"
        + "\n2500 of 10000 buckets moved.\n7000-7499 v1 -> v3\n8000-9999 v2 -> v3\n",
    )
    expect_step(
      edit reports,
      "--previous live.csv --out live.csv v1=95 v3=5",
      "version  before  after\nv1         7000   9500\nv2          500      0\nv3         2500    500\n"
        + "\n2500 of 10000 buckets moved.\n7000-7499 v3 -> v1\n7500-7999 v2 -> v1\n8000-8999 v3 -> v1\n9500-9999 v3 -> v1\n",
    )
    expect_step(
      edit reports,
      "--back-to 1 --previous live.csv --out live.csv",
      "version  before  after\nv1         9500   9000\nv2            0   1000\nv3          500      0\n"
        + "\n1000 of 10000 buckets moved.\n9000-9499 v3 -> v2\n9500-9999 v1 -> v2\n",
    )
    expect_refusal(
      "--back-to 6 --previous live.csv --out live.csv",
      2,
      "--back-to needs a step from 1 to 5, the last in --previous",
    )
    expect_refusal("--back-to 4 --previous live.csv --out live.csv v1=1", 2, with_back_to)
    expect_step(
      edit reports,
      "--back-to 4 --previous live.csv --out live.csv",
      "version  before  after\nv1         9000   9500\nv2         1000      0\nv3            0    500\n"
        + "\n1000 of 10000 buckets moved.\n9000-9499 v2 -> v3\n9500-9999 v2 -> v1\n",
    )

    expect run_command("--log live.csv") == CommandResult { stdout: reports.join("\n") }
    rows = rows_in("live.csv")
    for row in ["7500,v1,1=v1 2=v2 4=v1", "9000,v3,1=v2 3=v3 5=v2 6=v3"] { expect rows.has(row) }
  })
}

test "going back to the last step adds nothing" with scenarios {
  with_tool(() => {
    scenarios.write_file("out", tracked_at_25_percent())
    for options in ["--back-to 2", "--back-to=002 --track"] {
      expect run_command("{options} -p out -o out") == CommandResult {
        stdout: "version  before  after\ncanary     2500   2500\nstable     7500   7500\n"
          + "\n0 of 10000 buckets moved.\n",
      }

      expect read_file("out") == tracked_at_25_percent()
    }
  })
}

test "--back-to is refused unless it alone names a step of a tracked file" with scenarios {
  with_tool(() => {
    scenarios.write_file("tracked", tracked_at_25_percent())
    for out in ["new", "tracked", "short --overwrite", "short"] {
      for step in ["0", "3", "{Int.max_value()}"] {
        expect_refusal(
          "--back-to {step} -p tracked -o {out}",
          2,
          "--back-to needs a step from 1 to 2, the last in --previous",
        )
      }
    }

    for step in [
      "=",
      " +1",
      " -1",
      " 1.0",
      " 1_0",
      " 0x1",
      " one",
      " \u{661}",
      " 18446744073709551617",
    ] {
      expect_refusal(
        "--back-to{step} -p tracked -o new",
        2,
        "--back-to needs the number of a step in --previous, in plain digits",
      )
    }

    for others in ["-p tracked -o new a=1", "-p tracked -o new --log tracked", "--log tracked"] {
      expect_refusal("--back-to 1 {others}", 2, with_back_to)
    }

    for others in ["", " -o new", " --track -o tracked"] {
      expect_refusal("--back-to 1{others}", 2, "--back-to needs --previous (see --help)")
    }

    for others in ["-o new", "--track -o live"] {
      expect_refusal(
        "--back-to 1 -p live {others}",
        2,
        "--back-to needs a tracked --previous, and this one is plain",
      )
    }

    expect_refusal(
      "--back-to 1 --back-to 1 -p tracked -o new",
      2,
      "--back-to was given twice (see --help)",
    )
    expect_refusal(
      "--back-to -p tracked -o new",
      2,
      "--back-to needs a value after it, and a value that starts with a dash has to be joined to it "
        + "(see --help)",
    )
    expect_refusal("--back-to 1 -p tracked", 2, "--out is needed (see --help)")
    expect_refusal("-b 1 -p tracked -o new", 2, "unknown option -b (see --help)")
    expect read_file("tracked") == tracked_at_25_percent()
    expect run_command("--help").stdout.contains("\n  --back-to STEP ")
  })
}

// b has buckets that a and c both had, and can only give up one lot. But e has c's too.
test "going back strands no more buckets than it must" with scenarios {
  with_tool(() => {
    var reports = List<Text>()
    expect_step(
      edit reports,
      "--track --out live.csv a=2 b=1 c=2",
      "version  buckets\na           4000\nb           2000\nc           4000\n"
        + "\nThis is a first assignment, so nothing moved.\n",
    )
    expect_step(
      edit reports,
      "-p live.csv -o ./step=2 c=4 d=1",
      "version  before  after\na          4000      0\nb          2000      0\nc          4000   8000\nd             0   2000\n"
        + "\n6000 of 10000 buckets moved.\n0-3999 a -> c\n4000-5999 b -> d\n",
    )
    expect_step(
      edit reports,
      "-p step=2 -o three.csv b=2 c=1 d=1 e=1",
      "version  before  after\nb             0   4000\nc          8000   2000\nd          2000   2000\ne             0   2000\n"
        + "\n6000 of 10000 buckets moved.\n2000-3999 c -> b\n6000-7999 c -> b\n8000-9999 c -> e\n",
    )
    expect run_command("--log step=2") == CommandResult { stdout: reports[..2].join("\n") }

    back = run_command("--back-to 1 -p three.csv -o three.csv")
    expect back.stdout
      == "version  before  after\na             0   4000\nb          4000   2000\nc          2000   4000\nd          2000      0\ne          2000      0\n"
        + "\n6000 of 10000 buckets moved.\n2000-3999 b -> a\n4000-5999 d -> a\n8000-9999 e -> c\n"
    expect back.exit_code == 0 and back.stderr.contains("left 6000 of")
    expect back.stderr.contains("--back-to 3 ")
    expect run_command("--back-to 1 -p three.csv -o three.csv") == CommandResult {
      stdout: "version  before  after\na          4000   4000\nb          2000   2000\nc          4000   4000\n"
        + "\n0 of 10000 buckets moved.\n",
      stderr: back.stderr,
    }

    expect_step(
      edit reports,
      "--back-to 3 -p three.csv -o three.csv",
      "version  before  after\na          4000      0\nb          2000   4000\nc          4000   2000\nd             0   2000\ne             0   2000\n"
        + "\n6000 of 10000 buckets moved.\n2000-3999 a -> b\n4000-5999 a -> d\n8000-9999 c -> e\n",
    )
    expect read_file("three.csv") is some(text) and text.contains("\n2000,b,1=a 2=c 3=b 4=a 5=b\n")
  })
}
