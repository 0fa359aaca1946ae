// The warning that going back has left some buckets unrestored.

import server/scenarios { CommandResult, read_file, run_command, start_command }
import ../samples { Version, differences }
import ./commands { Share, recorded_steps, roll_out, with_tool }
import ./files { owners_in, tracked_file_of }

// Giving b its own buckets again would move 2,000.
test "going back moves no more than the counts require, and warns if that isn't exact"
    with scenarios {
  with_tool(() => {
    roll_out("out", ["a=90 b=10", "a=90 c=10", "a=80 b=10 c=10"])

    warning = "buckets: --back-to restored the counts, but left 2000 of the buckets with another "
      + "owner than at that step, since no more move than the counts require. Going back one step "
      + "at a time restores every bucket, but traffic passes through each of those steps. On the "
      + "saved file, start with --back-to 3 and count down to 1.\n"
    expect run_command("--back-to 1 -p out -o out") == CommandResult {
      stdout: "version  before  after\na          8000   9000\nb          1000   1000\nc          1000      0\n"
        + "\n1000 of 10000 buckets moved.\n9000-9999 c -> a\n",
      stderr: warning,
    }

    saved = tracked_file_of([("1=a", 8000), ("1=a 3=b", 1000), ("1=b 2=c 4=a", 1000)])
    expect read_file("out") == saved

    // The counts are now right, so nothing moves.
    expect run_command("--back-to 1 -p out -o out").stderr == warning
    expect read_file("out") == saved

    // Each step by itself can be undone exactly.
    for step in [3, 2, 1] {
      ran = run_command("--back-to {step} -p out -o out")
      expect ran.exit_code == 0 and ran.stderr == ""
    }

    expect owners_in("out")[9000..].all(owner => owner == "b")
  })
}

// Going back to step 1 from here leaves 2,000 buckets unrestored.
const strands_2000: List<Str> = ["v1=90 v2=10", "v1=50 v2=50", "v1=50 v2=10 v3=40"]

test "going back warns even if its report can't be printed" with scenarios {
  with_tool(() => {
    roll_out("out", strands_2000)
    process = start_command("--back-to 1 -p out -o out")
    process.close_output()
    expect process.wait_for_exit(1m) == 4
    expect process.stderr().contains("left 2000 of the buckets")
  })
}

// A save makes two syncs, and by the second the file has been replaced.
test "whatever fails, a file that's saved with buckets unrestored comes with a warning of how many"
    with scenarios {
  set_time_limit(120s)
  with_tool(() => {
    roll_out("first", strands_2000[..1])
    roll_out("copy", strands_2000)
    out = each("copy", "new")
    before = read_file(out)
    fault: scenarios.DiskFault = each(:ok, :full, :error, :error_after(1), :error_after(2))
    scenarios.set_disk_fault(fault, optional: true, checks_next_run: false)

    process = start_command("--back-to 1 -p copy -o {out}")
    if each(false, true) { process.close_output() }
    exit_code = process.wait_for_exit(1m)
    if read_file(out) != before {
      unrestored = differences(owners_in("first"), owners_in(out))
      expect process.stderr().contains("left {unrestored} of the buckets")
    } else {
      expect exit_code == 3 and not process.stderr().contains("buckets: --back-to restored")
    }
  })
}

test "the warning says how to restore every bucket" with scenarios {
  with_tool(() => {
    roll_out("out", ["a=1 b=1", "a=1 c=1", "b=1 c=1"])
    warning = run_command("--back-to 1 -p out -o out").stderr
    for words in ["one step at a time", "every bucket", "--back-to 3", "passes through"] {
      expect warning.contains(words)
    }
  })
}

type Shares = [Share; 4]
type Opening = List<Shares> where it.size <= 2

fn weights_for(shares: Shares) -> Text {
  Version.all.map(version => "{version.name}={shares[Int(version)]}").join(" ") + " e=1"
}

// The rollout ends with steps that can't be undone at once, so there's always a warning.
test "after any rollout, doing as the warning says restores every bucket" (
  opening: Opening,
  is_repeated: Bool,
  is_in_place: Bool,
) with scenarios {
  set_time_limit(120s)
  with_tool(() => {
    rollout = opening.map(shares => weights_for(shares)) + ["x=1 y=1", "x=1 z=1", "y=1 z=1"]
    roll_out("copy", rollout.map(wanted => wanted[..]))
    roll_out("goal", rollout[..opening.size + 1].map(wanted => wanted[..]))
    goal = recorded_steps("goal").count("Step ")
    out = if is_in_place { "copy" } else { "new" }

    var warning = run_command("--back-to {goal} -p copy -o {out}").stderr
    if is_repeated {
      warning = run_command("--back-to {goal} -p {out} -o {out}").stderr
    }

    advice = warning.cut_text("start with --back-to ").1 else ""
    first = advice.cut(' ').0.to_int() else 0
    expect first == recorded_steps(out).count("Step ") - 1
    expect advice.contains("down to {goal}.")

    for step in reverse goal..first + 1 {
      ran = run_command("--back-to {step} -p {out} -o {out}")
      expect ran.exit_code == 0 and ran.stderr == ""
    }

    expect owners_in(out) == owners_in("goal")
  })
}
