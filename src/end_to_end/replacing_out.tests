// What a run may replace in --out, and what needs --overwrite.

import server/scenarios { CommandResult, read_file, run_command }
import ./commands {
  FileName, Runs, already_exists, expect_refusal, loses_steps, not_previous, with_tool,
}
import ./files {
  at_25_percent, at_50_percent, at_5_percent, file_of, owners_in, tracked_at_25_percent,
  tracked_at_5_percent, tracked_back_at_5_percent, tracked_file_of,
}

// The same owners as `file`, with the rows reversed and quoted, and every other liberty taken.
fn laid_out_differently(file: Str) -> Text {
  rows = file.lines()[1..].reversed().map(row => "\"{row.replace(",", "\",\"")}\"")
  "\u{feff}{file.lines()[0]}\r\n\r\n{rows.join("\r\n\r\n")}"
}

// None of these is the assignment at 5% or the one at 25%.
fn other_files() -> List<List<u8>> {
  texts: List<Text> = [
    at_50_percent(),
    file_of([("stable", 9500), ("canary", 500)]),
    file_of([("canary", 2500), ("stable", 7500)]),
    at_5_percent().replace("9999,stable\n", "9999,stab"),
    at_5_percent().replace("\n7,canary\n", "\n"),
    at_25_percent() + "7,canary\n",
    "bucket,version\n0,a\n",
    "bucket,version\n",
    "\n",
    "Remember to widen the canary.\n",
  ]

  texts.map(text => copy text.bytes) + [concat([at_5_percent(), [0xff]])]
}

fn expect_change_to_25_percent(options: Str) {
  expect run_command("{options} -o out canary=25 stable=75") == CommandResult {
    stdout: "version  before  after\ncanary      500   2500\nstable     9500   7500\n"
      + "\n2000 of 10000 buckets moved.\n8000-9999 stable -> canary\n",
  }

  expect read_file("out") == at_25_percent()
}

// A line such as "7 a -> b" for each bucket that a report names.
fn named_moves(printed: Str) -> Set<Text> {
  var moves = Set<Text>()
  for line in printed.lines() {
    [range, from, "->", to] = line.words().list() else continue
    ends = range.split('-').map(end => end.to_int() else panic("a bucket is a number"))
    for bucket in ends[0]..=ends[ends.size - 1] { moves.add("{bucket} {from} -> {to}") }
  }

  moves
}

test "a first assignment goes by owners with --track, and by bytes without" with scenarios {
  with_tool(() => {
    scenarios.write_file("out", laid_out_differently(at_5_percent()))
    expect_refusal("-o out canary=5 stable=95", 2, already_exists)
    expect_refusal("--track --overwrite -o live canary=6 stable=94", 2, already_exists)
    expect_refusal("--track -o short canary=5 stable=95", 2, already_exists)

    for file in [at_5_percent(), tracked_at_5_percent()] {
      for contents in [file, laid_out_differently(file)] {
        scenarios.write_file("out", contents)
        expect run_command("--track -o out canary=5 stable=95").exit_code == 0
        expect read_file("out") == tracked_at_5_percent()
      }
    }

    scenarios.write_file("out", tracked_file_of([("1=old 2=canary", 500), ("1=stable", 9500)]))
    expect_refusal("--track -o out canary=5 stable=95", 2, loses_steps)
  })
}

test "a change replaces the previous assignment or the new one, however it's laid out"
    with scenarios {
  with_tool(() => {
    scenarios.write_file("untidy", laid_out_differently(at_5_percent()))
    for file in [at_5_percent(), at_25_percent()] {
      for contents in [file, laid_out_differently(file)] {
        for previous in ["live", "untidy"] {
          scenarios.write_file("out", contents)
          expect_change_to_25_percent("-p {previous}")
        }
      }
    }
  })
}

test "a tracked change replaces the previous owners or the new ones, if it keeps their steps"
    with scenarios {
  set_time_limit(120s)
  with_tool(() => {
    scenarios.write_file("copy", tracked_at_5_percent())
    for file in [at_5_percent(), at_25_percent(), tracked_at_5_percent(), tracked_at_25_percent()] {
      for (contents, options) in [
        (file, "--track -p live"),
        (laid_out_differently(file), "-p copy"),
      ] {
        scenarios.write_file("out", contents)
        expect run_command("{options} -o out canary=25 stable=75").exit_code == 0
        expect read_file("out") == tracked_at_25_percent()
      }
    }

    // This one's only step would be kept, but the report wouldn't be of the change from it.
    scenarios.write_file("later", tracked_at_25_percent())
    ran = run_command("-p later -o copy canary=50 stable=50")
    expect ran.exit_code == 2 and ran.stderr.contains("doesn't hold the previous assignment")
    expect read_file("copy") == tracked_at_5_percent()
  })
}

test "anything else in --out is only replaced with --overwrite and --previous" with scenarios {
  set_time_limit(120s)
  with_tool(() => {
    for contents in other_files() {
      scenarios.write_file("out", contents)
      expect_refusal("-p live -o out canary=25 stable=75", 2, not_previous)
      expect_refusal("--overwrite -o out a=1", 2, already_exists)
      expect_refusal(
        "-p live -o out a=1 a=2",
        1,
        `"a" is listed twice: give each version one weight`,
      )
      expect scenarios.read_file_bytes("out") == contents

      expect_change_to_25_percent("--overwrite -p live")
    }
  })
}

test "a stale previous file doesn't undo a later change" with scenarios {
  with_tool(() => {
    expect run_command("--out first stable=95 canary=5").exit_code == 0
    expect run_command("--previous first --out live stable=50 canary=50").exit_code == 0

    ran = run_command("--previous first --out live stable=95 canary=5")
    expect ran.exit_code == 2 and ran.stdout == "" and ran.stderr.contains("--overwrite")
    expect read_file("live") == at_50_percent()

    // The change can still be repeated, from what is live or from the copy.
    expect run_command("--previous live --out live stable=50 canary=50") == CommandResult {
      stdout: "version  before  after\ncanary     5000   5000\nstable     5000   5000\n"
        + "\n0 of 10000 buckets moved.\n",
    }

    expect run_command("--previous first --out live canary=1 stable=1") == CommandResult {
      stdout: "version  before  after\ncanary      500   5000\nstable     9500   5000\n"
        + "\n4500 of 10000 buckets moved.\n5500-9999 stable -> canary\n",
    }

    expect read_file("live") == at_50_percent()
    expect run_command("--overwrite --previous first --out live stable=90 canary=10")
      == CommandResult {
        stdout: "version  before  after\ncanary      500   1000\nstable     9500   9000\n"
          + "\n500 of 10000 buckets moved.\n9500-9999 stable -> canary\n",
      }

    expect read_file("live") == file_of([("canary", 500), ("stable", 9000), ("canary", 500)])
  })
}

test "a run that would drop or alter a step of --out needs --overwrite and --previous"
    with scenarios {
  set_time_limit(120s)
  with_tool(() => {
    scenarios.write_file("copy", tracked_at_5_percent())
    for (contents, options, result) in [
      (tracked_at_5_percent(), "-p live", at_25_percent()),
      (tracked_at_25_percent(), "-p live", at_25_percent()),
      (tracked_back_at_5_percent(), "--track -p live", tracked_at_25_percent()),
      (tracked_back_at_5_percent(), "-p copy", tracked_at_25_percent()),
      (
        tracked_at_25_percent().replace("1=stable 2=", "1=old 2="),
        "-p copy",
        tracked_at_25_percent(),
      ),
    ] {
      scenarios.write_file("out", contents)
      expect_refusal("{options} -o out canary=25 stable=75", 2, loses_steps)
      expect_refusal("--overwrite -o out canary=5 stable=95", 2, loses_steps)
      expect_refusal("--overwrite --track -o out a=1", 2, loses_steps)
      expect read_file("out") == contents

      expect run_command("--overwrite {options} -o out canary=25 stable=75").exit_code == 0
      expect read_file("out") == result
    }
  })
}

test "if --out has both other owners and other steps, the message depends on --previous"
    with scenarios {
  with_tool(() => {
    scenarios.write_file("out", tracked_at_25_percent())
    expect_refusal("-p live -o out a=1", 2, not_previous)
    expect_refusal("-o out a=1", 2, loses_steps)
    expect read_file("out") == tracked_at_25_percent()
  })
}

test "going back checks --out like any other change" with scenarios {
  set_time_limit(120s)
  with_tool(() => {
    scenarios.write_file("copy", tracked_at_25_percent())
    for contents in ["", at_5_percent(), at_25_percent(), tracked_back_at_5_percent()] {
      scenarios.write_file("out", contents)
      expect run_command("--back-to 1 -p copy -o out").exit_code == 0
      expect read_file("out") == tracked_back_at_5_percent()
    }

    two_steps_on = tracked_back_at_5_percent()
      .replace(",stable,1=stable 2=canary 3=stable", ",canary,1=stable 2=canary 3=stable 4=canary")
    for (contents, message) in [
      (at_50_percent(), "doesn't hold the previous assignment"),
      (two_steps_on, loses_steps),
    ] {
      scenarios.write_file("out", contents)
      ran = run_command("--back-to 1 -p copy -o out")
      expect ran.exit_code == 2 and ran.stdout == "" and ran.stderr.contains(message)
      expect read_file("out") == contents

      expect run_command("--back-to 1 --overwrite -p copy -o out").exit_code == 0
      expect read_file("out") == tracked_back_at_5_percent()
    }

    expect read_file("copy") == tracked_at_25_percent()
  })
}

test "whichever files a run is given, no bucket changes owner unreported" (runs: Runs)
    with scenarios {
  set_time_limit(120s)
  with_tool(() => {
    scenarios.write_file("backup", at_25_percent())
    for run in runs {
      files = FileName.all.map(file => read_file(file.name))
      before = if files[Int(run.out)] is none { List<Text>() } else { owners_in(run.out.name) }
      ran = run_command(run.arguments())
      for file in FileName.all {
        if ran.exit_code != 0 or file != run.out { expect read_file(file.name) == files[Int(file)] }
      }

      if before.is_empty() { continue }
      named = named_moves(ran.stdout)
      for bucket, owner in owners_in(run.out.name) {
        expect owner == before[bucket] or named.has("{bucket} {before[bucket]} -> {owner}")
      }
    }
  })
}
