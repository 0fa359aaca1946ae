// Changes in place through a link that is moved, and hard links.

import file_details
import io
import sim
import server/scenarios { read_file, run_command, start_command }
import ./commands { roll_out, with_tool }
import ./files { at_25_percent, tracked_at_25_percent, tracked_at_5_percent }

// Points the link at `target` in one step, as `ln -sfn` does.
fn point(link: Path, target: Path) {
  file_details.make_symlink(target, "new_link")
  io.rename("new_link", link)
}

test "a link that's moved while a run waits doesn't carry one file's steps to another"
    with scenarios {
  with_tool(() => {
    roll_out("a.csv", ["a=1", "a=1 x=1"])
    roll_out("b.csv", ["b=1"])
    before = (read_file("a.csv"), read_file("b.csv"))
    point("live.csv", "a.csv")

    // The first run's slow save keeps the second waiting.
    scenarios.set_disk_fault(:slow(2s))
    first = start_command("-p a.csv -o a.csv a=1 x=1")
    scenarios.wait(1s)
    second = start_command("-p live.csv -o live.csv --overwrite n=1")
    scenarios.wait(500ms)
    point("live.csv", "b.csv")

    expect first.wait_for_exit(1m) == 0 and second.wait_for_exit(1m) == 2
    expect second.stdout() == "" and second.stderr().contains("link")
    expect (read_file("a.csv"), read_file("b.csv")) == before
  })
}

// Ways for both options to reach a/file through the link `link` or the link `folder`.
table Route | previous: Str | out: Str {
  same      | "link"        | "link"
  respelled | "./link"      | "/here/link"
  by_alias  | "alias"       | "link"
  to_alias  | "link"        | "alias"
  by_folder | "folder/file" | "a/../folder/file"
}

// Without --overwrite, a plain file of the same owners could be given b's steps unnoticed.
test "whenever a link is moved, a change in place adds to one file's own steps or writes nothing"
    with scenarios {
  set_time_limit(120s)
  with_tool(() => {
    (route, overwrite) = (each(Route.all), each(false, true))
    files = [
      if overwrite { tracked_at_5_percent() } else { at_25_percent() },
      tracked_at_25_percent(),
    ]
    scenarios.write_file("a/file", files[0])
    scenarios.write_file("b/file", files[1])
    point("link", "a/file")
    point("alias", "link")
    point("folder", "a")

    command = "-p {route.previous} -o {route.out} n=1{if overwrite { " --overwrite" } else { "" }}"
    operation = each(1..=60)
    (ran, moved) = sim.pause_at_file_operation(
      operation,
      1m,
      () => run_command(command),
      _ => {
        point("link", "b/file")
        point("folder", "b")
      },
    )

    if operation == 60 { expect moved is none }  // So no operation was left out.
    if moved is none { expect ran.exit_code == 0 }

    after = [read_file("a/file") else "", read_file("b/file") else ""]
    if ran.exit_code != 0 {
      expect ran.exit_code is 2 | 3 and ran.stdout == "" and after == files
      return
    }

    // One file is as it was, and the other is what the same run makes of a copy of it.
    saved = if after[0] == files[0] { 1 } else { 0 }
    expect after[1 - saved] == files[1 - saved]
    scenarios.write_file("copy", files[saved])
    expect run_command("-p copy -o copy n=1") == ran and read_file("copy") == after[saved]
  })
}

// Saving either name parts the two, so the run that comes second has a stale copy.
test "a hard link to --out is a copy, and not the file itself" with scenarios {
  set_time_limit(120s)
  with_tool(() => {
    file_details.make_hard_link("live", "hard")
    scenarios.set_disk_fault(:slow(2s))
    first = start_command("-p live -o live next=1")
    scenarios.wait(1s)
    second = run_command("-p hard -o live --overwrite canary=25 stable=75")
    expect first.wait_for_exit(1m) == 0 and second.exit_code == 0
    expect read_file("live") == at_25_percent()
  })
}
