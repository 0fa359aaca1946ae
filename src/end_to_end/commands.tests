// The tests in this folder run the real main on a simulated machine, by these helpers. Each command
// starts with an option, since the simulator would take a leading VERSION=WEIGHT for an environment
// variable.

import server/scenarios { CommandResult, read_file, run_command }
import ../main
import ./files { at_5_percent }

// The machine starts with three files: live is plain and at 5%, short is damaged, and empty is
// empty.
pub fn with_tool(scene: fn()) {
  live = at_5_percent()
  files: [(Str, [u8])] = [("live", live), ("short", "bucket,version\n0,a\n"), ("empty", "")]
  scenarios.run(main.main, autostart: false, files: files, scene)
}

// It also expects that live is as it started, and that no file named new was made.
pub fn expect_refusal(arguments: Str, exit_code: u8, message: Str) {
  expect run_command(arguments) == CommandResult { exit_code, stderr: "buckets: {message}\n" }
  expect read_file("live") == at_5_percent() and read_file("new") is none
}

pub const already_exists =
  "the --out file already exists: name it in --previous too, or remove it to start again"

pub const not_previous =
  "--out doesn't hold the previous assignment: name what is live in --previous, "
    + "or add --overwrite to replace it anyway"

pub const loses_steps = "--out has steps that this run would drop or alter: name it in --previous, "
  + "or give --overwrite with --previous to replace it anyway"

// Tracks `file` through each of these weights in turn.
pub fn roll_out(file: Str, rollout: [Str]) {
  for at, wanted in rollout {
    options = if at == 0 { "--track" } else { "-p {file}" }
    expect run_command("{options} -o {file} {wanted}").exit_code == 0
  }
}

// Runs the next step, and adds its report to the log that's expected.
pub fn expect_step(edit reports: List<Text>, arguments: Str, printed: Str) {
  expect run_command(arguments) == CommandResult { stdout: printed }
  reports.push("Step {reports.size + 1}\n{printed}")
}

// The log of a file, which is empty if the file is plain or missing.
pub fn recorded_steps(path: Str) -> Text {
  is_tracked = read_file(path) is some(text) and text.starts_with("bucket,version,history")
  if is_tracked { run_command("--log {path}").stdout } else { "" }
}

// There are few files and weights, so that runs often meet each other's results.
pub type FileName = live | backup | preview
pub type Share = Int where 0 <= it <= 2
pub data Run { previous: FileName?, out: FileName, canary: Share, stable: Share }
pub type Runs = List<Run> where it.size <= 3

pub fn Run.arguments(self) -> Text {
  var arguments = "-o {@out.name} canary={@canary} stable={@stable}"
  if @previous is some(file) { arguments.add(" -p {file.name}") }
  arguments
}
