// The buckets command. It saves a new assignment and prints the report, or prints a file's log.

import cli
import io
import ./assignment_file
import ./changes
import ./failure { Failure }
import ./log
import ./options { Options }
import ./requests { Request }
import ./state { State }
import ./warnings { Warning }

fn read_input(path: Path) -> Text {
  io.read_text(path) catch e { fail Failure { exit: :bad_input, message: "{e}" } }
}

// `role` names the file in a message.
fn decode_state(text: Str, role: LogLine) -> State {
  assignment_file.decode(text) catch damage {
    fail Failure { exit: :bad_input, message: "{role} is damaged: {damage}" }
  }
}

fn decode_previous(text: Str) -> State { decode_state(text, "the previous assignment") }

// Whether the path is absolute, and the names along it.
fn spelling(path: Path) -> (Bool, List<Text>) {
  text = path.display()
  (
    text.starts_with("/"),
    text.split('/').filter(name => name is not "" | ".").map(name => "{name}"),
  )
}

// The spelling settles it even while a link is moving. Otherwise it goes by where the paths lead,
// and not by the file, since a hard link is only a copy once either name is saved. If a path can't
// be followed, the read or the save explains that.
fn is_in_place(previous: Path, out: Path) -> Bool {
  spelling(previous) == spelling(out) or (io.is_within(previous, out) catch _ { false })
}

// A device such as a terminal counts too. A path that is missing doesn't.
fn is_pipe(path: Path) -> Bool {
  found = io.stat(path) catch e { fail Failure { exit: :bad_input, message: "{e}" } }
  found is some(stat) and stat.kind is not :file | :folder
}

// Saves the new assignment, and returns the report. Any warning is given here, so that it doesn't
// depend on the report, which may fail or wait on a pipe.
fn reassign(
  request: Request,
  previous_path: Path?,
  out: Path,
  overwrite: Bool,
  track: Bool,
) -> Text {
  proved require requests.is_valid(request)

  var summary = "", warning: Warning? = none
  was_in_place = previous_path is some(path) and is_in_place(path, out)

  // A pipe is read before the turn, since it may be slow, and a turn starts again if another
  // program changes the file.
  var previous: State? = none, previous_file = previous_path
  if previous_path is some(path) and is_pipe(path) {
    previous = decode_previous(read_input(path))

    // --out can't be a pipe, so a run in place only gets a turn if a link has moved to a file.
    if not was_in_place { previous_file = none }
  }

  // Runs that write the same file take turns. A previous file is read during the turn, so if it's
  // that file, the moves are counted from what is really being replaced.
  io.update(out, existing => {
    if previous_file is some(path) {
      // The file to replace was chosen before the wait, and a link may lead elsewhere by now.
      text = read_input(path)
      if existing != text.bytes and (was_in_place or io.is_same_file(path, out)) {
        fail Failure {
          exit: :bad_input,
          message: "the file changed during the run, as when a link is moved, so nothing was saved",
        }
      }

      previous = decode_previous(text)
    }

    change = changes.plan(request, previous, existing, overwrite, track)
    summary = change.summary
    warning = change.warning
    change.contents.into_bytes()
  }) catch io.Error(e) {
    // A save can fail after it has replaced the file.
    if warning is some(words) { Log.line("buckets: if the assignment was saved, {words}") }
    fail Failure { exit: :write_failed, message: "the assignment may not have been saved: {e}" }
  }

  if warning is some(words) { Log.line("buckets: {words}") }
  summary
}

fn print_log(path: Path) {
  io.write_stdout(
    log.describe(decode_state(read_input(path), "the --log file"))
  ) catch io.Error(e) {
    fail Failure { exit: :report_lost, message: "the log is incomplete: {e}" }
  }
}

fn run(options: Options) {
  // A report is only printed once the file is saved, --log saves nothing, and nothing else goes
  // to standard output or writes a file.
  claim before io.write_stdout(_) { options.log is not none or io.update returned _ }
  claim if options.log is not none { io.update never called }
  claim never uses Console except [io.write_stdout]
  claim never uses files except [files.read, io.update]

  if options.log is some(file) { return print_log(file.path()) }

  out = options.out else panic("Options has --out unless it has --log")
  request = requests.parse(options)
  summary =
    reassign(request, options.previous?.path(), out.path(), options.overwrite, options.track)
  io.write_stdout(summary) catch e {
    fail Failure {
      exit: :report_lost,
      message: "the assignment was saved, but the report is incomplete: {e}",
    }
  }
}

fn main() -> u8 {
  // If the last value won, the weight -old=5 would be taken for -o ld=5, and replace --out.
  options = cli.read<Options>("buckets", reject_repeats: true) catch e { return cli.report(e) }

  run(options) catch failure {
    return io.report(failure.exit.code, "buckets: {failure.message}")
  }

  0
}
