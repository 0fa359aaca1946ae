// The buckets command. It saves a new assignment and prints the report, or prints a file's log.

import cli
import io
import ./assignment_file
import ./failure { Failure }
import ./log
import ./options { Options }
import ./report
import ./requests { Request }
import ./state { State }
import ./warnings { Warning }

fn read_input(path: Path) -> Text {
  io.read_text(path) catch e { fail Failure { exit: :bad_input, message: "{e}" } }
}

// `role` names the file in a message.
fn decode_state(text: Str, role: LogLine) -> State {
  assignment_file.decode(text) catch damage {
    fail Failure { exit: :bad_input, message: "{role} is damaged: {damage}" }
  }
}

fn decode_previous(text: Str) -> State { decode_state(text, "the previous assignment") }

// Whether the path is absolute, and the names along it.
fn spelling(path: Path) -> (Bool, List<Text>) {
  text = path.display()
  (
    text.starts_with("/"),
    text.split('/').filter(name => name is not "" | ".").map(name => "{name}"),
  )
}

// The spelling settles it even while a link is moving. Otherwise it goes by where the paths lead,
// and not by the file, since a hard link is only a copy once either name is saved. If a path can't
// be followed, the read or the save explains that.
fn is_in_place(previous: Path, out: Path) -> Bool {
  spelling(previous) == spelling(out) or (io.is_within(previous, out) catch _ { false })
}

// A device such as a terminal counts too. A path that is missing doesn't.
fn is_pipe(path: Path) -> Bool {
  found = io.stat(path) catch e { fail Failure { exit: :bad_input, message: "{e}" } }
  found is some(stat) and stat.kind is not :file | :folder
}

// What to save, and what to print once it's saved.
data Change { contents: Text, summary: Text, warning: Warning? }

// Why --out can't be replaced.
table Conflict   | message: LogLine {
  already_exists | "the --out file already exists: name it in --previous too, or remove it to start again"
  not_previous   | "--out doesn't hold the previous assignment: name what is live in --previous, or add --overwrite to replace it anyway"
  loses_steps    | "--out has steps that this run would drop or alter: name it in --previous, or give --overwrite with --previous to replace it anyway"
}

// `held` is what --out holds, and `contents` is the text of `saved`, which would take its place.
fn find_conflict(held: [u8], previous: State?, saved: State, contents: Str) -> Conflict? {
  if previous is some(before) {
    // The report counts from `previous`, so it wouldn't name the moves from anything else. If the
    // file already has the new owners, the run is a repeat, and nothing moves.
    live = assignment_file.try_decode(held) else return :not_previous
    if live.owners != before.owners and live.owners != saved.owners { return :not_previous }
    if not saved.keeps_steps_of(live) { return :loses_steps }
  } else if saved.is_tracked() or held != contents.bytes {
    // Forgetting --previous would otherwise reshuffle live traffic, and report that nothing moved.
    live = assignment_file.try_decode(held) else return :already_exists
    if not saved.keeps_steps_of(live) { return :loses_steps }
    if not saved.is_tracked() or live.owners != saved.owners { return :already_exists }
  }

  none
}

// `existing` is what the --out file holds now.
fn plan(
  request: Request,
  previous: State?,
  existing: [u8]?,
  overwrite: Bool,
  track: Bool,
) -> Change {
  proved require requests.is_valid(request)
  claim terminates

  // The next run will read just what was allocated, and that's what the report describes.
  claim if succeeds {
    saved = requests.next_state(request, previous, track)
    assignment_file.holds(result.contents, saved)
      and result.summary == report.describe(previous?.owners, saved.owners)
  }

  // No bucket in --out changes owner unless the report is that of the real change.
  claim if succeeds and not overwrite and existing is some(bytes) {
    saved = requests.next_state(request, previous, track)
    every live: State {
      if assignment_file.holds(bytes, live) {
        saved.owners == live.owners or result.summary == report.describe(live.owners, saved.owners)
      }
    }
  }

  // No step that --out records is lost or altered, unless --overwrite comes with --previous.
  claim if succeeds and (not overwrite or previous is none) and existing is some(bytes) {
    saved = requests.next_state(request, previous, track)
    every live: State {
      if bytes.utf8() is not none and assignment_file.holds(bytes, live) {
        saved.keeps_steps_of(live)
      }
    }
  }

  // A first assignment never replaces a different file, even with --overwrite. With --track, a file
  // is the same if it has the same owners and no other steps.
  spec is_in_use = existing is some(bytes) and bytes.size > 0
  claim if succeeds and previous is none and is_in_use and not track {
    existing == result.contents.bytes
  }

  claim if previous is none and track and is_in_use and existing is some(bytes) {
    if requests.is_possible(request, previous) {
      saved = requests.next_state(request, previous, track)
      succeeds
        == (assignment_file.try_decode(bytes) is some(live)
          and live.owners == saved.owners
          and saved.keeps_steps_of(live))
    }
  }

  // Without --overwrite, a change replaces the previous assignment or the new one if it keeps that
  // file's steps, and no other file.
  claim if previous is some(before) and not overwrite and is_in_use and existing is some(bytes) {
    if requests.is_possible(request, previous) {
      saved = requests.next_state(request, previous, track)
      succeeds
        == (assignment_file.try_decode(bytes) is some(live)
          and (live.owners == before.owners or live.owners == saved.owners)
          and saved.keeps_steps_of(live))
    }
  }

  // Nothing else stops a possible request, and --out never hides that one is impossible.
  claim if requests.is_possible(request, previous) {
    if not is_in_use or (previous is not none and overwrite) { succeeds }
  } else if request is :go_back(_) {
    fails Failure { exit: :bad_input, .. }
  } else {
    fails Failure { exit: :impossible, .. }
  }

  saved = requests.next_state(request, previous, track)
  contents = assignment_file.encode(saved)
  prove every other: State {
    if assignment_file.holds(contents, other) { other == saved }
  } by {
    assignment_file.holds_one_state(contents, other, saved)
  }

  if (previous is none or not overwrite)
      and existing is some(held)
      and not held.is_empty()
      and find_conflict(held, previous, saved, contents) is some(conflict) {
    fail Failure { exit: :bad_input, message: conflict.message }
  }

  summary = report.describe(previous?.owners, saved.owners)
  Change { contents, summary, warning: warnings.find(request, saved) }
}

// Saves the new assignment, and returns the report. Any warning is given here, so that it doesn't
// depend on the report, which may fail or wait on a pipe.
fn reassign(
  request: Request,
  previous_path: Path?,
  out: Path,
  overwrite: Bool,
  track: Bool,
) -> Text {
  proved require requests.is_valid(request)

  var summary = "", warning: Warning? = none
  was_in_place = previous_path is some(path) and is_in_place(path, out)

  // A pipe is read before the turn, since it may be slow, and a turn starts again if another
  // program changes the file.
  var previous: State? = none, previous_file = previous_path
  if previous_path is some(path) and is_pipe(path) {
    previous = decode_previous(read_input(path))

    // --out can't be a pipe, so a run in place only gets a turn if a link has moved to a file.
    if not was_in_place { previous_file = none }
  }

  // Runs that write the same file take turns. A previous file is read during the turn, so if it's
  // that file, the moves are counted from what is really being replaced.
  io.update(out, existing => {
    if previous_file is some(path) {
      // The file to replace was chosen before the wait, and a link may lead elsewhere by now.
      text = read_input(path)
      if existing != text.bytes and (was_in_place or io.is_same_file(path, out)) {
        fail Failure {
          exit: :bad_input,
          message: "the file changed during the run, as when a link is moved, so nothing was saved",
        }
      }

      previous = decode_previous(text)
    }

    change = plan(request, previous, existing, overwrite, track)
    summary = change.summary
    warning = change.warning
    change.contents.into_bytes()
  }) catch io.Error(e) {
    // A save can fail after it has replaced the file.
    if warning is some(words) { Log.line("buckets: if the assignment was saved, {words}") }
    fail Failure { exit: :write_failed, message: "the assignment may not have been saved: {e}" }
  }

  if warning is some(words) { Log.line("buckets: {words}") }
  summary
}

fn print_log(path: Path) {
  io.write_stdout(
    log.describe(decode_state(read_input(path), "the --log file"))
  ) catch io.Error(e) {
    fail Failure { exit: :report_lost, message: "the log is incomplete: {e}" }
  }
}

fn run(options: Options) {
  // A report is only printed once the file is saved, --log saves nothing, and nothing else goes
  // to standard output or writes a file.
  claim before io.write_stdout(_) { options.log is not none or io.update returned _ }
  claim if options.log is not none { io.update never called }
  claim never uses Console except [io.write_stdout]
  claim never uses files except [files.read, io.update]

  if options.log is some(file) { return print_log(file.path()) }

  out = options.out else panic("Options has --out unless it has --log")
  request = requests.parse(options)
  summary =
    reassign(request, options.previous?.path(), out.path(), options.overwrite, options.track)
  io.write_stdout(summary) catch e {
    fail Failure {
      exit: :report_lost,
      message: "the assignment was saved, but the report is incomplete: {e}",
    }
  }
}

fn main() -> u8 {
  // If the last value won, the weight -old=5 would be taken for -o ld=5, and replace --out.
  options = cli.read<Options>("buckets", reject_repeats: true) catch e { return cli.report(e) }

  run(options) catch failure {
    return io.report(failure.exit.code, "buckets: {failure.message}")
  }

  0
}
