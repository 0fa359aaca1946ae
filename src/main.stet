// buckets [--track] [--previous FILE [--overwrite]] --out FILE VERSION=WEIGHT...
// buckets --back-to STEP --previous FILE [--overwrite] --out FILE
// buckets --log FILE

import cli
import io
import ./allocation { Assignment, Weight }
import ./assignment_file
import ./log
import ./report
import ./state { State }
import ./steps
import ./weights

// Divides 10,000 traffic buckets among versions by weight, and says which buckets moved.
data Options {
  weights: List<Text>,  // a weight for each version, as in stable=99.5 canary=0.5
  previous: cli.File?,  // the assignment to move as few buckets from as possible
  out: cli.File?,       // where to write, which may be the previous file (required without --log)
  overwrite: Bool,      // with --previous, replace the --out file whatever it holds
  track: Bool,          // save each bucket's history too, so that it can go back to a past owner
  back_to: Text?,       // in place of weights, go back to this step of a tracked --previous
  log: cli.File?,       // print every step in this file, and do nothing else
}
  where log is not none or not (out is some(file) and looks_like_a_weight(file.text())),
    "--out looks like a weight: give it the file to save, and write ./NAME if that really is the file's name",
    back_to is none or (weights.is_empty() and log is none),
    "--back-to can't be given with a weight or --log",
    back_to is none or previous is not none, "--back-to needs --previous",
    out is not none or log is not none, "--out is needed",
    log is none
      or (weights.is_empty() and previous is none and out is none and not overwrite and not track),
    "--log can't be given with a weight or another option"

Options is cli.Cli {
  weights as "VERSION=WEIGHT",
  previous as "-p --previous FILE",
  out as "-o --out FILE",
  back_to as "--back-to STEP",
  log as "--log FILE"
}

// If a script's `-o $OUT` has an empty variable, the first weight takes the file's place.
fn looks_like_a_weight(name: Str) -> Bool {
  weights.is_weight(name) and not ["./", "../", "/"].any(start => name.starts_with(start))
}

table Exit     | code: u8 {
  impossible   | 1
  bad_input    | 2
  write_failed | 3
  report_lost  | 4
}

type Failure { exit: Exit, message: LogLine }

fn read_input(path: Path) -> Text {
  io.read_text(path) catch e { fail Failure { exit: :bad_input, message: "{e}" } }
}

// `role` names the file in a message.
fn decode_state(text: Str, role: LogLine) -> State {
  assignment_file.decode(text) catch damage {
    fail Failure { exit: :bad_input, message: "{role} is damaged: {damage}" }
  }
}

fn decode_previous(text: Str) -> State { decode_state(text, "the previous assignment") }

// Whether the path is absolute, and the names along it.
fn spelling(path: Path) -> (Bool, List<Text>) {
  text = path.display()
  (
    text.starts_with("/"),
    text.split('/').filter(name => name is not "" | ".").map(name => "{name}"),
  )
}

// The spelling settles it even while a link is moving. Otherwise it goes by where the paths lead,
// and not by the file, since a hard link is only a copy once either name is saved. If a path can't
// be followed, the read or the save explains that.
fn is_in_place(previous: Path, out: Path) -> Bool {
  spelling(previous) == spelling(out) or (io.is_within(previous, out) catch _ { false })
}

// A device such as a terminal counts too. A path that is missing doesn't.
fn is_pipe(path: Path) -> Bool {
  found = io.stat(path) catch e { fail Failure { exit: :bad_input, message: "{e}" } }
  found is some(stat) and stat.kind is not :file | :folder
}

// What a run is asked to do.
type Request = divide(wanted: List<Weight>) | go_back(step: Int)

spec fn is_valid(request: Request) -> Bool {
  if request is :divide(wanted) { state.has_valid_weights(wanted) } else { true }
}

spec fn is_possible(request: Request, previous: State?) -> Bool {
  match request {
    :divide(wanted) => allocation.is_possible(wanted)
    :go_back(step) => state.has_step(previous, step)
  }
}

fn parse_request(options: Options) -> Request {
  claim if succeeds { is_valid(result) }

  if options.back_to is some(digits) {
    step = digits.parse_digits(10) else fail Failure {
      exit: :bad_input,
      message: "--back-to needs the number of a step in --previous, in plain digits",
    }

    return :go_back(step)
  }

  wanted = weights.parse(options.weights) catch e {
    fail Failure { exit: :bad_input, message: "{e}" }
  }

  :divide(wanted)
}

fn next_state(request: Request, previous: State?, track: Bool) -> State {
  proved require is_valid(request)
  claim succeeds == is_possible(request, previous)
  claim if succeeds {
    match request {
      :divide(wanted) => result == state.next(wanted, previous, track)
      :go_back(step) => result == state.go_back(step, previous)
    }
  }

  match request {
    :divide(wanted) => state.next(wanted, previous, track) catch refusal {
      fail Failure { exit: :impossible, message: "{refusal}" }
    }
    :go_back(step) => state.go_back(step, previous) catch reason {
      message: LogLine = match reason {
        :not_tracked => "--back-to needs a tracked --previous, and this one is plain"
        :out_of_range(last) => "--back-to needs a step from 1 to {last}, the last in --previous"
      }

      fail Failure { exit: :bad_input, message }
    }
  }
}

// Going back to `step` left `unrestored` buckets with another owner. `last_step` is the saved
// file's.
data Warning { unrestored: Int, step: Int, last_step: Int }

Warning is Shown {
  fn text(self) -> LogLine {
    what: LogLine = "--back-to restored the counts, but left {@unrestored} of the buckets with another owner than at that step, since no more move than the counts require"
    way_out: LogLine = "Going back one step at a time restores every bucket, but traffic passes through each of those steps"
    "{what}. {way_out}. On the saved file, start with --back-to {@last_step - 1} and count down to {@step}."
  }
}

fn find_warning(request: Request, saved: State) -> Warning? {
  :go_back(step) = request else return none
  unrestored = saved.count_changed_since(step)
  if unrestored == 0 { return none }
  Warning { unrestored, step, last_step: steps.last_step(saved.all_histories()) }
}

// What to save, and what to print once it's saved.
data Change { contents: Text, summary: Text, warning: Warning? }

// Why --out can't be replaced.
table Conflict   | message: LogLine {
  already_exists | "the --out file already exists: name it in --previous too, or remove it to start again"
  not_previous   | "--out doesn't hold the previous assignment: name what is live in --previous, or add --overwrite to replace it anyway"
  loses_steps    | "--out has steps that this run would drop or alter: name it in --previous, or give --overwrite with --previous to replace it anyway"
}

// `held` is what --out holds, and `contents` is the text of `saved`, which would take its place.
fn find_conflict(held: [u8], previous: State?, saved: State, contents: Str) -> Conflict? {
  if previous is some(before) {
    // The report counts from `previous`, so it wouldn't name the moves from anything else. If the
    // file already has the new owners, the run is a repeat, and nothing moves.
    live = assignment_file.try_decode(held) else return :not_previous
    if live.owners != before.owners and live.owners != saved.owners { return :not_previous }
    if not saved.keeps_steps_of(live) { return :loses_steps }
  } else if saved.is_tracked() or held != contents.bytes {
    // Forgetting --previous would otherwise reshuffle live traffic, and report that nothing moved.
    live = assignment_file.try_decode(held) else return :already_exists
    if not saved.keeps_steps_of(live) { return :loses_steps }
    if not saved.is_tracked() or live.owners != saved.owners { return :already_exists }
  }

  none
}

// `existing` is what the --out file holds now.
fn plan(
  request: Request,
  previous: State?,
  existing: [u8]?,
  overwrite: Bool,
  track: Bool,
) -> Change {
  proved require is_valid(request)
  claim terminates

  // The next run will read just what was allocated, and that's what the report describes.
  claim if succeeds {
    saved = next_state(request, previous, track)
    assignment_file.holds(result.contents, saved)
      and result.summary == report.describe(previous?.owners, saved.owners)
  }

  // No bucket in --out changes owner unless the report is that of the real change.
  claim if succeeds and not overwrite and existing is some(bytes) {
    saved = next_state(request, previous, track)
    every live: State {
      if assignment_file.holds(bytes, live) {
        saved.owners == live.owners or result.summary == report.describe(live.owners, saved.owners)
      }
    }
  }

  // No step that --out records is lost or altered, unless --overwrite comes with --previous.
  claim if succeeds and (not overwrite or previous is none) and existing is some(bytes) {
    saved = next_state(request, previous, track)
    every live: State {
      if bytes.utf8() is not none and assignment_file.holds(bytes, live) {
        saved.keeps_steps_of(live)
      }
    }
  }

  // A first assignment never replaces a different file, even with --overwrite. With --track, a file
  // is the same if it has the same owners and no other steps.
  spec is_in_use = existing is some(bytes) and bytes.size > 0
  claim if succeeds and previous is none and is_in_use and not track {
    existing == result.contents.bytes
  }

  claim if previous is none and track and is_in_use and existing is some(bytes) {
    if is_possible(request, previous) {
      saved = next_state(request, previous, track)
      succeeds
        == (assignment_file.try_decode(bytes) is some(live)
          and live.owners == saved.owners
          and saved.keeps_steps_of(live))
    }
  }

  // Without --overwrite, a change replaces the previous assignment or the new one if it keeps that
  // file's steps, and no other file.
  claim if previous is some(before) and not overwrite and is_in_use and existing is some(bytes) {
    if is_possible(request, previous) {
      saved = next_state(request, previous, track)
      succeeds
        == (assignment_file.try_decode(bytes) is some(live)
          and (live.owners == before.owners or live.owners == saved.owners)
          and saved.keeps_steps_of(live))
    }
  }

  // Nothing else stops a possible request, and --out never hides that one is impossible.
  claim if is_possible(request, previous) {
    if not is_in_use or (previous is not none and overwrite) { succeeds }
  } else if request is :go_back(_) {
    fails Failure { exit: :bad_input, .. }
  } else {
    fails Failure { exit: :impossible, .. }
  }

  saved = next_state(request, previous, track)
  contents = assignment_file.encode(saved)
  prove every other: State {
    if assignment_file.holds(contents, other) { other == saved }
  } by {
    assignment_file.holds_one_state(contents, other, saved)
  }

  if (previous is none or not overwrite)
      and existing is some(held)
      and not held.is_empty()
      and find_conflict(held, previous, saved, contents) is some(conflict) {
    fail Failure { exit: :bad_input, message: conflict.message }
  }

  summary = report.describe(previous?.owners, saved.owners)
  Change { contents, summary, warning: find_warning(request, saved) }
}

// Saves the new assignment, and returns the report. Any warning is given here, so that it doesn't
// depend on the report, which may fail or wait on a pipe.
fn reassign(
  request: Request,
  previous_path: Path?,
  out: Path,
  overwrite: Bool,
  track: Bool,
) -> Text {
  proved require is_valid(request)

  var summary = "", warning: Warning? = none
  was_in_place = previous_path is some(path) and is_in_place(path, out)

  // A pipe is read before the turn, since it may be slow, and a turn starts again if another
  // program changes the file.
  var previous: State? = none, previous_file = previous_path
  if previous_path is some(path) and is_pipe(path) {
    previous = decode_previous(read_input(path))

    // --out can't be a pipe, so a run in place only gets a turn if a link has moved to a file.
    if not was_in_place { previous_file = none }
  }

  // Runs that write the same file take turns. A previous file is read during the turn, so if it's
  // that file, the moves are counted from what is really being replaced.
  io.update(out, existing => {
    if previous_file is some(path) {
      // The file to replace was chosen before the wait, and a link may lead elsewhere by now.
      text = read_input(path)
      if existing != text.bytes and (was_in_place or io.is_same_file(path, out)) {
        fail Failure {
          exit: :bad_input,
          message: "the file changed during the run, as when a link is moved, so nothing was saved",
        }
      }

      previous = decode_previous(text)
    }

    change = plan(request, previous, existing, overwrite, track)
    summary = change.summary
    warning = change.warning
    change.contents.into_bytes()
  }) catch io.Error(e) {
    // A save can fail after it has replaced the file.
    if warning is some(words) { Log.line("buckets: if the assignment was saved, {words}") }
    fail Failure { exit: :write_failed, message: "the assignment may not have been saved: {e}" }
  }

  if warning is some(words) { Log.line("buckets: {words}") }
  summary
}

fn print_log(path: Path) {
  io.write_stdout(
    log.describe(decode_state(read_input(path), "the --log file"))
  ) catch io.Error(e) {
    fail Failure { exit: :report_lost, message: "the log is incomplete: {e}" }
  }
}

fn run(options: Options) {
  // A report is only printed once the file is saved, --log saves nothing, and nothing else goes
  // to standard output or writes a file.
  claim before io.write_stdout(_) { options.log is not none or io.update returned _ }
  claim if options.log is not none { io.update never called }
  claim never uses Console except [io.write_stdout]
  claim never uses files except [files.read, io.update]

  if options.log is some(file) { return print_log(file.path()) }

  out = options.out else panic("Options has --out unless it has --log")
  request = parse_request(options)
  summary =
    reassign(request, options.previous?.path(), out.path(), options.overwrite, options.track)
  io.write_stdout(summary) catch e {
    fail Failure {
      exit: :report_lost,
      message: "the assignment was saved, but the report is incomplete: {e}",
    }
  }
}

fn main() -> u8 {
  // If the last value won, the weight -old=5 would be taken for -o ld=5, and replace --out.
  options = cli.read<Options>("buckets", reject_repeats: true) catch e { return cli.report(e) }
  run(options) catch failure {
    return io.report(failure.exit.code, "buckets: {failure.message}")
  }

  0
}
