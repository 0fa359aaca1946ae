// buckets [--previous FILE] --out FILE VERSION=WEIGHT...

import cli
import io
import ./allocation { Assignment, Weight }
import ./assignment_file
import ./report
import ./weights

// Divides 10,000 traffic buckets among versions by weight, and says which buckets moved.
data Options {
  weights: List<Text>,  // a weight for each version, as in stable=99.5 canary=0.5
  previous: cli.File?,  // the assignment to move as few buckets from as possible
  out: cli.File,        // where to write the new assignment, which may be the previous file
}

Options is cli.Cli {
  weights as "VERSION=WEIGHT", previous as "-p --previous FILE", out as "-o --out FILE"
}

table Exit     | code: u8 {
  impossible   | 1
  bad_input    | 2
  write_failed | 3
  report_lost  | 4
}

type Failure { exit: Exit, message: LogLine }

fn read_previous(path: Path) -> Assignment {
  text = io.read_text(path) catch e { fail Failure { exit: :bad_input, message: "{e}" } }
  assignment_file.decode(text) catch damage {
    fail Failure { exit: :bad_input, message: "the previous assignment is damaged: {damage}" }
  }
}

// Saves the new assignment, and returns the report.
fn reassign(wanted: [Weight], previous_path: Path?, out: Path) -> Text {
  var summary = ""

  // Runs that write the same file take turns. The previous assignment is read during the turn, so
  // if it's that file, the moves are counted from what is really being replaced.
  io.update(out, existing => {
    previous: Assignment? = if previous_path is some(path) { read_previous(path) } else { none }
    owners = allocation.allocate(wanted, previous) catch refusal {
      fail Failure { exit: :impossible, message: "{refusal}" }
    }

    contents = assignment_file.encode(owners).into_bytes()

    // Forgetting --previous would otherwise reshuffle live traffic, and report that nothing moved.
    if previous is none and existing is some(held) and not held.is_empty() and held != contents {
      fail Failure {
        exit: :bad_input,
        message: "the --out file already exists: name it in --previous too, or remove it to start again",
      }
    }

    summary = report.describe(previous, owners)
    contents
  }) catch io.Error(e) {
    fail Failure { exit: :write_failed, message: "the assignment may not have been saved: {e}" }
  }

  summary
}

fn run(options: Options) {
  wanted = weights.parse(options.weights) catch e {
    fail Failure { exit: :bad_input, message: "{e}" }
  }

  summary = reassign(wanted, options.previous?.path(), options.out.path())
  io.write_stdout(summary) catch e {
    fail Failure {
      exit: :report_lost,
      message: "the assignment was saved, but the report is incomplete: {e}",
    }
  }
}

fn main() -> u8 {
  options = cli.read<Options>("buckets") catch e { return cli.report(e) }
  run(options) catch failure {
    return io.report(failure.exit.code, "buckets: {failure.message}")
  }

  0
}
