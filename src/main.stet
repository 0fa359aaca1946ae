// The buckets command. It saves a new assignment and prints the report, or prints a file's log.

import cli
import io
import ./failure { Failure }
import ./inputs
import ./log
import ./options { Options }
import ./requests
import ./saving

fn print_log(path: Path) {
  io.write_stdout(log.describe(inputs.read_log_file(path))) catch io.Error(e) {
    fail Failure { exit: :report_lost, message: "the log is incomplete: {e}" }
  }
}

fn run(options: Options) {
  // A report is only printed once the file is saved, --log saves nothing, and nothing else goes
  // to standard output or writes a file.
  claim before io.write_stdout(_) { options.log is not none or io.update returned _ }
  claim if options.log is not none { io.update never called }
  claim never uses Console except [io.write_stdout]
  claim never uses files except [files.read, io.update]

  if options.log is some(file) { return print_log(file.path()) }

  out = options.out else panic("Options has --out unless it has --log")
  request = requests.parse(options)
  previous = inputs.open_previous(options.previous?.path(), out.path())
  summary = saving.save(request, previous, out.path(), options.overwrite, options.track)
  io.write_stdout(summary) catch e {
    fail Failure {
      exit: :report_lost,
      message: "the assignment was saved, but the report is incomplete: {e}",
    }
  }
}

pub fn main() -> u8 {
  // If the last value won, the weight -old=5 would be taken for -o ld=5, and replace --out.
  options = cli.read<Options>("buckets", reject_repeats: true) catch e { return cli.report(e) }

  run(options) catch failure {
    return io.report(failure.exit.code, "buckets: {failure.message}")
  }

  0
}
