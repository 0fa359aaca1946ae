// Reads the files that --previous and --log name.

import io
import ./assignment_file
import ./failure { Failure }
import ./in_place
import ./state { State }

// Where a run gets its previous state, and so when that's read. Runs that write the same --out take
// turns.
pub type Previous =
  // There's no --previous, or it's a pipe. A pipe is read before the turn, since it may be slow,
  // and a turn starts again if another program changes --out.
  | known(State?)

  // A file is read during the turn, so that if it's --out, the moves are counted from what is
  // really being replaced.
  | unread(PreviousFile)

pub type PreviousFile { path: Path, out: Path, started_in_place: Bool }

// Call this before the run's turn.
pub fn open_previous(given: Path?, out: Path) -> Previous {
  path = given else return :known(none)
  file = PreviousFile { path, out, started_in_place: in_place.before_turn(path, out) }
  if not is_pipe(path) { return :unread(file) }

  // --out can't be a pipe, so a run in place only gets a turn if a link has moved to a file. It
  // then has to work from that file.
  piped = decode_previous(read_text(path))
  if file.started_in_place { :unread(file) } else { :known(piped) }
}

// Call this in the run's turn. `existing` is what the file that will be replaced holds.
pub fn PreviousFile.read(self, existing: [u8]?) -> State {
  // That file was chosen before the wait, and a link may lead elsewhere by now.
  text = read_text(@path)
  if existing != text.bytes and (@started_in_place or in_place.during_turn(@path, @out)) {
    fail Failure {
      exit: :bad_input,
      message: "the file changed during the run, as when a link is moved, so nothing was saved",
    }
  }

  decode_previous(text)
}

pub fn read_log_file(path: Path) -> State { decode(read_text(path), "the --log file") }

// A device such as a terminal counts too. A path that is missing doesn't.
fn is_pipe(path: Path) -> Bool {
  found = io.stat(path) catch e { fail Failure { exit: :bad_input, message: "{e}" } }
  found is some(stat) and stat.kind is not :file | :folder
}

fn read_text(path: Path) -> Text {
  io.read_text(path) catch e { fail Failure { exit: :bad_input, message: "{e}" } }
}

fn decode_previous(text: Str) -> State { decode(text, "the previous assignment") }

// `role` names the file in a message.
fn decode(text: Str, role: LogLine) -> State {
  assignment_file.decode(text) catch damage {
    fail Failure { exit: :bad_input, message: "{role} is damaged: {damage}" }
  }
}
