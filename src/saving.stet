// Makes a change to --out, taking turns with the other runs that write it.

import io
import ./changes
import ./failure { Failure }
import ./inputs { Previous }
import ./requests { Request }
import ./warnings { Warning }

// Saves the new assignment, and returns the report. Any warning is given here, so that it doesn't
// depend on the report, which may fail or wait on a pipe.
pub fn save(request: Request, previous: Previous, out: Path, overwrite: Bool, track: Bool) -> Text {
  proved require requests.is_valid(request)

  var summary = "", warning: Warning? = none
  io.update(out, existing => {
    change = match previous {
      :known(state) => changes.plan(request, state, existing, overwrite, track)
      :unread(file) => changes.plan(request, file.read(existing), existing, overwrite, track)
    }

    summary = change.summary
    warning = change.warning
    change.contents.into_bytes()
  }) catch io.Error(e) {
    // A save can fail after it has replaced the file.
    if warning is some(words) { Log.line("buckets: if the assignment was saved, {words}") }
    fail Failure { exit: :write_failed, message: "the assignment may not have been saved: {e}" }
  }

  if warning is some(words) { Log.line("buckets: {words}") }
  summary
}
