// Decides what a run saves and prints, once its files have been read. It touches no file itself.

import ./assignment_file
import ./conflicts
import ./failure { Failure }
import ./report
import ./requests { Request }
import ./state { State }
import ./warnings { Warning }

// What to save, and what to print once it's saved.
pub data Change { contents: Text, summary: Text, warning: Warning? }

// `existing` is what the --out file holds now.
pub fn plan(
  request: Request,
  previous: State?,
  existing: [u8]?,
  overwrite: Bool,
  track: Bool,
) -> Change {
  proved require requests.is_valid(request)
  claim terminates

  // The next run will read just what was allocated, and that's what the report describes.
  claim if succeeds {
    saved = requests.next_state(request, previous, track)
    assignment_file.holds(result.contents, saved)
      and result.summary == report.describe(previous?.owners, saved.owners)
  }

  // No bucket in --out changes owner unless the report is that of the real change.
  claim if succeeds and not overwrite and existing is some(bytes) {
    saved = requests.next_state(request, previous, track)
    every live: State {
      if assignment_file.holds(bytes, live) {
        saved.owners == live.owners or result.summary == report.describe(live.owners, saved.owners)
      }
    }
  }

  // No step that --out records is lost or altered, unless --overwrite comes with --previous.
  claim if succeeds and (not overwrite or previous is none) and existing is some(bytes) {
    saved = requests.next_state(request, previous, track)
    every live: State {
      if bytes.utf8() is not none and assignment_file.holds(bytes, live) {
        saved.keeps_steps_of(live)
      }
    }
  }

  // A first assignment never replaces a different file, even with --overwrite. With --track, a file
  // is the same if it has the same owners and no other steps.
  spec is_in_use = existing is some(bytes) and bytes.size > 0
  claim if succeeds and previous is none and is_in_use and not track {
    existing == result.contents.bytes
  }

  claim if previous is none and track and is_in_use and existing is some(bytes) {
    if requests.is_possible(request, previous) {
      saved = requests.next_state(request, previous, track)
      succeeds
        == (assignment_file.try_decode(bytes) is some(live)
          and live.owners == saved.owners
          and saved.keeps_steps_of(live))
    }
  }

  // Without --overwrite, a change replaces the previous assignment or the new one if it keeps that
  // file's steps, and no other file.
  claim if previous is some(before) and not overwrite and is_in_use and existing is some(bytes) {
    if requests.is_possible(request, previous) {
      saved = requests.next_state(request, previous, track)
      succeeds
        == (assignment_file.try_decode(bytes) is some(live)
          and (live.owners == before.owners or live.owners == saved.owners)
          and saved.keeps_steps_of(live))
    }
  }

  // Nothing else stops a possible request, and --out never hides that one is impossible.
  claim if requests.is_possible(request, previous) {
    if not is_in_use or (previous is not none and overwrite) { succeeds }
  } else if request is :go_back(_) {
    fails Failure { exit: :bad_input, .. }
  } else {
    fails Failure { exit: :impossible, .. }
  }

  saved = requests.next_state(request, previous, track)
  contents = assignment_file.encode(saved)
  prove every other: State {
    if assignment_file.holds(contents, other) { other == saved }
  } by {
    assignment_file.holds_one_state(contents, other, saved)
  }

  if (previous is none or not overwrite)
      and existing is some(held)
      and not held.is_empty()
      and conflicts.find(held, previous, saved, contents) is some(conflict) {
    fail Failure { exit: :bad_input, message: conflict.message }
  }

  summary = report.describe(previous?.owners, saved.owners)
  Change { contents, summary, warning: warnings.find(request, saved) }
}
