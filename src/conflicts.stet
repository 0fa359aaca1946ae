// The rules for replacing an --out file that's in use. The claims on `changes.plan` cover them.

import ./assignment_file
import ./state { State }

// Why --out can't be replaced.
pub table Conflict | message: LogLine {
  already_exists   | "the --out file already exists: name it in --previous too, or remove it to start again"
  not_previous     | "--out doesn't hold the previous assignment: name what is live in --previous, or add --overwrite to replace it anyway"
  loses_steps      | "--out has steps that this run would drop or alter: name it in --previous, or give --overwrite with --previous to replace it anyway"
}

// `held` is what --out holds, and `contents` is the text of `saved`, which would take its place.
pub fn find(held: [u8], previous: State?, saved: State, contents: Str) -> Conflict? {
  // A plain first assignment may be repeated, but only byte for byte.
  if previous is none and not saved.is_tracked() and held == contents.bytes { return none }

  wrong_file: Conflict = if previous is none { :already_exists } else { :not_previous }
  live = assignment_file.try_decode(held) else return wrong_file
  is_expected = has_expected_owners(live, previous, saved)

  // A file can have both other owners and other steps, and then the order of these checks picks the
  // message. With --previous it's about the owners, and without, it's about the steps.
  if not is_expected and previous is not none { return wrong_file }
  if not saved.keeps_steps_of(live) { return :loses_steps }
  if not is_expected { return wrong_file }
  none
}

fn has_expected_owners(live: State, previous: State?, saved: State) -> Bool {
  // Forgetting --previous would otherwise reshuffle live traffic, and report that nothing moved.
  before = previous else return saved.is_tracked() and live.owners == saved.owners

  // The report counts from `previous`, so it wouldn't name the moves from anything else. If the
  // file already has the new owners, the run is a repeat, and nothing moves.
  live.owners == before.owners or live.owners == saved.owners
}
