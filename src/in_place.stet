// Decides whether --previous is the very file that --out will replace. A link can be moved at any
// time, so a run asks both before its turn and during it, and is in place if either answer is yes.
//
// The two differ over hard links. Saving either name parts a hard link from the other, so one may
// be a stale copy by the time that the run has waited, and mustn't count before the turn.

import io

// The spelling settles it even while a link is moving. Otherwise it goes by where the paths lead,
// and not by the file. If a path can't be followed, the read or the save explains that.
pub fn before_turn(previous: Path, out: Path) -> Bool {
  spelling(previous) == spelling(out) or (io.is_within(previous, out) catch _ { false })
}

// This can go by the file, since it's only asked once the two paths have given different contents,
// and hard links that are still one file have the same.
pub fn during_turn(previous: Path, out: Path) -> Bool { io.is_same_file(previous, out) }

// Whether the path is absolute, and the names along it.
fn spelling(path: Path) -> (Bool, List<Text>) {
  text = path.display()
  (
    text.starts_with("/"),
    text.split('/').filter(name => name is not "" | ".").map(name => "{name}"),
  )
}
