// A bucket's history: each owner that it has had, and the step at which that owner got it.

import ./weights

pub data Entry { step: Int, version: Text }

// Oldest first.
pub type History = List<Entry>

pub table Flaw | message: LogLine {
  malformed    | "has to be entries such as 1=stable, one space apart"
  late_start   | "doesn't start at step 1"
  out_of_order | "has steps that don't rise"
  same_twice   | "has the same version twice running"
  wrong_owner  | "doesn't end with the row's version"
}

// True if a bucket that `owner` has now could have this history.
pub spec fn is_sound(history: [Entry], owner: Text) -> Bool {
  history.size > 0
    and history[0].step == 1
    and history[history.size - 1].version == owner
    and (every entry in history { weights.is_version_name(entry.version) })
    and every at in 1..history.size {
      history[at - 1].step < history[at].step and history[at - 1].version != history[at].version
    }
}

// True if `cell` has just these entries, as STEP=VERSION and one space apart.
pub spec fn spells(cell: [u8], history: [Entry]) -> Bool {
  words = cell.parts(' ')
  words.size == history.size and every at, word in words { spells_entry(word, history[at]) }
}

spec fn spells_entry(word: [u8], entry: Entry) -> Bool {
  word.cut('=').0.parse_digits(10) == entry.step
    and word.cut('=').1 is some(version)
    and version == entry.version
}

pub fn encode(history: [Entry]) -> Text {
  var cell = ""
  for at, entry in history {
    if at > 0 { cell.push(' ') }
    cell.add("{entry.step}={entry.version}")
  }

  cell
}

// `owner` is the version in the cell's row.
pub fn decode(cell: Str, owner: Text) -> History {
  history = cell.split(' ').list().map(word => decode_entry(word) else fail Flaw.malformed)
  if history[0].step != 1 { fail Flaw.late_start }
  for at in 1..history.size {
    if history[at].step <= history[at - 1].step { fail Flaw.out_of_order }
    if history[at].version == history[at - 1].version { fail Flaw.same_twice }
  }

  if history[history.size - 1].version != owner { fail Flaw.wrong_owner }
  history
}

fn decode_entry(word: Str) -> Entry? {
  (digits, some(version)) = word.cut('=') else return none
  if not weights.is_version_name(version) { return none }
  Entry { step: try digits.parse_digits(10), version }
}
