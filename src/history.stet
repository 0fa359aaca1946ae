// A bucket's history: each owner that it has had, and the step at which that owner got it.

import ./weights

part proofs/history

pub data Entry { step: Int, version: Text }

// Oldest first.
pub type History = List<Entry>

pub table Flaw | message: LogLine {
  malformed    | "has to be entries such as 1=stable, one space apart"
  late_start   | "doesn't start at step 1"
  out_of_order | "has steps that don't rise"
  same_twice   | "has the same version twice running"
  wrong_owner  | "doesn't end with the row's version"
}

// True if a bucket that `owner` has now could have this history.
pub spec fn is_sound(history: [Entry], owner: Text) -> Bool {
  history.size > 0
    and history[0].step == 1
    and history[history.size - 1].version == owner
    and (every entry in history { weights.is_version_name(entry.version) })
    and is_rising(history)
    and every at in 1..history.size { history[at - 1].version != history[at].version }
}

pub spec fn is_rising(history: [Entry]) -> Bool {
  every high in 0..history.size {
    every low in 0..high { history[low].step < history[high].step }
  }
}

// True if `cell` has just these entries, as STEP=VERSION and one space apart.
pub spec fn spells(cell: [u8], history: [Entry]) -> Bool {
  words = cell.parts(' ')
  words.size == history.size and every at, word in words { spells_entry(word, history[at]) }
}

spec fn spells_entry(word: [u8], entry: Entry) -> Bool {
  word.cut('=').0.parse_digits(10) == entry.step
    and word.cut('=').1 is some(version)
    and version == entry.version
}

pub fn encode(history: [Entry]) -> Text {
  claim every owner: Text {
    if is_sound(history, owner) { spells(result, history) }
  }

  spec is_valid = every entry in history {
    entry.step >= 1 and weights.is_version_name(entry.version)
  }

  var cell = ""
  for at, entry in history {
    invariant if at == 0 {
      cell == ""
    } else if is_valid {
      spells(cell, history[..at])
    } else {
      true
    }

    spec before = cell.bytes
    if at > 0 { cell.push(' ') }
    cell.add("{entry.step}={entry.version}")
    prove if is_valid { spells(cell, history[..at + 1]) } by {
      an_entry_reads_back(entry)
      parts_join(before, ' ', word_for(entry))
    }
  }

  cell
}

// `owner` is the version in the cell's row.
pub fn decode(cell: Str, owner: Text) -> History {
  claim if succeeds { spells(cell, result) and is_sound(result, owner) }

  // No sound history is refused.
  claim every written: History {
    if spells(cell, written) and is_sound(written, owner) { succeeds and result == written }
  }

  history = cell.split(' ').list().map(word => decode_entry(word) else fail Flaw.malformed)
  prove every written: History {
    if spells(cell, written) { written == history }
  }

  if history[0].step != 1 { fail Flaw.late_start }
  for at in 1..history.size {
    if history[at].step <= history[at - 1].step { fail Flaw.out_of_order }
    if history[at].version == history[at - 1].version { fail Flaw.same_twice }
  }

  if history[history.size - 1].version != owner { fail Flaw.wrong_owner }
  history
}

fn decode_entry(word: Str) -> Entry? {
  claim if result is some(entry) {
    spells_entry(word, entry) and weights.is_version_name(entry.version)
  }

  claim every entry: Entry {
    if spells_entry(word, entry) and weights.is_version_name(entry.version) { result == entry }
  }

  (digits, some(version)) = word.cut('=') else return none
  if not weights.is_version_name(version) { return none }
  Entry { step: try digits.parse_digits(10), version }
}
