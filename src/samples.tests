// Helpers for tests that work on a few buckets, or compare two lists of owners.

import ./history { History }
import ./steps

pub type Version = a | b | c | d

// The owners of seven buckets, after each of several steps.
pub type Rollout = List<[Version; 7]> where it.size <= 12

pub fn names_of(versions: [Version]) -> List<Text> { versions.map(version => "{version.name}") }

// Each letter is the owner of one bucket.
pub fn owners_of(letters: Str) -> List<Text> { letters.char_list().map(letter => "{letter}") }

// `past` has the owners after each step.
pub fn record_steps(past: [List<Text>]) -> List<History> {
  var histories = steps.start(past[0])
  for at in 1..past.size {
    histories = steps.add_step(histories, past[at - 1], past[at])
  }

  histories
}

// `rollout` has the owners after each step, as letters.
pub fn histories_of(rollout: [Str]) -> List<History> {
  record_steps(rollout.map(letters => owners_of(letters)))
}

// This is kept apart from `placement.count_moves`, since it's used to check that function's
// callers.
pub fn differences(before: [Text], after: [Text]) -> Int {
  List.filled_by(before.size, bucket => Int(before[bucket] != after[bucket])).sum()
}
