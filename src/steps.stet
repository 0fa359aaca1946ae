// The steps of a rollout, as the buckets' histories record them. A list of histories has one for
// each bucket.

import ./history { Entry, History }
import ./placement { Stay }

pub spec fn records(histories: [History], step: Int) -> Bool {
  any entries in histories {
    any entry in entries { entry.step == step }
  }
}

// True if each history is sound and ends with its bucket's owner, and no step is missing.
pub spec fn lead_to(histories: [History], owners: [Text]) -> Bool {
  histories.size == owners.size
    and (every bucket, entries in histories { history.is_sound(entries, owners[bucket]) })
    and every step in 1..last_step(histories) { records(histories, step) }
}

pub fn last_step(histories: [History]) -> Int {
  var last = 0
  for entries in histories {
    for entry in entries { last = max(last, entry.step) }
  }

  last
}

// Returns the first step below the last that is in no history.
pub fn missing_step(histories: [History]) -> Int? {
  var recorded = Set<Int>()
  for entries in histories {
    for entry in entries { recorded.add(entry.step) }
  }

  for step in 1..last_step(histories) {
    if not recorded.has(step) { return step }
  }

  none
}

// The histories that have `owners` as step 1.
pub fn start(owners: [Text]) -> List<History> {
  owners.map(version => [Entry { step: 1, version }])
}

// Records the change from `before` to `after` as the next step. If nothing moved, that adds
// nothing.
pub fn add_step(take histories: List<History>, before: [Text], after: [Text]) -> List<History> {
  proved require lead_to(histories, before) and before.size == after.size

  step = last_step(histories) + 1
  for bucket, version in after {
    if version != before[bucket] { histories[bucket].push(Entry { step, version }) }
  }

  histories
}

// Who owned each bucket once `step` had been made.
pub fn owners_at(histories: [History], step: Int) -> List<Text> {
  histories.map(
    entries => entries[entries.partition_point(entry => entry.step <= step) - 1].version
  )
}

// True if `later` has just the same entries as `earlier`, up to that one's last step.
pub fn keeps_steps(later: [History], earlier: [History]) -> Bool {
  proved require later.size == earlier.size

  last = last_step(earlier)
  for bucket, entries in later {
    if entries[..entries.partition_point(entry => entry.step <= last)] != earlier[bucket] {
      return false
    }
  }

  true
}

// Every entry but a history's last, in the order that returns are made: latest end first, then
// earliest beginning, then lowest bucket.
pub fn past_stays(histories: [History]) -> List<Stay> {
  var stays = List<Stay>()
  for bucket, entries in histories {
    for at in 1..entries.size {
      past = entries[at - 1]
      stays.push(Stay { bucket, version: past.version, began: past.step, ended: entries[at].step })
    }
  }

  stays.sort_by(stay => (-stay.ended, stay.began, stay.bucket))
  stays
}
