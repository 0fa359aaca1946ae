// The steps of a rollout, as the buckets' histories record them. A list of histories has one for
// each bucket.

import ./history { Entry, History }
import ./placement { Stay }
import ./restoration
import ./weights

part proofs/steps

pub spec fn records(histories: [History], step: Int) -> Bool {
  any entries in histories {
    any entry in entries { entry.step == step }
  }
}

// True if each history is sound and ends with its bucket's owner, and no step is missing.
pub spec fn lead_to(histories: [History], owners: [Text]) -> Bool {
  histories.size == owners.size
    and (every bucket, entries in histories { history.is_sound(entries, owners[bucket]) })
    and every step in 1..last_step(histories) { records(histories, step) }
}

// What a history was once `step` had been made.
pub spec fn up_to(entries: [Entry], step: Int) -> [Entry] {
  entries.filter(entry => entry.step <= step)
}

// True if `later` has just the same entries as `earlier`, up to that one's last step.
pub spec fn extends(later: [History], earlier: [History]) -> Bool {
  later.size == earlier.size
    and every bucket, entries in later { up_to(entries, last_step(earlier)) == earlier[bucket] }
}

pub spec fn are_rising(histories: [History]) -> Bool {
  every entries in histories { history.is_rising(entries) }
}

pub fn last_step(histories: [History]) -> Int {
  claim never panics
  claim every entries in histories {
    every entry in entries { entry.step <= result }
  }

  claim result == 0 or (result > 0 and records(histories, result))

  var last = 0
  for entries in histories {
    for entry in entries { last = max(last, entry.step) }
  }

  last
}

// Returns the first step below the last that is in no history.
pub fn missing_step(histories: [History]) -> Int? {
  claim if result is some(step) {
    1 <= step < last_step(histories) and not records(histories, step)
  } else {
    every step in 1..last_step(histories) { records(histories, step) }
  }

  var recorded = Set<Int>()
  for bucket, entries in histories {
    for at, entry in entries {
      invariant every step in recorded { records(histories, step) }
      invariant every done in histories[..bucket] {
        every seen in done { recorded.has(seen.step) }
      }

      invariant every seen in entries[..at] { recorded.has(seen.step) }

      recorded.add(entry.step)
    }
  }

  for step in 1..last_step(histories) {
    if not recorded.has(step) { return step }
  }

  none
}

// The histories that have `owners` as step 1.
pub fn start(owners: [Text]) -> List<History> {
  claim result.size == owners.size and last_step(result) == min(owners.size, 1)
  claim every bucket, entries in result { entries == [Entry { step: 1, version: owners[bucket] }] }

  owners.map(version => [Entry { step: 1, version }])
}

// Records the change from `before` to `after` as the next step. If nothing moved, that adds
// nothing.
pub fn add_step(take histories: List<History>, before: [Text], after: [Text]) -> List<History> {
  proved require lead_to(histories, before) and before.size == after.size
  proved require every owner in after { weights.is_version_name(owner) }
  claim lead_to(result, after) and extends(result, histories)
  claim last_step(result) == last_step(histories) + Int(before != after)
  claim is_added(result, histories, before, after, last_step(histories) + 1)

  step = last_step(histories) + 1
  spec earlier = histories
  for bucket, version in after {
    if version != before[bucket] { histories[bucket].push(Entry { step, version }) }
  }

  proof a_step_is_added(histories, earlier, before, after)
  histories
}

// True if `later` is `earlier` with an entry at `step` for each bucket that moved.
pub spec fn is_added(
  later: [History],
  earlier: [History],
  before: [Text],
  after: [Text],
  step: Int,
) -> Bool {
  later.size == earlier.size == before.size == after.size and every bucket, entries in later {
    if after[bucket] != before[bucket] {
      entries.size == earlier[bucket].size + 1
        and entries[..entries.size - 1] == earlier[bucket]
        and entries[entries.size - 1].step == step
        and entries[entries.size - 1].version == after[bucket]
    } else {
      entries == earlier[bucket]
    }
  }
}

// Who owned each bucket once `step` had been made.
pub fn owners_at(histories: [History], step: Int) -> List<Text> {
  proved require are_rising(histories)
  claim result.size == histories.size
  claim every bucket, owner in result {
    up_to(histories[bucket], step).last() is some(entry) and entry.version == owner
  }

  histories.map(entries => entries[count_up_to(entries, step) - 1].version)
}

// True if no step of `earlier` is dropped or altered in `later`.
pub fn keeps_steps(later: [History], earlier: [History]) -> Bool {
  proved require later.size == earlier.size and are_rising(later)
  claim result == extends(later, earlier)

  last = last_step(earlier)
  for bucket, entries in later {
    if entries[..count_up_to(entries, last)] != earlier[bucket] { return false }
  }

  true
}

fn count_up_to(entries: [Entry], step: Int) -> Int {
  proved require history.is_rising(entries)
  claim 0 <= result <= entries.size and entries[..result] == up_to(entries, step)

  entries.partition_point(entry => entry.step <= step)
}

// Every entry but a history's last, in the order that returns are made: latest end first, then
// earliest beginning, then lowest bucket.
pub fn past_stays(histories: [History]) -> List<Stay> {
  claim are_past_stays(result, histories)

  var stays = List<Stay>()
  for bucket, entries in histories {
    invariant has_stays_below(stays, histories, bucket)

    for at in 1..entries.size {
      invariant every stay in stays { is_past_stay(stay, histories) }

      past = entries[at - 1]
      stays.push(Stay { bucket, version: past.version, began: past.step, ended: entries[at].step })
    }
  }

  stays.sort_by(stay => (-stay.ended, stay.began, stay.bucket))
  stays
}

// True if `stays` has every past stay and no other, in the order that returns are made.
pub spec fn are_past_stays(stays: [Stay], histories: [History]) -> Bool {
  (every stay in stays { is_past_stay(stay, histories) })
    and (every bucket, entries in histories {
      every at in 1..entries.size { stays.has(stay_before(at, entries, bucket)) }
    })
    and every high in 0..stays.size {
      every low in 0..high { not comes_first(stays[high], stays[low]) }
    }
}

// The stay that the entry at `at` ended.
spec fn stay_before(at: Int, entries: [Entry], bucket: Size) -> Stay {
  require 1 <= at < entries.size

  Stay {
    bucket,
    version: entries[at - 1].version,
    began: entries[at - 1].step,
    ended: entries[at].step,
  }
}

spec fn is_past_stay(stay: Stay, histories: [History]) -> Bool {
  0 <= stay.bucket < histories.size and any at in 1..histories[stay.bucket].size {
    stay == stay_before(at, histories[stay.bucket], stay.bucket)
  }
}

spec fn comes_first(a: Stay, b: Stay) -> Bool {
  if a.ended != b.ended {
    a.ended > b.ended
  } else if a.began != b.began {
    a.began < b.began
  } else {
    a.bucket < b.bucket
  }
}

// With the next lemma, this says that a step is always looked up with the owners that it saved.
pub proof fn the_last_step_has_the_present_owners(histories: List<History>, owners: [Text]) {
  require lead_to(histories, owners)
  claim if owners_at(histories, last_step(histories)) returns found { found == owners }
}

pub proof fn a_kept_step_keeps_its_owners(later: List<History>, earlier: List<History>, step: Int) {
  require are_rising(later)
    and are_rising(earlier)
    and extends(later, earlier)
    and step <= last_step(earlier)
  claim if owners_at(later, step) returns kept and owners_at(earlier, step) returns original {
    kept == original
  }
}
