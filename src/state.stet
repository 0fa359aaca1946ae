// What an assignment file holds, and what a run makes of it.

import ./allocation { Assignment, Weight }
import ./history { History }
import ./placement { Stay }
import ./restoration
import ./steps
import ./weights

// Only a tracked file has histories.
pub type State { pub readonly owners: Assignment, pub readonly histories: List<History>? }
  claim has_valid_names(@owners)
  claim if @histories is some(histories) { steps.lead_to(histories, @owners) }

pub spec fn has_valid_names(owners: [Text]) -> Bool {
  every owner in owners { weights.is_version_name(owner) }
}

pub spec fn has_valid_weights(wanted: [Weight]) -> Bool {
  every weight in wanted { weights.is_version_name(weight.version) }
}

pub fn State.plain(take owners: Assignment) -> State {
  proved require has_valid_names(owners)

  State { owners, histories: none }
}

pub fn State.tracked(take owners: Assignment, take histories: List<History>) -> State {
  proved require has_valid_names(owners) and steps.lead_to(histories, owners)

  State { owners, histories }
}

pub fn State.is_tracked(self) -> Bool { @histories is not none }

// A plain file has just step 1.
pub fn State.all_histories(self) -> List<History> {
  claim steps.lead_to(result, @owners)

  @histories else steps.start(@owners)
}

// True if replacing `live` with this would drop or alter none of the steps that it records.
pub fn State.keeps_steps_of(self, live: State) -> Bool {
  claim result
    == if live.histories is some(earlier) {
      @histories is some(later) and steps.extends(later, earlier)
    } else {
      true
    }

  recorded = live.histories else return true
  @histories is some(histories) and steps.keeps_steps(histories, recorded)
}

// How many buckets have another owner than they had after `step`.
pub fn State.count_changed_since(self, step: Int) -> Int {
  claim result == placement.moves(steps.owners_at(@all_histories(), step), @owners)

  placement.count_moves(steps.owners_at(@all_histories(), step), @owners)
}

// True if `later` has the steps of `before` as they were, and one more just if a bucket moved.
spec fn is_next_step(later: List<History>, owners: Assignment, before: State) -> Bool {
  earlier = before.all_histories()
  steps.extends(later, earlier)
    and steps.is_added(later, earlier, before.owners, owners, steps.last_step(earlier) + 1)
    and steps.last_step(later) == steps.last_step(earlier) + Int(before.owners != owners)
}

// The state after a run with these weights.
pub fn next(wanted: [Weight], previous: State?, track: Bool) -> State {
  proved require has_valid_weights(wanted)
  claim succeeds == allocation.is_possible(wanted)
  claim if succeeds {
    result.owners == allocation.allocate(wanted, previous?.owners, past_stays(previous))
  }

  claim if succeeds {
    result.is_tracked() == (track or (previous is some(before) and before.is_tracked()))
  }

  // History never changes the counts, or moves more buckets than they require.
  claim if succeeds and allocation.allocate(wanted, none) returns fresh {
    every version: Text { result.owners.count_of(version) == fresh.count_of(version) }
  }

  claim if succeeds and previous is some(before) {
    placement.moves_fewest(before.owners, result.owners)
  }

  // The earlier steps stay as they were, and there's one more just if a bucket moved.
  claim if succeeds and result.histories is some(later) {
    if previous is some(before) {
      is_next_step(later, result.owners, before)
    } else {
      steps.last_step(later) == 1
    }
  }

  owners = allocation.allocate(wanted, previous?.owners, past_stays(previous))
  if previous is some(before) and (track or before.is_tracked()) {
    State.tracked(owners, steps.add_step(before.all_histories(), before.owners, owners))
  } else if track {
    State.tracked(owners, steps.start(owners))
  } else {
    State.plain(owners)
  }
}

// Why a rollout can't go back.
pub type NoSuchStep = not_tracked | out_of_range(last: Int)

pub spec fn has_step(previous: State?, step: Int) -> Bool {
  previous is some(before)
    and before.histories is some(histories)
    and 1 <= step <= steps.last_step(histories)
}

// True if `after` is as near to `target` as the fewest moves from `before` allow.
spec fn is_restored(before: [Text], target: [Text], after: [Text]) -> Bool {
  // Every version has as many buckets as in `target`, and no more move than that requires.
  restoration.same_counts(after, target)
    and placement.moves_fewest(before, after)
    // A bucket that already has its target owner stays, and as many others as possible get theirs.
    and restoration.keeps_matches(before, target, after)
    and restoration.restores_most(before, target, after)
    // They're the very same buckets, unless that would move more than the counts require.
    and (after == target) == placement.moves_fewest(before, target)
}

// The state after going back to `step`.
pub fn go_back(step: Int, previous: State?) -> State {
  claim succeeds == has_step(previous, step)
  claim if succeeds and previous is some(before) and before.histories is some(histories) {
    is_restored(before.owners, steps.owners_at(histories, step), result.owners)
  }

  claim if succeeds and previous is some(before) {
    result.histories is some(later) and is_next_step(later, result.owners, before)
  }

  before = previous else fail NoSuchStep.not_tracked
  histories = before.histories else fail NoSuchStep.not_tracked
  last = steps.last_step(histories)
  if step < 1 or step > last { fail NoSuchStep.out_of_range(last) }

  target = steps.owners_at(histories, step)
  stays = steps.past_stays(histories)
  proof steps.every_step_offers_returns(stays, histories, before.owners, step)
  owners = restoration.restore(before.owners, target, stays)
  State.tracked(owners, steps.add_step(histories, before.owners, owners))
}

fn past_stays(previous: State?) -> List<Stay> {
  claim placement.are_within(result, allocation.bucket_count)
  claim if previous is some(before) and before.histories is some(histories) {
    steps.are_past_stays(result, histories)
  } else {
    result.is_empty()
  }

  if previous is some(before) and before.histories is some(histories) {
    steps.past_stays(histories)
  } else {
    []
  }
}

// In a tracked file, changing the weights and then changing them straight back gives every bucket
// the owner that it had before. `original` is any file that a run with `usual` could have saved.
pub proof fn going_straight_back_restores_owners(
  usual: [Weight],
  other: [Weight],
  origin: State?,
  tracks: [Bool; 3],
) {
  require has_valid_weights(usual) and has_valid_weights(other)
  claim if next(usual, origin, tracks[0]) returns original
      and next(other, original, tracks[1]) returns changed
      and changed.is_tracked()
      and next(usual, changed, tracks[2]) returns restored {
    restored.owners == original.owners
  }

  if next(usual, origin, tracks[0]) returns original
      and next(other, original, tracks[1]) returns changed
      and changed.histories is some(later)
      and next(usual, changed, tracks[2]) returns _ {
    steps.the_last_step_comes_first(
      past_stays(changed),
      later,
      original.all_histories(),
      original.owners,
      changed.owners,
    )
    prove placement.is_one_way(original.owners, changed.owners)
  }
}
