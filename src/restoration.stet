// Decides which buckets move when a rollout goes back to a step. `previous` has the owners now, and
// `target` has those after that step.

import ./matching
import ./placement {
  Counts, Stay, after_returns, are_undoing, are_within, count_moves, counts_in, cover_moves,
  has_counts, is_one_way, moves, moves_fewest, surplus,
}

part proofs/restoration

pub spec fn same_counts(a: [Text], b: [Text]) -> Bool {
  every version: Text { a.count_of(version) == b.count_of(version) }
}

// True if each bucket that has its `target` owner in `before` still has it in `after`.
pub spec fn keeps_matches(before: [Text], target: [Text], after: [Text]) -> Bool {
  before.size == target.size == after.size and every bucket, owner in target {
    if before[bucket] == owner { after[bucket] == owner }
  }
}

// True if no other way to give each version as many buckets as it has in `after`, with as few
// moves, would give more of them their `target` owners.
pub spec fn restores_most(before: [Text], target: [Text], after: [Text]) -> Bool {
  every other: List<Text> {
    if is_permutation(other, after) and moves(before, other) <= moves(before, after) {
      moves(target, after) <= moves(target, other)
    }
  }
}

// True if each bucket that lacks its `target` owner has a stay with that owner.
pub spec fn offer_returns(stays: [Stay], target: [Text], previous: [Text]) -> Bool {
  every bucket, owner in target {
    previous.get(bucket) == owner
      or any stay in stays { stay.bucket == bucket and stay.version == owner }
  }
}

// Gives each version as many buckets as it has in `target`, and as many of the same ones as it can
// with no extra moves. Only a bucket whose owner differs from `target` can move. The returns keep
// the order of `stays`, unless another choice restores more.
pub fn restore(previous: [Text], target: [Text], stays: [Stay]) -> List<Text> {
  proved require previous.size == target.size and are_within(stays, previous.size)
  proved require offer_returns(stays, target, previous)
  claim result.size == previous.size and same_counts(result, target)
  claim is_one_way(previous, result) and moves_fewest(previous, result)
  claim keeps_matches(previous, target, result)
  claim restores_most(previous, target, result)

  // It's exact whenever that takes no extra moves.
  claim if moves_fewest(previous, target) { result == target }

  counts = counts_in(target)
  usual = restore_in_order(previous, target, counts, stays)
  if usual == target { return usual }

  held = counts_in(previous)
  returnable = returnable_buckets(previous, target, held, counts)
  best = matching.find(previous, target, returnable, version => surplus(held, counts, version))
  if is_best(previous, target, usual, returnable, best.group) { return usual }

  // The chosen stays come up again in `stays`, and do nothing the second time.
  chosen =
    stays.filter(stay => best.buckets.has(stay.bucket) and stay.version == target[stay.bucket])
  owners = restore_in_order(previous, target, counts, chosen + stays)
  if not is_best(previous, target, owners, returnable, best.group) {
    panic("a maximum flow is as large as its minimum cut")
  }

  owners
}

// True if `returnable` marks the buckets whose return is from a version that shrinks to one that
// grows. Any other return would be an extra move.
spec fn marks_returns(returnable: [Bool], previous: [Text], target: [Text]) -> Bool {
  returnable.size == previous.size == target.size and every bucket, owner in previous {
    returnable[bucket]
      == (previous.count_of(owner) > target.count_of(owner)
        and previous.count_of(target[bucket]) < target.count_of(target[bucket]))
  }
}

fn returnable_buckets(
  previous: [Text],
  target: [Text],
  held: Counts,
  counts: Counts,
) -> List<Bool> {
  proved require previous.size == target.size
  proved require has_counts(previous, held) and has_counts(target, counts)
  claim marks_returns(result, previous, target)

  List.filled_by(previous.size, bucket => {
    surplus(held, counts, previous[bucket]) > 0 and surplus(held, counts, target[bucket]) < 0
  })
}

// True if `group` shows that `owners` can't be bettered. Each move restores one bucket at most. But
// the group has to lose `lost` buckets to other versions, and only those in `leaving` can be
// restored that way, so any more are moves that restore nothing.
fn is_best(
  previous: [Text],
  target: [Text],
  owners: [Text],
  returnable: [Bool],
  group: Set<Text>,
) -> Bool {
  proved require marks_returns(returnable, previous, target) and owners.size == previous.size
  proved require same_counts(owners, target)
  proved require is_one_way(previous, owners) and moves_fewest(previous, owners)
  claim if result { restores_most(previous, target, owners) }

  leaving = List.filled_by(
    previous.size,
    bucket => returnable[bucket] and group.has(previous[bucket]) and not group.has(target[bucket]),
  )
  lost = previous.count(name => group.has(name)) - owners.count(name => group.has(name))
  restored = count_moves(target, previous) - count_moves(target, owners)
  proof a_group_limits_returns(
    previous,
    target,
    owners,
    returnable,
    leaving,
    name => group.has(name),
  )
  restored == count_moves(previous, owners) - (lost - leaving.count(leaves => leaves))
}

// The returns that restore a bucket come first, in the order of `stays`, and then it's as in
// `placement.reassign`.
fn restore_in_order(previous: [Text], target: [Text], counts: Counts, stays: [Stay]) -> List<Text> {
  proved require previous.size == target.size and are_within(stays, previous.size)
  proved require has_counts(target, counts)
  claim result.size == previous.size and same_counts(result, target)
  claim is_one_way(previous, result) and moves_fewest(previous, result)
  claim keeps_matches(previous, target, result)
  claim if moves_fewest(previous, target) and offer_returns(stays, target, previous) {
    result == target
  }

  astray = stays.filter(stay => previous[stay.bucket] != target[stay.bucket])
  restoring = astray.filter(stay => stay.version == target[stay.bucket])
  spec first = restoring

  // The restoring stays come up again in `astray`, and do nothing the second time.
  ranked = restoring + astray
  owners = rearrange_astray(placement.give_back(previous, counts, ranked), target)
  proof placement.returns_add_no_moves(previous, counts, ranked, owners)
  proof only_stays_move(previous, counts, ranked)
  prove if moves_fewest(previous, target) and offer_returns(stays, target, previous) {
    after_returns(previous, counts, ranked) == target
  } by {
    fewest_moves_are_one_way(previous, target, owners)
    prove ranked[..first.size] == first
    prove are_undoing(first, target, previous) and cover_moves(first, target, previous)
    placement.returns_undo_a_change(target, previous, counts, ranked)
  }

  owners
}

// Rearranges just the buckets whose owners differ from `target`, so as to have its counts.
fn rearrange_astray(previous: [Text], target: [Text]) -> List<Text> {
  proved require previous.size == target.size
  claim result.size == previous.size and same_counts(result, target)
  claim is_one_way(previous, result) and keeps_matches(previous, target, result)

  var buckets = List<Int>(), now = List<Text>(), wanted = List<Text>()
  for bucket, owner in previous {
    invariant buckets.size == now.size == wanted.size
    invariant every at, listed in buckets {
      0 <= listed < bucket and now[at] == previous[listed] and previous[listed] != target[listed]
    }

    invariant every high in 0..buckets.size {
      every low in 0..high { buckets[low] < buckets[high] }
    }

    invariant every name: Text {
      now.count_of(name) - wanted.count_of(name)
        == previous[..bucket].count_of(name) - target[..bucket].count_of(name)
    }

    if owner == target[bucket] { continue }
    buckets.push(bucket)
    now.push(owner)
    wanted.push(target[bucket])
  }

  // Sorting makes the versions that grow take their buckets in order of name.
  arranged = placement.rearrange(now, counts_in(wanted.sorted()))
  var owners = copy previous
  for at, owner in arranged {
    invariant every later in at..buckets.size { owners[buckets[later]] == now[later] }
    invariant every name: Text {
      owners.count_of(name) - previous.count_of(name)
        == arranged[..at].count_of(name) - now[..at].count_of(name)
    }

    invariant every bucket, held in owners {
      held == previous[bucket]
        or (target.count_of(previous[bucket]) < previous.count_of(previous[bucket])
          and target.count_of(held) > previous.count_of(held))
    }

    owners[buckets[at]] = owner
  }

  owners
}
