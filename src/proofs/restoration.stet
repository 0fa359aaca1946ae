part of restoration

proof fn only_stays_move(previous: [Text], counts: Counts, stays: [Stay]) {
  claim every bucket, owner in after_returns(previous, counts, stays) {
    owner == previous[bucket] or any stay in stays { stay.bucket == bucket }
  }

  if stays.size > 0 { only_stays_move(previous, counts, stays[..stays.size - 1]) }
}

// `other` has just one move for each bucket that is gained, so `after` can't afford any other kind.
proof fn fewest_moves_are_one_way(before: [Text], after: [Text], other: List<Text>) {
  require before.size == after.size and moves_fewest(before, after)
  require same_counts(other, after) and is_one_way(before, other)
  claim is_one_way(after, before)

  // `other` is one of the ways that `after` has to match.
  prove is_permutation(other, after)

  // So `after` makes no more moves than it does.
  prove moves(before, after) <= moves(before, other)

  // The first pair shows that each move is into a version that grows, and the second that it's from
  // one that shrinks.
  placement.gain_needs_moves(before, other, name => before.count_of(name) < after.count_of(name))
  placement.gain_needs_moves(before, after, name => before.count_of(name) < after.count_of(name))
  placement.gain_needs_moves(before, other, name => before.count_of(name) <= after.count_of(name))
  placement.gain_needs_moves(before, after, name => before.count_of(name) <= after.count_of(name))
}

// Whatever the group, it limits how many buckets any assignment with as few moves can restore.
proof fn a_group_limits_returns(
  previous: [Text],
  target: [Text],
  owners: [Text],
  returnable: [Bool],
  leaving: [Bool],
  in_group: fn(Text) -> Bool,
) {
  require marks_returns(returnable, previous, target) and same_counts(owners, target)
  require is_one_way(previous, owners) and moves_fewest(previous, owners)
  require leaving.size == previous.size and every bucket, owner in previous {
    leaving[bucket] == (returnable[bucket] and in_group(owner) and not in_group(target[bucket]))
  }

  spec wasted = previous.count(in_group) - owners.count(in_group) - leaving.count(leaves => leaves)
  claim if moves(target, previous) - moves(target, owners) == moves(previous, owners) - wasted {
    restores_most(previous, target, owners)
  }

  prove every other: List<Text> {
    if is_permutation(other, owners) and moves(previous, other) <= moves(previous, owners) {
      moves(target, previous) - moves(target, other) <= moves(previous, owners) - wasted
    }
  } by {
    // With that few moves, only returnable buckets can be restored.
    fewest_moves_are_one_way(previous, other, owners)
    each_move_restores_one_at_most(previous, target, other, leaving, in_group)
  }
}

proof fn each_move_restores_one_at_most(
  previous: [Text],
  target: [Text],
  after: [Text],
  leaving: [Bool],
  in_group: fn(Text) -> Bool,
) {
  require previous.size == target.size == after.size == leaving.size
  require every at, owner in after {
    if owner == target[at] and in_group(previous[at]) and not in_group(owner) { leaving[at] }
  }

  claim moves(target, previous) - moves(target, after)
    <= moves(previous, after)
      - (previous.count(in_group) - after.count(in_group) - leaving.count(leaves => leaves))

  if after.size > 0 {
    last = after.size - 1
    moves_up_to_last(target, previous)
    each_move_restores_one_at_most(
      previous[..last],
      target[..last],
      after[..last],
      leaving[..last],
      in_group,
    )
  }
}

proof fn moves_up_to_last(before: [Text], after: [Text]) {
  require before.size == after.size and before.size > 0

  spec last = before.size - 1
  claim moves(before, after)
    == moves(before[..last], after[..last]) + Int(before[last] != after[last])
}
