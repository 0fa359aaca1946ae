part of placement

// If every move is into some group of versions from outside it, then there's one move for each
// bucket that the group gains, and no assignment with the same counts can do with fewer.
proof fn one_way_moves_are_fewest(before: [Text], after: [Text], in_group: fn(Text) -> Bool) {
  require before.size == after.size
  require every at, owner in after {
    owner == before[at] or (in_group(owner) and not in_group(before[at]))
  }

  claim moves_fewest(before, after)

  // `after` makes exactly one move for each bucket gained, and any other makes at least that many.
  gain_needs_moves(before, after, in_group)
  prove every other: List<Text> {
    if is_permutation(other, after) { moves(before, after) <= moves(before, other) }
  } by {
    gain_needs_moves(before, other, in_group)
  }
}

pub proof fn gain_needs_moves(before: [Text], after: [Text], in_group: fn(Text) -> Bool) {
  require before.size == after.size
  claim moves(before, after) >= after.count(in_group) - before.count(in_group)
  claim if every at, owner in after {
    owner == before[at] or (in_group(owner) and not in_group(before[at]))
  } {
    moves(before, after) == after.count(in_group) - before.count(in_group)
  }

  claim if moves(before, after) == after.count(in_group) - before.count(in_group) {
    every at, owner in after {
      owner == before[at] or (in_group(owner) and not in_group(before[at]))
    }
  }

  if before.size > 0 {
    last = before.size - 1
    gain_needs_moves(before[..last], after[..last], in_group)
  }
}

// Returns only take each version toward its count, and never past it.
proof fn returns_go_toward_counts(previous: [Text], counts: Counts, stays: [Stay]) {
  spec returned = after_returns(previous, counts, stays)
  claim every name: Text {
    min(previous.count_of(name), due(counts, name))
      <= returned.count_of(name)
      <= max(previous.count_of(name), due(counts, name))
  }

  claim every bucket, owner in returned {
    owner == previous[bucket]
      or (previous.count_of(previous[bucket]) > due(counts, previous[bucket])
        and previous.count_of(owner) < due(counts, owner))
  }

  if stays.size > 0 {
    returns_go_toward_counts(previous, counts, stays[..stays.size - 1])
  }
}

pub proof fn returns_add_no_moves(previous: [Text], counts: Counts, stays: [Stay], after: [Text]) {
  spec returned = after_returns(previous, counts, stays)

  require has_counts(after, counts) and is_one_way(after_returns(previous, counts, stays), after)

  claim is_one_way(previous, after) and moves_fewest(previous, after)
  claim every bucket, owner in returned { owner == previous[bucket] or after[bucket] == owner }

  // So a version that had too few still has no more than its count, and the reverse.
  returns_go_toward_counts(previous, counts, stays)

  // Returns and the later moves all go into the versions that had too few, from those that didn't.
  prove every bucket, owner in after {
    owner == previous[bucket]
      or (previous.count_of(owner) < due(counts, owner)
        and previous.count_of(previous[bucket]) > due(counts, previous[bucket]))
  }

  one_way_moves_are_fewest(previous, after, name => previous.count_of(name) < due(counts, name))
}

// Given the counts from before a change, its stays undo all of it.
pub proof fn returns_undo_a_change(
  target: [Text],
  previous: [Text],
  counts: Counts,
  stays: [Stay],
) {
  require has_counts(target, counts) and is_one_way(target, previous)
  require starts_by_undoing(stays, target, previous)
  claim after_returns(previous, counts, stays) == target

  // The first `count` stays restore the counts, so no later one moves anything.
  prove every count in 0..=stays.size {
    if are_undoing(stays[..count], target, previous)
        and cover_moves(stays[..count], target, previous) {
      after_returns(previous, counts, stays) == target
    }
  } by {
    each_return_is_made(target, previous, counts, stays[..count])
  }
}

proof fn each_return_is_made(target: [Text], previous: [Text], counts: Counts, stays: [Stay]) {
  require has_counts(target, counts)
    and is_one_way(target, previous)
    and are_undoing(stays, target, previous)
  claim every bucket, owner in after_returns(previous, counts, stays) {
    owner
      == if any stay in stays { stay.bucket == bucket } { target[bucket] } else { previous[bucket] }
  }

  if stays.last() is some(last) {
    done = stays[..stays.size - 1]
    each_return_is_made(target, previous, counts, done)
    owners = after_returns(previous, counts, done)
    at = last.bucket
    if owners[at] == previous[at] {
      // The owner has all of its target buckets and this one, and the stay's version lacks this
      // one.
      has_more(owners, target, previous[at], at)
      has_more(target, owners, target[at], at)
    }
  }
}

proof fn has_more(more: [Text], fewer: [Text], name: Text, extra: Int) {
  require more.size == fewer.size and every at, owner in fewer { owner != name or more[at] == name }
  claim more.count_of(name) >= fewer.count_of(name)
  claim if 0 <= extra < more.size and more[extra] == name and fewer[extra] != name {
    more.count_of(name) > fewer.count_of(name)
  }

  if more.size > 0 {
    has_more(more[..more.size - 1], fewer[..more.size - 1], name, extra)
  }
}
