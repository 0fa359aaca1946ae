// Decides which buckets each version gets, once the counts are known. A list of owners has the name
// of one version for each bucket.

part proofs/placement

// How many buckets each version is due.
pub type Counts = Map<Text, Size>

// A time when `version` had `bucket`, from the step that gave it to the step that took it away.
pub data Stay { bucket: Int, version: Text, began: Int, ended: Int }

pub spec fn are_within(stays: [Stay], buckets: Int) -> Bool {
  every stay in stays { 0 <= stay.bucket < buckets }
}

pub spec fn due(counts: Counts, version: Text) -> Int { counts.get(version) else 0 }

pub spec fn has_counts(owners: [Text], counts: Counts) -> Bool {
  every version: Text { owners.count_of(version) == due(counts, version) }
}

// The number of buckets that change owner.
pub spec fn moves(before: [Text], after: [Text]) -> Int {
  range_list(0, before.size).count(bucket => before.get(bucket) != after.get(bucket))
}

// True if no other way to give each version as many buckets as it has in `after` would move fewer.
pub spec fn moves_fewest(before: [Text], after: [Text]) -> Bool {
  every other: List<Text> {
    if is_permutation(other, after) { moves(before, after) <= moves(before, other) }
  }
}

// True if every bucket that moves goes from a version that shrinks to one that grows.
pub spec fn is_one_way(before: [Text], after: [Text]) -> Bool {
  before.size == after.size and every bucket, owner in after {
    owner == before[bucket]
      or (after.count_of(before[bucket]) < before.count_of(before[bucket])
        and after.count_of(owner) > before.count_of(owner))
  }
}

// True if no version gives up a bucket and keeps a higher one.
pub spec fn gives_up_highest(before: [Text], after: [Text]) -> Bool {
  before.size == after.size and every high in 0..before.size {
    every low in 0..high {
      if before[low] == before[high] and after[high] == before[high] { after[low] == before[low] }
    }
  }
}

// True if the buckets that move, from lowest to highest, go to versions in order of name.
pub spec fn arrives_in_order(before: [Text], after: [Text]) -> Bool {
  before.size == after.size and every high in 0..before.size {
    every low in 0..high {
      if after[low] != before[low] and after[high] != before[high] { after[low] <= after[high] }
    }
  }
}

pub spec fn in_name_order(names: [Text]) -> Bool {
  every high in 0..names.size {
    every low in 0..high { names[low] <= names[high] }
  }
}

// The owners once each stay in turn has had its chance. Its bucket goes back if that hasn't moved
// yet, its owner still has too many, and the stay's version still has too few.
pub spec fn after_returns(previous: [Text], counts: Counts, stays: [Stay]) -> [Text] {
  claim result.size == previous.size

  stay = stays.last() else return previous
  owners = after_returns(previous, counts, stays[..stays.size - 1])
  if owners.get(stay.bucket) is some(owner)
      and owner == previous[stay.bucket]
      and owners.count_of(owner) > due(counts, owner)
      and owners.count_of(stay.version) < due(counts, stay.version) {
    owners.with_item_at(stay.bucket, stay.version)
  } else {
    owners
  }
}

// `target` has the owners from before a change, and `previous` those after it. True if the first
// stays are those of the buckets that it moved.
pub spec fn starts_by_undoing(stays: [Stay], target: [Text], previous: [Text]) -> Bool {
  any count in 0..=stays.size {
    are_undoing(stays[..count], target, previous) and cover_moves(stays[..count], target, previous)
  }
}

pub spec fn are_undoing(stays: [Stay], target: [Text], previous: [Text]) -> Bool {
  every stay in stays {
    target.get(stay.bucket) == stay.version and previous.get(stay.bucket) != stay.version
  }
}

pub spec fn cover_moves(stays: [Stay], target: [Text], previous: [Text]) -> Bool {
  every bucket, owner in target {
    previous.get(bucket) == owner or any stay in stays { stay.bucket == bucket }
  }
}

// Returns come first, in the order of `stays`, and `rearrange` makes any moves that are still
// needed.
pub fn reassign(previous: [Text], counts: Counts, stays: [Stay]) -> List<Text> {
  proved require previous.size == counts.values().sum()
  proved require are_within(stays, previous.size)
  spec returned = after_returns(previous, counts, stays)
  claim result.size == previous.size and has_counts(result, counts)
  claim is_one_way(previous, result) and moves_fewest(previous, result)
  claim every bucket, owner in returned { owner == previous[bucket] or result[bucket] == owner }
  claim if has_counts(returned, counts) { result == returned }
  claim gives_up_highest(returned, result)
  claim if in_name_order(counts.keys()) { arrives_in_order(returned, result) }

  if stays.is_empty() { return rearrange(previous, counts) }
  owners = rearrange(give_back(previous, counts, stays), counts)
  proof returns_add_no_moves(previous, counts, stays, owners)
  owners
}

// Makes each return that the counts allow, in the order of `stays`. A stay that's listed a second
// time does nothing: either its bucket has moved, or what stopped it still does, since returns only
// take a version toward its count.
pub fn give_back(previous: [Text], counts: Counts, stays: [Stay]) -> List<Text> {
  proved require are_within(stays, previous.size)
  claim result == after_returns(previous, counts, stays)

  var owners = copy previous, held = counts_in(previous)
  for at, stay in stays {
    invariant owners == after_returns(previous, counts, stays[..at])
    invariant has_counts(owners, held)

    owner = previous[stay.bucket]
    if owners[stay.bucket] == owner
        and surplus(held, counts, owner) > 0
        and surplus(held, counts, stay.version) < 0 {
      owners[stay.bucket] = stay.version
      held[owner] -= 1
      held.get_or_insert(stay.version, 0) += 1
    }
  }

  owners
}

// Gives each version one run of buckets, in the order of `counts`.
pub fn lay_out(counts: Counts) -> List<Text> {
  claim result.size == counts.values().sum() and has_counts(result, counts)
  claim if in_name_order(counts.keys()) { in_name_order(result) }

  var owners = List<Text>()
  for version, count in counts {
    invariant every name: Text {
      owners.count_of(name) == if _rest.has(name) { 0 } else { due(counts, name) }
    }

    owners.append(List.filled(count, version))
  }

  owners
}

// Each version keeps as many of its buckets as its count allows, lowest first. The rest go to the
// versions that need more, in the order of `counts`.
pub fn rearrange(previous: [Text], counts: Counts) -> List<Text> {
  proved require previous.size == counts.values().sum()
  claim result.size == previous.size and has_counts(result, counts)
  claim is_one_way(previous, result) and moves_fewest(previous, result)
  claim gives_up_highest(previous, result)
  claim if in_name_order(counts.keys()) { arrives_in_order(previous, result) }

  var needed = copy counts
  var kept = List<Text?>()
  for bucket, owner in previous {
    invariant kept.size == bucket
    invariant every name: Text {
      kept.count_of(some(name)) + due(needed, name) == due(counts, name)
    }

    invariant needed.values().sum() == kept.count_of(none) + previous.size - bucket
    invariant every at, slot in kept {
      slot == some(previous[at]) or (slot is none and due(needed, previous[at]) == 0)
    }

    invariant every name: Text {
      due(needed, name) == max(due(counts, name) - previous[..bucket].count_of(name), 0)
    }

    invariant needed.keys() == counts.keys()
    invariant every high in 0..bucket {
      every low in 0..high {
        if previous[low] == previous[high] and kept[low] is none { kept[high] is none }
      }
    }

    if needed.get(owner) is some(count) and count > 0 {
      needed[owner] = count - 1
      kept.push(owner)
    } else {
      kept.push(none)
    }
  }

  arrivals = lay_out(needed)
  owners = fill_gaps(kept, arrivals)
  prove every name in arrivals { due(needed, name) > 0 }
  proof one_way_moves_are_fewest(previous, owners, name => due(needed, name) > 0)
  owners
}

fn fill_gaps(kept: [Text?], arrivals: [Text]) -> List<Text> {
  proved require arrivals.size == kept.count_of(none)
  claim result.size == kept.size
  claim every name: Text {
    result.count_of(name) == kept.count_of(some(name)) + arrivals.count_of(name)
  }

  claim every at, owner in result {
    if kept[at] is none { arrivals.has(owner) } else { kept[at] == some(owner) }
  }

  claim if in_name_order(arrivals) {
    every high in 0..kept.size {
      every low in 0..high {
        if kept[low] is none and kept[high] is none { result[low] <= result[high] }
      }
    }
  }

  var owners = List<Text>(), used = 0
  for bucket, slot in kept {
    invariant owners.size == bucket
      and used == kept[..bucket].count_of(none)
      and used <= arrivals.size
    invariant every name: Text {
      owners.count_of(name) == kept[..bucket].count_of(some(name)) + arrivals[..used].count_of(name)
    }

    invariant every at, owner in owners {
      if kept[at] is none { arrivals[..used].has(owner) }
    }

    if slot is some(owner) {
      owners.push(owner)
    } else {
      owners.push(arrivals[used])
      used += 1
    }
  }

  owners
}

// How many buckets each version has, in the order that the versions first appear.
pub fn counts_in(owners: [Text]) -> Counts {
  claim has_counts(owners, result) and result.values().sum() == owners.size

  var counts = Counts()
  for at, owner in owners {
    invariant has_counts(owners[..at], counts) and counts.values().sum() == at

    counts.get_or_insert(owner, 0) += 1
  }

  counts
}

// How many more buckets a version holds than it's due, which is negative if it has too few.
pub fn surplus(held: Counts, counts: Counts, version: Text) -> Int {
  (held.get(version) else 0) - (counts.get(version) else 0)
}

pub fn count_moves(before: [Text], after: [Text]) -> Int {
  proved require before.size == after.size
  claim result == moves(before, after)

  var moved = 0
  for bucket, owner in before {
    if owner != after[bucket] { moved += 1 }
  }

  moved
}
